// Why new connectors, followed by the actions that are left, mend all of the faults.
part of retermination

// The faults that are gone once these connectors are replaced, and the first `count` faults have
// had the actions that were left.
pub spec fn mended_by(faults: [Fault], replaced: [Text], count: Int) -> [Fault] {
  require 0 <= count <= faults.size
  claim every fault: Fault {
    result.has(fault)
      == (faults[..count].has(fault) or (faults.has(fault) and lies_in_one_of(fault, replaced)))
  }

  faults.filter(fault => lies_in_one_of(fault, replaced)) + faults[..count]
}

pub proof fn one_more_connector(
  actions: [Action],
  faults: [Fault],
  replaced: [Text],
  new: Retermination,
) {
  require are_workable(faults), mends(actions, mended_by(faults, replaced, 0))
  require not replaced.has(new.connector), has_moves_for(new, faults)
  claim mends(actions + [Action.reterminate(new)], mended_by(faults, replaced + [new.connector], 0))

  (earlier, own) =
    (mended_by(faults, replaced, 0), faults.filter(fault => lies_in(fault, new.connector)))
  assembly.moves_mend(new, own)
  prove every fault in own { not earlier.has(fault) }
  assembly.one_after_another(actions, earlier, [:reterminate(new)], own)
  assembly.order_is_ignored(
    actions + [Action.reterminate(new)],
    earlier + own,
    mended_by(faults, replaced + [new.connector], 0),
  )
}

pub proof fn one_more_fault(
  actions: [Action],
  faults: [Fault],
  replaced: [Text],
  count: Int,
  left: [Action],
) {
  require 0 <= count < faults.size, are_workable(faults)
  require mends(actions, mended_by(faults, replaced, count))
  require if lies_in_one_of(faults[count], replaced) {
    left.is_empty()
  } else {
    mends(left, [faults[count]])
  }

  claim mends(actions + left, mended_by(faults, replaced, count + 1))

  (earlier, later) = (mended_by(faults, replaced, count), mended_by(faults, replaced, count + 1))
  if lies_in_one_of(faults[count], replaced) {
    assembly.order_is_ignored(actions, earlier, later)
  } else {
    // New connectors have mended some faults ahead of their turn, but none that's in this one's
    // way.
    prove are_untangled(faults)
    assembly.one_after_another(actions, earlier, left, [faults[count]])
  }
}
