// Works out what's wrong with a harness from a full test.
part proofs/diagnosis

import ./certainty
import ./damage
import ./design { Design }
import ./doubts
import ./explanation {
  are_shorted, explain, is_clear_of_exchanges, may_be_misplugged, reaches, would_join,
}
import ./fault { Explained, Fault, Inspection, Mismatch, are_apart, are_workable }
import ./mismatches { count_with_pin, divide, is_part_of }
import ./misplacement { Moves }
import ./wiring { Group, Pin, Wiring, are_joined }

pub data Diagnosis { faults: List<Fault> = [], inspection: Inspection? = none }

pub spec fn Diagnosis.is_empty(self) -> Bool { @faults.is_empty() and @inspection is none }

spec fn Diagnosis.inspects(self, pin: Pin) -> Bool {
  @inspection is some(it) and it.mismatch.has(pin)
}

// Whether the part's faults explain it, and nothing else that's as simple does.
spec fn is_certain(part: Explained) -> Bool {
  certainty.are_certain(part.faults, part.mismatch)
    or (part.faults is [fault] and damage.is_certain(fault, part.mismatch))
}

pub fn diagnose(intended: Design, measured: Wiring) -> Diagnosis {
  // A fault is named only if it's in the one simplest explanation of its part of the test. Whether
  // the rest of the test casts doubt on that is only tested.
  claim every fault in result.faults {
    any part: Explained {
      part.faults.has(fault)
        and is_part_of(part.mismatch, intended.groups, measured)
        and is_certain(part)
    }
  }

  // Outside the inspection, a harness with just the named faults would measure as this one did.
  claim every a: Pin {
    result.inspects(a) or every b: Pin {
      would_join(intended.groups, result.faults, a, b) == are_joined(measured, a, b)
    }
  }

  // A connection that's missing or extra is inspected, or else one of its pins is repaired.
  claim every a: Pin {
    every b: Pin {
      if are_joined(intended.groups, a, b) != are_joined(measured, a, b) {
        (result.inspects(a) and result.inspects(b))
          or any fault in result.faults { fault.names(a) or fault.names(b) }
      }
    }
  }

  claim if result.is_empty() { wiring.join_same_pins(intended.groups, measured) }

  // No wire of two connectors that look exchanged is repaired, at any of its ends.
  claim every group in intended.groups {
    if may_be_misplugged(group, intended, measured) {
      every fault in result.faults {
        every pin in group { not fault.names(pin) }
      }
    }
  }

  // No job disturbs another.
  claim are_apart(result.faults) and are_workable(result.faults)
  claim if result.inspection is some(it) {
    every fault in result.faults { fault.is_outside(it.mismatch) }
  }

  expected = intended.groups
  parts = mismatches.separate(expected, measured)
  (explained, unclear) = sort_out(parts, intended, measured)
  faults = with_shifts_last(explained.flat_map(part => part.faults))
  inspected = combined(unclear)
  proof parts_add_up(parts, explained, unclear, faults, inspected, expected, measured)

  // What's unclear may have one cause, so one person looks at all of it.
  if unclear.is_empty() { return Diagnosis { faults } }
  Diagnosis { faults, inspection: inspection_of(inspected) }
}

// One inspection of all that differs from the design, and no repair.
pub fn inspect_all(intended: Design, measured: Wiring) -> Diagnosis {
  claim result.faults.is_empty()
  claim if result.inspection is some(it) {
    it.mismatch.covers(intended.groups, measured)
  } else {
    wiring.join_same_pins(intended.groups, measured)
  }

  parts = mismatches.separate(intended.groups, measured)
  if parts.is_empty() { return Diagnosis {} }
  Diagnosis { inspection: inspection_of(combined(parts)) }
}

// A shift's last pin seems empty even if a broken wire has strayed into it. Replacing that wire
// first clears the way.
fn with_shifts_last(faults: [Fault]) -> List<Fault> {
  claim is_reordering(result, faults)

  faults.filter(fault => fault is not :shift(_)) + faults.filter(fault => fault is :shift(_))
}

// Returns the parts to repair, and those to inspect.
fn sort_out(
  parts: [Mismatch],
  intended: Design,
  measured: Wiring,
) -> (List<Explained>, List<Mismatch>) {
  proved require every part in parts { is_part_of(part, intended.groups, measured) }
  claim every part in result.0 { is_clear_of_exchanges(part.mismatch, intended, measured) }
  claim are_drawn_from(parts, result.0) and are_shared_out(parts, result.0, result.1)

  var misplaced = List<Explained>(), damaged = List<Explained>(), unclear = List<Mismatch>()
  for done, mismatch in parts {
    invariant are_drawn_from(parts, misplaced) and are_drawn_from(parts, damaged)
    invariant every pin: Pin {
      count_explaining(misplaced, pin)
          + count_explaining(damaged, pin)
          + count_with_pin(unclear, pin)
        == count_with_pin(parts[..done], pin)
    }

    if as_misplacement(mismatch) is some(faults) {
      misplaced.push(Explained { mismatch, faults })
    } else if damage.recognize(mismatch) is some(fault) {
      damaged.push(Explained { mismatch, faults: [fault] })
    } else {
      unclear.push(mismatch)
    }
  }

  dead = doubts.dead_connectors(intended.groups, measured)
  doubted_damage = doubts.about_damage(damaged, combined(unclear), dead)
  surely_damaged = unless_doubted(damaged, doubted_damage, edit unclear)
  doubted_shifts = doubts.about_shifts(misplaced, combined(unclear))
  surely_misplaced = unless_doubted(misplaced, doubted_shifts, edit unclear)

  // This comes last, so that it changes nothing for the other parts.
  explained = surely_misplaced + surely_damaged
  misplugged = doubts.about_plugs(explained, intended, measured)
  to_repair = unless_doubted(explained, misplugged, edit unclear)
  (to_repair, unclear)
}

// Returns the parts that aren't doubted, and adds the others to `unclear`.
fn unless_doubted(
  parts: [Explained],
  doubted: [Bool],
  edit unclear: List<Mismatch>,
) -> List<Explained> {
  claim every part in result {
    any index in 0..parts.size { parts[index] == part and doubted.get(index) == false }
  }

  claim every pin: Pin {
    count_explaining(result, pin) + count_with_pin(unclear, pin)
      == count_explaining(parts, pin) + count_with_pin(old unclear, pin)
  }

  var kept = List<Explained>()
  for index, part in parts {
    if doubted[index] { unclear.push(part.mismatch) } else { kept.push(part) }
  }

  kept
}

fn as_misplacement(mismatch: Mismatch) -> List<Fault>? {
  proved require mismatch.is_tidy()
  claim if result is some(named) { certainty.are_certain(named, mismatch) }

  :one(moves) = misplacement.simplest(mismatch) else return none
  if not has_anchors(mismatch, moves) { return none }

  faults = misplacement.as_faults(moves)
  if certainty.confirms(faults, mismatch) { faults } else { none }
}

// A wire is known by an end that's where it belongs. One that has none could be any wire that has
// the same route.
fn has_anchors(mismatch: Mismatch, moves: Moves) -> Bool {
  out_of_place = Set.of(moves.values())
  mismatch.expected.all(group => group.any(pin => not out_of_place.has(pin)))
}

fn inspection_of(take mismatch: Mismatch) -> Inspection {
  claim result.mismatch == old mismatch

  candidates: List<Moves> = match misplacement.simplest(mismatch) {
    :impossible => []
    :one(moves) => [moves]
    :tie(first, second) => [first, second]
  }

  Inspection { mismatch, candidates: candidates.map(moves => misplacement.as_faults(copy moves)) }
}

fn combined(parts: [Mismatch]) -> Mismatch {
  claim every pin: Pin {
    result.has(pin) == any part in parts { part.has(pin) }
  }

  Mismatch {
    expected: parts.flat_map(part => part.expected),
    measured: parts.flat_map(part => part.measured),
  }
}
