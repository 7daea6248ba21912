// Why a cycle's steps mend it, and why jobs that follow each other don't interfere.
part of assembly

proof fn after_both(start: Assembly, first: [Action], second: [Action]) {
  claim if start.after_all(first) is some(middle) {
    identical(start.after_all(first + second), middle.after_all(second))
  }

  if second.size > 0 { after_both(start, first, second[..second.size - 1]) }
}

// Whether these move each wire to the next pin, starting with the last but one.
pub spec fn are_moves_along(actions: [Action], pins: [Pin]) -> Bool {
  actions.size < pins.size and every index, action in actions {
    action is :move(move)
      and move.from == pins[pins.size - index - 2]
      and move.to == pins[pins.size - index - 1]
  }
}

// The wires after the gap are in their own pins, and no others have been touched.
spec fn has_gap_at(before: Assembly, after: Assembly, pins: [Pin], gap: Int) -> Bool {
  0 <= gap < pins.size
    and identical(after, Assembly { ..before, ends: after.ends })
    and after.ends.get(pins[gap]) is none
    and (every index in gap + 1..pins.size { after.ends.get(pins[index]) == pins[index] })
    and (every index in 0..gap { after.ends.get(pins[index]) == before.ends.get(pins[index]) })
    and every pin: Pin { pins.has(pin) or after.ends.get(pin) == before.ends.get(pin) }
}

proof fn gap_moves_back(before: Assembly, pins: [Pin], moves: [Action]) {
  require are_moves_along(moves, pins), pins.all_distinct(pin => pin)
  require before.has_chain(pins), not before.ends.has(pins[pins.size - 1])
  claim before.after_all(moves) is some(after)
    and has_gap_at(before, after, pins, pins.size - 1 - moves.size)

  if moves.size > 0 {
    gap_moves_back(before, pins, moves[..moves.size - 1])
    gap = pins.size - moves.size
    prove before.ends.get(pins[gap - 1]) == pins[gap]
  }
}

pub proof fn cycle_is_mended(fault: Fault, pins: [Pin], actions: [Action]) {
  require fault.is_well_formed(), fault is :swap(at) | :cycle(at) and at.pins == pins
  require actions.size == pins.size + 1, are_moves_along(actions[1..pins.size], pins)
  require actions[0] is :pull(from) and from.pin == pins[pins.size - 1]
  require actions[pins.size] is :insert(to) and to.pin == pins[0]
  claim mends(actions, [fault])

  (pull, moves) = (actions[..1], actions[1..pins.size])
  prove actions[..pins.size] == pull + moves
  prove every before: Assembly {
    if before.has_faults([fault]) {
      before.after_all(actions) is some(after) and are_mended([fault], before, after)
    }
  } by {
    prove before.agrees_with(fault)
    prove identical(before.after_all(pull), before.after(actions[0]))
    if before.after(actions[0]) is some(opened) { gap_moves_back(opened, pins, moves) }
    after_both(before, pull, moves)
  }
}

pub proof fn moves_mend(new: Retermination, faults: [Fault]) {
  require are_moves_for(new.moves, faults), are_untangled(faults)
  require every fault in faults { fault.kind() == :misplaced and fault.is_well_formed() }
  claim mends([:reterminate(new)], faults)

  moves_match_pins(new.moves, faults)
  moves_never_meet(new.moves, faults)
  prove every before: Assembly {
    if before.has_faults(faults) {
      before.after_all([:reterminate(new)]) is some(after) and are_mended(faults, before, after)
    }
  } by {
    prove every move in new.moves { before.ends.get(move.from) == move.to }
    wires_go_home(before, new.moves)
  }
}

proof fn wires_go_home(before: Assembly, moves: [Move]) {
  require every move in moves { before.ends.get(move.from) == move.to }
  claim every pin: Pin {
    if any move in moves { move.to == pin } {
      before.refilled(moves).ends.get(pin) == pin
    } else if any move in moves { move.from == pin } {
      before.refilled(moves).ends.get(pin) is none
    } else {
      before.refilled(moves).ends.get(pin) == before.ends.get(pin)
    }
  }
}

proof fn moves_never_meet(moves: [Move], faults: [Fault]) {
  require are_moves_for(moves, faults), are_untangled(faults)
  require every fault in faults { fault.is_well_formed() }
  claim every move in moves {
    every other in moves {
      if move.to == other.to { move.from == other.from }
    }
  }
}

proof fn moves_match_pins(moves: [Move], faults: [Fault]) {
  require are_moves_for(moves, faults)
  require every fault in faults { fault.kind() == :misplaced and fault.is_well_formed() }
  claim every move in moves {
    is_refitted(faults, move.to) and is_named(faults, :misplaced, move.from)
  }

  claim every pin: Pin {
    if is_refitted(faults, pin) {
      any move in moves { move.to == pin }
    } else if is_named(faults, :misplaced, pin) {
      any move in moves { move.from == pin }
    }
  }

  prove every fault in faults {
    if fault is :swap(at) | :cycle(at) | :shift(at) {
      moves.has(Move { from: at.pins[0], to: at.pins[1] }) and every index in 1..at.pins.size {
        moves.has(Move { from: at.pins[index - 1], to: at.pins[index] })
      }
    }
  }

  prove every fault in faults {
    if fault is :swap(at) | :cycle(at) {
      moves.has(Move { from: at.pins[at.pins.size - 1], to: at.pins[0] })
    }
  }
}

pub proof fn looking_changes_nothing() { claim mends([], []) and mends([:inspect], []) }

pub proof fn looking_can_be_skipped(actions: [Action], faults: [Fault]) {
  require mends([Action.inspect] + actions, faults)
  claim mends(actions, faults)

  prove every before: Assembly {
    identical(before.after_all([Action.inspect] + actions), before.after_all(actions))
  } by {
    after_both(before, [:inspect], actions)
  }
}

pub proof fn order_is_ignored(actions: [Action], faults: [Fault], reordered: [Fault]) {
  require mends(actions, faults)
  require every fault in faults { reordered.has(fault) },
    every fault in reordered { faults.has(fault) }
  claim mends(actions, reordered)

  prove every pin: Pin {
    is_refitted(faults, pin) == is_refitted(reordered, pin)
      and is_named(faults, :misplaced, pin) == is_named(reordered, :misplaced, pin)
      and is_named(faults, :broken, pin) == is_named(reordered, :broken, pin)
  }
}

pub proof fn one_after_another(
  first: [Action],
  earlier: [Fault],
  second: [Action],
  later: [Fault],
) {
  require mends(first, earlier), mends(second, later)
  require every fault in later { can_follow(earlier, fault) }
  claim mends(first + second, earlier + later)

  prove every before: Assembly {
    if before.has_faults(earlier + later) {
      before.after_all(first + second) is some(after) and are_mended(earlier + later, before, after)
    }
  } by {
    has_earlier_faults(before, earlier, later)
    after_both(before, first, second)
    if before.after_all(first) is some(middle) {
      keeps_later_faults(before, middle, earlier, later)
      if middle.after_all(second) is some(end) {
        both_are_mended(before, middle, end, earlier, later)
      }
    }
  }
}

proof fn has_earlier_faults(before: Assembly, earlier: [Fault], later: [Fault]) {
  require before.has_faults(earlier + later), every fault in later { can_follow(earlier, fault) }
  claim before.has_faults(earlier)
}

proof fn keeps_later_faults(before: Assembly, middle: Assembly, earlier: [Fault], later: [Fault]) {
  require before.has_faults(earlier + later), every fault in later { can_follow(earlier, fault) }
  require are_mended(earlier, before, middle)
  claim middle.has_faults(later)

  prove every fault in later { middle.agrees_with(fault) } by {
    prove every pin: Pin {
      if fault.kind() == :misplaced and fault.names(pin) {
        middle.ends.get(pin) == before.ends.get(pin)
      }
    }
  }
}

proof fn both_are_mended(
  before: Assembly,
  middle: Assembly,
  after: Assembly,
  earlier: [Fault],
  later: [Fault],
) {
  require are_mended(earlier, before, middle), are_mended(later, middle, after)
  require every fault in later { can_follow(earlier, fault) }
  claim are_mended(earlier + later, before, after)
}
