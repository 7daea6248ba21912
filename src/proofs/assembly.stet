// Why each kind of fault's steps mend it.
part of assembly

proof fn after_both(start: Assembly, first: [Action], second: [Action]) {
  claim if start.after_all(first) is some(middle) {
    identical(start.after_all(first + second), middle.after_all(second))
  }

  if second.size > 0 {
    after_both(start, first, second[..second.size - 1])
    prove (first + second)[..first.size + second.size - 1] == first + second[..second.size - 1]
  }
}

// Whether these move each wire to the next pin, starting with the last but one.
pub spec fn are_moves_along(actions: [Action], pins: [Pin]) -> Bool {
  actions.size < pins.size and every index, action in actions {
    action is :move(move)
      and move.from == pins[pins.size - index - 2]
      and move.to == pins[pins.size - index - 1]
  }
}

// The wires after the gap are in their own pins, and no others have been touched.
spec fn has_gap_at(before: Assembly, after: Assembly, pins: [Pin], gap: Int) -> Bool {
  0 <= gap < pins.size
    and identical(after, Assembly { ..before, ends: after.ends })
    and after.ends.get(pins[gap]) is none
    and (every index in gap + 1..pins.size { after.ends.get(pins[index]) == pins[index] })
    and (every index in 0..gap { after.ends.get(pins[index]) == before.ends.get(pins[index]) })
    and every pin: Pin { pins.has(pin) or after.ends.get(pin) == before.ends.get(pin) }
}

proof fn gap_moves_back(before: Assembly, pins: [Pin], moves: [Action]) {
  require are_moves_along(moves, pins), pins.all_distinct(pin => pin)
  require before.has_chain(pins), not before.ends.has(pins[pins.size - 1])
  claim before.after_all(moves) is some(after)
    and has_gap_at(before, after, pins, pins.size - 1 - moves.size)

  if moves.size > 0 {
    gap_moves_back(before, pins, moves[..moves.size - 1])
    gap = pins.size - moves.size
    prove before.ends.get(pins[gap - 1]) == pins[gap]
  }
}

pub proof fn shift_is_mended(fault: Fault, moves: [Action]) {
  require fault.is_well_formed()
  require fault is :shift(at) and are_moves_along(moves, at.pins) and moves.size == at.pins.size - 1
  claim mends(moves, [fault])

  :shift(shifted) = fault else return
  prove every before: Assembly {
    if before.has_faults([fault]) {
      before.after_all(moves) is some(after) and are_mended([fault], before, after)
    }
  } by {
    gap_moves_back(before, shifted.pins, moves)
  }
}

pub proof fn cycle_is_mended(fault: Fault, pins: [Pin], actions: [Action]) {
  require fault.is_well_formed(), fault is :swap(at) | :cycle(at) and at.pins == pins
  require actions.size == pins.size + 1, are_moves_along(actions[1..pins.size], pins)
  require actions[0] is :pull(from) and from.pin == pins[pins.size - 1]
  require actions[pins.size] is :insert(to) and to.pin == pins[0]
  claim mends(actions, [fault])

  (pull, moves) = (actions[..1], actions[1..pins.size])
  prove actions[..pins.size] == pull + moves
  prove every before: Assembly {
    if before.has_faults([fault]) {
      before.after_all(actions) is some(after) and are_mended([fault], before, after)
    }
  } by {
    prove before.agrees_with(fault)
    prove identical(before.after_all(pull), before.after(actions[0]))
    if before.after(actions[0]) is some(opened) { gap_moves_back(opened, pins, moves) }
    after_both(before, pull, moves)
  }
}

pub proof fn damage_is_mended(fault: Fault) {
  claim if fault is :broken(at) { mends([:replace(at)], [fault]) }
  claim if fault is :short(between) { mends([:separate(between)], [fault]) }
}
