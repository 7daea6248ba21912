// A part of a test may have one explanation by itself, and others in view of the rest of the test.
import ./design { Design }
import ./explanation { is_clear_of_exchanges }
import ./fault { Explained, Mismatch }
import ./mismatches { is_part_of }
import ./misplacement
import ./plugs
import ./wiring { Group, Wiring }

// Whether each part that seems damaged may not be. Its connector may be unplugged, or its wire may
// be in other pins, if an unexplained group reaches the connectors of two of its ends. What was
// measured in a doubted part is unexplained too, so one doubt can raise another.
pub fn about_damage(damaged: [Explained], unclear: Mismatch, dead: Set<Text>) -> List<Bool> {
  var doubted =
    damaged.map(part => part.faults.any(fault => fault.pins().any(pin => dead.has(pin.connector))))
  var unexplained = copy unclear.measured
  for index, part in damaged {
    if doubted[index] { unexplained.extend(part.mismatch.measured) }
  }

  var routes_tried = Set<List<Text>>()
  while unexplained.pop() is some(stray) {
    route = misplacement.route(stray)
    if not routes_tried.add(route) { continue }

    reached = Set.of(route)
    for index, part in damaged {
      if doubted[index] { continue }
      if part.mismatch.expected.any(group => group.count(pin => reached.has(pin.connector)) >= 2) {
        doubted[index] = true
        unexplained.extend(part.mismatch.measured)
      }
    }
  }

  doubted
}

// The connectors that have several wires, all of them open. Those may just not have been plugged
// into the bench.
pub fn dead_connectors(expected: [Group], measured: [Group]) -> Set<Text> {
  live = Set.of(wiring.pins_in(measured.filter(group => group.size >= 2)).map(pin => pin.connector))
  wired = wiring.pins_in(expected).group_by(pin => pin.connector)
  Set.of(wired.filter_map((name, pins) => if pins.size >= 2 and not live.has(name) {
    name
  } else {
    none
  }))
}

// Whether each part has a shift whose last pin may not be empty. If the unclear part has damage, a
// wire that has gone dead there may be in any pin of its connector, and no bench can see it.
pub fn about_shifts(misplaced: [Explained], unclear: Mismatch) -> List<Bool> {
  dead_pins = wiring.without(wiring.pins_in(unclear.expected), wiring.pins_in(unclear.measured))
  affected = Set.of(dead_pins.map(pin => pin.connector))
  doubted = misplaced.map(part => {
    part.faults.any(fault => fault is :shift(at) and affected.has(at.pins[0].connector))
  })

  if doubted.has(true) and misplacement.simplest(unclear) is :impossible { return doubted }
  List.filled(misplaced.size, false)
}

// Whether each part may only be due to two plugs that were mixed up on the bench.
pub fn about_plugs(parts: [Explained], intended: Design, measured: Wiring) -> List<Bool> {
  proved require every part in parts { is_part_of(part.mismatch, intended.groups, measured) }
  claim result.size == parts.size and every index, part in parts {
    result[index] or is_clear_of_exchanges(part.mismatch, intended, measured)
  }

  comparison = plugs.Comparison(intended, measured)
  parts.map(part => comparison.has_exchange_in(part.mismatch))
}
