import random
import ./board { Board }
import ./notation { at, between, design_of, groups, pins }
import ./samples/big_door
import ./samples/lamps
import ./wiring { Name, PinNumber }

fn of_door(measured: Str) -> Diagnosis { diagnose(big_door.design(), groups(measured)) }

fn certain(take faults: List<Fault>) -> Diagnosis { Diagnosis { faults } }

expect of_door("B.1 A.1, A.2 B.2, A.6, A.3 C.1, A.5 B.3 C.2, A.4 D.1") == Diagnosis {}

test "an open wire is a break, and so is a pin that's cut off from its splice" {
  expect of_door("A.2 B.2, A.3 C.1, A.4 D.1, A.5 C.2")
    == certain([:broken(at("A.1 B.1")), :broken(at("B.3"))])
}

test "two groups that are joined are a short" {
  expect of_door("A.1 B.1, A.2 B.2, A.3 C.1 A.4 D.1, A.5 B.3 C.2")
    == certain([:short(between("A.3 C.1", "A.4 D.1"))])
}

test "damage that could be in several places is an inspection" {
  diagnosis = of_door(
    each(
      "A.1 B.1, A.2 B.2 A.3 C.1 A.4 D.1, A.5 B.3 C.2",        // Three wires are joined.
      "A.1 B.1, A.2 B.2, A.3 C.1, A.4 D.1",                   // A whole splice is open.
      "A.1 B.1 B.4, A.2 B.2, A.3 C.1, A.4 D.1, A.5 B.3 C.2",  // A spare is connected.
      "A.1 B.1, A.2 B.2, A.3 D.1, A.5 B.3 C.2",               // One of two swapped wires is broken.
    )
  )
  expect diagnosis.faults.is_empty() and diagnosis.inspection is not none
}

test "a clear fault is recognized beside an unclear one" {
  diagnosis = of_door("A.2 B.2, A.3 C.1, A.4 D.1")
  expect diagnosis.faults == [:broken(at("A.1 B.1"))]
  expect diagnosis.inspection?.mismatch == Mismatch { expected: groups("A.5 B.3 C.2") }
}

test "two wires that go to different connectors are swapped where they meet" {
  expect of_door("A.1 B.1, A.2 B.2, A.4 C.1, A.3 D.1, A.5 B.3 C.2")
    == certain([:swap(at("A.3 A.4"))])
}

test "a longer cycle is one fault" {
  expect of_door("A.1 B.1, A.3 B.2, A.4 C.1, A.5 D.1, A.2 B.3 C.2")
    == certain([:cycle(at("A.2 A.5 A.4 A.3"))])
}

test "wires that have moved along into a spare pin are a shift" {
  expect of_door("A.1 B.1, A.2 B.2, A.3 C.1, A.5 D.1, A.6 B.3 C.2")
    == certain([:shift(at("A.6 A.5 A.4"))])
}

test "a swap that could be at either end is an inspection, with both as candidates" {
  diagnosis = of_door("A.1 B.2, A.2 B.1, A.3 C.1, A.4 D.1, A.5 B.3 C.2")
  candidates = diagnosis.inspection?.candidates else []
  expect diagnosis.faults.is_empty() and candidates.size == 2
  expect candidates.has([:swap(at("A.1 A.2"))]) and candidates.has([:swap(at("B.1 B.2"))])
}

test "an open wire isn't called broken while one like it has turned up in spare pins" {
  diagnosis = of_door("A.6 B.4, A.2 B.2, A.4 D.1, A.5 B.3 C.2")
  expect diagnosis.faults == [:broken(at("A.3 C.1"))]
  expect diagnosis.inspection?.mismatch
    == Mismatch { expected: groups("A.1 B.1"), measured: groups("A.6 B.4") }
}

test "a splice isn't called broken while one like it has turned up in other pins" {
  design = groups("A.1 B.1, A.2 B.2, A.3 C.1, A.4 B.3 C.2")
  expect diagnose(design_of(design), groups("A.1 B.1, A.2 C.1, A.3 B.2 C.3, A.4 B.3")).faults
    .is_empty()
}

test "an open wire isn't called broken while it may be in the pins of a splice that's in doubt" {
  design = groups("A.1 B.1, A.2 B.2 C.1")
  expect diagnose(design_of(design), groups("A.2 B.2, A.3 B.3 C.2")).faults.is_empty()
}

test "an open wire isn't called broken while it may be in spare pins, and shorted there" {
  design = groups("A.1 B.1, A.2 B.2 C.1")
  expect diagnose(design_of(design), groups("A.2 B.2 C.1 A.3 B.3")).faults.is_empty()
}

test "a shift is inspected while a dead wire that has lost its pin may be in the way" {
  // The wire for A.2 may be in A.3, or in A.1, where the wire in A.6 belongs.
  diagnosis = of_door("A.6 B.1, A.2 C.1, A.4 D.1, A.5 B.3 C.2")
  expect diagnosis.faults.is_empty()
  expect diagnosis.inspection?.mismatch.measured == groups("A.2 C.1, A.6 B.1")

  // No wire has gone dead in D.
  expect of_door("A.1 B.1, A.2 C.1, A.4 D.2, A.5 B.3 C.2").faults == [:shift(at("D.2 D.1"))]
}

test "a connector whose wires are all open may be unplugged, so they aren't called broken" {
  diagnosis = of_door("A.3 C.1, A.5 C.2, B.1")
  expect diagnosis.faults == [:broken(at("A.4 D.1"))]
  expect diagnosis.inspection?.mismatch.expected == groups("A.1 B.1, A.2 B.2, A.5 B.3 C.2")
}

// The lamps, with B and C in each other's sockets, and without the wire to D.
const misplugged = "A.1 C.1, A.2 C.2, A.3 B.1, A.4 B.2"

test "a break is still named beside two connectors that look exchanged" {
  diagnosis = diagnose(lamps.design(), groups(misplugged))
  expect diagnosis.faults == [:broken(at("A.5 D.1"))]
  expect diagnosis.inspection
    == diagnose(lamps.design(), groups("{misplugged}, A.5 D.1")).inspection
}

test "swaps are still named unless they exchange all the wires of two connectors that are alike" {
  expect diagnose(lamps.design(), groups("A.1 C.1, A.2 B.2, A.3 B.1, A.4 C.2, A.5 D.1"))
    == certain([:swap(at("A.1 A.3"))])

  unlike = Design {
    ..lamps.design(),
    connectors: Map.of_pairs([("A", 6), ("B", 2), ("C", 3), ("D", 2)]),
  }

  expect diagnose(unlike, groups("{misplugged}, A.5 D.1"))
    == certain([:swap(at("A.1 A.3")), :swap(at("A.2 A.4"))])
}

// ## Against every way to misassemble a small harness

fn has_lost_wire(assembly: Board) -> Bool {
  assembly.groups.any(group => group.all(end => assembly.places.get(end) != end))
}

test "misplaced wires are named exactly when one assembly is the simplest to measure that way" {
  set_time_limit(120s)
  (design, spares) = each(
    ("A.1 B.1, A.2 B.2, A.3 B.3", "A.4 B.4"),
    ("A.1 B.1, A.2 B.2", "A.3 A.4 B.3 B.4"),
    ("A.1 B.1, A.2 B.2, A.3 C.1, A.4 B.3 C.2", "A.5"),
    ("A.1 B.1 C.1, A.2 B.2 C.2, A.3 B.3 C.3", "C.4"),
    ("A.1 A.2 B.1, A.3 A.4 B.2, A.5 B.3", ""),
    ("A.1 A.2 B.1, A.3 A.4 C.1", "A.5"),
    ("A.1 A.2, A.3 A.4, A.5 B.1", "A.6"),
    ("A.1 B.1 C.1 D.1, A.2 B.2 C.2 D.2", "A.3 B.3 C.3"),
  )

  assemblies = board.every_assembly(groups(design), pins(spares))
  for measured, simplest in board.simplest_by_measurement(assemblies) {
    diagnosis = diagnose(design_of(groups(design)), measured)
    named = simplest[0].defects_in(diagnosis.faults)

    // Whatever is named has to be so in each of them.
    expect simplest.all(assembly => assembly.has_all(diagnosis.faults))
    if simplest.size == 1 and not has_lost_wire(simplest[0]) {
      expect diagnosis.inspection is none and named == simplest[0].defects()
    } else {
      candidates = diagnosis.inspection?.candidates else []
      expect candidates.size == min(simplest.size, 2)
      for candidate in candidates {
        expect simplest.any(
          assembly => assembly.defects() == assembly.defects_in(diagnosis.faults + candidate)
        )
      }
    }
  }
}

// The claims would hold even if the check refused everything, and sent it all to an inspector.
test "the check confirms whatever the search is sure of, in larger harnesses too" {
  var rng = random.new(1), confirmed = 0
  for _ in 0..300 {
    (wires, width) = (2 + rng.below(30), 3 + rng.below(6))
    design =
      List.filled_by(wires, wire => List.filled_by(width, end => notation.pin("J{end}.{wire + 1}")))
    var physical = Board {
      groups: design,
      places: Map.of(wiring.pins_in(design), end => (end, end)),
    }

    for _ in 0..rng.below(wires * width) {
      end = rng.below(width)
      physical.mix_up(design[rng.below(wires)][end], design[rng.below(wires)][end])
    }

    for part in mismatches.separate(design, physical.measure()) {
      (moves, is_sure) = match misplacement.simplest(part) {
        :one(only) => (only, has_anchors(part, only))
        :tie(first, _) => (first, false)
        :impossible => panic("no wire is damaged")
      }

      expect certainty.confirms(misplacement.as_faults(moves), part) == is_sure
      if is_sure and part.expected.size >= 10 { confirmed += 1 }
    }
  }

  expect confirmed >= 50
}

// ## Against every way to damage one as well

// The cases that NOTES.md makes inspections even if they have one simplest explanation.
fn needs_inspector(assembly: Board) -> Bool {
  has_lost_wire(assembly)
    or has_dead_connector(assembly)
    or seems_misplugged(assembly)
    or assembly.damage.any(defect => defect is :touch(a, b) and min(a.size, b.size) == 1)
    or assembly.groups.any(group => has_several_troubles(assembly, group))
}

fn has_dead_connector(assembly: Board) -> Bool {
  live = assembly.measure().flat_map(group => group.map(pin => pin.connector))
  wired = assembly.groups.flat_map(group => group.map(pin => pin.connector))
  wired.any(name => wired.count(other => other == name) >= 2 and not live.has(name))
}

fn seems_misplugged(assembly: Board) -> Bool {
  measured = assembly.measure()
  exchanged = board.exchanged_connectors(design_of(assembly.groups), measured)
  assembly.groups.any(group => {
    not measured.has(group.sorted()) and group.any(pin => exchanged.has(pin.connector))
  })
}

fn has_several_troubles(assembly: Board, group: Group) -> Bool {
  damage = assembly.damage.count(defect => match defect {
    :open(end) => group.has(end)
    :touch(first, second) => first.has(group[0]) or second.has(group[0])
    :stray(_, _) => false
  })

  damage >= 2 or (damage == 1 and group.any(end => assembly.places.get(end) != end))
}

test "breaks, shorts and mixtures are named only if every simplest explanation has them" {
  set_time_limit(120s)
  (design, spares) = each(
    ("A.1 B.1, A.2 B.2, A.3 C.1", "A.4"),
    ("A.1 B.1, A.2 B.2, A.3 B.3", ""),
    ("A.1 B.1, A.2 C.1, A.3 D.1, A.4 E.1", ""),
    ("A.1 B.1, A.2 C.1, A.3 B.2 C.2", "B.3"),
    ("A.1 B.1 C.1, A.2 B.2 C.2", "A.3"),
    ("A.1 B.1 C.1 D.1, A.2 B.2, C.2 D.2", ""),
    ("A.1 A.2 B.1, A.3 B.2", "A.4"),
    ("A.1 B.1, A.2 B.2 C.1", "A.3 B.3 C.2"),
    ("A.1 B.1 C.1, A.2 D.1 E.1", "A.3 B.3 C.2 D.2"),
    ("A.1 B.1 C.1, A.2 D.1, B.2 D.2", "A.3 B.3 C.2"),
    ("A.1 B.1, B.2 C.1, C.2 D.1, D.2 A.2", "A.3 C.3"),
    ("A.1 B.1, C.1 D.1, A.2 B.2 C.2 D.2", "A.3 B.3"),
    ("A.1 A.2, A.3 B.1, A.4 B.2", "A.5"),
  )

  boards = board.every_damaged_assembly(groups(design), pins(spares), most: 5)
  for measured, simplest in board.simplest_by_measurement(boards) {
    diagnosis = diagnose(design_of(groups(design)), measured)
    named = simplest[0].defects_in(diagnosis.faults)
    expect simplest.all(assembly => assembly.has_all(diagnosis.faults))

    is_certain = simplest.all(assembly => assembly.defects() == simplest[0].defects())
      and not needs_inspector(simplest[0])
    expect (diagnosis.inspection is none) == is_certain
    if is_certain { expect named == simplest[0].defects() }
  }
}

// ## Against random harnesses whose plugs are mixed up

// Wires, jumpers and splices among some connectors, most of which have the same number of pins.
fn random_design(edit rng: random.Rng) -> Design {
  var connectors = Map<Name, PinNumber>(), free = List<Pin>()
  for name in ["A", "B", "C", "D", "E"][..2 + rng.below(4)] {
    count = [3, 3, 3, 3, 4, 6][rng.below(6)]
    connectors[Name(name)] = count
    for number in 1..=count { free.push(Pin { connector: name, number }) }
  }

  rng.shuffle(edit free)
  var wired = List<Group>()
  while free.size >= 3 + rng.below(3) {
    wired.push(free.split_off(free.size - [2, 2, 2, 3][rng.below(4)]))
  }

  Design { connectors, groups: wired, reinsertion_limit: 2 }
}

fn random_test(intended: Design, edit rng: random.Rng) -> Wiring {
  var physical = board.assemble(intended.groups)
  ends = wiring.pins_in(intended.groups)
  for _ in 0..rng.below(3) {
    end = ends[rng.below(ends.size)]
    neighbor = Pin { ..end, number: 1 + rng.below(3) }
    if neighbor == end { physical.cut(end) } else { physical.mix_up(end, neighbor) }
  }

  plugs = intended.connectors.keys().map(name => Text(name))
  var sockets = copy plugs
  for _ in 0..=rng.below(2) { sockets.swap(rng.below(plugs.size), rng.below(plugs.size)) }
  board.plugged_into(physical.measure(), plugs, sockets)
}

// The same design, except that no two of its connectors have the same number of pins.
fn with_unlike_connectors(intended: Design) -> Design {
  var connectors = Map<Name, PinNumber>()
  for index, name in intended.connectors.keys() { connectors[name] = 10 + index }
  Design { ..intended, connectors }
}

test "each part that reaches connectors that look exchanged is inspected, and no other changes" {
  var rng = random.new(1), repairs_avoided = 0
  for _ in 0..30_000 {
    intended = random_design(edit rng)
    measured = random_test(intended, edit rng)
    exchanged = board.exchanged_connectors(intended, measured)
    otherwise = diagnose(with_unlike_connectors(intended), measured)

    var inspected = pins_inspected(otherwise)
    for part in mismatches.separate(intended.groups, measured) {
      reached = wiring.pins_in(part.expected + part.measured)
      if reached.any(pin => exchanged.has(pin.connector)) { inspected.extend(reached) }
    }

    diagnosis = diagnose(intended, measured)
    expect diagnosis.faults == otherwise.faults.filter(fault => not inspected.has(fault.pins()[0]))
    expect pins_inspected(diagnosis) == inspected
    if diagnosis != otherwise { repairs_avoided += 1 }
  }

  expect repairs_avoided >= 100
}

fn pins_inspected(diagnosis: Diagnosis) -> Set<Pin> {
  mismatch = diagnosis.inspection?.mismatch else Mismatch {}
  Set.of(wiring.pins_in(mismatch.expected + mismatch.measured))
}
