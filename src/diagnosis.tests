import ./board { Board }
import ./notation { at, between, groups, pins }
import ./plant { door_groups }

fn of_door(measured: Str) -> Diagnosis { diagnose(groups(door_groups), groups(measured)) }

fn certain(take faults: List<Fault>) -> Diagnosis { Diagnosis { faults } }

expect of_door("B.1 A.1, A.2 B.2, A.6, A.3 C.1, A.5 B.3 C.2, A.4 D.1") == Diagnosis {}

test "an open wire is a break, and so is a pin that's cut off from its splice" {
  expect of_door("A.2 B.2, A.3 C.1, A.4 D.1, A.5 C.2")
    == certain([:broken(at("A.1 B.1")), :broken(at("B.3"))])
}

test "two groups that are joined are a short" {
  expect of_door("A.1 B.1, A.2 B.2, A.3 C.1 A.4 D.1, A.5 B.3 C.2")
    == certain([:short(between("A.3 C.1", "A.4 D.1"))])
}

test "damage that could be in several places is an inspection" {
  diagnosis = of_door(
    each(
      "A.1 B.1, A.2 B.2 A.3 C.1 A.4 D.1, A.5 B.3 C.2",        // Three wires are joined.
      "A.1 B.1, A.2 B.2, A.3 C.1, A.4 D.1",                   // A whole splice is open.
      "A.1 B.1 B.4, A.2 B.2, A.3 C.1, A.4 D.1, A.5 B.3 C.2",  // A spare is connected.
      "A.1 B.1, A.2 B.2, A.3 D.1, A.5 B.3 C.2",               // One of two swapped wires is broken.
    )
  )
  expect diagnosis.faults.is_empty() and diagnosis.inspection is not none
}

test "a clear fault is recognized beside an unclear one" {
  diagnosis = of_door("A.2 B.2, A.3 C.1, A.4 D.1")
  expect diagnosis.faults == [:broken(at("A.1 B.1"))]
  expect diagnosis.inspection?.mismatch == Mismatch { expected: groups("A.5 B.3 C.2") }
}

test "two wires that go to different connectors are swapped where they meet" {
  expect of_door("A.1 B.1, A.2 B.2, A.4 C.1, A.3 D.1, A.5 B.3 C.2")
    == certain([:swap(at("A.3 A.4"))])
}

test "a longer cycle is one fault" {
  expect of_door("A.1 B.1, A.3 B.2, A.4 C.1, A.5 D.1, A.2 B.3 C.2")
    == certain([:cycle(at("A.2 A.5 A.4 A.3"))])
}

test "wires that have moved along into a spare pin are a shift" {
  expect of_door("A.1 B.1, A.2 B.2, A.3 C.1, A.5 D.1, A.6 B.3 C.2")
    == certain([:shift(at("A.6 A.5 A.4"))])
}

test "a swap that could be at either end is an inspection, with both as candidates" {
  diagnosis = of_door("A.1 B.2, A.2 B.1, A.3 C.1, A.4 D.1, A.5 B.3 C.2")
  candidates = diagnosis.inspection?.candidates else []
  expect diagnosis.faults.is_empty() and candidates.size == 2
  expect candidates.has([:swap(at("A.1 A.2"))]) and candidates.has([:swap(at("B.1 B.2"))])
}

test "an open wire isn't called broken while one like it has turned up in spare pins" {
  diagnosis = of_door("A.6 B.4, A.2 B.2, A.4 D.1, A.5 B.3 C.2")
  expect diagnosis.faults == [:broken(at("A.3 C.1"))]
  expect diagnosis.inspection?.mismatch
    == Mismatch { expected: groups("A.1 B.1"), measured: groups("A.6 B.4") }
}

test "a splice isn't called broken while one like it has turned up in other pins" {
  design = groups("A.1 B.1, A.2 B.2, A.3 C.1, A.4 B.3 C.2")
  expect diagnose(design, groups("A.1 B.1, A.2 C.1, A.3 B.2 C.3, A.4 B.3")).faults.is_empty()
}

test "a connector whose wires are all open may be unplugged, so they aren't called broken" {
  diagnosis = of_door("A.3 C.1, A.5 C.2, B.1")
  expect diagnosis.faults == [:broken(at("A.4 D.1"))]
  expect diagnosis.inspection?.mismatch.expected == groups("A.1 B.1, A.2 B.2, A.5 B.3 C.2")
}

// ## Against every way to misassemble a small harness

// Where these faults say that each stray wire belongs.
fn strays_of(faults: [Fault]) -> Moves {
  var strays = Moves()
  for fault in faults {
    chain = match fault {
      :swap(it) | :cycle(it) => it.pins + [it.pins[0]]
      :shift(it) => copy it.pins
      :broken(_) | :short(_) => panic("no wire is damaged")
    }

    for index in 1..chain.size { strays[chain[index - 1]] = chain[index] }
  }

  strays
}

fn has_lost_wire(assembly: Board) -> Bool {
  assembly.groups.any(group => group.all(end => assembly.places.get(end) != end))
}

test "misplaced wires are named exactly when one assembly is the simplest to measure that way" {
  set_time_limit(120s)
  (design, spares) = each(
    ("A.1 B.1, A.2 B.2, A.3 B.3", "A.4 B.4"),
    ("A.1 B.1, A.2 B.2", "A.3 A.4 B.3 B.4"),
    ("A.1 B.1, A.2 B.2, A.3 C.1, A.4 B.3 C.2", "A.5"),
    ("A.1 B.1 C.1, A.2 B.2 C.2, A.3 B.3 C.3", "C.4"),
    ("A.1 A.2 B.1, A.3 A.4 B.2, A.5 B.3", ""),
    ("A.1 A.2 B.1, A.3 A.4 C.1", "A.5"),
    ("A.1 A.2, A.3 A.4, A.5 B.1", "A.6"),
    ("A.1 B.1 C.1 D.1, A.2 B.2 C.2 D.2", "A.3 B.3 C.3"),
  )

  assemblies = board.every_assembly(groups(design), pins(spares))
  for measured, alike in assemblies.group_by(assembly => assembly.measure()) {
    fewest = alike.map(assembly => assembly.strays().size).min()
    simplest = alike.filter(assembly => assembly.strays().size == fewest)
    diagnosis = diagnose(groups(design), measured)
    named = strays_of(diagnosis.faults)

    // Whatever is named has to be so in each of them.
    expect simplest.all(assembly => named.all((pin, home) => assembly.strays().get(pin) == home))
    if simplest.size == 1 and not has_lost_wire(simplest[0]) {
      expect diagnosis.inspection is none and named == simplest[0].strays()
    } else {
      candidates = diagnosis.inspection?.candidates else []
      expect candidates.size == min(simplest.size, 2)
      for candidate in candidates {
        expect simplest.any(
          assembly => assembly.strays() == strays_of(diagnosis.faults + candidate)
        )
      }
    }
  }
}
