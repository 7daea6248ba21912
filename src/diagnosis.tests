import ./notation { at, between, groups }
import ./plant { door_groups }

fn of_door(measured: Str) -> Diagnosis { diagnose(groups(door_groups), groups(measured)) }

fn certain(take faults: List<Fault>) -> Diagnosis { Diagnosis { faults } }

expect of_door("B.1 A.1, A.2 B.2, A.6, A.3 C.1, A.5 B.3 C.2, A.4 D.1") == Diagnosis {}

test "an open wire is a break, and so is a pin that's cut off from its splice" {
  expect of_door("A.2 B.2, A.3 C.1, A.4 D.1, A.5 C.2")
    == certain([:broken(at("A.1 B.1")), :broken(at("B.3"))])
}

test "two groups that are joined are a short" {
  expect of_door("A.1 B.1, A.2 B.2, A.3 C.1 A.4 D.1, A.5 B.3 C.2")
    == certain([:short(between("A.3 C.1", "A.4 D.1"))])
}

test "damage that could be in several places is an inspection" {
  diagnosis = of_door(
    each(
      "A.1 B.1, A.2 B.2 A.3 C.1 A.4 D.1, A.5 B.3 C.2",        // Three wires are joined.
      "A.1 B.1, A.2 B.2, A.3 C.1, A.4 D.1",                   // A whole splice is open.
      "A.1 B.1 B.4, A.2 B.2, A.3 C.1, A.4 D.1, A.5 B.3 C.2",  // A spare is connected.
      "A.1 B.1, A.2 B.2, A.3 D.1, A.5 B.3 C.2",               // One of two swapped wires is broken.
    )
  )
  expect diagnosis.faults.is_empty() and diagnosis.inspection is not none
}

test "a clear fault is recognized beside an unclear one" {
  diagnosis = of_door("A.2 B.2, A.3 C.1, A.4 D.1")
  expect diagnosis.faults == [:broken(at("A.1 B.1"))]
  expect diagnosis.inspection?.mismatch == Mismatch { expected: groups("A.5 B.3 C.2") }
}

test "two wires that go to different connectors are swapped where they meet" {
  expect of_door("A.1 B.1, A.2 B.2, A.4 C.1, A.3 D.1, A.5 B.3 C.2")
    == certain([:swap(at("A.3 A.4"))])
}

test "a longer cycle is one fault" {
  expect of_door("A.1 B.1, A.3 B.2, A.4 C.1, A.5 D.1, A.2 B.3 C.2")
    == certain([:cycle(at("A.2 A.5 A.4 A.3"))])
}

test "wires that have moved along into a spare pin are a shift" {
  expect of_door("A.1 B.1, A.2 B.2, A.3 C.1, A.5 D.1, A.6 B.3 C.2")
    == certain([:shift(at("A.6 A.5 A.4"))])
}

test "a swap that could be at either end is an inspection, with both as candidates" {
  diagnosis = of_door("A.1 B.2, A.2 B.1, A.3 C.1, A.4 D.1, A.5 B.3 C.2")
  candidates = diagnosis.inspection?.candidates else []
  expect diagnosis.faults.is_empty() and candidates.size == 2
  expect candidates.has([:swap(at("A.1 A.2"))]) and candidates.has([:swap(at("B.1 B.2"))])
}

test "an open wire isn't called broken while one like it has turned up in spare pins" {
  diagnosis = of_door("A.6 B.4, A.2 B.2, A.4 D.1, A.5 B.3 C.2")
  expect diagnosis.faults == [:broken(at("A.3 C.1"))]
  expect diagnosis.inspection?.mismatch
    == Mismatch { expected: groups("A.1 B.1"), measured: groups("A.6 B.4") }
}
