import ./notation { at, between, groups }
import ./plant { door_groups }

fn of_door(measured: Str) -> Diagnosis { diagnose(groups(door_groups), groups(measured)) }

fn certain(take faults: List<Fault>) -> Diagnosis { Diagnosis { faults } }

expect of_door("B.1 A.1, A.2 B.2, A.6, A.3 C.1, A.5 B.3 C.2, A.4 D.1") == Diagnosis {}

test "an open wire is a break, and so is a pin that's cut off from its splice" {
  expect of_door("A.2 B.2, A.3 C.1, A.4 D.1, A.5 C.2")
    == certain([:broken(at("A.1 B.1")), :broken(at("B.3"))])
}

test "two groups that are joined are a short" {
  expect of_door("A.1 B.1, A.2 B.2, A.3 C.1 A.4 D.1, A.5 B.3 C.2")
    == certain([:short(between("A.3 C.1", "A.4 D.1"))])
}

test "damage that could be in several places is an inspection" {
  diagnosis = of_door(
    each(
      "A.1 B.1, A.2 B.2 A.3 C.1 A.4 D.1, A.5 B.3 C.2",        // Three wires are joined.
      "A.1 B.1, A.2 B.2, A.3 C.1, A.4 D.1",                   // A whole splice is open.
      "A.1 B.1 B.4, A.2 B.2, A.3 C.1, A.4 D.1, A.5 B.3 C.2",  // A spare is connected.
      "A.1 B.1, A.2 B.2, A.3 D.1, A.5 B.3 C.2",               // One of two swapped wires is broken.
    )
  )
  expect diagnosis.faults.is_empty() and diagnosis.inspections.size == 1
}

test "a clear fault is recognized beside an unclear one" {
  diagnosis = of_door("A.2 B.2, A.3 C.1, A.4 D.1")
  expect diagnosis.faults == [:broken(at("A.1 B.1"))]
  expect diagnosis.inspections.map(it => it.mismatch)
    == [Mismatch { expected: groups("A.5 B.3 C.2") }]
}
