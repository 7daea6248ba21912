import ./notation { at, between, groups }

// A.4 is a spare, and A.3 was found to be connected to nothing.
fn inspected() -> Mismatch {
  Mismatch {
    expected: groups("A.1 B.1, A.2 B.2, A.3 B.3 C.1"),
    measured: groups("A.1 B.2, A.2 B.1, A.4 B.3"),
  }
}

test "misplaced wires are put right before damage is repaired" {
  short = Fault.short(between("B.2 A.2", "A.4"))
  broken = Fault.broken(at(each("A.1 B.1", "C.1", "B.3 C.1")))
  misplaced: Fault = each(:swap(at("A.1 B.2")), :cycle(at("B.1 B.2 B.3")), :shift(at("A.4 A.3")))
  expect accept(inspected(), [short, broken, misplaced]) == [misplaced, broken, short]
}

test "a fault that no steps could mend is refused" {
  fault: Fault = each(
    :swap(at("")),
    :swap(at("A.1 A.1")),
    :swap(at("A.1 A.5")),
    :swap(at("A.1 A.4")),
    :swap(at("A.1 A.2 A.3")),
    :cycle(at("A.1 A.2")),
    :shift(at("A.3")),
    :shift(at("A.1 A.4 A.3")),
    :shift(at("A.1 A.2")),
    :broken(at("")),
    :broken(at("A.1")),
    :broken(at("A.4")),
    :broken(at("A.1 B.2")),
    :short(between("A.1", "A.2 B.2")),
    :short(between("A.1 B.1", "")),
    :short(between("A.1 B.1", "A.1 B.1")),
    :short(between("A.1 B.1", "A.5")),
  )
  expect accept(inspected(), [fault]) fails error.Error { status: 400, .. }
}

test "the same repair can't be asked for twice" {
  fault: Fault = each(:swap(at("A.1 A.2")), :broken(at("C.1")), :short(between("A.1 B.1", "A.4")))
  expect accept(inspected(), [fault, fault]) fails error.Error { status: 400, .. }
}
