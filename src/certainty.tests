// The search never proposes these wrong answers, so nothing else runs the check's refusals.
import ./notation { at, groups }

fn mismatch(expected: Str, measured: Str) -> Mismatch {
  Mismatch { expected: groups(expected), measured: groups(measured) }
}

test "faults are confirmed only if they give what was measured" {
  rotated = mismatch("A.1 B.1, A.2 C.1, A.3 D.1", "A.1 C.1, A.2 D.1, A.3 B.1")
  expect confirms([:cycle(at("A.1 A.2 A.3"))], rotated)

  wrong: List<Fault> = each(
    [],
    [:cycle(at("A.3 A.2 A.1"))],
    [:shift(at("A.1 A.2 A.3"))],
    [:cycle(at("D.1 C.1 B.1"))],
    [:shift(at("A.1 A.2 A.3")), :shift(at("A.3 A.1"))],
    [:cycle(at("A.1 A.2 A.3")), :swap(at("A.4 A.5"))],
    [:cycle(at("A.1 A.2 A.3")), :shift(at("B.1"))],
    [:cycle(at("A.1 A.2 A.3")), :broken(at("B.1 C.1"))],
  )
  expect not confirms(wrong, rotated)
}

test "faults that explain a test aren't confirmed if others are as simple" {
  (expected, measured, faults): (Str, Str, List<Fault>) = each(
    // It could be at the other end.
    ("A.1 B.1, A.2 B.2", "A.1 B.2, A.2 B.1", [:swap(at("A.1 A.2"))]),
    // One swap in C is simpler.
    (
      "A.1 B.1 C.1, A.2 B.2 C.2",
      "A.1 B.1 C.2, A.2 B.2 C.1",
      [:swap(at("A.1 A.2")), :swap(at("B.1 B.2"))],
    ),
    // Either end could be in either spare.
    ("A.1 A.2 B.1", "A.3 A.4 B.1", [:shift(at("A.3 A.1")), :shift(at("A.4 A.2"))]),
    // A.2 needn't move.
    ("A.1 A.2 B.1", "A.2 A.3 B.1", [:shift(at("A.3 A.2 A.1"))]),
    // A wire is taken to be in its own connector.
    ("A.1 B.1, A.2 C.1", "A.1 C.1, A.2 B.1", [:swap(at("B.1 C.1"))]),
  )
  expect not confirms(faults, mismatch(expected, measured))
}
