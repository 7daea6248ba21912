// The search never proposes these wrong answers, so nothing else runs the check's refusals.
import ./notation { at, groups }

fn mismatch(expected: Str, measured: Str) -> Mismatch {
  Mismatch { expected: groups(expected), measured: groups(measured) }
}

test "faults are confirmed only if they give what was measured" {
  rotated = mismatch("A.1 B.1, A.2 C.1, A.3 D.1", "A.1 C.1, A.2 D.1, A.3 B.1")
  expect confirms([:cycle(at("A.1 A.2 A.3"))], rotated)

  wrong: List<Fault> = each(
    [],
    [:cycle(at("A.3 A.2 A.1"))],
    [:shift(at("A.1 A.2 A.3"))],
    [:cycle(at("D.1 C.1 B.1"))],
    [:shift(at("A.1 A.2 A.3")), :shift(at("A.3 A.1"))],
    [:cycle(at("A.1 A.2 A.3")), :swap(at("A.4 A.5"))],
    [:cycle(at("A.1 A.2 A.3")), :shift(at("B.1"))],
    [:cycle(at("A.1 A.2 A.3")), :broken(at("B.1 C.1"))],
  )
  expect not confirms(wrong, rotated)
}
