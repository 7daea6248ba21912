import ./fault { Mismatch }
import ./notation { at, between, groups, pins }

fn started(limit: Size, take faults: List<Fault>, take inspection: Inspection? = none) -> Rework {
  var work = Rework(limit)
  work.start(Diagnosis { faults, inspection })
  work
}

fn crossed_pair() -> Inspection {
  mismatch = Mismatch { expected: groups("A.1 B.1, A.2 B.2"), measured: groups("A.1 B.2, A.2 B.1") }
  Inspection { mismatch, candidates: [] }
}

test "an inspection comes before the repairs" {
  work = started(1, [:swap(at("A.3 A.4"))], crossed_pair())
  expect work.steps.map(step => (step.number, step.job)) == [(1, 0), (2, 1), (3, 1), (4, 1)]
  expect work.steps[0].action == :inspect
}

test "withdrawn steps use up no reinsertions, and their numbers aren't used again" {
  var work = started(1, [:swap(at("A.3 A.4"))])
  work.start(Diagnosis { faults: [:swap(at("A.3 A.4"))] })
  expect work.steps.map(step => step.number) == [4, 5, 6]
}

test "with a limit of 0, only a short can be repaired" {
  short = Fault.short(between("A.1 B.1", "A.2 B.2"))
  expect started(0, [short]).steps.size == 1

  work = started(0, [short, :broken(at("A.3 C.1"))])
  expect work.steps.is_empty() and work.worn_pins == pins("A.3 C.1")
}

test "jobs that share a pin are counted together" {
  faults: List<Fault> = [:swap(at("A.3 A.4")), :broken(at("A.3 C.1"))]
  expect started(1, faults).worn_pins == pins("A.3")
  expect started(2, faults).steps.size == 4
}
