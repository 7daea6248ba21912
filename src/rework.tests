import ./fault { Mismatch }
import ./notation { at, between, groups, pins }
import ./samples/big_door

fn started(limit: Size, take faults: List<Fault>, take inspection: Inspection? = none) -> Rework {
  var work = Rework(limit)
  work.start(Diagnosis { faults, inspection })
  work
}

fn crossed_pair() -> Inspection {
  mismatch = Mismatch { expected: groups("A.1 B.1, A.2 B.2"), measured: groups("A.1 B.2, A.2 B.1") }
  Inspection { mismatch, candidates: [] }
}

test "an inspection comes before the repairs" {
  work = started(1, [:swap(at("A.3 A.4"))], crossed_pair())
  expect work.steps.map(step => (step.number, step.job)) == [(1, 0), (2, 1), (3, 1), (4, 1)]
  expect work.steps[0].action == :inspect
}

test "withdrawn steps use up no reinsertions, and their numbers aren't used again" {
  var work = started(1, [:swap(at("A.3 A.4"))])
  work.start(Diagnosis { faults: [:swap(at("A.3 A.4"))] })
  expect work.steps.map(step => step.number) == [4, 5, 6]
}

test "with a limit of 0, only a short can be repaired" {
  short = Fault.short(between("A.1 B.1", "A.2 B.2"))
  expect started(0, [short]).steps.size == 1

  work = started(0, [short, :broken(at("A.3 C.1"))])
  expect work.steps.is_empty() and work.worn_pins == pins("A.3 C.1")
}

test "jobs that share a pin are counted together" {
  faults: List<Fault> = [:swap(at("A.3 A.4")), :broken(at("A.3 C.1"))]
  expect started(1, faults).worn_pins == pins("A.3")
  expect started(2, faults).steps.size == 4
}

fn Rework.order(edit self) {
  @order_connectors(notation.replaceable(big_door.design(), "A B C D"))
}

const now = Moment.epoch()
const wen: Worker = Worker { id: "wen", name: "wen", skills: copy Skill.all }

fn Rework.do_step(edit self) {
  @claim_step(@steps[0].number, wen, now)
  _ = @finish_repair(@steps[0].number, :worker(wen), now)
}

fn Rework.inspect(edit self, reported: List<Fault>) {
  @claim_step(@steps[0].number, wen, now)
  _ = @finish_inspection(@steps[0].number, wen, reported, now)
}

fn Rework.in_brief(self) -> Text {
  @steps.map(step => notation.in_brief(step.action)).join(", ")
}

test "an order replaces just the worn connectors, by name, and a fault that spans two keeps its steps" {
  var work = started(1, [:broken(at("C.1 A.3"))])
  work.do_step()
  work.start(Diagnosis { faults: [:swap(at("C.1 A.3")), :shift(at("D.2 D.1"))] })
  work.order()
  expect work.in_brief() == "reterminate A, reterminate C, pull, move, insert, move"
}

test "a test between two replacements keeps the first, and withdraws the second" {
  var work = started(1, [:broken(at("A.1 B.1"))])
  work.do_step()
  work.start(Diagnosis { faults: [:broken(at("A.1 B.1"))] })
  work.order()
  work.do_step()
  expect not work.is_under_way()

  work.start(Diagnosis { faults: [:broken(at("A.1 B.1"))] })
  expect work.worn_pins == pins("B.1") and work.replacements.keys() == ["A"]
  work.order()
  expect work.in_brief() == "reterminate B, replace A.1 B.1"
}

test "an order includes an inspection only if the latest test's is unreported" {
  var work = started(0, [], crossed_pair())
  work.inspect(reported: [:swap(at("B.1 B.2"))])
  work.order()
  expect work.in_brief() == "reterminate B B.1>B.2 B.2>B.1"

  work.start(Diagnosis { faults: [:shift(at("D.2 D.1"))], inspection: crossed_pair() })
  work.order()
  expect work.in_brief() == "inspect, reterminate D D.2>D.1"
  work.inspect(reported: [])
  expect work.in_brief() == "reterminate D D.2>D.1"
}
