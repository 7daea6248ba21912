// These tests break each rule in `State.rules` on purpose. The routes never do, so nothing else
// would notice if a rule were weakened or removed.
import ./diagnosis { Diagnosis }
import ./notation { at, full }
import ./rework { Worker }
import ./samples/big_door

// Returns the name of the rule that refuses this edit, if any does.
fn broken_rule(before: State, make_edit: fn(edit State), by: Str = "wen", role: Int = 0) -> Text? {
  var after = copy before, tx = saved_state.fake_tx(by, Moment.epoch(), role)
  make_edit(edit after)
  saved_state.run_rules(before, after, edit tx)
  "{try tx.broken_rule}"
}

test "only the administrator gives out roles and skills" {
  wen = Person { name: "wen", role: :worker, skills: [:repin] }
  expect broken_rule(State {}, state => state.people.put("wen", wen), role: roles.administrator)
    is none
  expect broken_rule(State {}, state => state.people.put("wen", wen))
    == "only the administrator gives out roles and skills"
}

fn with_design() -> State {
  var state = State {}
  state.designs.insert("door", big_door.design())
  state
}

test "a design never changes" {
  rule = "a design never changes"
  expect broken_rule(with_design(), state => state.designs.put("door-b", big_door.design(3)))
    is none
  expect broken_rule(with_design(), state => state.designs.put("door", big_door.design(3))) == rule
  expect broken_rule(with_design(), state => state.designs.remove("door")) == rule
}

// Tests harness h1 as a route would, except that it may save another report than it goes by.
fn add_test(
  edit state: State,
  measured: Str,
  saved: Str? = none,
  diagnosed: Diagnosis = Diagnosis {},
) {
  now = Moment.epoch()
  var h1 = state.harnesses.get("h1") else Harness("door", big_door.design(), now)
  matches = h1.record_test(big_door.design(), full(measured), diagnosed, now)
  state.tests.put(("h1", h1.test_count), TestRecord {
    bench: "b1",
    at: now,
    report: full(saved else measured),
    matches,
  })

  state.harnesses.put("h1", h1)
}

fn with_test(measured: Str) -> State {
  var state = with_design()
  add_test(edit state, measured)
  state
}

test "a test is never removed" {
  expect broken_rule(with_test(""), state => state.tests.remove(("h1", 1)))
    == "history is never rewritten"
}

test "a finished step is never changed or removed" {
  var state = with_test("")
  done = FinishedStep { action: :inspect, worker: "wen", at: Moment.epoch(), found: [] }
  expect broken_rule(state, after => after.finished_steps.put(("h1", 1), done)) is none

  state.finished_steps.put(("h1", 1), done)
  (rule, forged) = ("history is never rewritten", FinishedStep { ..done, worker: "ana" })
  expect broken_rule(state, after => after.finished_steps.put(("h1", 1), forged)) == rule
  expect broken_rule(state, after => after.finished_steps.remove(("h1", 1))) == rule
}

test "a failed full test gets a job" {
  diagnosed = Diagnosis { faults: [:broken(at("A.1 B.1"))] }
  expect broken_rule(with_design(), state => add_test(edit state, "", diagnosed: diagnosed)) is none
  expect broken_rule(with_design(), state => add_test(edit state, ""))
    == "a failed full test gets a job"
}

test "a pass needs a saved test that matches" {
  expect broken_rule(with_design(), state => add_test(edit state, big_door.good)) is none
  expect broken_rule(with_design(), state => add_test(edit state, big_door.good, saved: "A.1 B.1"))
    == "a harness passes only on its latest full test"
}

test "a pass can't ignore a later test, or be brought back after one" {
  rule = "a harness knows its latest full test"
  var state = with_test(big_door.good)
  passed = state.harnesses.get("h1") else panic("it was just tested")
  failed = TestRecord { bench: "b1", at: Moment.epoch(), report: full(""), matches: false }
  expect broken_rule(state, after => after.tests.put(("h1", 2), failed)) == rule

  add_test(edit state, "")
  expect broken_rule(state, after => after.harnesses.put("h1", passed)) == rule
}

test "only a supervisor changes a harness's design" {
  var state = with_test(big_door.good)
  role = each(roles.Role.all)
  state.people.put("sol", Person { name: "sol", role, skills: [] })
  state.designs.insert("door-b", big_door.design(3))
  expect broken_rule(state, after => change_to_door_b(edit after), by: "sol")
    == if role == :supervisor { none } else { some("only a supervisor changes a harness's design") }
}

test "a pass doesn't outlast a change to a saved design that joins other pins" {
  var state = with_test(big_door.good)
  state.people.put("sol", Person { name: "sol", role: :supervisor, skills: [] })
  state.designs.insert("door-b", Design {
    ..big_door.design(),
    groups: notation.groups(big_door.swapped),
  })

  expect broken_rule(state, after => change_to_door_b(edit after), by: "sol")
    == "a harness passes only on its latest full test"
}

// The harness is told that the two designs are alike, whatever is saved.
fn change_to_door_b(edit state: State) {
  var h1 = state.harnesses.get("h1") else panic("it has been tested")
  h1.change_design(big_door.design(), "door-b", big_door.design(), "sol", Moment.epoch())
  state.harnesses.put("h1", h1)
}

test "reinsertions are held to the saved design's limit, whatever the harness was told" {
  (now, wen) = (Moment.epoch(), Worker { id: "wen", name: "wen", skills: [:rewire] })
  var h1 = Harness("door", big_door.design(reinsertion_limit: 3), now)
  for step in 1..=3 {
    _ = h1.record_test(
      big_door.design(),
      full(""),
      Diagnosis { faults: [:broken(at("A.1 B.1"))] },
      now,
    )
    h1.claim_step(step, wen, now)
    _ = h1.finish_repair(step, :worker(wen), now)
    rule = broken_rule(with_design(), state => state.harnesses.put("h1", h1))
    expect if step <= 2 {
      rule is none
    } else {
      rule == "no pin is reinserted more often than its design allows"
    }
  }
}

test "replacements are held to the saved design's limit, whatever the harness was told" {
  (now, wen) = (Moment.epoch(), Worker { id: "wen", name: "wen", skills: [:crimp] })
  var h1 = Harness("door", big_door.design(reinsertion_limit: 0), now)
  _ = h1.record_test(
    big_door.design(),
    full(""),
    Diagnosis { faults: [:shift(at("A.6 A.1"))] },
    now,
  )
  h1.order_connectors(notation.replaceable(big_door.design(), "A"), now)
  h1.claim_step(2, wen, now)
  _ = h1.finish_repair(2, :worker(wen), now)
  expect broken_rule(with_design(), state => state.harnesses.put("h1", h1))
    == "no connector is replaced more often than its design allows"
}
