// These tests break each rule in `State.rules` on purpose. The routes never do, so nothing else
// would notice if a rule were weakened or removed.
import ./plant { door }

// Returns the name of the rule that refuses this edit, if any does.
fn broken_rule(before: State, make_edit: fn(edit State), by: Str = "wen", role: Int = 0) -> Text? {
  var after = copy before, tx = saved_state.fake_tx(by, Moment.epoch(), role)
  make_edit(edit after)
  saved_state.run_rules(before, after, edit tx)
  "{try tx.broken_rule}"
}

test "only the administrator gives out roles and skills" {
  wen = Person { name: "wen", role: :worker, skills: [:repin] }
  expect broken_rule(State {}, state => state.people.put("wen", wen), role: roles.administrator)
    is none
  expect broken_rule(State {}, state => state.people.put("wen", wen))
    == "only the administrator gives out roles and skills"
}

fn with_design() -> State {
  var state = State {}
  state.designs.insert("door", door())
  state
}

test "a design never changes" {
  rule = "a design never changes"
  expect broken_rule(with_design(), state => state.designs.put("door-b", door(3))) is none
  expect broken_rule(with_design(), state => state.designs.put("door", door(3))) == rule
  expect broken_rule(with_design(), state => state.designs.remove("door")) == rule
}
