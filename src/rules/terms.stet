// Terms that the rules share, for comparing the states before and after a change.
part of state

// Whether this is true of each harness that's in both states, given its serial and its two rows.
spec fn holds_across(
  before: State,
  after: State,
  rule: fn(Text, Harness, Harness) -> Bool,
) -> Bool {
  every serial: Text {
    if before.harnesses.row(serial) is some(earlier)
        and after.harnesses.row(serial) is some(later) {
      rule(serial, earlier, later)
    }
  }
}

// The step that this change has recorded as finished, if it has.
spec fn newly_finished(before: State, after: State, serial: Text, number: Int) -> FinishedStep? {
  if before.finished_steps.row((serial, number)) is not none { return none }
  after.finished_steps.row((serial, number))
}
