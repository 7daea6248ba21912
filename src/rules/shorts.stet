// No test settles a short (NOTES.md's rule 2).
part of state

spec fn keeps_short_rules(before: State, after: State) -> Bool {
  if before.has_steps_only_in_rework() {
    after.has_steps_only_in_rework() and forgets_no_short(before, after)
  }
}

spec fn State.has_steps_only_in_rework(self) -> Bool {
  every serial: Text {
    if @harnesses.row(serial) is some(harness) and not harness.rework.steps.is_empty() {
      harness.status == :in_rework and not harness.rework.is_held()
    }
  }
}

// A short can come and go, so no test may settle it. Its step is dropped only by a block, a change
// of design, scrapping, or findings that hold the harness.
spec fn forgets_no_short(before: State, after: State) -> Bool {
  holds_across(before, after, (serial, earlier, later) => {
    every step in earlier.rework.steps {
      if step.action is :separate(_) {
        later.status != :passed
          and later.latest_full_test == earlier.latest_full_test
          and if not later.rework.steps.has(step) {
            later.test_count == earlier.test_count
              and (newly_finished(before, after, serial, step.number) is not none
                or later.needs_inspection
                or later.design != earlier.design
                or later.status is :scrapped | :held)
          }
      }
    }
  })
}
