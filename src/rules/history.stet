// Designs, tests and finished steps are a true record, for good (NOTES.md's rules 10 and 11).
part of state

fn designs_are_fixed(before: State, after: State) -> Bool {
  after.designs.all_old_rows(before.designs, _ => false)
}

fn history_is_fixed(before: State, after: State) -> Bool {
  after.tests.all_old_rows(before.tests, _ => false)
    and after.finished_steps.all_old_rows(before.finished_steps, _ => false)
}

// Rule 11. A new test names the design that its harness has, and its verdict is that design's.
spec fn tests_name_their_design(before: State, after: State) -> Bool {
  every serial: Text {
    every number: Int {
      if before.tests.row((serial, number)) is none
          and after.tests.row((serial, number)) is some(test) {
        after.harnesses.row(serial) is some(harness)
          and test.design == harness.design
          and after.designs.row(harness.design) is some(intended)
          and test.matches == test.report.matches(intended)
      }
    }
  }
}
