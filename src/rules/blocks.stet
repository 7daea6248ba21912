// What follows a blocked step (NOTES.md's rules 4 and 14).
part of state

spec fn keeps_block_rules(before: State, after: State, tx: Tx) -> Bool {
  forgets_no_block(before, after)
    and (if before.withholds_repairs() and before.respects_reinsertion_limits() {
      after.withholds_repairs()
    })
    and (if before.withholds_repairs() { keeps_latest_block(before, after, tx.now) })
}

// Rule 4. A harness goes on needing an inspection until findings are recorded, or a new full test
// passes it.
spec fn forgets_no_block(before: State, after: State) -> Bool {
  holds_across(before, after, (serial, earlier, later) => {
    if earlier.needs_inspection and not later.needs_inspection {
      (later.status == :passed and later.latest_full_test != earlier.latest_full_test)
        or any number: Int {
          newly_finished(before, after, serial, number) is some(done) and done.found is not none
        }
    }
  })
}

// Rule 4. No harness that needs an inspection has a repair step.
spec fn State.withholds_repairs(self) -> Bool {
  every serial: Text {
    if @harnesses.row(serial) is some(harness) { harness.withholds_repairs() }
  }
}

// Rule 14. A block is what makes a harness need an inspection. Each is put on record, and nothing
// else changes that record.
spec fn keeps_latest_block(before: State, after: State, now: Moment) -> Bool {
  holds_across(before, after, (_, earlier, later) => {
    if later.needs_inspection and not earlier.needs_inspection {
      later.last_blocked is some(blocked)
        and earlier.rework.steps.first() is some(next)
        and blocked.step == next.number
        and blocked.action == next.action
        and earlier.rework.holder?.name == blocked.worker
        and blocked.at == now
    } else {
      later.last_blocked == earlier.last_blocked
    }
  })
}
