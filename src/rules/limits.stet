// The limits on reinsertions and replacements, and their counts (NOTES.md's rules 5 to 7).
part of state

// ## Checked on every write

// Rule 5.
fn reinsertions_fit(before: State, after: State) -> Bool {
  after.harnesses.all_changes(before.harnesses, (_, _, now) => {
    harness = now else return true
    intended = after.designs.get(harness.design) else return false
    harness.rework.reinsertions.all((_, count) => count <= intended.reinsertion_limit)
  })
}

// Rule 7.
fn replacements_fit(before: State, after: State) -> Bool {
  after.harnesses.all_changes(before.harnesses, (_, _, now) => {
    harness = now else return true
    intended = after.designs.get(harness.design) else return false
    harness.rework.replacements.all((name, count) => count <= intended.replacement_limit(name))
  })
}

// ## Proved of every route

spec fn keeps_limit_rules(before: State, after: State, tx: Tx) -> Bool {
  (if before.respects_reinsertion_limits() { after.respects_reinsertion_limits() })
    and forgets_no_reinsertion(before, after)
    and counts_each_step_once(before, after)
    and (if before.respects_replacement_limits() { after.respects_replacement_limits() })
    and only_supervisor_orders(before, after, tx.user_id)
}

// Rule 5. For every harness, the steps that are finished and those that are waiting, taken
// together, keep each pin within its design's limit.
spec fn State.respects_reinsertion_limits(self) -> Bool {
  every serial: Text {
    if @harnesses.row(serial) is some(harness) {
      harness.rework.is_within_limit()
        and @designs.row(harness.design)?.reinsertion_limit == harness.rework.reinsertion_limit
    }
  }
}

// Rule 6. A count goes down only when its connector's replacement is recorded as finished. Without
// this, a harness could stay within its limit by starting its count again.
spec fn forgets_no_reinsertion(before: State, after: State) -> Bool {
  every serial: Text {
    if before.harnesses.row(serial) is some(earlier) {
      after.harnesses.row(serial) is some(later) and every pin: Pin {
        count_of(later.rework.reinsertions, pin) >= count_of(earlier.rework.reinsertions, pin)
          or any number: Int {
            newly_finished(before, after, serial, number) is some(done)
              and done.action.replaces(pin.connector)
          }
      }
    }
  }
}

// Rule 6. Recording a step as finished counts just what it did, and nothing else moves the counts.
spec fn counts_each_step_once(before: State, after: State) -> Bool {
  holds_across(before, after, (serial, earlier, later) => {
    (every number: Int {
      if newly_finished(before, after, serial, number) is some(done) {
        later.rework.has_counted(done.action, earlier.rework)
      }
    })
      and (later.rework.has_counts_of(earlier.rework)
        or any number: Int { newly_finished(before, after, serial, number) is not none })
  })
}

// Rule 7. No connector's finished and waiting replacements, taken together, exceed its design's
// limit.
spec fn State.respects_replacement_limits(self) -> Bool {
  every serial: Text {
    if @harnesses.row(serial) is some(harness) {
      @designs.row(harness.design) is some(intended) and every connector: Text {
        harness.rework.times_ordered(connector) <= intended.replacement_limit(connector)
      }
    }
  }
}

// Rule 7. A harness gets a replacement only while it's held, and only from a supervisor.
spec fn only_supervisor_orders(before: State, after: State, account_id: Text) -> Bool {
  every serial: Text {
    if after.harnesses.row(serial) is some(later) {
      every connector: Text {
        if before.harnesses.row(serial) is some(earlier) {
          later.rework.times_ordered(connector) <= earlier.rework.times_ordered(connector)
            or (earlier.status == :held and before.people.row(account_id)?.role == :supervisor)
        } else {
          later.rework.times_ordered(connector) == 0
        }
      }
    }
  }
}
