// Who may change a harness's design, and what that keeps (NOTES.md's rules 12 to 14).
part of state

// Rule 12.
fn only_supervisor_changes_design(before: State, after: State, account_id: Str) -> Bool {
  after.harnesses.all_changes(before.harnesses, (_, was, now) => {
    earlier = was else return true
    now?.design == earlier.design or before.people.get(account_id)?.role == :supervisor
  })
}

spec fn keeps_design_change_rules(before: State, after: State, tx: Tx) -> Bool {
  new_design_loses_nothing(before, after)
    and no_work_outlasts_its_design(before, after)
    and keeps_latest_design_change(before, after, tx.user_id, tx.now)
}

// Rules 4, 6 and 10.
spec fn new_design_loses_nothing(before: State, after: State) -> Bool {
  holds_across(before, after, (_, earlier, later) => {
    if later.design != earlier.design {
      later.rework.has_counts_of(earlier.rework)
        and later.test_count == earlier.test_count
        and later.needs_inspection == earlier.needs_inspection
    }
  })
}

// Rule 13. A change of design leaves a harness with no work, and it then takes a new full test to
// give it any.
spec fn no_work_outlasts_its_design(before: State, after: State) -> Bool {
  holds_across(before, after, (_, earlier, later) => {
    if later.has_work() {
      later.design == earlier.design
        and (earlier.has_work() or later.latest_full_test != earlier.latest_full_test)
    }
  })
}

// Rule 14. Each change of design is put on record, and nothing else changes that record.
spec fn keeps_latest_design_change(
  before: State,
  after: State,
  account_id: Text,
  now: Moment,
) -> Bool {
  holds_across(before, after, (_, earlier, later) => {
    if later.design == earlier.design {
      later.last_design_change == earlier.last_design_change
    } else {
      later.last_design_change is some(change)
        and change.from == earlier.design
        and before.people.row(account_id)?.name == change.supervisor
        and change.at == now
    }
  })
}
