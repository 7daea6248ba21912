// A harness's latest full test decides whether it has passed (NOTES.md's rule 1).
part of state

fn knows_latest_test(before: State, after: State) -> Bool {
  has_new_test = after.tests.all_changes(before.tests, ((serial, number), _, test) => {
    test?.report is not some(:full(_)) or after.harnesses.get(serial)?.latest_full_test == number
  })

  never_goes_back = after.harnesses.all_changes(before.harnesses, (_, was, now) => {
    earlier = was else return true
    later = now else return false
    (later.latest_full_test else 0) >= (earlier.latest_full_test else 0)
  })

  has_new_test and never_goes_back
}

fn failures_get_jobs(before: State, after: State) -> Bool {
  after.tests.all_changes(before.tests, ((serial, _), _, test) => {
    if test?.report is not some(:full(_)) { return true }
    harness = after.harnesses.get(serial) else return false
    harness.status == :passed
      or (harness.status is :in_rework | :held and not harness.rework.jobs.is_empty())
  })
}

fn passes_are_earned(before: State, after: State) -> Bool {
  after.harnesses.all_changes(before.harnesses, (serial, _, now) => {
    harness = now else return true
    harness.status != :passed or after.has_matching_test(serial, harness)
  })
}

fn State.has_matching_test(self, serial: Str, harness: Harness) -> Bool {
  harness.latest_full_test is some(number)
    and @tests.get((serial, number))?.report is some(:full(full))
    and @designs.get(harness.design) is some(intended)
    and wiring.matches(intended.groups, full.groups)
}

spec fn keeps_pass_rules(before: State, after: State) -> Bool {
  if before.has_true_passes() { after.has_true_passes() }
}

// No harness has a full test after the one that it calls its latest, and if it has passed, that
// test joins exactly the pins that its design does.
spec fn State.has_true_passes(self) -> Bool {
  every serial: Text {
    every number: Int {
      if @tests.row((serial, number))?.report is some(:full(_)) {
        @harnesses.row(serial)?.latest_full_test is some(latest) and number <= latest
      }
    }
  }
    and every serial: Text {
      if @harnesses.row(serial) is some(harness) and harness.status == :passed {
        harness.latest_full_test is some(latest)
          and @tests.row((serial, latest))?.report is some(:full(full))
          and @designs.row(harness.design) is some(intended)
          and wiring.join_same_pins(intended.groups, full.groups)
      }
    }
}
