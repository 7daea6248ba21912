// The stored data, and the rules that every change to it follows.
import server/saved_state { Tx }
import server/store
import ./design { Design }
import ./harness { Harness }
import ./pin_faults { PinFaults }
import ./report { Report }
import ./rework { FinishedStep, count_of }
import ./roles { Person }
import ./wiring { Pin }

pub data TestRecord {
  bench: Text,
  at: Moment,
  report: Report,
  matches: Bool,
  design: Text? = none,  // the one that judged it, which older rows don't have
}

pub data HarnessIndexes {
  status: store.Index<(Text, Moment)>,
  ready: store.Index<Moment>,  // those that have a step to claim
  holder: store.Index<Text>,
}

pub HarnessIndexes is store.Indexes<Text, Harness> {
  fn add_keys(edit self, _serial: Text, harness: Harness) {
    @status.add((harness.status.name, harness.since))
    if harness.rework.is_ready() { @ready.add(harness.since) }
    if harness.rework.holder is some(holder) { @holder.add(holder.id) }
  }
}

pub type Designs = store.Table<Text, Design>
pub type Harnesses = store.Table<Text, Harness, store.OnDisk, HarnessIndexes>

// The tables that grow with every harness are on disk.
pub type State {
  pub people: store.Table<Text, Person> = store.Table(),  // by account id
  pub designs: Designs = store.Table(),                   // by name
  pub harnesses: Harnesses = store.Table(),               // by serial
  // by serial and number
  pub tests: store.Table<(Text, Int), TestRecord, store.OnDisk> = store.Table(),
  pub finished_steps: store.Table<(Text, Int), FinishedStep, store.OnDisk> = store.Table(),
  pub pin_faults: PinFaults = PinFaults(),
}

pub State is store.Tables

pub const database = saved_state.Database<State>.new()

pub fn design_of(designs: Designs, harness: Harness) -> Design {
  designs.get(harness.design) else panic("a design is never removed")
}

pub State is saved_state.Stored {
  keeps_members = true

  // This runs after every change, whichever route made it. If a rule is broken, nothing is saved.
  fn rules(before: State, after: State, edit tx: Tx) {
    // A new table won't compile until it's listed here.
    State { people, designs, harnesses, tests, finished_steps, pin_faults: _ } = after

    by_administrator =
      people.all_changes(before.people, (_, _, _) => tx.role >= roles.administrator)
    tx.guard_rule("only the administrator gives out roles and skills", by_administrator)

    designs_are_fixed = designs.all_old_rows(before.designs, _ => false)
    kept_designs_are_fixed = tx.keeps_rule("a design never changes", designs_are_fixed)
    proved require kept_designs_are_fixed

    history_is_fixed = tests.all_old_rows(before.tests, _ => false)
      and finished_steps.all_old_rows(before.finished_steps, _ => false)
    kept_history_is_fixed = tx.keeps_rule("history is never rewritten", history_is_fixed)
    proved require kept_history_is_fixed

    knows_latest = tests.all_changes(before.tests, ((serial, number), _, test) => {
      test?.report is not some(:full(_)) or harnesses.get(serial)?.latest_full_test == number
    })

    never_goes_back = harnesses.all_changes(before.harnesses, (_, was, now) => {
      earlier = was else return true
      later = now else return false
      (later.latest_full_test else 0) >= (earlier.latest_full_test else 0)
    })

    kept_latest =
      tx.keeps_rule("a harness knows its latest full test", knows_latest and never_goes_back)
    proved require kept_latest

    by_supervisor = harnesses.all_changes(before.harnesses, (_, was, now) => {
      earlier = was else return true
      now?.design == earlier.design or before.people.get(tx.user_id)?.role == :supervisor
    })

    kept_by_supervisor =
      tx.keeps_rule("only a supervisor changes a harness's design", by_supervisor)
    proved require kept_by_supervisor

    passes_are_earned = harnesses.all_changes(before.harnesses, (serial, _, now) => {
      harness = now else return true
      harness.status != :passed or after.has_matching_test(serial, harness)
    })

    tx.guard_rule("a harness passes only on its latest full test", passes_are_earned)

    failures_get_jobs = tests.all_changes(before.tests, ((serial, _), _, test) => {
      if test?.report is not some(:full(_)) { return true }
      harness = harnesses.get(serial) else return false
      harness.status == :passed
        or (harness.status is :in_rework | :held and not harness.rework.jobs.is_empty())
    })

    tx.guard_rule("a failed full test gets a job", failures_get_jobs)

    within_limit = harnesses.all_changes(before.harnesses, (_, _, now) => {
      harness = now else return true
      intended = designs.get(harness.design) else return false
      harness.rework.reinsertions.all((_, count) => count <= intended.reinsertion_limit)
    })

    tx.guard_rule("no pin is reinserted more often than its design allows", within_limit)

    replacements_are_allowed = harnesses.all_changes(before.harnesses, (_, _, now) => {
      harness = now else return true
      intended = designs.get(harness.design) else return false
      harness.rework.replacements.all((name, count) => count <= intended.replacement_limit(name))
    })

    tx.guard_rule(
      "no connector is replaced more often than its design allows",
      replacements_are_allowed,
    )

    if not tx.skips_proof {
      proved require if before.has_true_passes() { after.has_true_passes() }
      proved require if before.respects_reinsertion_limits() { after.respects_reinsertion_limits() }
      proved require forgets_no_reinsertion(before, after)
      proved require counts_each_step_once(before, after)
      proved require if before.withholds_repairs() and before.respects_reinsertion_limits() {
        after.withholds_repairs()
      }

      proved require forgets_no_block(before, after)
      proved require if before.withholds_repairs() { keeps_latest_block(before, after, tx.now) }
      proved require if before.respects_replacement_limits() { after.respects_replacement_limits() }
      proved require only_supervisor_orders(before, after, tx.user_id)
      proved require new_design_loses_nothing(before, after)
      proved require no_work_outlasts_its_design(before, after)
      proved require tests_name_their_design(before, after)
      proved require keeps_latest_design_change(before, after, tx.user_id, tx.now)
      proved require if before.has_steps_only_in_rework() {
        after.has_steps_only_in_rework() and forgets_no_short(before, after)
      }
    }
  }
}

fn State.has_matching_test(self, serial: Str, harness: Harness) -> Bool {
  harness.latest_full_test is some(number)
    and @tests.get((serial, number))?.report is some(:full(full))
    and @designs.get(harness.design) is some(intended)
    and wiring.matches(intended.groups, full.groups)
}

// A count goes down only when its connector's replacement is recorded as finished. Without this, a
// harness could stay within its limit by starting its count again.
spec fn forgets_no_reinsertion(before: State, after: State) -> Bool {
  every serial: Text {
    if before.harnesses.row(serial) is some(earlier) {
      after.harnesses.row(serial) is some(later) and every pin: Pin {
        count_of(later.rework.reinsertions, pin) >= count_of(earlier.rework.reinsertions, pin)
          or any number: Int {
            newly_finished(before, after, serial, number) is some(done)
              and done.action.replaces(pin.connector)
          }
      }
    }
  }
}

// The step that this change has recorded as finished, if it has.
spec fn newly_finished(before: State, after: State, serial: Text, number: Int) -> FinishedStep? {
  if before.finished_steps.row((serial, number)) is not none { return none }
  after.finished_steps.row((serial, number))
}

// Recording a step as finished counts just what it did, and nothing else moves the counts.
spec fn counts_each_step_once(before: State, after: State) -> Bool {
  every serial: Text {
    if before.harnesses.row(serial)?.rework is some(earlier)
        and after.harnesses.row(serial)?.rework is some(later) {
      (every number: Int {
        if newly_finished(before, after, serial, number) is some(done) {
          later.has_counted(done.action, earlier)
        }
      })
        and (later.has_counts_of(earlier)
          or any number: Int { newly_finished(before, after, serial, number) is not none })
    }
  }
}

// A harness gets a replacement only while it's held, and only from a supervisor.
spec fn only_supervisor_orders(before: State, after: State, account_id: Text) -> Bool {
  every serial: Text {
    if after.harnesses.row(serial) is some(later) {
      every connector: Text {
        if before.harnesses.row(serial) is some(earlier) {
          later.rework.times_ordered(connector) <= earlier.rework.times_ordered(connector)
            or (earlier.status == :held and before.people.row(account_id)?.role == :supervisor)
        } else {
          later.rework.times_ordered(connector) == 0
        }
      }
    }
  }
}

// A harness goes on needing an inspection until findings are recorded, or a new full test passes
// it.
spec fn forgets_no_block(before: State, after: State) -> Bool {
  every serial: Text {
    if before.harnesses.row(serial) is some(earlier)
        and after.harnesses.row(serial) is some(later)
        and earlier.needs_inspection
        and not later.needs_inspection {
      (later.status == :passed and later.latest_full_test != earlier.latest_full_test)
        or any number: Int {
          newly_finished(before, after, serial, number) is some(done) and done.found is not none
        }
    }
  }
}

// A block is what makes a harness need an inspection. Each is put on record, and nothing else
// changes that record.
spec fn keeps_latest_block(before: State, after: State, now: Moment) -> Bool {
  every serial: Text {
    if before.harnesses.row(serial) is some(earlier)
        and after.harnesses.row(serial) is some(later) {
      if later.needs_inspection and not earlier.needs_inspection {
        later.last_blocked is some(blocked)
          and earlier.rework.steps.first() is some(next)
          and blocked.step == next.number
          and blocked.action == next.action
          and earlier.rework.holder?.name == blocked.worker
          and blocked.at == now
      } else {
        later.last_blocked == earlier.last_blocked
      }
    }
  }
}

spec fn new_design_loses_nothing(before: State, after: State) -> Bool {
  every serial: Text {
    if before.harnesses.row(serial) is some(earlier)
        and after.harnesses.row(serial) is some(later)
        and later.design != earlier.design {
      later.rework.has_counts_of(earlier.rework)
        and later.test_count == earlier.test_count
        and later.needs_inspection == earlier.needs_inspection
    }
  }
}

// A change of design leaves a harness with no work, and it then takes a new full test to give it
// any.
spec fn no_work_outlasts_its_design(before: State, after: State) -> Bool {
  every serial: Text {
    if before.harnesses.row(serial) is some(earlier)
        and after.harnesses.row(serial) is some(later)
        and later.has_work() {
      later.design == earlier.design
        and (earlier.has_work() or later.latest_full_test != earlier.latest_full_test)
    }
  }
}

// A new test names the design that its harness has, and its verdict is that design's.
spec fn tests_name_their_design(before: State, after: State) -> Bool {
  every serial: Text {
    every number: Int {
      if before.tests.row((serial, number)) is none
          and after.tests.row((serial, number)) is some(test) {
        after.harnesses.row(serial) is some(harness)
          and test.design == harness.design
          and after.designs.row(harness.design) is some(intended)
          and test.matches == test.report.matches(intended)
      }
    }
  }
}

// Each change of design is put on record, and nothing else changes that record.
spec fn keeps_latest_design_change(
  before: State,
  after: State,
  account_id: Text,
  now: Moment,
) -> Bool {
  every serial: Text {
    if before.harnesses.row(serial) is some(earlier)
        and after.harnesses.row(serial) is some(later) {
      if later.design == earlier.design {
        later.last_design_change == earlier.last_design_change
      } else {
        later.last_design_change is some(change)
          and change.from == earlier.design
          and before.people.row(account_id)?.name == change.supervisor
          and change.at == now
      }
    }
  }
}

// A short can come and go, so no test may settle it. Its step is dropped only by a block, a change
// of design, scrapping, or findings that hold the harness.
spec fn forgets_no_short(before: State, after: State) -> Bool {
  every serial: Text {
    if before.harnesses.row(serial) is some(earlier)
        and after.harnesses.row(serial) is some(later) {
      every step in earlier.rework.steps {
        if step.action is :separate(_) {
          later.status != :passed
            and later.latest_full_test == earlier.latest_full_test
            and if not later.rework.steps.has(step) {
              later.test_count == earlier.test_count
                and (newly_finished(before, after, serial, step.number) is not none
                  or later.needs_inspection
                  or later.design != earlier.design
                  or later.status is :scrapped | :held)
            }
        }
      }
    }
  }
}

// ## What's true of every state
// A new store starts out this way, and `State.rules` proves that every change keeps it so.

// No harness has a full test after the one that it calls its latest, and if it has passed, that
// test joins exactly the pins that its design does.
spec fn State.has_true_passes(self) -> Bool {
  every serial: Text {
    every number: Int {
      if @tests.row((serial, number))?.report is some(:full(_)) {
        @harnesses.row(serial)?.latest_full_test is some(latest) and number <= latest
      }
    }
  }
    and every serial: Text {
      if @harnesses.row(serial) is some(harness) and harness.status == :passed {
        harness.latest_full_test is some(latest)
          and @tests.row((serial, latest))?.report is some(:full(full))
          and @designs.row(harness.design) is some(intended)
          and wiring.join_same_pins(intended.groups, full.groups)
      }
    }
}

// For every harness, the steps that are finished and those that are waiting, taken together, keep
// each pin within its design's limit.
spec fn State.respects_reinsertion_limits(self) -> Bool {
  every serial: Text {
    if @harnesses.row(serial) is some(harness) {
      harness.rework.is_within_limit()
        and @designs.row(harness.design)?.reinsertion_limit == harness.rework.reinsertion_limit
    }
  }
}

// The same goes for each connector's replacements.
spec fn State.respects_replacement_limits(self) -> Bool {
  every serial: Text {
    if @harnesses.row(serial) is some(harness) {
      @designs.row(harness.design) is some(intended) and every connector: Text {
        harness.rework.times_ordered(connector) <= intended.replacement_limit(connector)
      }
    }
  }
}

// No harness that needs an inspection has a repair step.
spec fn State.withholds_repairs(self) -> Bool {
  every serial: Text {
    if @harnesses.row(serial) is some(harness) { harness.withholds_repairs() }
  }
}

spec fn State.has_steps_only_in_rework(self) -> Bool {
  every serial: Text {
    if @harnesses.row(serial) is some(harness) and not harness.rework.steps.is_empty() {
      harness.status == :in_rework and not harness.rework.is_held()
    }
  }
}

pub proof fn new_state_is_valid() {
  claim State {}.has_true_passes()
    and State {}.respects_reinsertion_limits()
    and State {}.withholds_repairs()
  claim State {}.respects_replacement_limits() and State {}.has_steps_only_in_rework()
}
