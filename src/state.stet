// The stored data. The rules that every change to it follows are in rules/, a file for each topic.
part rules/blocks
part rules/design_changes
part rules/history
part rules/limits
part rules/passes
part rules/people
part rules/shorts
part rules/terms

import server/saved_state { Tx }
import server/store
import ./design { Design }
import ./harness { Harness }
import ./pin_faults { PinFaults }
import ./report { Report }
import ./rework { FinishedStep, count_of }
import ./roles { Person }
import ./wiring { Pin }

pub data TestRecord {
  bench: Text,
  at: Moment,
  report: Report,
  matches: Bool,
  design: Text? = none,  // the one that judged it, which older rows don't have
}

pub data HarnessIndexes {
  status: store.Index<(Text, Moment)>,
  ready: store.Index<Moment>,  // those that have a step to claim
  holder: store.Index<Text>,
}

pub HarnessIndexes is store.Indexes<Text, Harness> {
  fn add_keys(edit self, _serial: Text, harness: Harness) {
    @status.add((harness.status.name, harness.since))
    if harness.rework.is_ready() { @ready.add(harness.since) }
    if harness.rework.holder is some(holder) { @holder.add(holder.id) }
  }
}

pub type Designs = store.Table<Text, Design>
pub type Harnesses = store.Table<Text, Harness, store.OnDisk, HarnessIndexes>

// The tables that grow with every harness are on disk.
pub type State {
  pub people: store.Table<Text, Person> = store.Table(),  // by account id
  pub designs: Designs = store.Table(),                   // by name
  pub harnesses: Harnesses = store.Table(),               // by serial
  // by serial and number
  pub tests: store.Table<(Text, Int), TestRecord, store.OnDisk> = store.Table(),
  pub finished_steps: store.Table<(Text, Int), FinishedStep, store.OnDisk> = store.Table(),
  pub pin_faults: PinFaults = PinFaults(),
}

pub State is store.Tables

pub const database = saved_state.Database<State>.new()

pub fn design_of(designs: Designs, harness: Harness) -> Design {
  designs.get(harness.design) else panic("a design is never removed")
}

pub State is saved_state.Stored {
  keeps_members = true

  // This runs after every change, whichever route made it. If a rule that has a name is broken,
  // nothing is saved. Each `proved require` is proved of every route, and never runs. The numbers
  // are those of NOTES.md's rules.
  fn rules(before: State, after: State, edit tx: Tx) {
    // A new table won't compile until it's listed here.
    State { people: _, designs: _, harnesses: _, tests: _, finished_steps: _, pin_faults: _ } =
      after

    // People (9)
    by_administrator = only_administrator_edits_people(before, after, tx.role)
    tx.guard_rule("only the administrator gives out roles and skills", by_administrator)

    // History (10 and 11)
    kept_designs = tx.keeps_rule("a design never changes", designs_are_fixed(before, after))
    proved require kept_designs
    kept_history = tx.keeps_rule("history is never rewritten", history_is_fixed(before, after))
    proved require kept_history
    proved require tx.skips_proof or tests_name_their_design(before, after)

    // Changes of design (12 to 14)
    by_supervisor = only_supervisor_changes_design(before, after, tx.user_id)
    kept_role = tx.keeps_rule("only a supervisor changes a harness's design", by_supervisor)
    proved require kept_role
    proved require tx.skips_proof or keeps_design_change_rules(before, after, tx)

    // Passes (1)
    kept_latest =
      tx.keeps_rule("a harness knows its latest full test", knows_latest_test(before, after))
    proved require kept_latest
    tx.guard_rule("a harness passes only on its latest full test", passes_are_earned(before, after))
    tx.guard_rule("a failed full test gets a job", failures_get_jobs(before, after))
    proved require tx.skips_proof or keeps_pass_rules(before, after)

    // Limits (5 to 7)
    (pins_fit, connectors_fit) = (reinsertions_fit(before, after), replacements_fit(before, after))
    tx.guard_rule("no pin is reinserted more often than its design allows", pins_fit)
    tx.guard_rule("no connector is replaced more often than its design allows", connectors_fit)
    proved require tx.skips_proof or keeps_limit_rules(before, after, tx)

    // Blocks (4 and 14), and shorts (2)
    proved require tx.skips_proof or keeps_block_rules(before, after, tx)
    proved require tx.skips_proof or keeps_short_rules(before, after)
  }
}

// A new store starts out this way, and the rules prove that every change keeps it so.
pub proof fn new_state_is_valid() {
  claim State {}.has_true_passes()
    and State {}.respects_reinsertion_limits()
    and State {}.withholds_repairs()
  claim State {}.respects_replacement_limits() and State {}.has_steps_only_in_rework()
}
