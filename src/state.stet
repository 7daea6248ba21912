// The stored data, and the rules that every change to it follows.
import server/saved_state { Tx }
import server/store
import ./design { Design }
import ./roles { Person }

pub type State {
  pub people: store.Table<Text, Person> = store.Table(),   // by account id
  pub designs: store.Table<Text, Design> = store.Table(),  // by name
}

pub State is store.Tables

pub const database = saved_state.Database<State>.new()

pub State is saved_state.Stored {
  keeps_members = true

  // This runs after every change, whichever route made it. If a rule is broken, nothing is saved.
  fn rules(before: State, after: State, edit tx: Tx) {
    State { people, designs } = after  // A new table won't compile until it's listed here.

    by_administrator =
      people.all_changes(before.people, (_, _, _) => tx.role >= roles.administrator)
    tx.guard_rule("only the administrator gives out roles and skills", by_administrator)

    designs_are_fixed = designs.all_old_rows(before.designs, _ => false)
    tx.guard_rule("a design never changes", designs_are_fixed)
  }
}
