// Who decides what a person is qualified for, on which NOTES.md's rule 9 depends.
part of state

fn only_administrator_edits_people(before: State, after: State, role: Int) -> Bool {
  after.people.all_changes(before.people, (_, _, _) => role >= roles.administrator)
}
