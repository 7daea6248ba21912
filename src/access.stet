// Who may do what. Everyone works for one plant, so rows have no owners.
import error
import ./roles { Person, Role }
import ./state { State }

pub type Permission =
  | look
  | enter_designs
  | test_harnesses
  | do_steps
  | finish_or_release
  | supervise

table may(role: Role, permission: Permission) -> Bool {
  _           | :look                            => true
  :engineer   | :enter_designs                   => true
  :bench      | :test_harnesses                  => true
  :worker     | :do_steps or :finish_or_release  => true
  :supervisor | :supervise or :finish_or_release => true
  _           | _                                => false
}

// Returns the person who has this account, or fails with 403. A write calls this inside its change,
// so that a role that was just taken away can't be used.
pub fn permit(state: State, account_id: Str, permission: Permission) -> Person {
  if state.people.get(account_id) is some(person) and may(person.role, permission) { return person }
  fail error.forbidden("your role doesn't allow this", code: "wrong_role")
}
