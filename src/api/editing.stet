// What the routes that change a harness have in common.
import error
import server/http { Request, Response, SignedIn }
import ./views
import /src/access { Permission }
import /src/harness { Harness }
import /src/roles { Person }
import /src/state { database, State }

// Who is changing a harness, and when.
pub data Editor { id: Text, person: Person, now: Moment }

// In one write, checks the caller's permission, changes the harness and replies with the result.
pub fn edit_harness(
  caller: SignedIn<Text>,
  request: Request,
  serial: Str,
  permission: Permission,
  change: fn(edit Harness, Editor, edit State) fails error.Error,
) -> Response {
  database.write(request, caller, (state, tx) => {
    person = access.permit(state, tx.user_id, permission)
    var harness = error.found(state.harnesses.get(serial))
    change(edit harness, Editor { id: tx.user_id, person, now: tx.now }, edit state)
    state.harnesses.put(serial, harness)
    http.json_of(200, views.of_harness(serial, harness))
  })
}
