// Each administrator outranks those who were added before them, and can remove only those.
import error
import json { Json }
import server/http { Request, Response, Staff }
import server/members { Member }
import server/verbs { Verbs }
import ./paging { Page }
import /src/roles
import /src/state { database }

pub fn add_routes(edit router: http.Router<Text>) {
  router.read("GET /administrators", list)
  router.write("DELETE /administrators/:id", remove)
}

// Adds the administrator that the settings name, unless an earlier start has used that name.
pub fn add_from_settings() {
  rank = current().map(member => member.role + 1).max() else roles.administrator
  members.add_admin_from_env("ADMIN_NAME", "ADMIN_PASSWORD", database, rank)
}

// The earliest comes first.
fn current() -> List<Member> {
  database.members().list().items.filter(member => is_administrator(member))
}

fn is_administrator(member: Member) -> Bool { member.role >= roles.administrator }

data AdministratorView is Json { id: Text, name: Text }

fn list(_: Staff<Text>) -> Page<AdministratorView> {
  items = current().map(member => AdministratorView { id: member.id, name: member.name })
  Page { items, next: none }
}

fn remove(caller: Staff<Text>, request: Request, id: Str) -> Response {
  database.write(request, caller, (_, tx) => {
    if not is_administrator(error.found(tx.members.get(id))) { fail error.not_found() }

    // This fails with 403 unless the caller outranks them.
    members.remove_account(edit tx, id, members.as_staff(caller), database)
    http.empty(204)
  })
}
