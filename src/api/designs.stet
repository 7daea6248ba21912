// The engineers' routes.
import error
import json { Json }
import server/http { Created, Reply, Request, Response, SignedIn }
import server/verbs { Verbs }
import ./paging { Page, Wanted }
import /src/access
import /src/design { Design }
import /src/state { database }
import /src/wiring { Name }

// For a route whose body may list every pin of the largest design twice.
pub const whole_harness: http.Options = http.Options { max_body: 1 << 20 }

pub fn add_routes(edit router: http.Router<Text>) {
  // allow(mass-assignment): the engineer decides every field of a design.
  router.with(whole_harness, group => group.write("PUT /designs/:name", enter))
  router.read("GET /designs/:name", show)
  router.read("GET /designs", list)
}

data Summary is Json { name: Text, connectors: Int, groups: Int, reinsertion_limit: Int }

fn summary(name: Str, design: Design) -> Summary {
  Summary {
    name,
    connectors: design.connectors.size,
    groups: design.groups.size,
    reinsertion_limit: design.reinsertion_limit,
  }
}

fn enter(caller: SignedIn<Text>, request: Request, name: Name, design: Design) -> Response {
  database.write(request, caller, (state, tx) => {
    _ = access.permit(state, tx.user_id, :enter_designs)
    if state.designs.has(name) {
      fail error.conflict("a design can't change, so give a revision a new name", code: "taken")
    }

    state.designs.insert(name, design)
    Created(summary(name, design)).respond()
  })
}

fn show(caller: SignedIn<Text>, request: Request, name: Name) -> Design {
  database.read(request, state => {
    _ = access.permit(state, caller.id, :look)
    error.found(state.designs.get(name))
  })
}

fn list(caller: SignedIn<Text>, request: Request, wanted: Wanted) -> Page<Summary> {
  database.read(request, state => {
    _ = access.permit(state, caller.id, :look)
    Page.of(
      state.designs.all().page(wanted.from, wanted.limit, (name, design) => summary(name, design))
    )
  })
}
