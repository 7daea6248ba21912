// The supervisors' list of the pins that go wrong most often.
import error
import json { Json }
import server/http { Request, SignedIn }
import server/verbs { Verbs }
import ./paging { Page, PageSize }
import /src/access
import /src/pin_faults { Tally }
import /src/state { database }
import /src/wiring { Name, Pin }

pub fn add_routes(edit router: http.Router<Text>) { router.read("GET /faulty-pins", list) }

data FaultyPin is Json {
  design: Text,
  pin: Pin,
  harnesses: Int,
  misplaced: Int,
  broken: Int,
  shorted: Int,
}

fn view(key: (Text, Pin), tally: Tally) -> FaultyPin {
  Tally { harnesses, misplaced, broken, shorted } = tally
  FaultyPin { design: key.0, pin: key.1, harnesses, misplaced, broken, shorted }
}

data OfDesign is http.Query { design: Name?, from: Text = "", limit: PageSize = 50 }

fn list(caller: SignedIn<Text>, request: Request, wanted: OfDesign) -> Page<FaultyPin> {
  database.read(request, state => {
    _ = access.permit(state, caller.id, :supervise)
    tallies = state.pin_faults.tallies
    design = wanted.design else return Page.of(
      tallies
        .all_by(it => it.overall)
        .page(wanted.from, wanted.limit, (key, tally) => view(key, tally))
    )

    if not state.designs.has(design) { fail error.not_found("there's no such design") }
    rows = tallies.all_by(it => it.by_design).under(design)
    Page.of(rows.page(wanted.from, wanted.limit, (key, tally) => view(key, tally)))
  })
}
