// Registering harnesses, testing them and seeing where they are.
import error
import json { Json }
import server/http { Created, Reply, Request, Response, SignedIn }
import server/verbs { Verbs }
import ./designs { whole_harness }
import ./editing { edit_harness }
import ./paging { Page, PageSize, Wanted }
import ./views { HarnessView }
import /src/access
import /src/design { Design }
import /src/diagnosis { Diagnosis }
import /src/harness { Harness, Status }
import /src/report { Report }
import /src/state { Designs, TestRecord, database, design_of }
import /src/wiring { Name }

pub fn add_routes(edit router: http.Router<Text>) {
  router.write("POST /harnesses", register)
  router.read("GET /harnesses", list)
  router.read("GET /harnesses/:serial", show)
  router.with(whole_harness, group => group.write("POST /harnesses/:serial/tests", add_test))
  router.read("GET /harnesses/:serial/tests", list_tests)
  router.write("POST /harnesses/:serial/scrap", scrap)
  router.write("POST /harnesses/:serial/replace-connectors", order_connectors)
  router.write("POST /harnesses/:serial/change-design", change_design)
}

data Summary is Json {
  serial: Text,
  design: Text,
  status: Status,
  since: Moment,
  claimed_by: Text?,
}

fn summary(serial: Str, harness: Harness) -> Summary {
  Summary {
    serial,
    design: harness.design,
    status: harness.status,
    since: harness.since,
    claimed_by: harness.rework.holder?.name,
  }
}

fn design_named(designs: Designs, name: Str) -> Design {
  designs.get(name) else fail error.bad_request("there's no such design", code: "unknown_design")
}

data NewHarness is Json { serial: Name, design: Name }

fn register(caller: SignedIn<Text>, request: Request, new: NewHarness) -> Response {
  database.write(request, caller, (state, tx) => {
    _ = access.permit(state, tx.user_id, :test_harnesses)
    design = design_named(state.designs, new.design)
    if state.harnesses.has(new.serial) {
      fail error.conflict("that serial is in use", code: "taken")
    }

    harness = Harness(new.design, design, tx.now)
    state.harnesses.insert(new.serial, harness)
    Created(summary(new.serial, harness)).respond()
  })
}

data WithStatus is http.Query { status: Status, from: Text = "", limit: PageSize = 50 }

// Those that have waited longest come first, so `?status=awaiting_retest` is the benches' queue.
fn list(caller: SignedIn<Text>, request: Request, wanted: WithStatus) -> Page<Summary> {
  database.read(request, state => {
    _ = access.permit(state, caller.id, :look)
    rows = state.harnesses.all_by(it => it.status).under(wanted.status.name)
    Page.of(rows.page(wanted.from, wanted.limit, (serial, harness) => summary(serial, harness)))
  })
}

fn show(caller: SignedIn<Text>, request: Request, serial: Name) -> HarnessView {
  database.read(request, state => {
    _ = access.permit(state, caller.id, :look)
    views.of_harness(serial, error.found(state.harnesses.get(serial)))
  })
}

fn scrap(caller: SignedIn<Text>, request: Request, serial: Name) -> Response {
  database.write(request, caller, (state, tx) => {
    _ = access.permit(state, tx.user_id, :supervise)
    edit_harness(edit state.harnesses, serial, harness => harness.scrap(tx.now))
  })
}

fn order_connectors(caller: SignedIn<Text>, request: Request, serial: Name) -> Response {
  database.write(request, caller, (state, tx) => {
    _ = access.permit(state, tx.user_id, :supervise)
    edit_harness(edit state.harnesses, serial, harness => {
      harness.order_connectors(design_of(state.designs, harness), tx.now)
    })
  })
}

data DesignChange is Json { design: Name }

fn change_design(
  caller: SignedIn<Text>,
  request: Request,
  serial: Name,
  change: DesignChange,
) -> Response {
  database.write(request, caller, (state, tx) => {
    supervisor = access.permit(state, tx.user_id, :supervise).name
    edit_harness(edit state.harnesses, serial, harness => {
      intended = design_named(state.designs, change.design)
      current = design_of(state.designs, harness)
      harness.change_design(current, change.design, intended, supervisor, tx.now)
    })
  })
}

// The status that ends a write whose diagnosis is out of date. Nothing else here gives it.
const out_of_date = 412

data Verdict is Json { test: Int, matches: Bool, harness: HarnessView }

// The diagnosis can take seconds, which inside the write would hold up other writers. So it comes
// first, and has to be done again if the harness's design changes in between.
fn add_test(caller: SignedIn<Text>, request: Request, serial: Name, report: Report) -> Response {
  loop {
    if diagnose_and_save(caller, request, serial, report) is some(response) { return response }
  }
}

// Saves nothing, and returns none, if the harness's design changes during the diagnosis.
fn diagnose_and_save(
  caller: SignedIn<Text>,
  request: Request,
  serial: Name,
  report: Report,
) -> Response? {
  // A full test's jobs come from the diagnosis of that same test, against the design that judges
  // it.
  claim before Harness.record_test(_, intended, recorded, jobs, _) {
    if recorded is :full(full) {
      any diagnosis.diagnose(compared, measured) returned given {
        intended == compared and measured == full.groups and given == jobs
      }
    }
  }

  design = database.read(request, state => {
    _ = access.permit(state, caller.id, :test_harnesses)
    design_of(state.designs, error.found(state.harnesses.get(serial)))
  })

  if report.unknown_pin(design) is some(pin) {
    refusal = error.bad_request("isn't a pin of the design", code: "unknown_pin")
    fail error.with_field(refusal, "{pin}")
  }

  diagnosed = match report {
    :full(full) => request.compute(() => diagnosis.diagnose(design, full.groups))
    :partial(_) => Diagnosis {}
  }

  response = database.write(request, caller, (state, tx) => {
    bench = access.permit(state, tx.user_id, :test_harnesses)
    var harness = error.found(state.harnesses.get(serial))
    current = design_of(state.designs, harness)
    if current != design {
      // The store lets a request write again only after a rollback and a 4xx.
      tx.rollback()
      return http.empty(out_of_date)
    }

    matches = harness.record_test(current, report, diagnosed, tx.now)
    test = harness.test_count
    record = TestRecord { bench: bench.name, at: tx.now, report, matches, design: harness.design }
    state.tests.insert((serial, test), record)

    // A harness that needs an inspection gets no jobs from the diagnosis, so its faults aren't
    // counted.
    if not harness.needs_inspection { state.pin_faults.add(serial, harness, diagnosed.faults) }
    state.harnesses.put(serial, harness)
    Created(Verdict { test, matches, harness: views.of_harness(serial, harness) }).respond()
  })

  if response.status == out_of_date { none } else { response }
}

data TestView is Json {
  test: Int,
  bench: Text,
  at: Moment,
  design: Text?,
  matches: Bool,
  report: Report,
}

// The latest comes first.
fn list_tests(
  caller: SignedIn<Text>,
  request: Request,
  serial: Name,
  wanted: Wanted,
) -> Page<TestView> {
  database.read(request, state => {
    _ = access.permit(state, caller.id, :look)
    if not state.harnesses.has(serial) { fail error.not_found() }
    rows = state.tests.all().under(serial).reversed()
    Page.of(
      rows.page(
        wanted.from,
        wanted.limit,
        ((_, test), TestRecord { bench, at, report, matches, design }) => {
          TestView { test, bench, at, design, matches, report }
        },
      )
    )
  })
}
