// What the scenes share. A scene runs the real server on a simulated network, disk and clock, and
// most begin by making a `Crew`.
import json
import server/scenarios { Reply, TestClient, anonymous, as_user, kill, start }
import /src/api/views { StepView }
import /src/board { Board }
import /src/design { Design }
import /src/fault { Fault, Mismatch }
import /src/main
import /src/notation
import /src/report { Full, Report }
import /src/roles { Role, Skill }
import /src/samples/small_door
import /src/wiring { Pin }

// ## The server

fn administrator_settings(name: Str) -> List<Text> {
  ["ADMIN_NAME={name}", "ADMIN_PASSWORD={name} long password"]
}

pub fn with_server(scene: fn()) {
  scenarios.run(main.main, settings: administrator_settings("admin"), scene)
}

pub fn start_with_administrator(name: Str) { start(administrator_settings(name)) }

// Kills the server, and starts it again on the same data.
pub fn restart() {
  kill()
  start([])
}

// ## People

pub fn send_login(name: Str, password: Str) -> Reply {
  anonymous().post("/login", json.object().put("name", name).put("password", password).finish())
}

pub fn log_in(name: Str) -> TestClient {
  as_user(name).with_login(send_login(name, "{name} long password"))
}

// Has the administrator add a person, and returns their id.
pub fn add_person(name: Str, role: Role, skills: [Skill] = []) -> Text {
  person = json.object()
    .put("name", name)
    .put("password", "{name} long password")
    .put("role", role.name)
    .put("skills", skills.map(skill => skill.name))
    .finish()
  log_in("admin").post("/people", person).text_at("id")
}

pub fn hire(name: Str, role: Role, skills: [Skill] = []) -> TestClient {
  _ = add_person(name, role, skills)
  log_in(name)
}

pub fn take_skills_from(worker_id: Str) {
  expect log_in("admin").put("/people/{worker_id}", `{"role":"worker","skills":[]}`).status() == 200
}

// ## Requests
// Anyone can be made to send these. They're about harness h1, unless they're given another serial.

pub fn enter(client: TestClient, name: Str, intended: Design) -> Reply {
  client.put("/designs/{name}", json.encode(intended))
}

pub fn register(client: TestClient, serial: Str, design_name: Str = "door") -> Reply {
  client.post("/harnesses", json.object().put("serial", serial).put("design", design_name).finish())
}

fn send_report(client: TestClient, sent: Report, serial: Str = "h1") -> Reply {
  client.post("/harnesses/{serial}/tests", json.encode(sent))
}

pub fn run_test(client: TestClient, measured: Str, serial: Str = "h1") -> Reply {
  send_report(client, notation.full(measured), serial)
}

// Sends "claim", "finish", "release" or "blocked" for a step.
pub fn act(client: TestClient, verb: Str, step: Int, serial: Str = "h1") -> Reply {
  client.post("/harnesses/{serial}/steps/{step}/{verb}", "")
}

pub fn report_findings(
  client: TestClient,
  step: Int,
  faults: List<Fault>,
  serial: Str = "h1",
) -> Reply {
  findings = json.object().put("faults", faults).finish()
  client.post("/harnesses/{serial}/steps/{step}/findings", findings)
}

pub fn scrap(client: TestClient, serial: Str = "h1") -> Reply {
  client.post("/harnesses/{serial}/scrap", "")
}

pub fn order(client: TestClient, serial: Str = "h1") -> Reply {
  client.post("/harnesses/{serial}/replace-connectors", "")
}

pub fn change_design(client: TestClient, name: Str, serial: Str = "h1") -> Reply {
  client.post("/harnesses/{serial}/change-design", json.object().put("design", name).finish())
}

// ## A worker's routines
// Each of their requests has to be accepted.

fn accepted(take reply: Reply) -> Reply {
  expect reply.status() == 200
  reply
}

pub fn claim_step(worker: TestClient, step: Int, serial: Str = "h1") {
  _ = accepted(act(worker, "claim", step, serial))
}

pub fn claim_and_finish(worker: TestClient, step: Int, serial: Str = "h1") {
  claim_step(worker, step, serial)
  _ = accepted(act(worker, "finish", step, serial))
}

pub fn claim_and_block(worker: TestClient, step: Int, serial: Str = "h1") -> Reply {
  claim_step(worker, step, serial)
  accepted(act(worker, "blocked", step, serial))
}

pub fn claim_and_report(
  worker: TestClient,
  step: Int,
  faults: List<Fault>,
  serial: Str = "h1",
) -> Reply {
  claim_step(worker, step, serial)
  accepted(report_findings(worker, step, faults, serial))
}

// Does whatever the worker's queue offers, until it's empty.
pub fn work_through_queue(worker: TestClient) {
  loop {
    queue = worker.get("/steps")
    if queue.int_at("items.size") == 0 { return }
    claim_and_finish(worker, queue.int_at("items.0.step"), queue.text_at("items.0.serial"))
  }
}

// ## Reading replies

pub fn is_conflict(reply: Reply, code: Str) -> Bool {
  reply.status() == 409 and reply.text_at("error") == code
}

data ListedInspection is json.Json { mismatch: Mismatch }

// What a test's first job inspects.
pub fn inspection_in(verdict: Reply) -> Mismatch {
  json.decode<ListedInspection>(verdict.json_at("harness.jobs.0.inspection")).mismatch
}

pub fn sole_inspection(verdict: Reply) -> Mismatch {
  expect verdict.int_at("harness.jobs.size") == 1
  inspection_in(verdict)
}

data ListedJob is json.Json { steps: List<StepView> }

// The steps of each job, as in "reterminate A A.3>A.1" or "pull, move, insert". They have to be
// listed in the order of their numbers.
pub fn steps_by_job(harness: Reply) -> List<Text> {
  jobs = json.decode<List<ListedJob>>(harness.json_at("jobs"))
  expect jobs.flat_map(job => job.steps.map(it => it.step)).is_sorted()
  jobs.map(job => job.steps.map(it => notation.in_brief(it.action)).join(", "))
}

// ## The crew

// Those who work on harness h1. Eva is an engineer, Wen is a worker and Sol is a supervisor.
pub data Crew { eva: TestClient, bench: TestClient, wen: TestClient, wen_id: Text, sol: TestClient }

// The `skills` are Wen's.
pub fn Crew.hired(skills: [Skill] = Skill.all) -> Crew {
  wen_id = add_person("wen", :worker, skills)
  Crew {
    eva: hire("eva", :engineer),
    bench: hire("bench", :bench),
    wen: log_in("wen"),
    wen_id,
    sol: hire("sol", :supervisor),
  }
}

// Hires the crew, who enter the design and register h1.
pub fn Crew.new(intended: Design, design_name: Str = "door", skills: [Skill] = Skill.all) -> Crew {
  crew = Crew.hired(skills)
  crew.enter(design_name, intended)
  expect register(crew.bench, "h1", design_name).status() == 201
  crew
}

// Harness h1 is under door-r1, a small door from which each other design differs in one thing.
pub fn Crew.with_revisions() -> Crew {
  first = small_door.design(reinsertion_limit: 1)
  crew = Crew(first, "door-r1")
  crew.enter("door-r2", notation.replaceable(first, "A"))
  crew.enter("door-r3", small_door.design(reinsertion_limit: 2))
  crew.enter("door-left", Design { ..first, groups: notation.groups(small_door.swapped) })
  crew
}

pub fn Crew.harness(self) -> Reply { @sol.get("/harnesses/h1") }

data RankedPin is json.Json {
  design: Text,
  pin: Pin,
  harnesses: Int,
  misplaced: Int,
  broken: Int,
  shorted: Int,
}

pub fn Crew.ranking(self) -> List<Text> {
  json.decode<List<RankedPin>>(@sol.get("/faulty-pins").json_at("items")).map(it => {
    kinds = "{it.misplaced} misplaced, {it.broken} broken, {it.shorted} shorted"
    "{it.design} {it.pin}: {it.harnesses} in all, {kinds}"
  })
}

pub fn Crew.run_test(self, measured: Str, serial: Str = "h1") -> Reply {
  run_test(@bench, measured, serial)
}

pub fn Crew.run_partial_test(self, probed: Str, measured: Str) -> Reply {
  send_report(@bench, notation.partial(probed, measured))
}

// Runs a full test of a model harness.
pub fn Crew.measure(self, physical: Board) -> Reply {
  send_report(@bench, :full(Full { groups: physical.measure() }))
}

// ## The crew's routines
// Each of these checks its own outcome.

pub fn Crew.enter(self, name: Str, intended: Design) {
  expect enter(@eva, name, intended).status() == 201
}

pub fn Crew.pass(self, measured: Str) {
  verdict = @run_test(measured)
  expect verdict.text_at("harness.status") == "passed" and verdict.json_at("harness.jobs") == "[]"
}

pub fn Crew.hold(self, measured: Str) {
  expect @run_test(measured).text_at("harness.status") == "held"
}

pub fn Crew.repair(self, measured: Str) {
  expect @run_test(measured).text_at("harness.status") == "in_rework"
  work_through_queue(@wen)
}

// Time passes first, so that a new `since` would show.
pub fn Crew.change_to(self, name: Str) -> Reply {
  scenarios.wait(1m)
  changed = accepted(change_design(@sol, name))
  expect changed.text_at("design") == name and @harness().body == changed.body
  changed
}

// Does the steps that are left, after which the harness has to await a retest with these counts.
pub fn Crew.expect_end(self, reinsertions: Str, replacements: Str) {
  work_through_queue(@wen)
  harness = @harness()
  expect harness.text_at("status") == "awaiting_retest"
  expect json.decode<Map<Pin, Int>>(harness.json_at("reinsertions"))
    == json.decode<Map<Pin, Int>>(reinsertions)
  expect harness.json_at("replacements") == replacements
}

// The request has to be refused, and to leave the harness, its tests and the ranking as they were.
pub fn Crew.expect_refusal(self, code: Str, status: Int = 409, send: fn() -> Reply) {
  paths = ["/harnesses/h1", "/harnesses/h1/tests", "/faulty-pins"]
  before = paths.map(path => @sol.get(path).body)
  refusal = send()
  expect refusal.status() == status and refusal.text_at("error") == code
  expect paths.map(path => @sol.get(path).body) == before
}
