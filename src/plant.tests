// Helpers for the scenes, which run the real server on a simulated network, disk and clock.
import json
import server/scenarios { Reply, TestClient, anonymous, as_user }
import ./design { Design }
import ./fault { Fault }
import ./notation
import ./roles { Role, Skill }
import ./samples/big_door

pub const environment: List<Text> = ["ADMIN_NAME=admin", "ADMIN_PASSWORD=admin long password"]

pub fn log_in(name: Str) -> TestClient {
  login = json.object().put("name", name).put("password", "{name} long password").finish()
  as_user(name).with_login(anonymous().post("/login", login))
}

// Has the administrator add a person, and returns their id.
pub fn add_person(name: Str, role: Role, skills: [Skill] = []) -> Text {
  person = json.object()
    .put("name", name)
    .put("password", "{name} long password")
    .put("role", role.name)
    .put("skills", skills.map(skill => skill.name))
    .finish()
  log_in("admin").post("/people", person).text_at("id")
}

pub fn hire(name: Str, role: Role, skills: [Skill] = []) -> TestClient {
  _ = add_person(name, role, skills)
  log_in(name)
}

// Enters the design, and returns a bench that has registered harness h1.
pub fn open_plant_for(name: Str, intended: Design) -> TestClient {
  expect hire("eva", :engineer).put("/designs/{name}", json.encode(intended)).status() == 201
  bench = hire("bench", :bench)
  expect register(bench, "h1", name).status() == 201
  bench
}

pub fn open_plant(reinsertion_limit: Size = 2) -> TestClient {
  open_plant_for("door", big_door.design(reinsertion_limit))
}

pub fn register(bench: TestClient, serial: Str, design_name: Str = "door") -> Reply {
  bench.post("/harnesses", json.object().put("serial", serial).put("design", design_name).finish())
}

pub fn run_test(bench: TestClient, serial: Str, measured: Str) -> Reply {
  bench.post("/harnesses/{serial}/tests", json.encode(notation.full(measured)))
}

// Sends "claim", "finish", "release" or "blocked" for a step of h1.
pub fn act(client: TestClient, verb: Str, step: Int) -> Reply {
  client.post("/harnesses/h1/steps/{step}/{verb}", "")
}

pub fn report_findings(inspector: TestClient, step: Int, faults: List<Fault>) -> Reply {
  inspector.post(
    "/harnesses/h1/steps/{step}/findings",
    json.object().put("faults", faults).finish(),
  )
}

// Has the worker do whatever their queue offers, until it's empty.
pub fn work_through_queue(worker: TestClient) {
  loop {
    queue = worker.get("/steps")
    if queue.int_at("items.size") == 0 { return }
    (serial, step) = (queue.text_at("items.0.serial"), queue.int_at("items.0.step"))
    for verb in ["claim", "finish"] {
      expect worker.post("/harnesses/{serial}/steps/{step}/{verb}", "").status() == 200
    }
  }
}
