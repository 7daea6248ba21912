// Helpers for the scenes, which run the real server on a simulated network, disk and clock.
import json
import server/scenarios { Reply, TestClient, anonymous, as_user }
import ./design { Design }
import ./fault { Fault }
import ./notation
import ./roles { Role, Skill }
import ./wiring { Name }

pub const environment: List<Text> = ["ADMIN_NAME=admin", "ADMIN_PASSWORD=admin long password"]

pub fn log_in(name: Str) -> TestClient {
  login = json.object().put("name", name).put("password", "{name} long password").finish()
  as_user(name).with_login(anonymous().post("/login", login))
}

// Has the administrator add a person, and returns their id.
pub fn add_person(name: Str, role: Role, skills: [Skill] = []) -> Text {
  person = json.object()
    .put("name", name)
    .put("password", "{name} long password")
    .put("role", role.name)
    .put("skills", skills.map(skill => skill.name))
    .finish()
  log_in("admin").post("/people", person).text_at("id")
}

pub fn hire(name: Str, role: Role, skills: [Skill] = []) -> TestClient {
  _ = add_person(name, role, skills)
  log_in(name)
}

// Two wires that run side by side from A to B, one each from A to C and D, and a splice. A.6, B.4
// and D.2 are spares.
pub const door_groups = "A.1 B.1, A.2 B.2, A.3 C.1, A.4 D.1, A.5 B.3 C.2"

// A door whose wires in A.3 and A.4 are swapped.
pub const swapped = "A.1 B.1, A.2 B.2, A.4 C.1, A.3 D.1, A.5 B.3 C.2"

// A door whose first two wires are swapped, at A or at B.
pub const crossed = "A.1 B.2, A.2 B.1, A.3 C.1, A.4 D.1, A.5 B.3 C.2"

pub fn door(reinsertion_limit: Size = 2) -> Design {
  Design {
    connectors: Map.of_pairs([("A", 6), ("B", 4), ("C", 2), ("D", 2)]),
    groups: notation.groups(door_groups),
    reinsertion_limit,
  }
}

// One wire from A to each of B and C.
pub fn small_door(reinsertion_limit: Size = 2) -> Design {
  Design {
    connectors: Map.of_pairs([("A", 4), ("B", 2), ("C", 2)]),
    groups: notation.groups("A.1 B.1, A.2 C.1"),
    reinsertion_limit,
  }
}

// B and C are alike, so their plugs can be mixed up on the bench.
pub const lamps_groups = "A.1 B.1, A.2 B.2, A.3 C.1, A.4 C.2, A.5 D.1"

pub fn lamps() -> Design {
  Design {
    connectors: Map.of_pairs([("A", 6), ("B", 2), ("C", 2), ("D", 2)]),
    groups: notation.groups(lamps_groups),
    reinsertion_limit: 2,
  }
}

// The same design, in which each of these connectors may be replaced.
pub fn replaceable(intended: Design, connectors: Str, times: Size = 1) -> Design {
  Design {
    ..intended,
    replacement_limits: Map.of(connectors.words().list(), name => (Name(name), times)),
  }
}

// Enters the design, and returns a bench that has registered harness h1.
pub fn open_plant_for(name: Str, intended: Design) -> TestClient {
  expect hire("eva", :engineer).put("/designs/{name}", json.encode(intended)).status() == 201
  bench = hire("bench", :bench)
  expect register(bench, "h1", name).status() == 201
  bench
}

pub fn open_plant(reinsertion_limit: Size = 2) -> TestClient {
  open_plant_for("door", door(reinsertion_limit))
}

pub fn register(bench: TestClient, serial: Str, design_name: Str = "door") -> Reply {
  bench.post("/harnesses", json.object().put("serial", serial).put("design", design_name).finish())
}

pub fn run_test(bench: TestClient, serial: Str, measured: Str) -> Reply {
  bench.post("/harnesses/{serial}/tests", json.encode(notation.full(measured)))
}

// Sends "claim", "finish", "release" or "blocked" for a step of h1.
pub fn act(client: TestClient, verb: Str, step: Int) -> Reply {
  client.post("/harnesses/h1/steps/{step}/{verb}", "")
}

pub fn report_findings(inspector: TestClient, step: Int, faults: List<Fault>) -> Reply {
  inspector.post(
    "/harnesses/h1/steps/{step}/findings",
    json.object().put("faults", faults).finish(),
  )
}

// Has the worker do whatever their queue offers, until it's empty.
pub fn work_through_queue(worker: TestClient) {
  loop {
    queue = worker.get("/steps")
    if queue.int_at("items.size") == 0 { return }
    (serial, step) = (queue.text_at("items.0.serial"), queue.int_at("items.0.step"))
    for verb in ["claim", "finish"] {
      expect worker.post("/harnesses/{serial}/steps/{step}/{verb}", "").status() == 200
    }
  }
}
