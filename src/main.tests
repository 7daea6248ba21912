// Scenes about the whole server: what survives a crash, who may use each route, and that no
// requests break a rule. src/scenes/ has those about each feature.
import server/access_test { Customer }
import server/request_search
import server/scenarios { Reply }
import ./notation { at, replaceable }
import ./samples/big_door
import ./scenes/plant {
  Crew, act, change_design, claim_and_block, claim_and_finish, claim_and_report, claim_step, enter,
  hire, log_in, order, register, run_test, start_with_administrator, with_server,
}

with scenarios

// A failed test, its three steps and a test that passes, until a request goes wrong. Each request
// has its own idempotency key.
fn repair_and_pass(crew: Crew) -> List<Reply> {
  var replies = List<Reply>()
  for i in 0..8 {
    client = (if i == 0 or i == 7 { crew.bench } else { crew.wen }).with_header(
      "idempotency-key",
      "key-{i}",
    )
    reply = match i {
      0 => run_test(client, big_door.swapped)
      7 => run_test(client, big_door.good)
      else => act(client, if i % 2 == 1 { "claim" } else { "finish" }, (i + 1) / 2)
    }

    if reply.end is not :status(200 | 201) { break }
    replies.push(reply)
  }

  replies
}

test "whatever fails, what was acknowledged is kept, and a retry counts nothing twice" {
  set_time_limit(5m)
  with_server(() => {
    crew = Crew(big_door.design(), skills: [:repin])
    acknowledged = simulate(() => repair_and_pass(crew)).size
    expect crew.bench.get("/harnesses/h1/tests").int_at("items.size")
      >= [1, 8].count(n => n <= acknowledged)
    expect crew.bench.get("/harnesses/h1/steps").int_at("items.size")
      >= [3, 5, 7].count(n => n <= acknowledged)

    expect repair_and_pass(crew).size == 8
    harness = crew.bench.get("/harnesses/h1")
    expect harness.text_at("status") == "passed"
    expect harness.json_at("reinsertions") == `{"A.4":1,"A.3":1}`
    expect crew.bench.get("/harnesses/h1/tests").int_at("items.size") == 2
  })
}

// A person in each role, who take a harness through an inspection and into its repair.
fn set_up_shift(name: Str) -> Customer {
  (admin, engineer) = (log_in("admin"), hire("{name}-engineer", :engineer))
  (bench, supervisor) = (hire("{name}-bench", :bench), hire("{name}-supervisor", :supervisor))
  worker = hire("{name}-worker", :worker, [:inspect, :repin, :rewire, :insulate])
  _ = enter(engineer, "{name}-door", big_door.design(reinsertion_limit: 1))
  _ = register(bench, "{name}-1", "{name}-door")
  _ = run_test(bench, big_door.crossed, "{name}-1")
  _ = claim_and_report(worker, 1, [:swap(at("B.1 B.2"))], "{name}-1")
  claim_step(worker, 2, "{name}-1")
  expect act(worker, "release", 2, "{name}-1").status() == 200
  claim_and_finish(worker, 2, "{name}-1")
  claim_step(worker, 3, "{name}-1")

  _ = register(bench, "{name}-2", "{name}-door")
  _ = run_test(bench, big_door.swapped, "{name}-2")

  _ = register(bench, "{name}-3", "{name}-door")
  _ = run_test(bench, big_door.swapped, "{name}-3")
  _ = claim_and_block(worker, 1, "{name}-3")

  // Both of these are held, and one gets an order.
  fragile = replaceable(big_door.design(reinsertion_limit: 0), "A")
  _ = enter(engineer, "{name}-fragile", fragile)
  for serial in ["{name}-4", "{name}-5"] {
    _ = register(bench, serial, "{name}-fragile")
    _ = run_test(bench, big_door.swapped, serial)
  }

  expect order(supervisor, "{name}-4").status() == 200

  _ = register(bench, "{name}-6", "{name}-fragile")
  _ = run_test(bench, big_door.good, "{name}-6")
  expect change_design(supervisor, "{name}-door", serial: "{name}-6").status() == 200

  anyone = "POST PUT DELETE /* except /login /logout /password"
  step = "/harnesses/:serial/steps/:number"
  decisions = ["scrap", "replace-connectors", "change-design"].map(it => "/harnesses/:serial/{it}")
  Customer {
    people: [admin, supervisor, engineer, bench, worker],
    refused: [
      (admin, "/* except /login /logout /password /healthz /people/* /administrators/*"),
      (supervisor, "{anyone} {decisions.join(" ")} {step}/release {step}/finish"),
      (engineer, "{anyone} /designs/*"),
      (bench, "{anyone} /harnesses /harnesses/:serial/tests"),
      (worker, "{anyone} /harnesses/:serial/steps/*"),
      (worker, "GET /people"),
      (worker, "GET /administrators"),
      (worker, "GET /faulty-pins"),
    ],
  }
}

// The administrator has a predecessor to remove.
fn with_inherited_server(scene: fn()) {
  scenarios.run(main, autostart: false, () => {
    for name in ["former", "admin"] { start_with_administrator(name) }
    scene()
  })
}

test "each role is refused by the routes that aren't for it" {
  set_time_limit(5m)
  access_test.run(with_inherited_server, set_up_shift, [:shared("/*")])
}

test "no sequence of requests breaks a rule" (seed: request_search.Seed) {
  set_time_limit(120s)
  request_search.run(with_inherited_server, seed, set_up_shift)
}
