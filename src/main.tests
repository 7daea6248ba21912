// These tests run the real server on a simulated network, disk and clock.
import json
import tasks
import server/access_test { Customer }
import server/request_search
import server/scenarios { Reply, TestClient, wait }
import ./design { Design }
import ./notation { at, groups, partial }
import ./samples/big_door
import ./samples/lamps
import ./samples/small_door
import ./scenes/plant {
  Crew, act, change_design, claim_and_block, claim_and_report, enter, hire, is_conflict, log_in,
  order, register, restart, run_test, scrap, sole_inspection, start_with_administrator,
  steps_by_job, with_server,
}

with scenarios

// Enters the design, and returns a bench that has registered harness h1.
fn open_plant_for(name: Str, intended: Design) -> TestClient {
  expect enter(hire("eva", :engineer), name, intended).status() == 201
  bench = hire("bench", :bench)
  expect register(bench, "h1", name).status() == 201
  bench
}

fn open_plant(reinsertion_limit: Size = 2) -> TestClient {
  open_plant_for("door", big_door.design(reinsertion_limit))
}

// ## Changing a harness's design

fn without_last_change(harness: Reply) -> Text {
  var fields = json.decode<Map<Text, json.RawJson>>(harness.body)
  fields.retain((name, _) => name != "last_design_change")
  json.encode(fields)
}

// Changes h1's design, which has to leave the rest of the harness as it was.
fn change_only_design(crew: Crew, name: Str) {
  before = crew.harness()
  (earlier, changed) = (before.text_at("design"), crew.change_to(name))
  expect changed.text_at("last_design_change.from") == earlier
  expect without_last_change(changed) == without_last_change(before).replace(earlier, name)
}

test "only a supervisor changes a design, and an untested harness keeps its place" {
  with_server(() => {
    crew = Crew.with_revisions()
    for client in [crew.bench, crew.eva, crew.wen] {
      expect change_design(client, "door-left").status() == 403
    }

    expect crew.harness().text_at("design") == "door-r1"
    change_only_design(crew, "door-left")
    changed = crew.harness().body
    restart()
    expect crew.harness().body == changed
    expect crew.bench.get("/harnesses?status=untested").text_at("items.0.design") == "door-left"
    expect crew.run_test(small_door.swapped).text_at("harness.status") == "passed"
  })
}

test "a change of design withdraws the jobs, unless it names the same design" {
  with_server(() => {
    crew = Crew.with_revisions()
    _ = crew.run_test(small_door.swapped)
    before = crew.harness()
    expect crew.change_to("door-r1").body == before.body
    expect steps_by_job(before) == ["pull, move, insert"]

    changed = crew.change_to("door-left")
    expect changed.text_at("status") == "awaiting_retest" and changed.json_at("jobs") == "[]"
    expect changed.text_at("since") > before.text_at("since")
    expect crew.wen.get("/steps").int_at("items.size") == 0
    expect act(crew.wen, "claim", 1).status() == 404

    verdict = crew.run_test(small_door.swapped)
    expect verdict.text_at("harness.status") == "passed"
    expect verdict.json_at("harness.reinsertions") == `{}`
    history = crew.sol.get("/harnesses/h1/tests")
    expect history.int_at("items.size") == 2 and history.json_at("items.1.matches") == "false"
  })
}

// Each listed test's design and whether it matched, earliest first.
fn Crew.verdicts(self) -> List<Text> {
  tests = json.decode<List<ListedTest>>(@sol.get("/harnesses/h1/tests").json_at("items"))
  tests.reversed().map(listed => "{listed.design} {listed.matches}")
}

data ListedTest is json.Json { design: Text, matches: Bool }

test "each test, full or partial, is listed with the design that judged it" {
  with_server(() => {
    crew = Crew.with_revisions()
    for name in ["door-r1", "door-left"] {
      _ = crew.change_to(name)
      _ = crew.run_test(small_door.swapped)
      _ = crew.bench.post("/harnesses/h1/tests", json.encode(partial("A.1 B.1", "A.1 B.1")))
    }

    restart()
    expect crew.verdicts() == ["door-r1 false", "door-r1 true", "door-left true", "door-left false"]
  })
}

test "a harness shows its latest change of design, until another replaces it" {
  with_server(() => {
    (crew, sam) = (Crew.with_revisions(), hire("sam", :supervisor))
    _ = crew.run_test(small_door.swapped)
    expect not crew.change_to("door-r1").contains("last_design_change")

    changed = crew.change_to("door-left")
    record = json.object()
      .put("from", "door-r1")
      .put("supervisor", "sol")
      .put("at", changed.text_at("since"))
      .finish()
    expect changed.json_at("last_design_change") == record

    wait(1m)
    expect crew.run_test(small_door.swapped).json_at("harness.last_design_change") == record
    expect change_design(sam, "door-left").json_at("last_design_change") == record
    crew.enter("lamps", lamps.design())
    crew.expect_refusal("different_connectors", () => change_design(crew.sol, "lamps"))
    restart()
    expect crew.harness().json_at("last_design_change") == record

    back = change_design(sam, "door-r1")
    expect back.text_at("last_design_change.from") == "door-left"
    expect back.text_at("last_design_change.supervisor") == "sam"
    expect back.text_at("last_design_change.at") == back.text_at("since")
  })
}

test "a held harness gets its new design's replacement limits" {
  with_server(() => {
    crew = Crew.with_revisions()
    crew.repair(small_door.swapped)
    crew.hold(small_door.swapped)
    crew.expect_refusal("no_replacement_left", () => order(crew.sol))
    finished = crew.sol.get("/harnesses/h1/steps").body

    changed = crew.change_to("door-r2")
    expect changed.json_at("worn_pins") == "[]" and changed.json_at("jobs") == "[]"
    crew.expect_end(`{"A.1":1,"A.2":1}`, replacements: `{}`)
    expect crew.sol.get("/harnesses/h1/steps").body == finished

    crew.hold(small_door.swapped)
    expect order(crew.sol).status() == 200
    expect crew.wen.get("/steps").text_at("items.0.design") == "door-r2"

    // An order that's still waiting is withdrawn, and has used up nothing.
    expect crew.change_to("door-r1").json_at("jobs") == "[]"
    crew.expect_end(`{"A.1":1,"A.2":1}`, replacements: `{}`)
  })
}

test "a harness gets its new design's reinsertion limit, and can't change to one that it has passed" {
  with_server(() => {
    crew = Crew.with_revisions()
    crew.repair(small_door.swapped)
    crew.hold(small_door.swapped)
    _ = crew.change_to("door-r3")
    _ = crew.run_test(small_door.swapped)
    expect steps_by_job(crew.harness()) == ["pull, move, insert"]
    crew.expect_end(`{"A.1":2,"A.2":2}`, replacements: `{}`)

    crew.hold(small_door.swapped)
    crew.expect_refusal("over_limit", () => change_design(crew.sol, "door-r1"))
  })
}

test "a repaired harness keeps its place in the queue, and gets a lower limit that it has just reached" {
  with_server(() => {
    crew = Crew.with_revisions()
    _ = crew.change_to("door-r3")
    crew.repair(small_door.swapped)
    change_only_design(crew, "door-r1")
    crew.hold(small_door.swapped)
  })
}

test "a finished replacement carries over, and only to a design that allows it" {
  with_server(() => {
    crew = Crew.with_revisions()
    _ = crew.change_to("door-r2")
    crew.repair(small_door.swapped)
    crew.hold(small_door.swapped)
    _ = order(crew.sol)
    crew.expect_end(`{}`, replacements: `{"A":1}`)
    crew.expect_refusal("over_limit", () => change_design(crew.sol, "door-r3"))

    crew.enter("fragile", notation.replaceable(small_door.design(reinsertion_limit: 0), "A"))
    change_only_design(crew, "fragile")
    crew.hold(small_door.swapped)
    crew.expect_refusal("no_replacement_left", () => order(crew.sol))
  })
}

test "a passed harness stays passed only if its new design joins the same pins" {
  with_server(() => {
    crew = Crew.with_revisions()
    crew.enter("reworded", Design { ..small_door.design(), groups: groups("C.1 A.2, B.1 A.1") })
    expect crew.run_test(small_door.good).text_at("harness.status") == "passed"
    for name in ["door-r2", "reworded"] { change_only_design(crew, name) }

    // Changing back doesn't pass it again.
    for name in ["door-left", "door-r1"] {
      expect crew.change_to(name).text_at("status") == "awaiting_retest"
      expect crew.sol.get("/harnesses?status=passed").int_at("items.size") == 0
    }
  })
}

test "a change of design waits for a job that's under way, and doesn't undo a block" {
  with_server(() => {
    crew = Crew.with_revisions()
    crew.enter("lamps", lamps.design())
    _ = crew.run_test(small_door.swapped)
    for verb in ["claim", "finish"] {
      _ = act(crew.wen, verb, 1)
      for name in ["door-r2", "door-r1", "lamps"] {
        crew.expect_refusal("job_under_way", () => change_design(crew.sol, name))
      }
    }

    _ = claim_and_block(crew.wen, 2)
    expect crew.change_to("door-r2").json_at("needs_inspection") == "true"
    expect sole_inspection(crew.run_test(small_door.swapped)).expected == groups(small_door.good)
  })
}

test "a change needs a known design with the same connectors, and a harness that isn't scrapped" {
  with_server(() => {
    crew = Crew.with_revisions()
    first = small_door.design(reinsertion_limit: 1)
    crew.enter("wider", Design {
      ..first,
      connectors: Map.of_pairs([("A", 6), ("B", 2), ("C", 2)]),
    })

    crew.enter("longer", Design {
      ..first,
      connectors: Map.of_pairs([("A", 4), ("B", 2), ("C", 2), ("D", 2)]),
    })

    crew.enter("reversed", Design {
      ..first,
      connectors: Map.of_pairs([("C", 2), ("B", 2), ("A", 4)]),
    })

    expect change_design(crew.sol, "door-r9", serial: "h2").status() == 404
    crew.expect_refusal("unknown_design", status: 400, () => change_design(crew.sol, "door-r9"))
    for name in ["wider", "longer"] {
      crew.expect_refusal("different_connectors", () => change_design(crew.sol, name))
    }

    for name in ["reversed", "door-r1"] { change_only_design(crew, name) }
    _ = register(crew.bench, "h2", "longer")
    expect is_conflict(change_design(crew.sol, "door-r1", serial: "h2"), "different_connectors")

    _ = scrap(crew.sol)
    crew.expect_refusal("unknown_design", status: 400, () => change_design(crew.sol, "door-r9"))
    for name in ["door-r1", "door-r2", "wider"] {
      crew.expect_refusal("scrapped", () => change_design(crew.sol, name))
    }
  })
}

test "a test that arrives as the design changes gets no step for the earlier design" {
  with_server(() => {
    crew = Crew.with_revisions()
    bench = crew.bench.with_header("idempotency-key", "test-1")
    replies = simulate(only: [], () => tasks.map_index(2, i => {
      if i == 0 {
        run_test(bench, "A.3 B.1, A.4 C.1")
      } else {
        change_design(crew.sol, "door-left")
      }
    }))

    expect replies.map(reply => reply.status()) == [201, 200]
    expect run_test(bench, "A.3 B.1, A.4 C.1").body == replies[0].body
    expect crew.sol.get("/harnesses/h1/tests").int_at("items.size") == 1

    judged_by = replies[0].text_at("harness.design")
    expect crew.sol.get("/faulty-pins").body == crew.sol.get("/faulty-pins?design={judged_by}").body
    harness = crew.harness()
    if judged_by == "door-r1" {
      expect harness.json_at("jobs") == "[]"
    } else {
      expect steps_by_job(harness) == ["move", "move"]
      expect harness.contains(`"from":"A.3","to":"A.2"`)
        and harness.contains(`"from":"A.4","to":"A.1"`)
    }
  })
}

test "a test that arrives as the design changes is listed with the design that judged it" {
  // The twin differs from door-r1 only in its name.
  next = each("door-left", "twin")
  with_server(() => {
    crew = Crew.with_revisions()
    crew.enter("twin", small_door.design(reinsertion_limit: 1))
    replies = simulate(only: [], () => tasks.map_index(2, i => {
      if i == 0 { crew.run_test(small_door.swapped) } else { change_design(crew.sol, next) }
    }))

    judged_by = replies[0].text_at("harness.design")
    expect crew.verdicts() == ["{judged_by} {judged_by == "door-left"}"]
  })
}

test "when a step is claimed as the design changes, just one of the two is accepted" {
  with_server(() => {
    crew = Crew.with_revisions()
    _ = crew.run_test(small_door.swapped)
    statuses = simulate(only: [], () => tasks.map_index(2, i => {
      (if i == 0 {
        act(crew.wen, "claim", 1)
      } else {
        change_design(crew.sol, "door-left")
      }).status()
    }))

    is_changed = crew.harness().text_at("design") == "door-left"
    expect statuses == if is_changed { [404, 200] } else { [200, 409] }
  })
}

// ## The supervisors' ranking

test "pins are ranked by how many harnesses they went wrong in" {
  with_server(() => {
    (bench, sol) = (open_plant(), hire("sol", :supervisor))
    _ = log_in("eva").put("/designs/roof", json.encode(big_door.design()))
    _ = register(bench, "h2")
    _ = register(bench, "r1", "roof")
    for _ in 0..3 { _ = run_test(bench, big_door.swapped) }
    for serial in ["h2", "r1"] {
      _ = run_test(bench, big_door.good.replace("A.4 D.1", ""), serial)
    }

    doors = sol.get("/faulty-pins?design=door")
    expect doors.int_at("items.size") == 3
    expect doors.json_at("items.0")
      == `{"design":"door","pin":"A.4","harnesses":2,"misplaced":1,"broken":1,"shorted":0}`

    all = sol.get("/faulty-pins")
    expect all.int_at("items.size") == 5 and all.json_at("items.0") == doors.json_at("items.0")
    expect sol.get("/faulty-pins?design=seat").status() == 404
    expect bench.get("/faulty-pins").status() == 403
  })
}

test "an unclear fault counts only against the pins that its inspector names" {
  with_server(() => {
    _ = run_test(open_plant(), big_door.crossed)
    (sol, ivo) = (hire("sol", :supervisor), hire("ivo", :worker, [:inspect]))
    expect sol.get("/faulty-pins").int_at("items.size") == 0

    _ = claim_and_report(ivo, 1, [:swap(at("B.1 B.2"))])
    ranking = sol.get("/faulty-pins")
    expect ranking.int_at("items.size") == 2 and not ranking.contains(`"A.`)
  })
}

test "a harness counts once for each pin of each design, however often it changes" {
  with_server(() => {
    crew = Crew.with_revisions()
    for name in ["door-r1", "door-r2", "door-r2", "door-r1", "door-r2"] {
      _ = crew.change_to(name)
      _ = crew.run_test(small_door.swapped)
      restart()
    }

    ranking = crew.sol.get("/faulty-pins")
    expect ranking.int_at("items.size") == 4
    for index, row in ["door-r1 A.1", "door-r1 A.2", "door-r2 A.1", "door-r2 A.2"] {
      item = json.parse(ranking.json_at("items.{index}"))
      expect "{item.at("design").text()} {item.at("pin").text()}" == row
      expect item.at("harnesses").int() == 1 and item.at("misplaced").int() == 1
    }
  })
}

test "findings count under the design that the harness then has" {
  with_server(() => {
    crew = Crew.with_revisions()
    _ = crew.change_to("door-r2")
    _ = crew.run_test(small_door.swapped)
    _ = claim_and_block(crew.wen, 1)
    earlier = crew.sol.get("/faulty-pins?design=door-r2").body

    _ = crew.change_to("door-r3")
    _ = crew.run_test(small_door.swapped)
    _ = claim_and_report(crew.wen, 4, [:swap(at("A.1 A.2")), :broken(at("A.1 B.1"))])
    expect crew.sol.get("/faulty-pins?design=door-r3").json_at("items.0")
      == `{"design":"door-r3","pin":"A.1","harnesses":1,"misplaced":1,"broken":1,"shorted":0}`
    expect crew.sol.get("/faulty-pins?design=door-r2").body == earlier
  })
}

// ## The whole server

// A failed test, its three steps and a test that passes, until a request goes wrong. Each request
// has its own idempotency key.
fn repair_and_pass(bench: TestClient, worker: TestClient) -> List<Reply> {
  var replies = List<Reply>()
  for i in 0..8 {
    client =
      (if i == 0 or i == 7 { bench } else { worker }).with_header("idempotency-key", "key-{i}")
    reply = match i {
      0 => run_test(client, big_door.swapped)
      7 => run_test(client, big_door.good)
      else => act(client, if i % 2 == 1 { "claim" } else { "finish" }, (i + 1) / 2)
    }

    if reply.end is not :status(200 | 201) { break }
    replies.push(reply)
  }

  replies
}

test "whatever fails, what was acknowledged is kept, and a retry counts nothing twice" {
  set_time_limit(5m)
  with_server(() => {
    (bench, wen) = (open_plant(), hire("wen", :worker, [:repin]))
    acknowledged = simulate(() => repair_and_pass(bench, wen)).size
    expect bench.get("/harnesses/h1/tests").int_at("items.size")
      >= [1, 8].count(n => n <= acknowledged)
    expect bench.get("/harnesses/h1/steps").int_at("items.size")
      >= [3, 5, 7].count(n => n <= acknowledged)

    expect repair_and_pass(bench, wen).size == 8
    harness = bench.get("/harnesses/h1")
    expect harness.text_at("status") == "passed"
    expect harness.json_at("reinsertions") == `{"A.4":1,"A.3":1}`
    expect bench.get("/harnesses/h1/tests").int_at("items.size") == 2
  })
}

// A person in each role, who take a harness through an inspection and into its repair.
fn set_up_shift(name: Str) -> Customer {
  (admin, engineer) = (log_in("admin"), hire("{name}-engineer", :engineer))
  (bench, supervisor) = (hire("{name}-bench", :bench), hire("{name}-supervisor", :supervisor))
  worker = hire("{name}-worker", :worker, [:inspect, :repin, :rewire, :insulate])
  _ = engineer.put("/designs/{name}-door", json.encode(big_door.design(reinsertion_limit: 1)))
  _ = register(bench, "{name}-1", "{name}-door")
  _ = run_test(bench, big_door.crossed, "{name}-1")
  for (action, body) in [
    ("1/claim", ""),
    ("1/findings", `{"faults":[{"type":"swap","pins":["B.1","B.2"]}]}`),
    ("2/claim", ""),
    ("2/release", ""),
    ("2/claim", ""),
    ("2/finish", ""),
    ("3/claim", ""),
  ] {
    expect worker.post("/harnesses/{name}-1/steps/{action}", body).status() == 200
  }

  _ = register(bench, "{name}-2", "{name}-door")
  _ = run_test(bench, big_door.swapped, "{name}-2")

  _ = register(bench, "{name}-3", "{name}-door")
  _ = run_test(bench, big_door.swapped, "{name}-3")
  for verb in ["claim", "blocked"] {
    expect worker.post("/harnesses/{name}-3/steps/1/{verb}", "").status() == 200
  }

  // Both of these are held, and one gets an order.
  fragile = notation.replaceable(big_door.design(reinsertion_limit: 0), "A")
  _ = engineer.put("/designs/{name}-fragile", json.encode(fragile))
  for serial in ["{name}-4", "{name}-5"] {
    _ = register(bench, serial, "{name}-fragile")
    _ = run_test(bench, big_door.swapped, serial)
  }

  expect supervisor.post("/harnesses/{name}-4/replace-connectors", "").status() == 200

  _ = register(bench, "{name}-6", "{name}-fragile")
  _ = run_test(bench, big_door.good, "{name}-6")
  expect change_design(supervisor, "{name}-door", serial: "{name}-6").status() == 200

  anyone = "POST PUT DELETE /* except /login /logout /password"
  step = "/harnesses/:serial/steps/:number"
  decisions = ["scrap", "replace-connectors", "change-design"].map(it => "/harnesses/:serial/{it}")
  Customer {
    people: [admin, supervisor, engineer, bench, worker],
    refused: [
      (admin, "/* except /login /logout /password /healthz /people/* /administrators/*"),
      (supervisor, "{anyone} {decisions.join(" ")} {step}/release {step}/finish"),
      (engineer, "{anyone} /designs/*"),
      (bench, "{anyone} /harnesses /harnesses/:serial/tests"),
      (worker, "{anyone} /harnesses/:serial/steps/*"),
      (worker, "GET /people"),
      (worker, "GET /administrators"),
      (worker, "GET /faulty-pins"),
    ],
  }
}

// The administrator has a predecessor to remove.
fn with_inherited_server(scene: fn()) {
  scenarios.run(main, autostart: false, () => {
    for name in ["former", "admin"] { start_with_administrator(name) }
    scene()
  })
}

test "each role is refused by the routes that aren't for it" {
  set_time_limit(5m)
  access_test.run(with_inherited_server, set_up_shift, [:shared("/*")])
}

test "no sequence of requests breaks a rule" (seed: request_search.Seed) {
  set_time_limit(120s)
  request_search.run(with_inherited_server, seed, set_up_shift)
}
