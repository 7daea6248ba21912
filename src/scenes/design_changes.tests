// Scenes about moving a harness to another design.
import json
import tasks
import server/scenarios { Reply, set_disk_fault, wait }
import ./plant {
  Crew, act, change_design, claim_and_block, hire, is_conflict, order, register, restart, run_test,
  scrap, sole_inspection, steps_by_job, with_server,
}
import /src/design { Design }
import /src/notation { groups, replaceable }
import /src/samples/lamps
import /src/samples/small_door

with scenarios

fn without_last_change(harness: Reply) -> Text {
  var fields = json.decode<Map<Text, json.RawJson>>(harness.body)
  fields.retain((name, _) => name != "last_design_change")
  json.encode(fields)
}

// Changes h1's design, which has to leave the rest of the harness as it was.
fn change_only_design(crew: Crew, name: Str) {
  before = crew.harness()
  (earlier, changed) = (before.text_at("design"), crew.change_to(name))
  expect changed.text_at("last_design_change.from") == earlier
  expect without_last_change(changed) == without_last_change(before).replace(earlier, name)
}

test "only a supervisor changes a design, and an untested harness keeps its place" {
  with_server(() => {
    crew = Crew.with_revisions()
    for client in [crew.bench, crew.eva, crew.wen] {
      expect change_design(client, "door-left").status() == 403
    }

    expect crew.harness().text_at("design") == "door-r1"
    change_only_design(crew, "door-left")
    changed = crew.harness().body
    restart()
    expect crew.harness().body == changed
    expect crew.bench.get("/harnesses?status=untested").text_at("items.0.design") == "door-left"
    expect crew.run_test(small_door.swapped).text_at("harness.status") == "passed"
  })
}

test "a change of design withdraws the jobs, unless it names the same design" {
  with_server(() => {
    crew = Crew.with_revisions()
    _ = crew.run_test(small_door.swapped)
    before = crew.harness()
    expect crew.change_to("door-r1").body == before.body
    expect steps_by_job(before) == ["pull, move, insert"]

    changed = crew.change_to("door-left")
    expect changed.text_at("status") == "awaiting_retest" and changed.json_at("jobs") == "[]"
    expect changed.text_at("since") > before.text_at("since")
    expect crew.wen.get("/steps").int_at("items.size") == 0
    expect act(crew.wen, "claim", 1).status() == 404

    verdict = crew.run_test(small_door.swapped)
    expect verdict.text_at("harness.status") == "passed"
    expect verdict.json_at("harness.reinsertions") == `{}`
    history = crew.sol.get("/harnesses/h1/tests")
    expect history.int_at("items.size") == 2 and history.json_at("items.1.matches") == "false"
  })
}

// Each listed test's design and whether it matched, earliest first.
fn verdicts(crew: Crew) -> List<Text> {
  tests = json.decode<List<ListedTest>>(crew.sol.get("/harnesses/h1/tests").json_at("items"))
  tests.reversed().map(listed => "{listed.design} {listed.matches}")
}

data ListedTest is json.Json { design: Text, matches: Bool }

test "each test, full or partial, is listed with the design that judged it" {
  with_server(() => {
    crew = Crew.with_revisions()
    for name in ["door-r1", "door-left"] {
      _ = crew.change_to(name)
      _ = crew.run_test(small_door.swapped)
      _ = crew.run_partial_test("A.1 B.1", "A.1 B.1")
    }

    restart()
    expect verdicts(crew) == ["door-r1 false", "door-r1 true", "door-left true", "door-left false"]
  })
}

test "a harness shows its latest change of design, until another replaces it" {
  with_server(() => {
    (crew, sam) = (Crew.with_revisions(), hire("sam", :supervisor))
    _ = crew.run_test(small_door.swapped)
    expect not crew.change_to("door-r1").contains("last_design_change")

    changed = crew.change_to("door-left")
    record = json.object()
      .put("from", "door-r1")
      .put("supervisor", "sol")
      .put("at", changed.text_at("since"))
      .finish()
    expect changed.json_at("last_design_change") == record

    wait(1m)
    expect crew.run_test(small_door.swapped).json_at("harness.last_design_change") == record
    expect change_design(sam, "door-left").json_at("last_design_change") == record
    crew.enter("lamps", lamps.design())
    crew.expect_refusal("different_connectors", () => change_design(crew.sol, "lamps"))
    restart()
    expect crew.harness().json_at("last_design_change") == record

    back = change_design(sam, "door-r1")
    expect back.text_at("last_design_change.from") == "door-left"
    expect back.text_at("last_design_change.supervisor") == "sam"
    expect back.text_at("last_design_change.at") == back.text_at("since")
  })
}

test "a held harness gets its new design's replacement limits" {
  with_server(() => {
    crew = Crew.with_revisions()
    crew.repair(small_door.swapped)
    crew.hold(small_door.swapped)
    crew.expect_refusal("no_replacement_left", () => order(crew.sol))
    finished = crew.sol.get("/harnesses/h1/steps").body

    changed = crew.change_to("door-r2")
    expect changed.json_at("worn_pins") == "[]" and changed.json_at("jobs") == "[]"
    crew.expect_end(`{"A.1":1,"A.2":1}`, replacements: `{}`)
    expect crew.sol.get("/harnesses/h1/steps").body == finished

    crew.hold(small_door.swapped)
    expect order(crew.sol).status() == 200
    expect crew.wen.get("/steps").text_at("items.0.design") == "door-r2"

    // An order that's still waiting is withdrawn, and has used up nothing.
    expect crew.change_to("door-r1").json_at("jobs") == "[]"
    crew.expect_end(`{"A.1":1,"A.2":1}`, replacements: `{}`)
  })
}

test "a harness gets its new design's reinsertion limit, and can't change to one that it has passed" {
  with_server(() => {
    crew = Crew.with_revisions()
    crew.repair(small_door.swapped)
    crew.hold(small_door.swapped)
    _ = crew.change_to("door-r3")
    _ = crew.run_test(small_door.swapped)
    expect steps_by_job(crew.harness()) == ["pull, move, insert"]
    crew.expect_end(`{"A.1":2,"A.2":2}`, replacements: `{}`)

    crew.hold(small_door.swapped)
    crew.expect_refusal("over_limit", () => change_design(crew.sol, "door-r1"))
  })
}

test "a repaired harness keeps its place in the queue, and gets a lower limit that it has just reached" {
  with_server(() => {
    crew = Crew.with_revisions()
    _ = crew.change_to("door-r3")
    crew.repair(small_door.swapped)
    change_only_design(crew, "door-r1")
    crew.hold(small_door.swapped)
  })
}

test "a finished replacement carries over, and only to a design that allows it" {
  with_server(() => {
    crew = Crew.with_revisions()
    _ = crew.change_to("door-r2")
    crew.repair(small_door.swapped)
    crew.hold(small_door.swapped)
    _ = order(crew.sol)
    crew.expect_end(`{}`, replacements: `{"A":1}`)
    crew.expect_refusal("over_limit", () => change_design(crew.sol, "door-r3"))

    crew.enter("fragile", replaceable(small_door.design(reinsertion_limit: 0), "A"))
    change_only_design(crew, "fragile")
    crew.hold(small_door.swapped)
    crew.expect_refusal("no_replacement_left", () => order(crew.sol))
  })
}

test "a passed harness stays passed only if its new design joins the same pins" {
  with_server(() => {
    crew = Crew.with_revisions()
    crew.enter("reworded", Design { ..small_door.design(), groups: groups("C.1 A.2, B.1 A.1") })
    expect crew.run_test(small_door.good).text_at("harness.status") == "passed"
    for name in ["door-r2", "reworded"] { change_only_design(crew, name) }

    // Changing back doesn't pass it again.
    for name in ["door-left", "door-r1"] {
      expect crew.change_to(name).text_at("status") == "awaiting_retest"
      expect crew.sol.get("/harnesses?status=passed").int_at("items.size") == 0
    }
  })
}

test "a change of design waits for a job that's under way, and doesn't undo a block" {
  with_server(() => {
    crew = Crew.with_revisions()
    crew.enter("lamps", lamps.design())
    _ = crew.run_test(small_door.swapped)
    for verb in ["claim", "finish"] {
      _ = act(crew.wen, verb, 1)
      for name in ["door-r2", "door-r1", "lamps"] {
        crew.expect_refusal("job_under_way", () => change_design(crew.sol, name))
      }
    }

    _ = claim_and_block(crew.wen, 2)
    expect crew.change_to("door-r2").json_at("needs_inspection") == "true"
    expect sole_inspection(crew.run_test(small_door.swapped)).expected == groups(small_door.good)
  })
}

test "a change needs a known design with the same connectors, and a harness that isn't scrapped" {
  with_server(() => {
    crew = Crew.with_revisions()
    first = small_door.design(reinsertion_limit: 1)
    crew.enter("wider", Design {
      ..first,
      connectors: Map.of_pairs([("A", 6), ("B", 2), ("C", 2)]),
    })

    crew.enter("longer", Design {
      ..first,
      connectors: Map.of_pairs([("A", 4), ("B", 2), ("C", 2), ("D", 2)]),
    })

    crew.enter("reversed", Design {
      ..first,
      connectors: Map.of_pairs([("C", 2), ("B", 2), ("A", 4)]),
    })

    expect change_design(crew.sol, "door-r9", serial: "h2").status() == 404
    crew.expect_refusal("unknown_design", status: 400, () => change_design(crew.sol, "door-r9"))
    for name in ["wider", "longer"] {
      crew.expect_refusal("different_connectors", () => change_design(crew.sol, name))
    }

    for name in ["reversed", "door-r1"] { change_only_design(crew, name) }
    _ = register(crew.bench, "h2", "longer")
    expect is_conflict(change_design(crew.sol, "door-r1", serial: "h2"), "different_connectors")

    _ = scrap(crew.sol)
    crew.expect_refusal("unknown_design", status: 400, () => change_design(crew.sol, "door-r9"))
    for name in ["door-r1", "door-r2", "wider"] {
      crew.expect_refusal("scrapped", () => change_design(crew.sol, name))
    }
  })
}

test "a test that arrives as the design changes gets no step for the earlier design" {
  with_server(() => {
    crew = Crew.with_revisions()
    bench = crew.bench.with_header("idempotency-key", "test-1")
    replies = simulate(only: [], () => tasks.map_index(2, i => {
      if i == 0 {
        run_test(bench, "A.3 B.1, A.4 C.1")
      } else {
        change_design(crew.sol, "door-left")
      }
    }))

    expect replies.map(reply => reply.status()) == [201, 200]
    expect run_test(bench, "A.3 B.1, A.4 C.1").body == replies[0].body
    expect crew.sol.get("/harnesses/h1/tests").int_at("items.size") == 1

    judged_by = replies[0].text_at("harness.design")
    expect crew.sol.get("/faulty-pins").body == crew.sol.get("/faulty-pins?design={judged_by}").body
    harness = crew.harness()
    if judged_by == "door-r1" {
      expect harness.json_at("jobs") == "[]"
    } else {
      expect steps_by_job(harness) == ["move", "move"]
      expect harness.contains(`"from":"A.3","to":"A.2"`)
        and harness.contains(`"from":"A.4","to":"A.1"`)
    }
  })
}

test "a test that arrives as the design changes is listed with the design that judged it" {
  // The twin differs from door-r1 only in its name.
  next = each("door-left", "twin")
  with_server(() => {
    crew = Crew.with_revisions()
    crew.enter("twin", small_door.design(reinsertion_limit: 1))
    replies = simulate(only: [], () => tasks.map_index(2, i => {
      if i == 0 { crew.run_test(small_door.swapped) } else { change_design(crew.sol, next) }
    }))

    judged_by = replies[0].text_at("harness.design")
    expect verdicts(crew) == ["{judged_by} {judged_by == "door-left"}"]
  })
}

test "a test is diagnosed again if a change of design is saved first" {
  with_server(() => {
    crew = Crew.with_revisions()
    (bench, measured) = (crew.bench.with_header("idempotency-key", "test-1"), "A.3 B.1, A.4 C.1")

    // The test reads the earlier design while the change is still waiting for the disk.
    set_disk_fault(:slow(2s))
    replies = tasks.map_index(2, i => {
      if i == 0 { return change_design(crew.sol, "door-left") }
      wait(1s)
      run_test(bench, measured)
    })

    set_disk_fault(:ok)
    expect replies.map(reply => reply.status()) == [200, 201]
    expect run_test(bench, measured).body == replies[1].body
    expect verdicts(crew) == ["door-left false"]
    expect replies[1].contains(`"from":"A.3","to":"A.2"`)
    expect replies[1].contains(`"from":"A.4","to":"A.1"`)
  })
}

test "when a step is claimed as the design changes, just one of the two is accepted" {
  with_server(() => {
    crew = Crew.with_revisions()
    _ = crew.run_test(small_door.swapped)
    statuses = simulate(only: [], () => tasks.map_index(2, i => {
      (if i == 0 {
        act(crew.wen, "claim", 1)
      } else {
        change_design(crew.sol, "door-left")
      }).status()
    }))

    is_changed = crew.harness().text_at("design") == "door-left"
    expect statuses == if is_changed { [404, 200] } else { [200, 409] }
  })
}
