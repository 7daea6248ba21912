// Scenes about ordering new connectors for a held harness.
import json
import tasks
import server/scenarios
import ./plant {
  Crew, act, claim_and_report, claim_step, hire, is_conflict, order, restart, scrap, steps_by_job,
  with_server, work_through_queue,
}
import /src/design { Design }
import /src/notation { at, groups, pins, replaceable }
import /src/samples/big_door
import /src/samples/lamps
import /src/samples/small_door
import /src/wiring { Pin }

with scenarios

// A.1 and A.2 have each had their one reinsertion.
fn worn_door() -> Crew {
  crew = Crew(replaceable(small_door.design(reinsertion_limit: 1), "A"))
  crew.repair(small_door.swapped)
  crew
}

test "a supervisor saves a held harness by ordering a new connector" {
  with_server(() => {
    crew = worn_door()
    crew.hold(small_door.swapped)
    ranking = crew.sol.get("/faulty-pins")
    expect order(crew.wen).status() == 403

    ordered = order(crew.sol)
    expect ordered.status() == 200 and ordered.text_at("status") == "in_rework"
    expect steps_by_job(ordered) == ["reterminate A A.1>A.2 A.2>A.1", ""]
    expect ordered.json_at("jobs.1.fault") == `{"type":"swap","pins":["A.1","A.2"]}`
    expect ordered.json_at("worn_pins") == "[]" and ordered.json_at("replacements") == `{}`
    expect ordered.json_at("reinsertions") == `{"A.2":1,"A.1":1}`
    crew.expect_refusal("not_held", () => order(crew.sol))

    ivo = hire("ivo", :worker, [:inspect, :repin, :rewire, :insulate])
    refused = act(ivo, "claim", ordered.int_at("jobs.0.steps.0.step"))
    expect refused.status() == 403 and refused.text_at("error") == "unqualified"
    expect ivo.get("/steps").int_at("items.size") == 0

    crew.expect_end(`{}`, replacements: `{"A":1}`)
    finished = crew.harness().body
    restart()
    expect crew.harness().body == finished
    expect crew.sol.get("/harnesses/h1/steps").int_at("items.size") == 4

    expect crew.run_test(small_door.good).text_at("harness.status") == "passed"
    expect crew.sol.get("/faulty-pins").body == ranking.body
    expect ranking.int_at("items.size") == 2 and ranking.int_at("items.0.harnesses") == 1
  })
}

test "a new connector wears out like the first, and is replaced only as often as its design says" {
  with_server(() => {
    crew = worn_door()
    crew.hold(small_door.swapped)
    _ = order(crew.sol)
    work_through_queue(crew.wen)

    _ = crew.run_test(small_door.swapped)
    expect steps_by_job(crew.harness()) == ["pull, move, insert"]
    crew.expect_end(`{"A.1":1,"A.2":1}`, replacements: `{"A":1}`)
    crew.hold(small_door.swapped)
    crew.expect_refusal("no_replacement_left", () => order(crew.sol))
    _ = scrap(crew.sol)
    crew.expect_refusal("not_held", () => order(crew.sol))
  })
}

test "a break is mended after its connector is replaced, and counts from zero" {
  with_server(() => {
    crew = worn_door()
    crew.hold("A.2 C.1")
    expect crew.harness().json_at("worn_pins") == `["A.1"]`
    expect steps_by_job(order(crew.sol)) == ["reterminate A", "replace A.1 B.1"]
    crew.expect_end(`{"A.1":1,"B.1":1}`, replacements: `{"A":1}`)
  })
}

test "a new connector mends a shift, and leaves a break to its own step" {
  with_server(() => {
    crew = worn_door()
    crew.hold("A.3 B.1")
    ordered = order(crew.sol)
    expect steps_by_job(ordered) == ["reterminate A A.3>A.1", "replace A.2 C.1", ""]
    action = `{"type":"reterminate","connector":"A","moves":[{"from":"A.3","to":"A.1"}]}`
    expect ordered.json_at("jobs.0")
      == `{"connector":"A","steps":[{"step":6,"skill":"crimp","action":` + action + `}]}`
    crew.expect_end(`{"A.2":1,"C.1":1}`, replacements: `{"A":1}`)
  })
}

test "with a reinsertion limit of 0, a new connector mends a shift but not a break" {
  with_server(() => {
    crew = Crew(replaceable(small_door.design(reinsertion_limit: 0), "A B"))
    crew.expect_refusal("not_held", () => order(crew.sol))
    crew.hold("A.2 C.1")
    crew.expect_refusal("still_worn", () => order(crew.sol))
    crew.hold("A.1 B.1")
    crew.expect_refusal("no_replacement_left", () => order(crew.sol))
    crew.hold(small_door.shifted)
    expect steps_by_job(order(crew.sol)) == ["reterminate A A.3>A.1", ""]
    crew.expect_end(`{}`, replacements: `{"A":1}`)
  })
}

test "an order's connectors are in ASCII order" {
  with_server(() => {
    fragile = Design {
      connectors: Map.of_pairs([("J2", 2), ("J10", 2), ("K", 2)]),
      groups: groups("J2.1 K.1, J10.1 K.2"),
      reinsertion_limit: 0,
    }

    crew = Crew(replaceable(fragile, "J2 J10"))
    crew.hold("J2.2 K.1, J10.2 K.2")
    expect steps_by_job(order(crew.sol))
      == ["reterminate J10 J10.2>J10.1", "reterminate J2 J2.2>J2.1", "", ""]
  })
}

test "a design without replacement limits allows no replacement" {
  with_server(() => {
    crew = Crew(big_door.design(reinsertion_limit: 0))
    held = crew.run_test(big_door.swapped)
    expect held.json_at("harness.replacements") == `{}`
    crew.expect_refusal("no_replacement_left", () => order(crew.sol))
  })
}

test "an order that's withdrawn by a test or a blocked step resets nothing and uses up nothing" {
  with_server(() => {
    crew = worn_door()
    crew.hold(small_door.swapped)
    withdrawn = order(crew.sol).int_at("jobs.0.steps.0.step")
    crew.hold(small_door.swapped)
    expect steps_by_job(crew.harness()) == [""] and not crew.harness().contains("connector")

    step = order(crew.sol).int_at("jobs.0.steps.0.step")
    expect act(crew.wen, "claim", withdrawn).status() == 404
    for verb in ["claim", "release", "claim"] { expect act(crew.wen, verb, step).status() == 200 }
    expect is_conflict(crew.run_test(small_door.swapped), "job_under_way")
    expect act(crew.wen, "blocked", step).json_at("needs_inspection") == "true"
    crew.expect_end(`{"A.1":1,"A.2":1}`, replacements: `{}`)
  })
}

test "a supervisor finishes a claimed replacement" {
  with_server(() => {
    crew = worn_door()
    crew.hold(small_door.swapped)
    step = order(crew.sol).int_at("jobs.0.steps.0.step")
    claim_step(crew.wen, step)
    expect act(crew.sol, "finish", step).status() == 200
    crew.expect_end(`{}`, replacements: `{"A":1}`)
  })
}

test "when several people order or finish a replacement at once, it happens once" {
  with_server(() => {
    crew = Crew(replaceable(small_door.design(reinsertion_limit: 0), "A"))
    crew.hold(small_door.shifted)
    (supervisors, finishers) = ([crew.sol, hire("sam", :supervisor)], [crew.wen, crew.sol])
    simulate(only: [], () => {
      orders = tasks.map_index(2, i => order(supervisors[i]).status())
      expect orders.sorted() == [200, 409]
      claim_step(crew.wen, 2)
      finishes = tasks.map_index(2, i => act(finishers[i], "finish", 2).status())
      expect finishes.sorted() == [200, 404]
    })

    crew.expect_end(`{}`, replacements: `{"A":1}`)
  })
}

test "findings that come after an order get their usual steps, against the new connector" {
  with_server(() => {
    crew = Crew(replaceable(lamps.design(reinsertion_limit: 1), "A"), "lamps")
    crew.repair("A.1 C.1, A.2 B.2, A.3 B.1, A.4 C.2, A.6 D.1")
    crew.repair("A.1 B.1, A.2 B.2, A.3 C.1, A.4 C.2, A.5 D.2")
    crew.expect_end(`{"A.1":1,"A.3":1,"A.5":1,"D.1":1}`, replacements: `{}`)
    crew.hold(lamps.crossed_and_shifted)
    step = order(crew.sol).int_at("jobs.0.steps.0.step")
    reported = claim_and_report(crew.wen, step, [:swap(at("A.1 A.2"))])
    expect reported.text_at("status") == "in_rework"
    expect steps_by_job(reported) == ["", "reterminate A A.6>A.5", "", "pull, move, insert"]
    crew.expect_end(`{"A.1":1,"A.2":1,"D.1":1}`, replacements: `{"A":1}`)
  })
}

test "findings that would pass the limit withdraw an order, and the next one covers them too" {
  with_server(() => {
    crew = Crew(replaceable(lamps.design(reinsertion_limit: 0), "A B"), "lamps")
    crew.hold(lamps.crossed_and_shifted)
    expect crew.harness().json_at("worn_pins") == `["A.5"]`
    ordered = order(crew.sol)
    expect steps_by_job(ordered) == ["inspect", "reterminate A A.6>A.5", ""]

    step = ordered.int_at("jobs.0.steps.0.step")
    held = claim_and_report(crew.wen, step, [:swap(at("B.1 B.2"))])
    expect held.text_at("status") == "held" and steps_by_job(held) == ["", "", ""]
    expect json.decode<List<Pin>>(held.json_at("worn_pins")).sorted() == pins("A.5 B.1 B.2")
    expect not held.contains("connector")

    restart()
    expect steps_by_job(order(crew.sol))
      == ["", "reterminate A A.6>A.5", "reterminate B B.1>B.2 B.2>B.1", "", ""]
    crew.expect_end(`{}`, replacements: `{"A":1,"B":1}`)
  })
}
