// Scenes about shorts, which can come and go, so that no test may settle one.
import tasks
import server/scenarios
import ./plant {
  Crew, act, claim_and_block, claim_and_finish, claim_and_report, claim_step, hire, is_conflict,
  order, register, restart, run_test, scrap, steps_by_job, with_server,
}
import /src/design { Design }
import /src/notation { between, groups, replaceable }
import /src/samples/big_door
import /src/samples/lamps
import /src/samples/small_door

with scenarios

test "a full test has to wait until a short is separated, but a retry or a partial one doesn't" {
  with_server(() => {
    crew = Crew(small_door.design(reinsertion_limit: 1))
    keyed = crew.bench.with_header("idempotency-key", "test-1")
    first = run_test(keyed, small_door.shorted)
    expect steps_by_job(crew.harness()) == ["separate"]
    crew.expect_refusal("short_waiting", () => crew.run_test(small_door.good))

    restart()
    for measured in [small_door.good, small_door.swapped, small_door.shorted] {
      crew.expect_refusal("short_waiting", () => crew.run_test(measured))
    }

    retry = run_test(keyed, small_door.shorted)
    expect retry.status() == 201 and retry.body == first.body
    expect crew.sol.get("/harnesses/h1/tests").int_at("items.size") == 1

    spot_check = crew.run_partial_test("A.1 B.1", "A.1 B.1")
    expect spot_check.status() == 201 and spot_check.json_at("harness") == first.json_at("harness")

    expect crew.run_test("A.1 B.3").text_at("error") == "unknown_pin"
    claim_step(crew.wen, 1)
    expect is_conflict(crew.run_test(small_door.good), "job_under_way")
    _ = act(crew.wen, "finish", 1)
    crew.pass(small_door.good)
  })
}

test "a short's step can be blocked, and a test can then pass the harness" {
  with_server(() => {
    crew = Crew(small_door.design(reinsertion_limit: 1))
    _ = crew.run_test(small_door.shorted)
    _ = claim_and_block(crew.wen, 1)
    crew.pass(small_door.good)
  })
}

test "a harness with a short waiting can get another design, or be scrapped" {
  with_server(() => {
    crew = Crew(small_door.design(reinsertion_limit: 1))
    crew.enter("spliced", Design {
      ..small_door.design(reinsertion_limit: 1),
      groups: groups(small_door.shorted),
    })

    _ = register(crew.bench, "h2")
    for serial in ["h1", "h2"] {
      expect crew.run_test(small_door.shorted, serial).status() == 201
    }

    expect crew.change_to("spliced").text_at("status") == "awaiting_retest"
    crew.pass(small_door.shorted)
    expect scrap(crew.sol, "h2").status() == 200
    expect is_conflict(crew.run_test(small_door.good, "h2"), "scrapped")
  })
}

test "once a short is separated, a test can withdraw the other jobs" {
  with_server(() => {
    crew = Crew(lamps.design(reinsertion_limit: 1), "lamps")
    _ = crew.run_test(lamps.shorted_and_shifted)
    expect steps_by_job(crew.harness()) == ["separate", "move"]
    claim_and_finish(crew.wen, 1)
    crew.pass(lamps.good)
  })
}

test "a matching test passes a held harness that had a short" {
  with_server(() => {
    crew = Crew(lamps.design(reinsertion_limit: 0), "lamps")
    crew.hold(lamps.shorted_and_shifted)
    verdict = crew.run_test(lamps.good)
    expect verdict.status() == 201 and verdict.text_at("harness.status") == "passed"
    expect verdict.json_at("harness.jobs") == "[]" and verdict.json_at("harness.worn_pins") == "[]"
  })
}

test "a held harness with a short can be tested again, until an order gives it steps" {
  with_server(() => {
    crew = Crew(replaceable(lamps.design(reinsertion_limit: 0), "A"), "lamps")
    for _ in 0..2 { crew.hold(lamps.shorted_and_shifted) }
    ordered = order(crew.sol)
    expect steps_by_job(ordered) == ["reterminate A A.6>A.5", "separate", ""]
    for job in 0..2 {
      crew.expect_refusal("short_waiting", () => crew.run_test(lamps.good))
      claim_and_finish(crew.wen, ordered.int_at("jobs.{job}.steps.0.step"))
    }

    crew.pass(lamps.good)
  })
}

test "a full test has to wait for a short that an inspector found" {
  with_server(() => {
    crew = Crew(big_door.design())
    _ = crew.run_test(big_door.crossed)
    _ = claim_and_report(crew.wen, 1, [:short(between("A.1 B.1", "A.2 B.2"))])
    crew.expect_refusal("short_waiting", () => crew.run_test(big_door.good))
    claim_and_finish(crew.wen, 2)
    crew.pass(big_door.good)
  })
}

test "when two benches report at once, a matching test doesn't hide the other's short" {
  with_server(() => {
    crew = Crew(small_door.design())
    (benches, reports) =
      ([crew.bench, hire("other", :bench)], [small_door.shorted, small_door.good])
    replies = simulate(only: [], () => tasks.map_index(2, i => run_test(benches[i], reports[i])))
    if replies[0].int_at("test") == 1 { expect is_conflict(replies[1], "short_waiting") }
    expect steps_by_job(crew.harness()) == ["separate"]
  })
}
