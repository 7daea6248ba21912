// Scenes about registering harnesses, testing them and scrapping them.
import server/scenarios
import ./plant { Crew, act, claim_step, register, scrap, with_server }
import /src/samples/big_door
import /src/samples/small_door

with scenarios

test "a bench registers a harness once, under a design that exists" {
  with_server(() => {
    crew = Crew(big_door.design())
    expect register(crew.bench, "h1").status() == 409
    expect register(crew.bench, "h2", "roof").text_at("error") == "unknown_design"
    expect crew.bench.get("/harnesses?status=untested").text_at("items.0.serial") == "h1"
  })
}

test "a serial has up to 40 characters and no space, and its case matters" {
  with_server(() => {
    crew = Crew(small_door.design(reinsertion_limit: 1))
    expect register(crew.bench, "H1").status() == 201
    expect register(crew.bench, "h".repeat(40)).status() == 201
    expect register(crew.bench, "h".repeat(41)).status() == 400
    expect register(crew.bench, "h 1").status() == 400
  })
}

test "the latest full test decides" {
  with_server(() => {
    crew = Crew(big_door.design())
    expect crew.run_test(big_door.good).text_at("harness.status") == "passed"
    expect crew.run_test("A.1 B.1").text_at("harness.status") == "in_rework"
    expect crew.bench.get("/harnesses?status=passed").int_at("items.size") == 0

    history = crew.bench.get("/harnesses/h1/tests")
    expect history.json_at("items.0.report") == `{"scope":"full","groups":[["A.1","B.1"]]}`
    expect history.json_at("items.1.matches") == "true"
  })
}

test "a partial test never passes a harness, but can take a pass away" {
  with_server(() => {
    crew = Crew(big_door.design())
    (probed, good) = ("A.5 B.3 A.1", "A.5 B.3")
    first = crew.run_partial_test(probed, good)
    expect first.json_at("matches") == "true" and first.text_at("harness.status") == "untested"

    _ = crew.run_test(big_door.good)
    expect crew.run_partial_test(probed, good).text_at("harness.status") == "passed"
    expect crew.run_partial_test("A.5 B.3", "").text_at("harness.status") == "awaiting_retest"
  })
}

test "a report that can't be of this harness is refused, and isn't saved" {
  with_server(() => {
    crew = Crew(big_door.design())
    expect crew.run_test("{big_door.good}, A.7").text_at("field") == "A.7"
    expect crew.run_test(big_door.good, "h2").status() == 404
    for report in [
      `{"groups":[]}`,
      `{"scope":"full"}`,
      `{"scope":"full","probed":["A.1"],"groups":[]}`,
      `{"scope":"full","groups":[["A.1","B.1"],["B.1","A.2"]]}`,
      `{"scope":"partial","probed":["A.1"],"groups":[["A.1","B.1"]]}`,
      `{"scope":"partial","probed":["A.7"],"groups":[]}`,
    ] {
      expect crew.bench.post("/harnesses/h1/tests", report).status() == 400
    }

    expect crew.bench.get("/harnesses/h1/tests").int_at("items.size") == 0
  })
}

test "a failed test becomes a job, which a later test withdraws" {
  with_server(() => {
    crew = Crew(big_door.design())
    verdict = crew.run_test(big_door.swapped)
    expect verdict.json_at("harness.jobs.0.fault") == `{"type":"swap","pins":["A.3","A.4"]}`
    expect verdict.json_at("harness.jobs.0.steps.1")
      == `{"step":2,"skill":"repin","action":{"type":"move","from":"A.3","to":"A.4"}}`
    expect crew.run_test(big_door.good).int_at("harness.jobs.size") == 0
  })
}

test "a harness that can't be repaired within the limit is held" {
  with_server(() => {
    crew = Crew(big_door.design(reinsertion_limit: 0))
    verdict = crew.run_test(big_door.swapped)
    expect verdict.text_at("harness.status") == "held"
    expect verdict.json_at("harness.worn_pins") == `["A.4","A.3"]`
    expect verdict.int_at("harness.jobs.0.steps.size") == 0
  })
}

test "a supervisor scraps a harness for good" {
  with_server(() => {
    crew = Crew(big_door.design(), skills: [:repin])
    _ = crew.run_test(big_door.swapped)
    claim_step(crew.wen, 1)
    expect scrap(crew.wen).status() == 403
    expect scrap(crew.sol).text_at("status") == "scrapped"
    expect crew.wen.get("/steps/mine").int_at("items.size") == 0
      and act(crew.wen, "finish", 1).status() == 404
    expect crew.run_test(big_door.good).text_at("error") == "scrapped"
  })
}

test "a harness that has passed can be scrapped once, and its serial stays taken" {
  with_server(() => {
    crew = Crew(small_door.design(reinsertion_limit: 1))
    crew.pass(small_door.good)
    scrapped = scrap(crew.sol)
    expect scrapped.status() == 200 and scrapped.text_at("status") == "scrapped"
    crew.expect_refusal("scrapped", () => scrap(crew.sol))
    crew.expect_refusal("scrapped", () => crew.run_partial_test("A.1 B.1", "A.1 B.1"))
    expect crew.sol.get("/harnesses/h1/tests").int_at("items.size") == 1
    crew.expect_refusal("taken", () => register(crew.bench, "h1"))
  })
}
