// Scenes about steps that a worker finds can't be done.
import json
import tasks
import server/scenarios { wait }
import ./plant {
  Crew, act, claim_and_block, claim_and_finish, claim_and_report, claim_step, hire, is_conflict,
  report_findings, restart, scrap, sole_inspection, take_skills_from, with_server,
  work_through_queue,
}
import /src/fault { Mismatch }
import /src/notation { at, between, groups }
import /src/samples/big_door
import /src/samples/small_door

with scenarios

test "only the worker who holds a step can block it" {
  with_server(() => {
    crew = Crew(small_door.design(), skills: [:repin])
    _ = crew.run_test(small_door.shifted)
    ana = hire("ana", :worker, [:repin])
    claim_step(crew.wen, 1)
    expect is_conflict(act(ana, "blocked", 1), "not_yours")
    expect act(crew.sol, "release", 1).json_at("reinsertions") == `{}`
    expect is_conflict(act(crew.wen, "blocked", 1), "not_yours")
    expect act(crew.sol, "blocked", 1).status() == 403
    expect act(crew.wen, "claim", 1).json_at("needs_inspection") == "false"
  })
}

test "a worker who has lost the skill can still block the step that they hold" {
  with_server(() => {
    crew = Crew(small_door.design(reinsertion_limit: 1))
    _ = crew.run_test(small_door.swapped)
    claim_step(crew.wen, 1)
    take_skills_from(crew.wen_id)
    blocked = act(crew.wen, "blocked", 1)
    expect blocked.status() == 200 and blocked.text_at("status") == "awaiting_retest"
    expect blocked.json_at("needs_inspection") == "true"
    expect blocked.text_at("last_blocked.worker") == "wen"

    summary = json.object()
      .put("serial", "h1")
      .put("design", "door")
      .put("status", "awaiting_retest")
      .put("since", blocked.text_at("since"))
      .finish()
    expect crew.wen.get("/harnesses?status=awaiting_retest").json_at("items.0") == summary
  })
}

test "after a blocked step, a failed test gets only an inspection until an inspector reports" {
  with_server(() => {
    crew = Crew(small_door.design(), skills: [:inspect, :repin, :rewire, :insulate])
    _ = crew.run_test(small_door.shifted)
    blocked = claim_and_block(crew.wen, 1)
    expect blocked.text_at("status") == "awaiting_retest"
    expect blocked.json_at("jobs") == "[]" and blocked.json_at("reinsertions") == `{}`
    expect blocked.json_at("needs_inspection") == "true"

    restart()
    expect crew.wen.get("/harnesses/h1").body == blocked.body
    expect crew.run_partial_test("A.2 C.1", "A.2 C.1").json_at("harness") == blocked.body
    for _ in 0..2 {
      expect sole_inspection(crew.run_test(small_door.shifted))
        == Mismatch { expected: groups("A.1 B.1"), measured: groups("A.3 B.1") }
    }

    claim_step(crew.wen, 3)
    expect report_findings(crew.wen, 3, [:broken(at("A.2 C.1"))]).status() == 400
    expect crew.wen.get("/harnesses/h1").json_at("needs_inspection") == "true"
    reported =
      report_findings(crew.wen, 3, [:broken(at("A.1 B.1")), :short(between("A.1 B.1", "A.3"))])
    expect reported.text_at("jobs.1.steps.0.action.type") == "replace"
    expect reported.text_at("jobs.2.steps.0.action.type") == "separate"
    expect reported.json_at("needs_inspection") == "false"

    work_through_queue(crew.wen)
    verdict = crew.run_test(small_door.good)
    expect verdict.text_at("harness.status") == "passed"
    expect verdict.json_at("harness.reinsertions") == `{"A.1":1,"B.1":1}`
  })
}

test "blocking a job that's half done keeps its finished steps, their counts and the ranking" {
  with_server(() => {
    crew = Crew(small_door.design(), skills: [:inspect, :repin])
    _ = crew.run_test(small_door.swapped)
    ranking = crew.sol.get("/faulty-pins").body
    for step in 1..=2 { claim_and_finish(crew.wen, step) }
    _ = claim_and_block(crew.wen, 3)

    expect crew.wen.get("/harnesses/h1").json_at("reinsertions") == `{"A.2":1}`
    expect crew.wen.get("/harnesses/h1/steps").int_at("items.size") == 2
    expect sole_inspection(crew.run_test("A.2 C.1")) == Mismatch { expected: groups("A.1 B.1") }
    expect crew.sol.get("/faulty-pins").body == ranking

    _ = claim_and_report(crew.wen, 4, [])
    expect crew.run_test("A.2 C.1").json_at("harness.jobs.0.fault")
      == `{"type":"break","pins":["A.1","B.1"]}`
  })
}

test "a harness that passes after a blocked step no longer needs an inspection" {
  with_server(() => {
    crew = Crew(big_door.design(), skills: [:repin])
    _ = crew.run_test(big_door.swapped)
    _ = claim_and_block(crew.wen, 1)
    expect crew.run_test(big_door.good).json_at("harness.needs_inspection") == "false"
    expect crew.run_test(big_door.swapped).text_at("harness.jobs.0.fault.type") == "swap"
  })
}

test "a harness shows its latest blocked step, until another replaces it" {
  with_server(() => {
    (crew, ana) = (Crew.with_revisions(), hire("ana", :worker, [:repin]))
    expect not crew.run_test(small_door.swapped).contains("last_blocked")
    claim_and_finish(ana, 1)
    claim_step(ana, 2)
    wait(1m)
    blocked = act(ana, "blocked", 2)
    undated = `{"step":2,"action":{"type":"move","from":"A.1","to":"A.2"},"worker":"ana","at":TIME}`
    record = undated.replace("TIME", blocked.json_at("since"))
    expect blocked.json_at("last_blocked") == record and blocked.json_at("reinsertions") == `{}`
    finished = ana.get("/harnesses/h1/steps")
    expect finished.int_at("items.size") == 1 and finished.int_at("items.0.step") == 1

    expect crew.run_test("A.1 C.1").json_at("harness.last_blocked") == record
    claim_step(crew.wen, 4)
    expect is_conflict(act(crew.wen, "blocked", 4), "needs_findings")
    expect report_findings(crew.wen, 4, []).json_at("last_blocked") == record
    crew.pass(small_door.good)
    restart()
    expect crew.harness().json_at("last_blocked") == record
    expect crew.change_to("door-r2").json_at("last_blocked") == record

    _ = crew.run_test(small_door.swapped)
    _ = claim_and_block(crew.wen, 5)
    scrapped = scrap(crew.sol)
    expect scrapped.int_at("last_blocked.step") == 5
    expect scrapped.text_at("last_blocked.worker") == "wen"
  })
}

test "a test that arrives as a step is blocked orders no repair" {
  with_server(() => {
    crew = Crew(big_door.design(), skills: [:repin])
    _ = crew.run_test(big_door.swapped)
    claim_step(crew.wen, 1)
    replies = simulate(only: [], () => tasks.map_index(2, i => {
      if i == 0 { act(crew.wen, "blocked", 1) } else { crew.run_test(big_door.swapped) }
    }))

    expect replies[0].status() == 200
    expect is_conflict(replies[1], "job_under_way")
      or sole_inspection(replies[1]).expected == groups("A.3 C.1, A.4 D.1")
  })
}
