// Scenes about inspections and their findings.
import json
import server/scenarios
import ./plant {
  Crew, act, claim_and_finish, claim_and_report, claim_step, inspection_in, is_conflict,
  report_findings, sole_inspection, with_server,
}
import /src/board
import /src/inspector
import /src/notation { at, groups, pin, pins }
import /src/repair { Action }
import /src/samples/big_door
import /src/samples/lamps

with scenarios

test "an inspector says which explanation is true, and that becomes the repair" {
  with_server(() => {
    crew = Crew(big_door.design(), skills: [:inspect, :repin])
    verdict = crew.run_test(big_door.crossed)
    expect verdict.int_at("harness.jobs.size") == 1
    expect verdict.int_at("harness.jobs.0.inspection.candidates.size") == 2

    claim_step(crew.wen, 1)
    expect act(crew.wen, "finish", 1).text_at("error") == "needs_findings"
    expect report_findings(crew.wen, 1, [:swap(at("A.3 A.4"))]).text_at("field") == "faults[0]"
    expect report_findings(crew.wen, 1, [:swap(at("B.1 B.2"))]).int_at("jobs.1.steps.size") == 3
    expect crew.wen.get("/harnesses/h1/steps").text_at("items.0.found.0.type") == "swap"

    claim_step(crew.wen, 2)
    expect report_findings(crew.wen, 2, []).text_at("error") == "not_an_inspection"
  })
}

test "a supervisor can't finish an inspection, or report its findings" {
  with_server(() => {
    crew = Crew(big_door.design(), skills: [:inspect])
    _ = crew.run_test(big_door.crossed)
    claim_step(crew.wen, 1)
    expect is_conflict(act(crew.sol, "finish", 1), "needs_findings")
    expect report_findings(crew.sol, 1, []).status() == 403
  })
}

test "an inspection that finds nothing sends the harness back to the bench" {
  with_server(() => {
    crew = Crew(big_door.design(), skills: [:inspect])
    _ = crew.run_test(big_door.crossed)
    expect claim_and_report(crew.wen, 1, []).text_at("status") == "awaiting_retest"
  })
}

test "a good harness whose plugs were mixed up on the bench is inspected, and not repaired" {
  with_server(() => {
    crew = Crew(lamps.design(), "lamps", skills: [:inspect])
    verdict = crew.run_test("A.1 C.1, A.2 C.2, A.3 B.1, A.4 B.2, A.5 D.1")
    expect sole_inspection(verdict).expected.sorted()
      == groups("A.1 B.1, A.2 B.2, A.3 C.1, A.4 C.2")

    claim_step(crew.wen, 1)
    expect is_conflict(act(crew.wen, "blocked", 1), "needs_findings")
    expect is_conflict(act(crew.sol, "finish", 1), "needs_findings")
    _ = report_findings(crew.wen, 1, [])
    passed = crew.run_test(lamps.good)
    expect passed.text_at("harness.status") == "passed"
    expect passed.json_at("harness.reinsertions") == `{}`
    expect crew.sol.get("/faulty-pins").int_at("items.size") == 0
  })
}

test "findings that would pass the limit hold the harness, and withdraw its other steps" {
  with_server(() => {
    crew = Crew(big_door.design(reinsertion_limit: 1), skills: [:inspect, :repin, :rewire])
    _ = crew.run_test("A.1 B.2, A.4 D.1, A.5 B.3 C.2")
    expect act(crew.wen, "claim", 1).text_at("jobs.1.steps.0.action.type") == "replace"
    held = report_findings(crew.wen, 1, [:swap(at("B.1 B.2")), :broken(at("A.2 B.2"))])
    expect held.text_at("status") == "held" and held.json_at("worn_pins") == `["B.2"]`
    expect crew.wen.get("/steps").int_at("items.size") == 0
  })
}

test "a harness with every kind of fault passes after the steps that the server hands out" {
  with_server(() => {
    crew = Crew(big_door.design(), skills: [:inspect, :repin, :rewire, :insulate])
    var door = board.assemble(big_door.design().groups)
    for (a, b) in [("A.1", "A.3"), ("B.3", "B.4"), ("D.1", "D.2")] { door.mix_up(pin(a), pin(b)) }
    door.damage = [:open(pin("C.1")), board.touching(pins("A.2 B.2"), pins("A.5 B.3 C.2"))]

    verdict = crew.measure(door)
    expect verdict.text_at("harness.jobs.1.fault.type") == "shift"
    inspected = inspection_in(verdict)
    expect claim_and_report(crew.wen, 1, inspector.findings(door, inspected)).int_at("jobs.size")
      == 6

    loop {
      queue = crew.wen.get("/steps")
      if queue.int_at("items.size") == 0 { break }
      door.perform(json.decode<Action>(queue.json_at("items.0.action")))
      claim_and_finish(crew.wen, queue.int_at("items.0.step"))
    }

    expect door.defects().is_empty()
    expect crew.measure(door).text_at("harness.status") == "passed"
  })
}
