// Scenes about the queue of repair steps, and claiming, releasing and finishing them.
import json
import tasks
import server/scenarios { TestClient, wait }
import ./plant {
  Crew, act, add_person, claim_and_finish, claim_step, hire, is_conflict, log_in, register,
  report_findings, take_skills_from, with_server, work_through_queue,
}
import /src/board
import /src/notation { pin, pins }
import /src/repair { Action }
import /src/samples/big_door
import /src/samples/small_door
import /src/wiring { Pin }

with scenarios

test "steps are done in order, by the qualified worker who claimed each" {
  with_server(() => {
    crew = Crew(big_door.design(), skills: [:repin])
    _ = crew.run_test(big_door.swapped)
    ana = hire("ana", :worker, [:repin])
    ivo = hire("ivo", :worker, [:inspect, :rewire, :insulate])
    expect ivo.get("/steps").int_at("items.size") == 0
    expect act(ivo, "claim", 1).text_at("error") == "unqualified"
    expect act(crew.wen, "claim", 2).text_at("error") == "out_of_order"
    expect act(crew.wen, "finish", 1).text_at("error") == "not_yours"

    expect act(crew.wen, "claim", 1).text_at("claimed.by") == "wen"
    expect crew.wen.get("/steps/mine").text_at("items.0.action.type") == "pull"
    expect ana.get("/steps").int_at("items.size") == 0
    expect ana.get("/steps/mine").int_at("items.size") == 0
    expect act(ana, "claim", 1).text_at("error") == "claimed"
    expect act(ana, "finish", 1).text_at("error") == "not_yours"

    expect act(crew.wen, "finish", 1).status() == 200
    expect act(crew.wen, "finish", 1).status() == 404
    expect ana.get("/steps").int_at("items.0.step") == 2
    expect ana.get("/harnesses/h1/steps").text_at("items.0.worker") == "wen"
  })
}

test "when several workers claim a step at once, one gets it" {
  with_server(() => {
    crew = Crew(big_door.design(), skills: [:repin])
    _ = crew.run_test(big_door.swapped)
    workers = [crew.wen, hire("ana", :worker, [:repin]), hire("ivo", :worker, [:repin])]
    statuses =
      simulate(only: [], () => tasks.map_index(3, i => act(workers[i], "claim", 1).status()))
    expect statuses.sorted() == [200, 409, 409]
  })
}

// The steps in a worker's list, as in "h1 4".
fn listed_steps(worker: TestClient, path: Str) -> List<Text> {
  list = worker.get(path)
  List.filled_by(list.int_at("items.size"), i => {
    "{list.text_at("items.{i}.serial")} {list.int_at("items.{i}.step")}"
  })
}

test "the harness that failed first stays first in the queue, and a worker can hold several" {
  with_server(() => {
    crew = Crew(small_door.design(reinsertion_limit: 1))
    _ = register(crew.bench, "h2")
    since = crew.run_test(small_door.swapped, "h2").text_at("harness.since")
    wait(1m)
    _ = crew.run_test(small_door.swapped)
    expect listed_steps(crew.wen, "/steps") == ["h2 1", "h1 1"]

    wait(1m)
    expect crew.run_test(small_door.swapped, "h2").text_at("harness.since") == since
    expect listed_steps(crew.wen, "/steps") == ["h2 4", "h1 1"]

    claim_step(crew.wen, 4, "h2")
    claim_step(crew.wen, 1)
    expect listed_steps(crew.wen, "/steps/mine") == ["h1 1", "h2 4"]
    expect listed_steps(crew.wen, "/steps").is_empty()
  })
}

test "repaired harnesses queue for another test, in the order that they were finished" {
  with_server(() => {
    crew = Crew(big_door.design(), skills: [:repin])
    _ = register(crew.bench, "h2")
    for serial in ["h2", "h1"] {
      _ = crew.run_test(big_door.swapped, serial)
      work_through_queue(crew.wen)
      wait(1m)
    }

    first = crew.bench.get("/harnesses?status=awaiting_retest&limit=1")
    second = crew.bench.get("/harnesses?status=awaiting_retest&from={first.text_at("next")}")
    expect first.text_at("items.0.serial") == "h2" and second.text_at("items.0.serial") == "h1"
    expect crew.run_test(big_door.good, "h2").text_at("harness.status") == "passed"
    expect crew.bench.get("/harnesses?status=awaiting_retest").int_at("items.size") == 1
  })
}

test "reinsertions add up over a harness's life, even across a pass" {
  with_server(() => {
    crew = Crew(big_door.design(reinsertion_limit: 2), skills: [:repin])
    for _ in 0..2 {
      crew.repair(big_door.swapped)
      crew.pass(big_door.good)
    }

    crew.hold(big_door.swapped)
    expect crew.wen.get("/harnesses/h1").json_at("reinsertions") == `{"A.4":2,"A.3":2}`
    expect crew.wen.get("/steps").int_at("items.size") == 0
      and act(crew.wen, "claim", 7).status() == 404
  })
}

test "a step is released by its holder or a supervisor" {
  with_server(() => {
    crew = Crew(big_door.design(), skills: [:repin])
    _ = crew.run_test(big_door.swapped)
    ana = hire("ana", :worker, [:repin])
    claim_step(crew.wen, 1)
    expect act(ana, "release", 1).text_at("error") == "not_yours"
    expect act(crew.wen, "release", 1).status() == 200

    claim_step(ana, 1)
    expect crew.sol.get("/harnesses?status=in_rework").text_at("items.0.claimed_by") == "ana"
    expect act(crew.sol, "release", 1).status() == 200
    expect act(crew.sol, "release", 1).text_at("error") == "unclaimed"
    expect act(ana, "finish", 1).text_at("error") == "not_yours"
  })
}

test "a release gets not_yours only for the next step" {
  is_claimed = each(false, true)
  with_server(() => {
    crew = Crew(small_door.design(reinsertion_limit: 1), skills: [:repin])
    _ = crew.run_test(small_door.swapped)
    ana = hire("ana", :worker, [:repin])
    if is_claimed { claim_step(crew.wen, 1) }
    expect is_conflict(act(ana, "release", 2), "out_of_order")
    expect act(ana, "release", 99).status() == 404
    expect is_conflict(act(ana, "release", 1), "not_yours")

    if not is_claimed { claim_step(crew.wen, 1) }
    expect act(crew.wen, "finish", 1).status() == 200
    expect act(ana, "release", 1).status() == 404
  })
}

test "every request about a step that isn't next gets the same refusal, whoever sends it" {
  is_claimed = each(false, true)
  with_server(() => {
    (crew, ana, ivo) =
      (Crew(small_door.design()), hire("ana", :worker, [:repin]), hire("ivo", :worker))

    // Steps 1 to 3 are withdrawn, 4 is finished, 5 is next and 6 is the last.
    for _ in 0..2 { _ = crew.run_test(small_door.swapped) }
    claim_and_finish(crew.wen, 4)
    if is_claimed { claim_step(crew.wen, 5) }

    before = crew.harness().body
    for step in [-1, 0, 1, 4, 6, 7] {
      var replies = ["finish", "release"].map(verb => act(crew.sol, verb, step))
      for worker in [crew.wen, ana, ivo] {
        for verb in ["claim", "finish", "release", "blocked"] {
          replies.push(act(worker, verb, step))
        }

        replies.push(report_findings(worker, step, []))
      }

      for reply in replies {
        expect if step == 6 { is_conflict(reply, "out_of_order") } else { reply.status() == 404 }
      }
    }

    expect crew.harness().body == before
  })
}

test "a worker who loses a skill can't finish the step that they hold" {
  with_server(() => {
    crew = Crew(big_door.design(), skills: [:repin])
    _ = crew.run_test(big_door.swapped)
    claim_step(crew.wen, 1)
    take_skills_from(crew.wen_id)
    expect act(crew.wen, "finish", 1).text_at("error") == "unqualified"
    expect act(crew.wen, "release", 1).status() == 200
  })
}

test "a supervisor finishes the step of a worker who has left, and it counts toward the limit" {
  with_server(() => {
    crew = Crew(small_door.design(reinsertion_limit: 1), skills: [:repin])
    expect crew.run_test(small_door.shifted).json_at("harness.jobs.0.steps")
      == `[{"step":1,"skill":"repin","action":{"type":"move","from":"A.3","to":"A.1"}}]`
    too_early = act(crew.sol, "finish", 1)

    claim_step(crew.wen, 1)
    _ = log_in("admin").delete("/people/{crew.wen_id}")
    finished = act(crew.sol, "finish", 1)
    expect finished.status() == 200 and finished.text_at("status") == "awaiting_retest"
    expect finished.json_at("reinsertions") == `{"A.1":1}`
    record = crew.sol.get("/harnesses/h1/steps")
    expect record.text_at("items.0.worker") == "wen"
    expect record.text_at("items.0.finished_by") == "sol"
    expect is_conflict(too_early, "unclaimed") and act(crew.sol, "finish", 1).status() == 404

    verdict = crew.run_test("A.2 C.1")
    expect verdict.text_at("harness.status") == "held"
    expect verdict.json_at("harness.worn_pins") == `["A.1"]`
  })
}

// What becomes of a worker between doing a step and reporting it.
type Fate = stays | goes_home | loses_skill | changes_role | is_removed

test "whatever becomes of its worker, a step that was done is counted once" {
  fate = each(Fate.all)
  with_server(() => {
    crew = Crew(big_door.design())
    var door = board.assemble(big_door.design().groups)
    door.mix_up(pin("A.3"), pin("A.4"))
    door.damage = [:open(pin("C.2")), board.touching(pins("A.1 B.1"), pins("A.2 B.2"))]
    admin = log_in("admin")
    _ = crew.measure(door)

    // There's one step of each kind.
    for step in 1..=5 {
      name = "worker-{step}"
      (id, worker) = (add_person(name, :worker, [:repin, :rewire, :insulate]), log_in(name))
      claim_step(worker, step)
      door.perform(json.decode<Action>(worker.get("/steps/mine").json_at("items.0.action")))
      match fate {
        :stays | :goes_home => {}
        :loses_skill => take_skills_from(id)
        :changes_role => _ = admin.put("/people/{id}", `{"role":"engineer","skills":[]}`)
        :is_removed => _ = admin.delete("/people/{id}")
      }

      if fate != :goes_home { _ = act(worker, "finish", step) }
      _ = act(crew.sol, "finish", step)
      counts = json.decode<Map<Pin, Int>>(crew.harness().json_at("reinsertions"))
      expect counts == Map.of(door.pushed, pushed => (pushed, 1))

      record = json.parse(crew.sol.get("/harnesses/h1/steps").json_at("items.{step - 1}"))
      expect record.at("worker").text() == name
      expect record.at("finished_by").opt_text()
        == (if fate == :stays { none } else { some("sol") })
    }

    expect crew.measure(door).text_at("harness.status") == "passed"
  })
}

test "when a worker and two supervisors finish a step at once, it counts once" {
  with_server(() => {
    crew = Crew(small_door.design(), skills: [:repin])
    _ = crew.run_test(small_door.shifted)
    callers = [crew.wen, crew.sol, hire("sam", :supervisor)]
    claim_step(crew.wen, 1)
    statuses =
      simulate(only: [], () => tasks.map_index(3, i => act(callers[i], "finish", 1).status()))
    expect statuses.sorted() == [200, 404, 404]
    expect crew.wen.get("/harnesses/h1").json_at("reinsertions") == `{"A.1":1}`
  })
}

test "a full test has to wait for a job that's under way, but a partial one doesn't" {
  with_server(() => {
    crew = Crew(big_door.design(), skills: [:repin])
    _ = crew.run_test(big_door.swapped)
    for verb in ["claim", "finish"] {
      _ = act(crew.wen, verb, 1)
      expect crew.run_test(big_door.good).text_at("error") == "job_under_way"
    }

    spot_check = crew.run_partial_test("A.4 D.1", "")
    expect spot_check.int_at("harness.jobs.0.steps.size") == 2
  })
}
