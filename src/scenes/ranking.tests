// Scenes about the supervisors' ranking of faulty pins.
import server/scenarios
import ./plant { Crew, claim_and_block, claim_and_report, register, restart, with_server }
import /src/notation { at }
import /src/samples/big_door
import /src/samples/small_door

with scenarios

test "pins are ranked by how many harnesses they went wrong in" {
  with_server(() => {
    crew = Crew(big_door.design())
    crew.enter("roof", big_door.design())
    _ = register(crew.bench, "h2")
    _ = register(crew.bench, "r1", "roof")
    for _ in 0..3 { _ = crew.run_test(big_door.swapped) }
    for serial in ["h2", "r1"] {
      _ = crew.run_test(big_door.good.replace("A.4 D.1", ""), serial)
    }

    doors = crew.sol.get("/faulty-pins?design=door")
    expect doors.int_at("items.size") == 3
    expect doors.json_at("items.0")
      == `{"design":"door","pin":"A.4","harnesses":2,"misplaced":1,"broken":1,"shorted":0}`

    all = crew.sol.get("/faulty-pins")
    expect all.int_at("items.size") == 5 and all.json_at("items.0") == doors.json_at("items.0")
    expect crew.sol.get("/faulty-pins?design=seat").status() == 404
    expect crew.bench.get("/faulty-pins").status() == 403
  })
}

test "a short counts against every pin of both groups, and a later break adds no harness" {
  with_server(() => {
    crew = Crew(small_door.design(reinsertion_limit: 1))
    crew.repair(small_door.shorted)
    _ = crew.run_test("A.2 C.1")
    expect crew.ranking() == [
      "door A.1: 1 in all, 0 misplaced, 1 broken, 1 shorted",
      "door A.2: 1 in all, 0 misplaced, 0 broken, 1 shorted",
      "door B.1: 1 in all, 0 misplaced, 1 broken, 1 shorted",
      "door C.1: 1 in all, 0 misplaced, 0 broken, 1 shorted",
    ]
  })
}

test "an unclear fault counts only against the pins that its inspector names" {
  with_server(() => {
    crew = Crew(big_door.design(), skills: [:inspect])
    _ = crew.run_test(big_door.crossed)
    expect crew.sol.get("/faulty-pins").int_at("items.size") == 0

    _ = claim_and_report(crew.wen, 1, [:swap(at("B.1 B.2"))])
    ranking = crew.sol.get("/faulty-pins")
    expect ranking.int_at("items.size") == 2 and not ranking.contains(`"A.`)
  })
}

test "a harness counts once for each pin of each design, however often it changes" {
  with_server(() => {
    crew = Crew.with_revisions()
    for name in ["door-r1", "door-r2", "door-r2", "door-r1", "door-r2"] {
      _ = crew.change_to(name)
      _ = crew.run_test(small_door.swapped)
      restart()
    }

    expect crew.ranking()
      == ["door-r1 A.1", "door-r1 A.2", "door-r2 A.1", "door-r2 A.2"].map(pin => {
        "{pin}: 1 in all, 1 misplaced, 0 broken, 0 shorted"
      })
  })
}

test "findings count under the design that the harness then has" {
  with_server(() => {
    crew = Crew.with_revisions()
    _ = crew.change_to("door-r2")
    _ = crew.run_test(small_door.swapped)
    _ = claim_and_block(crew.wen, 1)
    earlier = crew.sol.get("/faulty-pins?design=door-r2").body

    _ = crew.change_to("door-r3")
    _ = crew.run_test(small_door.swapped)
    _ = claim_and_report(crew.wen, 4, [:swap(at("A.1 A.2")), :broken(at("A.1 B.1"))])
    expect crew.sol.get("/faulty-pins?design=door-r3").json_at("items.0")
      == `{"design":"door-r3","pin":"A.1","harnesses":1,"misplaced":1,"broken":1,"shorted":0}`
    expect crew.sol.get("/faulty-pins?design=door-r2").body == earlier
  })
}
