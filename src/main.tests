// These tests run the real server on a simulated network, disk and clock.
import server/scenarios { anonymous }
import ./plant { hire, log_in }

with scenarios

fn with_server(scene: fn()) { scenarios.run(main, settings: plant.environment, scene) }

// ## People

test "only the administrator adds people, and a name is given out once" {
  with_server(() => {
    sol = hire("sol", :supervisor)
    eva = `{"name":"eva","password":"eva long password","role":"engineer"}`
    expect anonymous().post("/people", eva).status() == 401
    expect sol.post("/people", eva).status() == 403
    expect log_in("admin").post("/people", eva).text_at("role") == "engineer"
    expect log_in("admin").post("/people", eva).status() == 409
  })
}
