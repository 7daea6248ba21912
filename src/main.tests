// These tests run the real server on a simulated network, disk and clock.
import server/scenarios { anonymous }
import ./plant { hire, log_in }

with scenarios

fn with_server(scene: fn()) { scenarios.run(main, settings: plant.environment, scene) }

// ## People

test "only the administrator adds people, and a name is given out once" {
  with_server(() => {
    sol = hire("sol", :supervisor)
    eva = `{"name":"eva","password":"eva long password","role":"engineer"}`
    expect anonymous().post("/people", eva).status() == 401
    expect sol.post("/people", eva).status() == 403
    expect log_in("admin").post("/people", eva).text_at("role") == "engineer"
    expect log_in("admin").post("/people", eva).status() == 409
  })
}

test "the administrator changes a person's skills, and removes them" {
  with_server(() => {
    id = plant.add_person("wen", :worker)
    (admin, wen) = (log_in("admin"), log_in("wen"))
    skills = `{"role":"worker","skills":["repin","inspect","repin"]}`
    expect wen.put("/people/{id}", skills).status() == 403
    expect admin.put("/people/{id}", skills).status() == 200
    expect admin.get("/people").json_at("items.0.skills") == `["inspect","repin"]`

    expect admin.delete("/people/{id}").status() == 204
    expect admin.get("/people").int_at("items.size") == 0
    expect wen.post("/logout", "").status() == 401
  })
}

test "a person replaces the password that they were given" {
  with_server(() => {
    change = `{"password":"wen long password","new_password":"only wen knows this"}`
    expect hire("wen", :worker).post("/password", change).status() == 200
    expect anonymous().post("/login", `{"name":"wen","password":"wen long password"}`).status()
      == 401
    expect anonymous().post("/login", `{"name":"wen","password":"only wen knows this"}`).status()
      == 200
  })
}
