// Scenes about people's accounts, and the administrators who manage them.
import server/scenarios { TestClient, anonymous, wait }
import ./plant {
  add_person, hire, log_in, restart, send_login, start_with_administrator, with_server,
}

with scenarios

// ## People

test "only the administrator adds people, and a name is given out once" {
  with_server(() => {
    sol = hire("sol", :supervisor)
    eva = `{"name":"eva","password":"eva long password","role":"engineer"}`
    expect anonymous().post("/people", eva).status() == 401
    expect sol.post("/people", eva).status() == 403
    expect log_in("admin").post("/people", eva).text_at("role") == "engineer"
    expect log_in("admin").post("/people", eva).status() == 409
  })
}

test "the administrator changes a person's skills, and removes them" {
  with_server(() => {
    id = add_person("wen", :worker)
    (admin, wen) = (log_in("admin"), log_in("wen"))
    skills = `{"role":"worker","skills":["repin","inspect","repin"]}`
    expect wen.put("/people/{id}", skills).status() == 403
    expect admin.put("/people/{id}", skills).status() == 200
    expect admin.get("/people").json_at("items.0.skills") == `["inspect","repin"]`

    expect admin.delete("/people/{id}").status() == 204
    expect admin.get("/people").int_at("items.size") == 0
    expect wen.post("/logout", "").status() == 401
  })
}

test "a person replaces the password that they were given" {
  with_server(() => {
    change = `{"password":"wen long password","new_password":"only wen knows this"}`
    expect hire("wen", :worker).post("/password", change).status() == 200
    expect send_login("wen", "wen long password").status() == 401
    expect send_login("wen", "only wen knows this").status() == 200
  })
}

fn count_signed_in(clients: [TestClient]) -> Int {
  clients.count(client => client.get("/designs").status() == 200)
}

test "an account keeps 200 tokens for their 30 days, and a logout ends only its own" {
  with_server(() => {
    _ = add_person("bench", :bench)
    benches = List.filled_by(200, _ => log_in("bench"))
    expect count_signed_in(benches) == 200

    restart()
    expect count_signed_in(benches) == 200

    _ = benches[100].post("/logout", "")
    expect benches[100].get("/designs").status() == 401
    wait(30 * 24h - 1h)
    expect count_signed_in(benches) == 199
    wait(1h)
    expect count_signed_in(benches) == 0
  })
}

test "a login beyond an account's 200 tokens ends just one of them" {
  with_server(() => {
    _ = add_person("bench", :bench)
    benches = List.filled_by(201, _ => log_in("bench"))
    expect count_signed_in(benches[..200]) == 199 and count_signed_in(benches[200..]) == 1
  })
}

// ## Administrators

fn administrator_path(client: TestClient, index: Int) -> Text {
  "/administrators/{client.get("/administrators").text_at("items.{index}.id")}"
}

test "a new administrator removes an earlier one for good, and the people they added stay" {
  with_server(() => {
    (first, wen) = (log_in("admin"), add_person("wen", :worker))
    start_with_administrator("second")
    second = log_in("second")
    expect second.delete("/administrators/{wen}").status() == 404
    expect second.delete(administrator_path(second, 0)).status() == 204
    expect first.get("/people").status() == 401

    for name in ["second", "admin", "ADMIN"] {
      start_with_administrator(name)
      expect first.get("/people").status() == 401
      expect send_login("admin", "admin long password").status() == 401
      expect second.get("/administrators").int_at("items.size") == 1
      expect log_in("wen").get("/steps").status() == 200
    }
  })
}

test "an administrator can remove only those who came before them" {
  (caller, target) = (each(0..3), each(0..3))
  with_server(() => {
    // Starting with the first one's settings again doesn't make them the latest.
    for name in ["second", "third", "admin"] { start_with_administrator(name) }
    client = log_in(["admin", "second", "third"][caller])
    expect client.delete(administrator_path(client, target)).status()
      == (if target < caller { 204 } else { 403 })
  })
}

test "a later administrator manages people as the first did" {
  with_server(() => {
    wen = add_person("wen", :worker)
    start_with_administrator("second")
    second = log_in("second")
    eva = `{"name":"eva","password":"eva long password","role":"engineer"}`
    expect second.post("/people", eva).status() == 201
    expect second.put("/people/{wen}", `{"role":"bench","skills":[]}`).status() == 200
    expect second.delete("/people/{wen}").status() == 204
  })
}
