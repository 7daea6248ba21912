// Helpers for the scenes, which run the real server on a simulated network, disk and clock.
import json
import server/scenarios { TestClient, anonymous, as_user }
import ./roles { Role, Skill }

pub const environment: List<Text> = ["ADMIN_NAME=admin", "ADMIN_PASSWORD=admin long password"]

pub fn log_in(name: Str) -> TestClient {
  login = json.object().put("name", name).put("password", "{name} long password").finish()
  as_user(name).with_login(anonymous().post("/login", login))
}

// Has the administrator add a person, and returns their id.
pub fn add_person(name: Str, role: Role, skills: [Skill] = []) -> Text {
  person = json.object()
    .put("name", name)
    .put("password", "{name} long password")
    .put("role", role.name)
    .put("skills", skills.map(skill => skill.name))
    .finish()
  log_in("admin").post("/people", person).text_at("id")
}

pub fn hire(name: Str, role: Role, skills: [Skill] = []) -> TestClient {
  _ = add_person(name, role, skills)
  log_in(name)
}
