// Helpers for scenes, which set up a firm's people and tenders through the API.
import json
import server/scenarios { Reply, TestClient, anonymous, as_user }

pub const admin_settings: List<Str> = ["ADMIN_NAME=root", "ADMIN_PASSWORD=root's password"]

pub fn try_login(name: Str, password: Str) -> Reply {
  anonymous().post("/login", json.object().put("name", name).put("password", password).finish())
}

pub fn log_in(name: Str) -> TestClient {
  as_user(name).with_login(try_login(name, "{name}'s password"))
}

pub fn add_person(by: TestClient, name: Str, role: Str) -> Reply {
  person = json.object().put("name", name).put("password", "{name}'s password").put("role", role)
  by.post("/people", person.finish())
}

pub fn hire(name: Str, role: Str) -> TestClient {
  expect add_person(log_in("root"), name, role).status() == 201
  log_in(name)
}
