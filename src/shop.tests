// Helpers for tests that run the real server on a simulated network, disk and clock.
import json
import server/scenarios { Reply, TestClient, anonymous, as_user }
import ./main

pub fn with_server(scene: fn()) {
  scenarios.run(main.main, settings: ["OWNER_NAME=olga", "OWNER_PASSWORD=olga password"], scene)
}

pub fn try_log_in(name: Str, password: Str) -> Reply {
  anonymous().post("/login", json.object().put("name", name).put("password", password).finish())
}

pub fn signed_in(name: Str) -> TestClient {
  as_user(name).with_login(try_log_in(name, "{name} password"))
}

pub fn set_price(manager: TestClient, product: Str, kind: Str, per_kg: Str) -> Reply {
  manager.put("/prices/{product}", "\{\"kind\":\"{kind}\",\"price_per_kg\":{per_kg}}")
}

pub fn try_hire(by: TestClient, name: Str, role: Str) -> Reply {
  person = json.object().put("name", name).put("password", "{name} password").put("role", role)
  by.post("/staff", person.finish())
}

// Returns the new person's client and id.
pub fn hire(owner: TestClient, name: Str, role: Str) -> (TestClient, Text) {
  id = try_hire(owner, name, role).text_at("id")
  (signed_in(name), id)
}
