// Helpers for tests that run the real server on a simulated network, disk and clock.
import json
import server/scenarios { Reply, TestClient, anonymous, as_user }
import ./main

pub fn with_server(scene: fn()) {
  scenarios.run(main.main, settings: ["OWNER_NAME=olga", "OWNER_PASSWORD=olga password"], scene)
}

pub fn try_log_in(name: Str, password: Str) -> Reply {
  anonymous().post("/login", json.object().put("name", name).put("password", password).finish())
}

pub fn log_in(name: Str) -> TestClient {
  as_user(name).with_login(try_log_in(name, "{name} password"))
}

pub fn set_price(manager: TestClient, product: Str, kind: Str, per_kg: Str) -> Reply {
  manager.put("/prices/{product}", "\{\"kind\":\"{kind}\",\"price_per_kg\":{per_kg}}")
}
