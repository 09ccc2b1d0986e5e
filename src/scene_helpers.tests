// Helpers for tests that run the real server on a simulated network, disk and clock.
import json
import server/scenarios { Reply, TestClient, anonymous, as_user }
import ./main

pub fn with_server(scene: fn()) {
  scenarios.run(main.main, settings: ["OWNER_NAME=olga", "OWNER_PASSWORD=olga password"], scene)
}

pub fn try_log_in(name: Str, password: Str) -> Reply {
  anonymous().post("/login", json.object().put("name", name).put("password", password).finish())
}

pub fn signed_in(name: Str) -> TestClient {
  as_user(name).with_login(try_log_in(name, "{name} password"))
}

pub fn set_price(manager: TestClient, product: Str, kind: Str, per_kg: Str) -> Reply {
  manager.put("/prices/{product}", "\{\"kind\":\"{kind}\",\"price_per_kg\":{per_kg}}")
}

pub fn set_limit(owner: TestClient, percent: Str) -> Reply {
  owner.put("/waste-limit", "\{\"max_waste_percent\":{percent}}")
}

pub fn try_hire(by: TestClient, name: Str, role: Str) -> Reply {
  person = json.object().put("name", name).put("password", "{name} password").put("role", role)
  by.post("/staff", person.finish())
}

// Returns the new person's client and id.
pub fn hire(owner: TestClient, name: Str, role: Str) -> (TestClient, Text) {
  id = try_hire(owner, name, role).text_at("id")
  (signed_in(name), id)
}

// Enters a side of beef: 100 kg for 500.00, of which 30% may be waste. `fields` are JSON members
// that replace those or add to them, such as `"kg":90,"supplier":"hill"`.
pub fn try_buy(manager: TestClient, fields: Str = "") -> Reply {
  usual: List<Text> = [`"label":"Beef side"`, `"kg":100`, `"cost":500`, `"max_waste_percent":30`]
  var members = usual.filter(member => not fields.contains(member.cut(':').0))
  if fields != "" { members.push(fields) }
  manager.post("/carcasses", "\{{members.join(",")}}")
}

// The field that leaves a carcass to the shop's limit alone.
pub const any_waste = `"max_waste_percent":100`

// Olga is the owner, Mia and Max are managers, and Bo and Bea are butchers.
pub data Shop {
  olga: TestClient,
  mia: TestClient,
  max: TestClient,
  bo: TestClient,
  bea: TestClient,
}

pub fn with_shop(scene: fn(Shop)) {
  with_server(() => {
    olga = signed_in("olga")
    expect set_price(olga, "ribeye", "cut", "30").status() == 200
    expect set_price(olga, "chuck", "cut", "10").status() == 200
    expect set_price(olga, "beef-trim", "trim", "5").status() == 200
    scene(Shop {
      olga,
      mia: hire(olga, "mia", "manager").0,
      max: hire(olga, "max", "manager").0,
      bo: hire(olga, "bo", "butcher").0,
      bea: hire(olga, "bea", "butcher").0,
    })
  })
}

// Returns the id that the book knows someone by.
pub fn Shop.id_of(self, name: Str) -> Text {
  listed = @olga.get("/staff")
  for i in 0..listed.int_at("staff.size") {
    if listed.text_at("staff.{i}.name") == name { return listed.text_at("staff.{i}.id") }
  }

  panic("they work in the shop")
}

// Has Mia enter one as `try_buy` does, and returns its id.
pub fn Shop.buy(self, fields: Str = "") -> Text { try_buy(@mia, fields).text_at("id") }

pub fn ribeye_and_waste(ribeye_kg: Str, waste_kg: Str) -> Text {
  "\{\"pieces\":[\{\"product\":\"ribeye\",\"kg\":{ribeye_kg}}],\"waste_kg\":{waste_kg}}"
}

fn weights(chuck_kg: Str, waste_kg: Str) -> Text {
  pieces =
    `[{"product":"ribeye","kg":10},{"product":"chuck","kg":CHUCK},{"product":"beef-trim","kg":20}]`
  "\{\"pieces\":{pieces.replace("CHUCK", chuck_kg)},\"waste_kg\":{waste_kg}}"
}

// Two ways to cut a side of beef: with all the waste that's accepted, and with a gram more.
pub const at_limit = weights("40", "30")
pub const over_limit = weights("39.999", "30.001")

// The way that README.md cuts one, whose pieces cost 468.75 and 31.25.
pub const ribeye_and_trim =
  `{"pieces":[{"product":"ribeye","kg":50},{"product":"beef-trim","kg":20}],"waste_kg":30}`

// A side of beef that has spoiled.
pub const all_waste = `{"pieces":[],"waste_kg":100}`

pub fn cut_up(butcher: TestClient, carcass_id: Str, body: Str) -> Reply {
  butcher.post("/carcasses/{carcass_id}/breakdowns", body)
}

pub fn sign_off(manager: TestClient, id: Str) -> Reply {
  manager.post("/breakdowns/{id}/approve", "")
}

// `fields` are JSON members, such as `"kg":90`.
pub fn amend(manager: TestClient, carcass_id: Str, fields: Str) -> Reply {
  manager.patch("/carcasses/{carcass_id}", "\{{fields},\"reason\":\"A typo\"}")
}

// `path` is a breakdown's or a carcass's.
pub fn strike_out(manager: TestClient, path: Str) -> Reply {
  manager.post("{path}/void", `{"reason":"The scale was off"}`)
}
