// Tests of the whole server: what survives a failure, and who may use each route.
import tasks
import server/access_test { Customer }
import server/request_search
import server/scenarios { Reply, TestClient, anonymous, power_loss, start }
import ./scene_helpers {
  Shop, all_waste, amend, at_limit, cut_up, hire, over_limit, set_limit, set_price, sign_off,
  signed_in, strike_out, try_buy, with_server, with_shop,
}

with scenarios

test "the whole book outlasts a power failure" {
  with_shop(shop => {
    ids = List.filled_by(3, _ => cut_up(shop.bo, shop.buy(), over_limit).text_at("id"))
    expect sign_off(shop.mia, ids[0]).status() == 200
    expect strike_out(shop.mia, "/breakdowns/{ids[1]}").status() == 200
    expect cut_up(shop.bo, shop.buy(), all_waste).status() == 201
    expect set_limit(shop.olga, "40").status() == 200
    paths = [
      "/staff", "/prices", "/waste-limit", "/carcasses", "/breakdowns", "/breakdowns?status=open",
    ]
    before = paths.map(path => shop.bo.get(path).body)

    power_loss()
    start([])
    expect paths.map(path => shop.bo.get(path).body) == before
  })
}

test "whatever fails, what was acknowledged is kept, and a retry books nothing twice" {
  with_shop(shop => {
    uncut = shop.buy()
    waiting = cut_up(shop.bo, shop.buy(), over_limit).text_at("id")
    replies = simulate(() => tasks.map_index(3, i => write(shop, i, uncut, waiting)))

    // A call that was cut off has no status, so this matches on how it ended.
    for i, reply in replies {
      if reply.end is :status(200 | 201) {
        table_name = if i == 0 { "carcasses" } else { "breakdowns" }
        expect shop.bo.get("/{table_name}/{reply.text_at("id")}").body == reply.body
      }
    }

    expect tasks.map_index(3, i => write(shop, i, uncut, waiting).status()) == [201, 201, 200]
    expect shop.bo.get("/carcasses").int_at("carcasses.size") == 3
    expect shop.bo.get("/breakdowns").int_at("breakdowns.size") == 2
    expect shop.bo.get("/breakdowns?status=closed").int_at("breakdowns.size") == 2
  })
}

fn write(shop: Shop, i: Int, uncut: Str, waiting: Str) -> Reply {
  mia = shop.mia.with_header("idempotency-key", "key-{i}")
  match i {
    0 => try_buy(mia)
    1 => cut_up(mia, uncut, at_limit)
    else => sign_off(mia, waiting)
  }
}

// Everyone works for one shop, so a "customer" here is just a crew. It sends each write once, so
// that the next two tests have a working request to vary.
fn set_up_crew(name: Str) -> Customer {
  owner = signed_in("olga")
  (manager, _) = hire(owner, "{name}-manager", "manager")
  (butcher, _) = hire(owner, "{name}-butcher", "butcher")
  (gone, gone_id) = hire(owner, "{name}-gone", "manager")
  _ = owner.put("/staff/{gone_id}/password", `{"password":"a forgotten password"}`)
  _ = owner.patch("/staff/{gone_id}", `{"disabled":true}`)
  _ = set_limit(owner, "40")
  for product in ["ribeye", "chuck", "beef-trim", name] {
    _ = set_price(manager, product, "cut", "9")
  }

  carcasses = List.filled_by(6, _ => try_buy(manager, "\"label\":\"{name} side\"").text_at("id"))
  breakdowns = carcasses[..3].map(id => cut_up(butcher, id, over_limit).text_at("id"))
  _ = sign_off(manager, breakdowns[0])
  _ = strike_out(manager, "/breakdowns/{breakdowns[1]}")
  _ = strike_out(manager, "/carcasses/{carcasses[3]}")
  _ = cut_up(butcher, carcasses[4], all_waste)
  _ = amend(manager, carcasses[0], `"label":"Ox","supplier":"hill","bought_on":"2026-03-01"`)
  _ = amend(manager, carcasses[5], `"species":"beef","kg":100,"cost":450`)
  _ = manager.get("/report?first=2027-01-01&last=2027-12-31&by=butcher")

  Customer {
    people: [owner, manager, butcher],
    refused: [
      (manager, "POST PUT PATCH DELETE /staff/*"),
      (manager, "PUT /waste-limit"),
      (
        butcher,
        "POST PUT PATCH DELETE /* except /login /logout /me/password /carcasses/:id/breakdowns",
      ),
      (butcher, "GET /report"),
      (gone, "/* except /login /healthz"),
    ],
  }
}

test "each route refuses those who may not use it" {
  set_time_limit(5m)
  access_test.run(with_server, set_up_crew, [:shared("/*")])
}

test "no sequence of requests breaks a rule or gets a 500" (seed: request_search.Seed) {
  set_time_limit(5m)
  request_search.run(with_server, seed, set_up_crew)
}
