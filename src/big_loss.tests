// Who may void a carcass, or change its weight or cost, after a big loss.
import tasks
import server/scenarios { Reply, kill, start }
import ./reply_helpers { expect_refused }
import ./scene_helpers {
  Shop, all_waste, amend, any_waste, cut_up, ribeye_and_waste, set_limit, sign_off, signed_in,
  strike_out, with_shop,
}

with scenarios

// The carcass is 100 kg for 500.00, and the shop's limit of 40% decides.
fn with_carcass(scene: fn(Shop, Text)) {
  with_shop(shop => {
    expect set_limit(shop.olga, "40").status() == 200
    scene(shop, shop.buy(any_waste))
  })
}

// Bo submits a breakdown, and Mia voids it. Returns the status that it started with.
fn Shop.cut_and_void(self, id: Str, ribeye_kg: Str, waste_kg: Str) -> Text {
  cut = cut_up(@bo, id, ribeye_and_waste(ribeye_kg, waste_kg))
  expect strike_out(@mia, "/breakdowns/{cut.text_at("id")}").status() == 200
  cut.text_at("status")
}

fn expect_owner_only(reply: Reply) {
  expect_refused(reply, 403, "owner_only")
  expect reply.text_at("message").contains("ask the owner")
}

test "a manager can't take an approved write-off out of the report" {
  with_carcass((shop, id) => {
    path = "/carcasses/{id}"
    lost = cut_up(shop.mia, id, all_waste).text_at("id")
    expect sign_off(shop.max, lost).status() == 200
    expect_refused(strike_out(shop.mia, path), 409, "already_cut")
    expect strike_out(shop.mia, "/breakdowns/{lost}").status() == 200

    for manager in [shop.mia, shop.max] {
      expect_owner_only(strike_out(manager, path))
      expect_owner_only(amend(manager, id, `"cost":0.00`))
    }

    for part in ["bought", "uncut"] {
      expect shop.mia.get("/report").json_at("total.{part}")
        == `{"carcasses":1,"kg":100.000,"cost":500.00}`
    }

    expect strike_out(shop.olga, path).status() == 200
    expect_refused(strike_out(shop.mia, path), 409, "void")
    expect_refused(amend(shop.mia, id, `"cost":0.00`), 409, "void")
  })
}

test "a manager can't make a big loss look small by correcting the weight" {
  with_carcass((shop, id) => {
    waiting = cut_up(shop.bo, id, ribeye_and_waste("30", "70")).text_at("id")
    for manager in [shop.mia, shop.olga] {
      expect_refused(amend(manager, id, `"kg":40`), 409, "already_cut")
    }

    expect strike_out(shop.mia, "/breakdowns/{waiting}").status() == 200
    before = shop.bo.get("/carcasses/{id}")
    for fields in [`"kg":40`, `"kg":120`, `"kg":40,"label":"Ox"`] {
      expect_owner_only(amend(shop.mia, id, fields))
    }

    for fields in [`"kg":0`, `"kg":40,"bought_on":"1999-12-31"`] {
      expect amend(shop.mia, id, fields).status() == 400
    }

    expect shop.bo.get("/carcasses/{id}").body == before.body
    expect before.json_at("corrections") == "[]"

    same_figures = amend(shop.mia, id, `"supplier":"hill","kg":100,"cost":500.00`)
    expect same_figures.status() == 200
    expect same_figures.json_at("corrections.0.was") == `{"supplier":null}`

    expect amend(shop.olga, id, `"kg":40`).status() == 200
    cut = cut_up(shop.bo, id, ribeye_and_waste("30", "10"))
    expect cut.text_at("status") == "closed" and cut.json_at("yield_percent") == "75.00"
  })
}

test "a carcass stays the owner's after a smaller loss, a higher limit and a restart" {
  with_carcass((shop, id) => {
    expect shop.cut_and_void(id, "59.999", "40.001") == "open"
    expect shop.cut_and_void(id, "60", "40") == "closed"
    expect set_limit(shop.olga, "100").status() == 200

    kill()
    start([])
    expect_owner_only(strike_out(shop.mia, "/carcasses/{id}"))
  })
}

test "a manager corrects and voids a carcass that never had a big loss, even under a lower limit" {
  with_carcass((shop, id) => {
    cut = cut_up(shop.bo, id, ribeye_and_waste("60", "40"))
    expect cut.text_at("status") == "closed"
    expect set_limit(shop.olga, "10").status() == 200
    expect strike_out(shop.mia, "/breakdowns/{cut.text_at("id")}").status() == 200

    // Another carcass's loss makes no difference.
    expect shop.cut_and_void(shop.buy(), "30", "70") == "open"
    for carcass_id in [id, shop.buy(any_waste)] {
      expect amend(shop.mia, carcass_id, `"kg":99,"cost":510.00`).status() == 200
      expect strike_out(shop.mia, "/carcasses/{carcass_id}").status() == 200
    }
  })
}

test "an owner who was added later may do both, and an owner who was demoted may not" {
  with_carcass((shop, id) => {
    expect shop.cut_and_void(id, "30", "70") == "open"
    kill()
    start(["OWNER_NAME=nora", "OWNER_PASSWORD=nora password"])
    nora = signed_in("nora")
    expect nora.patch("/staff/{shop.id_of("olga")}", `{"role":"manager"}`).status() == 200

    expect_owner_only(amend(shop.olga, id, `"cost":400`))
    expect amend(nora, id, `"cost":400`).status() == 200
    expect strike_out(nora, "/carcasses/{id}").status() == 200
  })
}

test "managers who race the voiding of an open breakdown can't slip in a change" {
  with_carcass((shop, id) => {
    waiting = cut_up(shop.bo, id, ribeye_and_waste("30", "70")).text_at("id")
    replies = simulate(only: [], () => tasks.map_index(3, i => match i {
      0 => strike_out(shop.mia, "/breakdowns/{waiting}")
      1 => strike_out(shop.max, "/carcasses/{id}")
      else => amend(shop.mia, id, `"kg":40`)
    }))

    expect replies[0].status() == 200
    expect replies[1..].all(reply => reply.text_at("error") is "already_cut" | "owner_only")
    expect shop.mia.get("/report").json_at("total.uncut.kg") == "100.000"
  })
}
