import tasks
import server/scenarios { Reply, TestClient, anonymous, kill, start, wait }
import ./reply_helpers { expect_bad_field, expect_refused, figures }
import ./scene_helpers {
  all_waste, amend, at_limit, cut_up, over_limit, ribeye_and_trim, set_price, strike_out, with_shop,
}

with scenarios

const carcass_a =
  `"supplier":"hil","species":"beef","bought_on":"2026-04-01","max_waste_percent":40`

const invoice_for_a = `{"supplier":"hill","bought_on":"2026-03-31","reason":"as on the invoice"}`

// A scene starts on 2027-03-01, just after 09:00 UTC.
test "a correction shows what it replaced, and reaches lists and reports but not a breakdown" {
  with_shop(shop => {
    id = shop.buy(carcass_a)
    cut = cut_up(shop.bo, id, ribeye_and_trim)
    expect set_price(shop.mia, "ribeye", "cut", "40").status() == 200
    before = shop.bo.get("/carcasses/{id}")
    expect before.json_at("corrections") == "[]"

    wait(2h)
    fixed = shop.mia.patch("/carcasses/{id}", invoice_for_a)
    expect fixed.status() == 200 and figures(fixed, "", "supplier bought_on") == "hill 2026-03-31"
    kept = "id label species kg cost max_waste_percent entered status breakdown_id voided"
    expect figures(fixed, "", kept) == figures(before, "", kept)
    expect fixed.int_at("corrections.size") == 1
    expect fixed.text_at("corrections.0.by") == shop.id_of("mia")
    expect fixed.text_at("corrections.0.at").starts_with("2027-03-01T11:0")
    expect fixed.text_at("corrections.0.reason") == "as on the invoice"
    expect fixed.json_at("corrections.0.was") == `{"supplier":"hil","bought_on":"2026-04-01"}`
    expect shop.bo.get("/carcasses/{id}").body == fixed.body
    expect shop.bo.get("/breakdowns/{cut.text_at("id")}").body == cut.body
    expect figures(cut, "pieces.0.", "price_per_kg cost") == "30.00 468.75"

    march = shop.mia.get("/report?first=2026-03-01&last=2026-03-31&by=supplier")
    expect march.int_at("groups.size") == 1 and march.text_at("groups.0.key") == "hill"
    expect figures(march, "groups.0.closed.", "carcasses kg cost sale_value")
      == "1 100.000 500.00 1600.00"
    april = shop.mia.get("/report?first=2026-04-01&last=2026-04-30")
    expect april.int_at("total.bought.carcasses") == 0
    expect shop.bo.get("/carcasses?supplier=hil").json_at("carcasses") == "[]"
    expect shop.bo.get("/carcasses?supplier=hill").json_at("carcasses") == "[{fixed.body}]"
  })
}

test "a later breakdown uses the corrected weight and cost" {
  with_shop(shop => {
    expect set_price(shop.mia, "ribeye", "cut", "40").status() == 200
    id = shop.buy(`"label":"B","kg":125.4,"cost":1118.10,"max_waste_percent":40`)
    values = `"kg":152.4,"cost":1181.10,"supplier":"dale","bought_on":"2026-03-15"`
    fixed = shop.olga.patch("/carcasses/{id}", "\{{values},\"reason\":\"digits swapped\"}")
    expect fixed.text_at("corrections.0.by") == shop.id_of("olga")
    expect fixed.json_at("corrections.0.was")
      == `{"supplier":null,"bought_on":"2027-03-01","kg":125.400,"cost":1118.10}`
    expect figures(shop.mia.get("/report?supplier=dale"), "total.uncut.", "carcasses kg cost")
      == "1 152.400 1181.10"

    as_typed = cut_up(shop.bo, id, `{"pieces":[{"product":"ribeye","kg":85.4}],"waste_kg":40}`)
    expect_refused(as_typed, 422, "weights_differ")
    pieces = `[{"product":"ribeye","kg":80},{"product":"beef-trim","kg":32.4}]`
    cut = cut_up(shop.bo, id, "\{\"pieces\":{pieces},\"waste_kg\":40}")
    expect figures(cut, "", "status max_waste_kg pieces.0.cost pieces.1.cost")
      == "closed 60.960 1124.19 56.91"
  })
}

test "each correction that changes a value is added to the earlier ones, and outlasts a restart" {
  with_shop(shop => {
    (id, newer) = (shop.buy(carcass_a), shop.buy())
    path = "/carcasses/{id}"
    expect cut_up(shop.bo, id, ribeye_and_trim).status() == 201
    first = shop.mia.patch(path, invoice_for_a).json_at("corrections.0")

    body =
      `{"label":"Beef side, left","species":null,"supplier":"hill","reason":"not sure it was beef"}`
    fixed = shop.mia.patch(path, body)
    expect fixed.text_at("label") == "Beef side, left"
    expect figures(fixed, "", "supplier species") == "hill null"
    expect fixed.int_at("corrections.size") == 2 and fixed.json_at("corrections.0") == first
    expect fixed.json_at("corrections.1.was") == `{"label":"Beef side","species":"beef"}`
    for no_change in [body, `{"reason":"checked again"}`] {
      again = shop.mia.patch(path, no_change)
      expect again.status() == 200 and again.body == fixed.body
    }

    expect amend(shop.mia, newer, `"species":"lamb"`).json_at("corrections.0.was")
      == `{"species":null}`
    listed = shop.bo.get("/carcasses")
    expect listed.text_at("carcasses.0.id") == newer and listed.json_at("carcasses.1") == fixed.body
    kill()
    start([])
    expect shop.bo.get("/carcasses").body == listed.body
  })
}

test "sending what a carcass already shows adds no correction, even if it's cut" {
  with_shop(shop => {
    id = shop.buy()
    expect cut_up(shop.bo, id, at_limit).status() == 201
    before = shop.bo.get("/carcasses/{id}").body

    wait(48h)
    same = `"supplier":null,"species":null,"bought_on":"2027-03-01","kg":100.000,"cost":500.0`
    expect amend(shop.mia, id, same).body == before
    expect amend(shop.mia, id, "{same},\"label\":\"Ox\"").json_at("corrections.0.was")
      == `{"label":"Beef side"}`
  })
}

test "a correction that's refused saves nothing" {
  with_shop(shop => {
    id = shop.buy()
    path = "/carcasses/{id}"
    before = shop.bo.get(path).body
    expect amend(shop.bo, id, `"label":"Ox"`).status() == 403
    expect amend(shop.bo, id, `"kg":0`).status() == 403
    expect amend(anonymous(), id, `"label":"Ox"`).status() == 401
    expect amend(shop.mia, "missing", `"label":"Ox"`).status() == 404

    for body in [`{"label":"Ox"}`, `{}`, `{"reason":" "}`, `{"reason":null}`] {
      expect_bad_field(shop.mia.patch(path, body), "reason")
    }

    mistakes = [
      ("label", "null"),
      ("label", `" "`),
      ("kg", "0"),
      ("kg", "null"),
      ("kg", "10000.001"),
      ("cost", "null"),
      ("cost", "500.005"),
      ("species", `""`),
      ("bought_on", "null"),
      ("bought_on", `"1999-12-31"`),
      ("bought_on", `"2027-03-03"`),
      ("bought_on", `"2026-02-29"`),
      ("max_waste_percent", "30"),
      ("corrections", "[]"),
      ("values", `{"kg":90}`),
    ]

    for (field, bad) in mistakes {
      expect_bad_field(amend(shop.mia, id, "\"{field}\":{bad}"), field)
    }

    expect_bad_field(amend(shop.mia, id, `"label":"Ox","supplier":"Hill Farm"`), "supplier")
    expect shop.bo.get(path).body == before
  })
}

test "a corrected purchase date goes by the day of entry, and not by today" {
  with_shop(shop => {
    id = shop.buy()
    wait(72h)
    expect amend(shop.mia, id, `"bought_on":"2027-03-03"`).status() == 400
    for date in ["2000-01-01", "2027-03-02", "2027-03-01"] {
      expect amend(shop.mia, id, "\"bought_on\":\"{date}\"").text_at("bought_on") == date
    }
  })
}

test "a void carcass keeps its corrections, and takes no more" {
  with_shop(shop => {
    id = shop.buy()
    fixed = amend(shop.mia, id, `"label":"Ox"`)
    voided = strike_out(shop.mia, "/carcasses/{id}")
    expect voided.int_at("corrections.size") == 1
    expect voided.json_at("corrections") == fixed.json_at("corrections")

    for fields in [`"label":"Lamb"`, `"label":"Ox"`, `"kg":90`] {
      expect_refused(amend(shop.mia, id, fields), 409, "void")
    }

    expect amend(shop.mia, id, `"bought_on":"1999-12-31"`).status() == 400
    expect shop.bo.get("/carcasses/{id}").body == voided.body
  })
}

test "a cut carcass's weight and cost are corrected only once its breakdown is void" {
  with_shop(shop => {
    for weights in [at_limit, over_limit, all_waste] {
      id = shop.buy()
      breakdown = "/breakdowns/{cut_up(shop.bo, id, weights).text_at("id")}"
      paths: List<Text> = ["/carcasses/{id}", "/report"]
      before = paths.map(path => shop.mia.get(path).body)
      for fields in [`"kg":100.001`, `"cost":499.99`, `"label":"Ox","cost":0`] {
        expect_refused(amend(shop.mia, id, fields), 409, "already_cut")
      }

      expect paths.map(path => shop.mia.get(path).body) == before
      voided = strike_out(shop.mia, breakdown)
      corrector = if weights == at_limit { shop.mia } else { shop.olga }
      expect figures(amend(corrector, id, `"kg":90,"cost":0`), "", "kg cost") == "90.000 0.00"
      expect shop.bo.get(breakdown).body == voided.body
    }
  })
}

test "when a carcass is cut and corrected at once, its breakdown has the cost that it ends up with" {
  with_shop(shop => {
    id = shop.buy()
    replies = simulate(only: [], () => tasks.map_index(2, i => {
      if i == 0 { cut_up(shop.bo, id, at_limit) } else { amend(shop.mia, id, `"cost":600`) }
    }))

    outcome = (replies[1].status(), replies[0].json_at("cost"))
    expect outcome == (200, "600.00") or outcome == (409, "500.00")
    expect shop.bo.get("/carcasses/{id}").json_at("cost") == outcome.1
    expect shop.mia.get("/report").json_at("total.closed.cost") == outcome.1
  })
}

fn reprice(manager: TestClient, id: Str, cost: Int) -> Reply {
  amend(manager.with_header("idempotency-key", "key-{cost}"), id, "\"cost\":{cost}")
}

test "whatever fails, managers who correct at once lose no correction, and a retry adds none" {
  with_shop(shop => {
    (id, managers) = (shop.buy(), [shop.olga, shop.mia, shop.max])
    replies = simulate(() => tasks.map_index(3, i => reprice(managers[i], id, 501 + i)))
    for i, reply in replies {
      again = reprice(managers[i], id, 501 + i)
      expect again.status() == 200
      if reply.end is :status(200) { expect again.body == reply.body }
    }

    // Each one replaced the cost that the one before it gave.
    carcass = shop.bo.get("/carcasses/{id}")
    expect carcass.int_at("corrections.size") == 3
    ids = ["olga", "mia", "max"].map(name => shop.id_of(name))
    var cost = 500
    for n in 0..3 {
      expect carcass.json_at("corrections.{n}.was") == "\{\"cost\":{cost}.00}"
      cost = 501 + (ids.find(carcass.text_at("corrections.{n}.by")) else panic("a manager made it"))
    }

    expect carcass.json_at("cost") == "{cost}.00"
  })
}
