import json
import tasks
import server/scenarios { anonymous, wait }
import ./reply_helpers { expect_bad_field, expect_refused, pages }
import ./scene_helpers { amend, at_limit, cut_up, strike_out, try_buy, with_shop }

with scenarios

test "a manager enters a carcass, and all staff see it" {
  with_shop(shop => {
    expect try_buy(shop.bo).status() == 403
    entered = try_buy(shop.mia)
    expect entered.status() == 201
    expect entered.contains(`"kg":100.000,"cost":500.00,"max_waste_percent":30.00`)
    expect entered.json_at("corrections") == "[]"
    expect entered.text_at("entered.by") == shop.bo.get("/staff").text_at("staff.1.id")

    path = "/carcasses/{entered.text_at("id")}"
    expect shop.bo.get(path).body == entered.body
    expect anonymous().get(path).status() == 401
    expect shop.bo.get("/carcasses/missing").status() == 404
  })
}

test "carcasses are listed in pages, newest first" {
  with_shop(shop => {
    ids = List.filled_by(3, _ => shop.buy())
    first = shop.bo.get("/carcasses?limit=2")
    expect first.text_at("carcasses.0.id") == ids[2] and first.text_at("carcasses.1.id") == ids[1]
    expect shop.bo.get("/carcasses?from={first.text_at("next")}").text_at("carcasses.0.id")
      == ids[0]
  })
}

test "a carcass with a bad field is refused" {
  with_shop(shop => {
    mistakes = [
      ("label", `" "`),
      ("kg", "0"),
      ("kg", "100.0001"),
      ("kg", "10000.001"),
      ("cost", "-0.01"),
      ("cost", "500.005"),
      ("max_waste_percent", "100.01"),
    ]

    for (field, bad) in mistakes {
      expect_bad_field(try_buy(shop.mia, "\"{field}\":{bad}"), field)
    }
  })
}

// A scene starts on 2027-03-01, just after 09:00 UTC.
test "a carcass shows its supplier, species and purchase date, or else null and the day of entry" {
  with_shop(shop => {
    bought = `"supplier":"hill","species":"beef","bought_on":"2026-03-01"`
    full = try_buy(shop.mia, bought)
    plain = [shop.buy(), shop.buy(`"supplier":null,"species":null,"bought_on":null`)]

    wait(48h)
    expect full.contains(bought)
      and shop.bo.get("/carcasses/{full.text_at("id")}").body == full.body
    for id in plain {
      expect shop.bo.get("/carcasses/{id}")
        .contains(`"supplier":null,"species":null,"bought_on":"2027-03-01"`)
    }
  })
}

test "a bad supplier, species or purchase date is refused, and nothing is saved" {
  with_shop(shop => {
    mistakes = [
      ("supplier", "Hill Farm"),
      ("supplier", ""),
      ("species", "Beef"),
      ("bought_on", "2026-02-29"),
      ("bought_on", "2026-3-1"),
      ("bought_on", "1999-12-31"),
      ("bought_on", "2027-03-03"),
      ("bought_on", "9999-12-31"),
    ]

    for (field, bad) in mistakes {
      expect_bad_field(try_buy(shop.mia, "\"{field}\":\"{bad}\""), field)
    }

    expect shop.bo.get("/carcasses").int_at("carcasses.size") == 0
  })
}

test "a purchase date may be from 2000 through tomorrow, which begins at midnight UTC" {
  with_shop(shop => {
    for date in ["2000-01-01", "2027-03-02"] {
      expect try_buy(shop.mia, "\"bought_on\":\"{date}\"").text_at("bought_on") == date
    }

    wait(14h + 55m)
    expect try_buy(shop.mia, `"bought_on":"2027-03-03"`).status() == 400
    wait(5m)
    expect try_buy(shop.mia, `"bought_on":"2027-03-03"`).status() == 201
  })
}

test "the carcasses that have no supplier, or no species, are listed by themselves" {
  with_shop(shop => {
    ids = [
      shop.buy(`"label":"F","species":"beef"`),
      shop.buy(`"label":"G","supplier":"null"`),
      shop.buy(`"label":"H"`),
      shop.buy(`"label":"J"`),
    ]

    expect strike_out(shop.mia, "/carcasses/{ids[3]}").status() == 200

    expect pages(shop.bo, "/carcasses", "without=supplier", "label") == ["J H F"]
    expect pages(shop.bo, "/carcasses", "without=supplier&limit=1", "label") == ["J", "H", "F"]
    expect pages(shop.bo, "/carcasses", "without=supplier&status=uncut", "label") == ["H F"]
    expect pages(shop.bo, "/carcasses", "without=supplier&species=beef", "label") == ["F"]
    expect pages(shop.bo, "/carcasses", "without=supplier&supplier=null", "label") == [""]
    expect pages(shop.bo, "/carcasses", "without=species", "label") == ["J H G"]

    expect amend(shop.mia, ids[0], `"supplier":"hill"`).status() == 200
    expect pages(shop.bo, "/carcasses", "without=supplier", "label") == ["J H"]
  })
}

test "a carcass is voided once its breakdown is, and then can't be cut" {
  with_shop(shop => {
    id = shop.buy()
    path = "/carcasses/{id}"
    breakdown_id = cut_up(shop.bo, id, at_limit).text_at("id")
    expect shop.bo.get(path).text_at("breakdown_id") == breakdown_id
    expect_refused(strike_out(shop.mia, path), 409, "already_cut")

    expect strike_out(shop.mia, "/breakdowns/{breakdown_id}").status() == 200
    expect shop.bo.get(path).json_at("breakdown_id") == "null"
    expect strike_out(shop.bo, path).status() == 403
    expect strike_out(shop.mia, path).text_at("voided.reason") == "The scale was off"
    expect_refused(strike_out(shop.max, path), 409, "void")
    expect_refused(cut_up(shop.bo, id, at_limit), 409, "void")
  })
}

test "when a carcass is cut and voided at once, only one of them happens" {
  with_shop(shop => {
    id = shop.buy()
    replies = simulate(only: [], () => tasks.map_index(2, i => {
      if i == 0 { cut_up(shop.bo, id, at_limit) } else { strike_out(shop.mia, "/carcasses/{id}") }
    }))

    statuses = replies.map(reply => reply.status())
    expect statuses == [201, 409] or statuses == [409, 200]
  })
}

test "the refusal of a purchase date gives its range, at entry and in a correction" {
  with_shop(shop => {
    entered = try_buy(shop.mia, `"bought_on":"1999-12-31"`)
    expect entered.status() == 400
    expect entered.text_at("message")
      == "bought_on: must be from 2000-01-01 through tomorrow in UTC"

    corrected = amend(shop.mia, shop.buy(), `"bought_on":"1999-12-31"`)
    expect corrected.status() == 400
    expect corrected.text_at("message")
      == "bought_on: must be from 2000-01-01 through the day after entry, in UTC"
  })
}

test "a label or a reason that's a character too long is refused" {
  with_shop(shop => {
    expect_bad_field(try_buy(shop.mia, "\"label\":\"{"a".repeat(201)}\""), "label")

    (path, why) =
      ("/carcasses/{shop.buy()}", json.object().put("reason", "a".repeat(1_001)).finish())
    for reply in [shop.mia.patch(path, why), shop.mia.post("{path}/void", why)] {
      expect_bad_field(reply, "reason")
    }
  })
}
