import json
import tasks
import server/scenarios { wait }
import ./reply_helpers { expect_bad_field, expect_refused, rows }
import ./scene_helpers {
  all_waste, any_waste, at_limit, cut_up, over_limit, ribeye_and_trim, ribeye_and_waste, set_limit,
  set_price, sign_off, strike_out, with_shop,
}

with scenarios

test "a butcher sees the yield and what each piece cost" {
  with_shop(shop => {
    reply = cut_up(shop.bo, shop.buy(), at_limit)
    expect reply.status() == 201 and reply.text_at("status") == "closed"
    expect reply.contains(
      `"cuts_kg":50.000,"trim_kg":20.000,"waste_kg":30.000,"max_waste_kg":30.000`
    )
    expect reply.contains(`"yield_percent":70.00,"waste_percent":30.00,"cost":500.00`)
    expect reply.contains(`"sale_value":800.00,"margin":300.00`)
    expect reply.contains(
      `"price_per_kg":30.00,"sale_value":300.00,"cost":187.50,"cost_per_kg":18.75`
    )
    expect reply.contains(
      `"price_per_kg":10.00,"sale_value":400.00,"cost":250.00,"cost_per_kg":6.25`
    )
    expect reply.contains(`"price_per_kg":5.00,"sale_value":100.00,"cost":62.50,"cost_per_kg":3.13`)
  })
}

test "a reply names each piece, and who submitted, approved and voided it, and when" {
  with_shop(shop => {
    (carcass_id, started) = (shop.buy(), Clock.now())
    id = cut_up(shop.bo, carcass_id, over_limit).text_at("id")
    wait(1h)
    expect sign_off(shop.mia, id).status() == 200
    wait(1h)
    expect strike_out(shop.max, "/breakdowns/{id}").status() == 200

    reply = shop.bea.get("/breakdowns/{id}")
    expect reply.text_at("id") == id and reply.text_at("carcass_id") == carcass_id
    expect [0, 1, 2].map(i => reply.text_at("pieces.{i}.product"))
      == ["ribeye", "chuck", "beef-trim"]
    expect [0, 1, 2].map(i => reply.text_at("pieces.{i}.kind")) == ["cut", "cut", "trim"]

    marks = [("submitted", "bo"), ("approved", "mia"), ("voided", "max")]
    for hours, (mark, name) in marks {
      expect reply.text_at("{mark}.by") == shop.id_of(name)
      at = json.decode<Moment>(reply.json_at("{mark}.at"))
      expect 1h * hours <= at - started + 1ms < 1h * hours + 1m
    }
  })
}

test "a gram too much waste leaves it open, though the percentage rounds to the limit" {
  with_shop(shop => {
    reply = cut_up(shop.bo, shop.buy(), over_limit)
    expect reply.text_at("status") == "open" and reply.contains(`"waste_percent":30.00`)
  })
}

test "a breakdown that can't be costed is refused with the reason, and can be sent again" {
  with_shop(shop => {
    id = shop.buy()
    expect cut_up(shop.bo, id, at_limit.replace("40", "39.999")).text_at("message")
      == "the pieces and waste weigh 99.999 kg, but the carcass weighs 100.000 kg"
    unpriced = cut_up(shop.bo, id, at_limit.replace("chuck", "shin"))
    expect_refused(unpriced, 422, "no_price")
    expect unpriced.text_at("field") == "pieces[1].product"
    expect cut_up(shop.bo, id, `{"pieces":[{"product":"chuck","kg":101}],"waste_kg":-1}`).status()
      == 400
    expect cut_up(shop.bo, "missing", at_limit).status() == 404
    expect cut_up(shop.bo, id, at_limit).status() == 201
  })
}

test "later prices change only later breakdowns" {
  with_shop(shop => {
    earlier = [at_limit, over_limit].map(body => cut_up(shop.bo, shop.buy(), body))
    expect set_price(shop.mia, "ribeye", "cut", "50").status() == 200
    expect cut_up(shop.bo, shop.buy(), at_limit).json_at("pieces.1.cost") == "200.00"
    expect shop.mia.delete("/prices/chuck").status() == 204
    for reply in earlier {
      expect shop.bea.get("/breakdowns/{reply.text_at("id")}").body == reply.body
    }
  })
}

test "when two butchers submit for one carcass at once, only one is booked" {
  with_shop(shop => {
    (id, butchers) = (shop.buy(), [shop.bo, shop.bea])
    statuses =
      simulate(only: [], () => tasks.map_index(2, i => cut_up(butchers[i], id, at_limit).status()))
    expect statuses.sorted() == [201, 409]
  })
}

test "a manager's approval closes a breakdown, with the costs that it was submitted with" {
  with_shop(shop => {
    submitted = cut_up(shop.bo, shop.buy(), over_limit)
    id = submitted.text_at("id")
    expect sign_off(shop.bea, id).status() == 403
    expect set_price(shop.mia, "ribeye", "cut", "50").status() == 200

    approved = sign_off(shop.mia, id)
    expect approved.text_at("status") == "closed"
    expect approved.text_at("approved.by") == shop.bo.get("/staff").text_at("staff.1.id")
    expect approved.json_at("pieces") == submitted.json_at("pieces")
    expect shop.bo.get("/breakdowns/{id}").body == approved.body
  })
}

test "nobody approves their own, whether they're a manager, the owner or newly promoted" {
  with_shop(shop => {
    authors = [shop.mia, shop.olga, shop.bo]
    submitted = authors.map(author => cut_up(author, shop.buy(), over_limit))
    bo_id = submitted[2].text_at("submitted.by")
    expect shop.olga.patch("/staff/{bo_id}", `{"role":"manager"}`).status() == 200

    for i, author in authors {
      id = submitted[i].text_at("id")
      expect_refused(sign_off(author, id), 403, "own_breakdown")
      expect author.get("/breakdowns/{id}").text_at("status") == "open"
      expect sign_off(shop.max, id).status() == 200
    }
  })
}

test "there's nothing to approve within the limit" {
  with_shop(shop => {
    id = cut_up(shop.bo, shop.buy(), at_limit).text_at("id")
    expect sign_off(shop.mia, id).text_at("message") == "this breakdown is closed"
    expect sign_off(shop.mia, "missing").status() == 404
  })
}

test "when two managers approve at once, only one is recorded" {
  with_shop(shop => {
    (id, managers) = (cut_up(shop.bo, shop.buy(), over_limit).text_at("id"), [shop.mia, shop.max])
    statuses = simulate(only: [], () => tasks.map_index(2, i => sign_off(managers[i], id).status()))
    expect statuses.sorted() == [200, 409]
  })
}

test "when a breakdown is approved and voided at once, it ends up void" {
  with_shop(shop => {
    id = cut_up(shop.bo, shop.buy(), over_limit).text_at("id")
    path = "/breakdowns/{id}"
    statuses = simulate(only: [], () => tasks.map_index(2, i => {
      if i == 0 { sign_off(shop.mia, id).status() } else { strike_out(shop.max, path).status() }
    }))

    kept = shop.bo.get(path)
    expect kept.text_at("status") == "void"
    expect statuses == if kept.json_at("approved") == "null" { [409, 200] } else { [200, 200] }
  })
}

test "a breakdown that races a price change is costed wholly at one price" {
  with_shop(shop => {
    id = shop.buy()
    two_ribeyes = at_limit.replace("chuck", "ribeye")
    replies = simulate(only: [], () => tasks.map_index(2, i => {
      if i == 0 {
        cut_up(shop.bo, id, two_ribeyes)
      } else {
        set_price(shop.mia, "ribeye", "cut", "8")
      }
    }))

    booked = replies[0]
    costs = [0, 1, 2].map(i => booked.json_at("pieces.{i}.cost"))
    expect costs
      == if booked.json_at("pieces.0.price_per_kg") == "30.00" {
        ["93.75", "375.00", "31.25"]
      } else {
        ["80.00", "320.00", "100.00"]
      }

    expect replies[1].status() == 200
    expect shop.bo.get("/breakdowns/{booked.text_at("id")}").body == booked.body
  })
}

test "a manager who's demoted while approving closes it only if they're told so" {
  with_shop(shop => {
    (id, mia_id) = (cut_up(shop.bo, shop.buy(), over_limit).text_at("id"), shop.id_of("mia"))
    replies = simulate(only: [], () => tasks.map_index(2, i => {
      if i == 0 {
        sign_off(shop.mia, id)
      } else {
        shop.olga.patch("/staff/{mia_id}", `{"role":"butcher"}`)
      }
    }))

    is_closed = shop.bo.get("/breakdowns/{id}").text_at("status") == "closed"
    expect replies.map(reply => reply.status()) == if is_closed { [200, 200] } else { [403, 200] }
  })
}

test "a mistake is voided and submitted again, and both stay in the book" {
  with_shop(shop => {
    carcass_id = shop.buy()
    wrong = cut_up(shop.bo, carcass_id, at_limit)
    path = "/breakdowns/{wrong.text_at("id")}"
    expect strike_out(shop.bo, path).status() == 403
    expect shop.mia.post("{path}/void", `{"reason":" "}`).status() == 400
    expect strike_out(shop.mia, path).text_at("status") == "void"
    expect strike_out(shop.max, path).status() == 409

    expect set_price(shop.mia, "ribeye", "cut", "50").status() == 200
    resubmitted = cut_up(shop.bo, carcass_id, over_limit)
    expect resubmitted.text_at("status") == "open"
    expect resubmitted.json_at("pieces.0.price_per_kg") == "50.00"

    kept = shop.bo.get(path)
    expect kept.text_at("voided.reason") == "The scale was off"
    expect kept.json_at("pieces") == wrong.json_at("pieces")
  })
}

test "an open breakdown is turned down only by another manager, and then can't be approved" {
  with_shop(shop => {
    id = cut_up(shop.mia, shop.buy(), over_limit).text_at("id")
    expect_refused(strike_out(shop.mia, "/breakdowns/{id}"), 403, "own_breakdown")
    expect strike_out(shop.max, "/breakdowns/{id}").status() == 200
    expect sign_off(shop.max, id).text_at("message") == "this breakdown is void"
  })
}

test "a manager can void their own closed breakdown, and its approval doesn't carry over" {
  with_shop(shop => {
    carcass_id = shop.buy()
    id = cut_up(shop.mia, carcass_id, over_limit).text_at("id")
    expect sign_off(shop.max, id).status() == 200
    expect strike_out(shop.mia, "/breakdowns/{id}").status() == 200
    expect cut_up(shop.mia, carcass_id, over_limit).text_at("status") == "open"
  })
}

test "a carcass that's all waste is written off, approved by another manager, and cut again" {
  with_shop(shop => {
    expect set_limit(shop.olga, "100").status() == 200
    carcass_id = shop.buy(any_waste)
    short = cut_up(shop.mia, carcass_id, all_waste.replace("100", "99.999"))
    expect_refused(short, 422, "weights_differ")

    reply = cut_up(shop.mia, carcass_id, all_waste)
    expect reply.status() == 201 and reply.text_at("status") == "open"
    expect reply.contains(`"max_waste_kg":100.000,"yield_percent":0.00,"waste_percent":100.00`)
    expect reply.contains(
      `"cost":500.00,"written_off":500.00,"sale_value":0.00,"margin":-500.00,"pieces":[]`
    )

    id = reply.text_at("id")
    path = "/breakdowns/{id}"
    expect rows(shop.bo.get("/breakdowns?status=open"), "breakdowns", "id") == [id]
    expect sign_off(shop.mia, id).status() == 403 and strike_out(shop.mia, path).status() == 403
    expect_refused(strike_out(shop.mia, "/carcasses/{carcass_id}"), 409, "already_cut")
    expect_refused(cut_up(shop.bo, carcass_id, at_limit), 409, "already_cut")
    expect sign_off(shop.max, id).text_at("status") == "closed"

    voided = strike_out(shop.max, path)
    expect voided.text_at("status") == "void" and voided.json_at("written_off") == "500.00"
    resubmitted = cut_up(shop.bo, carcass_id, ribeye_and_trim)
    expect resubmitted.text_at("status") == "closed"
      and resubmitted.json_at("written_off") == "0.00"
    expect [0, 1].map(i => resubmitted.json_at("pieces.{i}.cost")) == ["468.75", "31.25"]
  })
}

test "a write-off waits for approval even if the carcass cost nothing" {
  with_shop(shop => {
    gift = shop.buy(`"cost":0,"max_waste_percent":100`)
    reply = cut_up(shop.bo, gift, all_waste)
    expect reply.text_at("status") == "open" and reply.json_at("written_off") == "0.00"
  })
}

test "leaving out the pieces isn't taken for a write-off" {
  with_shop(shop => {
    for body in [`{"waste_kg":100}`, `{"pieces":null,"waste_kg":100}`] {
      expect cut_up(shop.bo, shop.buy(), body).status() == 400
    }
  })
}

test "breakdowns are listed by status and by carcass, newest first" {
  with_shop(shop => {
    carcass_id = shop.buy()
    struck = cut_up(shop.bo, carcass_id, over_limit).text_at("id")
    expect strike_out(shop.mia, "/breakdowns/{struck}").status() == 200
    closed = cut_up(shop.bo, carcass_id, at_limit).text_at("id")
    waiting = cut_up(shop.bea, shop.buy(), over_limit).text_at("id")

    expect rows(shop.bo.get("/breakdowns"), "breakdowns", "id") == [waiting, closed, struck]
    expect rows(shop.bo.get("/breakdowns?status=open"), "breakdowns", "id") == [waiting]
    expect rows(shop.bo.get("/breakdowns?status=void"), "breakdowns", "id") == [struck]
    expect rows(shop.bo.get("/carcasses/{carcass_id}/breakdowns"), "breakdowns", "id")
      == [closed, struck]
    expect shop.bo.get("/carcasses/missing/breakdowns").status() == 404

    expect sign_off(shop.mia, waiting).status() == 200
    expect rows(shop.bo.get("/breakdowns?status=open"), "breakdowns", "id").is_empty()
    first = shop.bo.get("/breakdowns?status=closed&limit=1")
    expect rows(first, "breakdowns", "id") == [waiting]
    second = shop.bo.get("/breakdowns?status=closed&from={first.text_at("next")}")
    expect rows(second, "breakdowns", "id") == [closed]
  })
}

test "a breakdown with a piece too many is refused" {
  with_shop(shop => {
    pieces = List.filled(1_001, `{"product":"ribeye","kg":0.05}`).join(",")
    reply = cut_up(shop.bo, shop.buy(), "\{\"pieces\":[{pieces}],\"waste_kg\":49.95}")
    expect_bad_field(reply, "pieces")
  })
}

test "an approval stands after its manager is demoted and disabled" {
  with_shop(shop => {
    id = cut_up(shop.bo, shop.buy(`"max_waste_percent":40`), ribeye_and_waste("30", "70"))
      .text_at("id")
    expect sign_off(shop.max, id).status() == 200
    max_id = shop.id_of("max")
    expect shop.olga.patch("/staff/{max_id}", `{"role":"butcher","disabled":true}`).status() == 200

    kept = shop.bo.get("/breakdowns/{id}")
    expect kept.text_at("status") == "closed" and kept.text_at("approved.by") == max_id
    report = shop.mia.get("/report")
    expect report.int_at("total.closed.carcasses") == 1
    expect report.json_at("total.closed.margin") == "400.00"
  })
}
