import json
import tasks
import server/scenarios { anonymous, kill, start, wait }
import ./reply_helpers { expect_refused }
import ./scene_helpers {
  any_waste, cut_up, ribeye_and_waste, set_limit, sign_off, signed_in, strike_out, with_shop,
}

with scenarios

const never_set = `{"max_waste_percent":100.00,"set":null}`

test "staff read the shop's limit, only the owner sets it, and it outlasts a restart" {
  with_shop(shop => {
    expect shop.bo.get("/waste-limit").body == never_set
    expect anonymous().get("/waste-limit").status() == 401
    expect set_limit(anonymous(), "40").status() == 401
    for percent in ["40", "100.01"] {
      expect set_limit(shop.mia, percent).status() == 403
      expect set_limit(shop.bo, percent).status() == 403
    }

    reply = set_limit(shop.olga, "40")
    expect reply.status() == 200 and reply.json_at("max_waste_percent") == "40.00"
    expect reply.text_at("set.by") == shop.id_of("olga")

    kill()
    start([])
    expect shop.bo.get("/waste-limit").body == reply.body
  })
}

test "a bad limit is refused, and never rounded" {
  with_shop(shop => {
    for percent in ["100.01", "-0.01", "40.005", "1e30", "null"] {
      expect set_limit(shop.olga, percent).status() == 400
    }

    expect shop.olga.put("/waste-limit", `{}`).status() == 400
    expect shop.bo.get("/waste-limit").body == never_set
    expect set_limit(shop.olga, "0").json_at("max_waste_percent") == "0.00"
  })
}

test "`set` names the last owner to set it and when, even if the limit is the same" {
  with_shop(shop => {
    expect set_limit(shop.olga, "100").text_at("set.by") == shop.id_of("olga")
    kill()
    start(["OWNER_NAME=otto", "OWNER_PASSWORD=otto password"])
    wait(1h)

    (otto, started) = (signed_in("otto"), Clock.now())
    reply = set_limit(otto, "100")
    expect reply.text_at("set.by") == shop.id_of("otto")
    expect 0s <= json.decode<Moment>(reply.json_at("set.at")) - started + 1ms < 1m
    expect shop.bo.get("/waste-limit").body == reply.body
  })
}

test "a manager who enters a carcass with a higher limit is still held to the shop's" {
  with_shop(shop => {
    expect set_limit(shop.olga, "40").status() == 200
    carcass_id = shop.buy(any_waste)
    reply = cut_up(shop.mia, carcass_id, ribeye_and_waste("1", "99"))
    expect reply.text_at("status") == "open" and reply.json_at("max_waste_kg") == "40.000"
    expect reply.json_at("pieces.0.cost") == "500.00" and reply.json_at("written_off") == "0.00"
    expect shop.bo.get("/carcasses/{carcass_id}").json_at("max_waste_percent") == "100.00"

    expect sign_off(shop.mia, reply.text_at("id")).status() == 403
    expect sign_off(shop.max, reply.text_at("id")).text_at("status") == "closed"
  })
}

test "the lower limit decides, and a later change alters no breakdown" {
  with_shop(shop => {
    expect set_limit(shop.olga, "40").status() == 200
    with_trim =
      `{"pieces":[{"product":"ribeye","kg":50},{"product":"beef-trim","kg":15}],"waste_kg":35}`
    booked = [
      cut_up(shop.bo, shop.buy(any_waste), ribeye_and_waste("60", "40")),
      cut_up(shop.bo, shop.buy(any_waste), ribeye_and_waste("59.999", "40.001")),
      cut_up(shop.bo, shop.buy(`"max_waste_percent":30`), with_trim),
    ]

    expect booked.map(reply => reply.text_at("status")) == ["closed", "open", "open"]
    expect booked.map(reply => reply.json_at("max_waste_kg")) == ["40.000", "40.000", "30.000"]
    expect [0, 1].map(i => booked[2].json_at("pieces.{i}.cost")) == ["476.19", "23.81"]

    for percent in ["10", "100"] {
      expect set_limit(shop.olga, percent).status() == 200
      for reply in booked {
        expect shop.bo.get("/breakdowns/{reply.text_at("id")}").body == reply.body
      }
    }
  })
}

test "the shop's limit is taken at submission, even in place of a void breakdown" {
  with_shop(shop => {
    carcass_id = shop.buy(`"kg":152.4,"max_waste_percent":50`)
    expect set_limit(shop.olga, "33.33").status() == 200
    weights = ribeye_and_waste("101.605", "50.795")
    first = cut_up(shop.bo, carcass_id, weights)
    expect first.text_at("status") == "open" and first.json_at("max_waste_kg") == "50.794"

    expect strike_out(shop.mia, "/breakdowns/{first.text_at("id")}").status() == 200
    expect set_limit(shop.olga, "100").status() == 200
    second = cut_up(shop.bo, carcass_id, weights)
    expect second.text_at("status") == "closed" and second.json_at("max_waste_kg") == "76.200"
  })
}

test "a breakdown that races a change of limit is held to one of the two, for good" {
  with_shop(shop => {
    id = shop.buy(any_waste)
    replies = simulate(only: [], () => tasks.map_index(2, i => {
      if i == 0 {
        cut_up(shop.mia, id, ribeye_and_waste("1", "99"))
      } else {
        set_limit(shop.olga, "40")
      }
    }))

    booked = replies[0]
    expect (booked.text_at("status"), booked.json_at("max_waste_kg")) is ("closed", "100.000")
      | ("open", "40.000")
    expect replies[1].status() == 200
    expect shop.bo.get("/breakdowns/{booked.text_at("id")}").body == booked.body
  })
}

test "a manager is refused before the body is read" {
  with_shop(shop => {
    reply = shop.mia.put("/waste-limit", `{}`)
    expect_refused(reply, 403, "forbidden")
    expect reply.text_at("message") == "this isn't allowed"
  })
}
