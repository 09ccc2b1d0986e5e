import json
import server/scenarios { anonymous, kill, start, wait }
import ./shop { set_limit, signed_in, with_shop }

with scenarios

const never_set = `{"max_waste_percent":100.00,"set":null}`

test "staff read the shop's limit, only the owner sets it, and it outlasts a restart" {
  with_shop(shop => {
    expect shop.bo.get("/waste-limit").body == never_set
    expect anonymous().get("/waste-limit").status() == 401
    expect set_limit(anonymous(), "40").status() == 401
    for percent in ["40", "100.01"] {
      expect set_limit(shop.mia, percent).status() == 403
      expect set_limit(shop.bo, percent).status() == 403
    }

    reply = set_limit(shop.olga, "40")
    expect reply.status() == 200 and reply.json_at("max_waste_percent") == "40.00"
    expect reply.text_at("set.by") == shop.id_of("olga")

    kill()
    start([])
    expect shop.bo.get("/waste-limit").body == reply.body
  })
}

test "a bad limit is refused, and never rounded" {
  with_shop(shop => {
    for percent in ["100.01", "-0.01", "40.005", "1e30", "null"] {
      expect set_limit(shop.olga, percent).status() == 400
    }

    expect shop.olga.put("/waste-limit", `{}`).status() == 400
    expect shop.bo.get("/waste-limit").body == never_set
    expect set_limit(shop.olga, "0").json_at("max_waste_percent") == "0.00"
  })
}

test "`set` names the last owner to set it and when, even if the limit is the same" {
  with_shop(shop => {
    expect set_limit(shop.olga, "100").text_at("set.by") == shop.id_of("olga")
    kill()
    start(["OWNER_NAME=otto", "OWNER_PASSWORD=otto password"])
    wait(1h)

    (otto, started) = (signed_in("otto"), Clock.now())
    reply = set_limit(otto, "100")
    expect reply.text_at("set.by") == shop.id_of("otto")
    expect 0s <= json.decode<Moment>(reply.json_at("set.at")) - started + 1ms < 1m
    expect shop.bo.get("/waste-limit").body == reply.body
  })
}
