import server/scenarios { anonymous, kill, start }
import ./reply_helpers { expect_bad_field, expect_refused }
import ./scene_helpers { hire, set_price, signed_in, try_hire, try_log_in, with_server, with_shop }

with scenarios

test "only the owner adds or changes staff" {
  with_server(() => {
    olga = signed_in("olga")
    ((mia, _), (bo, bo_id)) = (hire(olga, "mia", "manager"), hire(olga, "bo", "butcher"))
    for other in [mia, bo] {
      expect try_hire(other, "double", "butcher").status() == 403
      expect other.patch("/staff/{bo_id}", `{"role":"manager"}`).status() == 403
      expect other.put("/staff/{bo_id}/password", `{"password":"taken over"}`).status() == 403
    }

    expect try_hire(anonymous(), "stranger", "butcher").status() == 401
    expect try_hire(olga, "second", "owner").status() == 400
    expect try_hire(olga, "Mia", "butcher").status() == 409

    staff = bo.get("/staff")
    expect staff.int_at("staff.size") == 3
    expect [0, 1, 2].map(i => staff.text_at("staff.{i}.role")) == ["owner", "manager", "butcher"]
  })
}

test "a manager who's refused has changed nobody, and not even the owner makes a second owner" {
  with_server(() => {
    olga = signed_in("olga")
    (mia, mia_id) = hire(olga, "mia", "manager")
    ((bo, bo_id), (_, gone_id)) = (hire(olga, "bo", "butcher"), hire(olga, "gone", "butcher"))
    expect olga.patch("/staff/{gone_id}", `{"disabled":true}`).status() == 200
    before = olga.get("/staff").body

    for id in [mia_id, bo_id, gone_id, "nobody"] {
      for change in [`{"role":"manager"}`, `{"disabled":true}`, `{"disabled":false}`, `{}`] {
        expect mia.patch("/staff/{id}", change).text_at("message")
          == "only the owner can manage staff"
      }

      expect mia.put("/staff/{id}/password", `{"password":"taken over"}`).status() == 403
    }

    expect olga.patch("/staff/{mia_id}", `{"role":"owner"}`).status() == 400
    expect bo.get("/staff").body == before
    expect try_log_in("bo", "taken over").status() == 401
  })
}

test "a new role applies at once, and someone who's disabled is shut out" {
  with_server(() => {
    olga = signed_in("olga")
    (bo, id) = hire(olga, "bo", "butcher")
    expect set_price(bo, "chuck", "cut", "10").status() == 403
    expect olga.patch("/staff/{id}", `{"role":"manager"}`).text_at("role") == "manager"
    expect set_price(bo, "chuck", "cut", "10").status() == 200
    expect olga.patch("/staff/{id}", `{"role":"butcher"}`).status() == 200
    expect set_price(bo, "chuck", "cut", "10").status() == 403

    expect olga.patch("/staff/{id}", `{"disabled":true}`).status() == 200
    expect bo.get("/staff").status() == 401
    expect try_log_in("bo", "bo password").status() == 403
    expect olga.patch("/staff/{id}", `{"disabled":false}`).status() == 200
    expect signed_in("bo").get("/staff").status() == 200
    expect olga.patch("/staff/nobody", `{"disabled":true}`).status() == 404
  })
}

test "the owner can't lock themselves out" {
  with_server(() => {
    olga = signed_in("olga")
    id = olga.get("/staff").text_at("staff.0.id")
    expect olga.patch("/staff/{id}", `{"disabled":true}`).status() == 403
    expect olga.patch("/staff/{id}", `{"role":"butcher"}`).status() == 403
  })
}

test "a restart under a new OWNER_NAME adds an owner, but never promotes or resets anyone" {
  with_server(() => {
    _ = hire(signed_in("olga"), "mia", "manager")
    for name in ["olga", "mia", "otto"] {
      kill()
      start(["OWNER_NAME={name}", "OWNER_PASSWORD=otto password"])
    }

    staff = signed_in("otto").get("/staff")
    expect [0, 1, 2].map(i => staff.text_at("staff.{i}.role")) == ["owner", "manager", "owner"]
    for name in ["olga", "mia"] { expect try_log_in(name, "otto password").status() == 401 }

    // The first owner still manages staff, but can't shut out the new one.
    (olga, path) = (signed_in("olga"), "/staff/{staff.text_at("staff.2.id")}")
    expect try_hire(olga, "bo", "butcher").status() == 201
    expect olga.patch(path, `{"disabled":true}`).status() == 403
    expect olga.put("{path}/password", `{"password":"taken over"}`).status() == 403
  })
}

test "a new owner shuts out a thief who has changed the owner's password" {
  with_server(() => {
    stolen = signed_in("olga")
    wanted = `{"password":"olga password","new_password":"known only to the thief"}`
    thief = stolen.with_login(stolen.put("/me/password", wanted))

    kill()
    start(["OWNER_NAME=otto", "OWNER_PASSWORD=otto password"])
    otto = signed_in("otto")
    path = "/staff/{otto.get("/staff").text_at("staff.0.id")}/password"
    expect otto.put(path, `{"password":"back with Olga"}`).status() == 204

    expect set_price(thief, "ribeye", "cut", "1").status() == 401
    expect try_log_in("olga", "known only to the thief").status() == 401
    expect try_log_in("olga", "back with Olga").text_at("role") == "owner"
  })
}

test "a token ends with a new password, a reset or a logout" {
  with_server(() => {
    olga = signed_in("olga")
    (bo, id) = hire(olga, "bo", "butcher")
    wanted = `{"password":"bo password","new_password":"known only to me"}`
    renewed = bo.with_login(bo.put("/me/password", wanted))
    expect bo.get("/staff").status() == 401 and renewed.get("/staff").status() == 200
    expect try_log_in("bo", "bo password").status() == 401

    expect olga.put("/staff/{id}/password", `{"password":"bo password"}`).status() == 204
    expect renewed.get("/staff").status() == 401

    again = signed_in("bo")
    expect again.post("/logout", "").status() == 204
    expect again.get("/staff").status() == 401
  })
}

test "a manager's request is read before it's refused, and a butcher's isn't" {
  with_shop(shop => {
    weak = `{"name":"sam","role":"butcher","password":"x"}`
    expect_bad_field(shop.mia.post("/staff", `{}`), "name")
    whole = shop.mia.post("/staff", weak)
    expect whole.status() == 403 and whole.text_at("message") == "only the owner can manage staff"

    for body in [`{}`, weak] {
      reply = shop.bo.post("/staff", body)
      expect reply.status() == 403 and reply.text_at("message") == "this isn't allowed"
    }
  })
}

test "a repeat of adding someone says that it's already done, and adds nobody" {
  with_server(() => {
    olga = signed_in("olga")
    retrying = olga.with_header("idempotency-key", "add-bea")
    expect try_hire(retrying, "bea", "butcher").status() == 201
    expect_refused(try_hire(retrying, "bea", "butcher"), 409, "already_done")

    staff = olga.get("/staff")
    expect staff.int_at("staff.size") == 2 and staff.text_at("staff.1.name") == "bea"
  })
}
