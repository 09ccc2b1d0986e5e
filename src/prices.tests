import server/scenarios { anonymous }
import ./reply_helpers { expect_bad_field }
import ./scene_helpers { hire, set_price, signed_in, with_server }

with scenarios

test "a price is set by someone who's signed in" {
  with_server(() => {
    expect set_price(anonymous(), "ribeye", "cut", "30").status() == 401
    expect set_price(signed_in("olga"), "ribeye", "cut", "30.5").body
      == `{"product":"ribeye","kind":"cut","price_per_kg":30.50}`
  })
}

test "a bad price is refused, and never rounded" {
  with_server(() => {
    olga = signed_in("olga")
    for per_kg in ["0", "-1", "1.005", "1000000.01", "1e30", "null"] {
      expect set_price(olga, "ribeye", "cut", per_kg).status() == 400
    }

    expect_bad_field(set_price(olga, "bone", "waste", "1"), "kind")
    bad_code = set_price(olga, "Ribeye", "cut", "1")
    expect_bad_field(bad_code, "product")
    expect bad_code.text_at("message")
      == "product: must be 1 to 64 lower-case letters, digits or hyphens"
  })
}

test "staff read the price list in pages, and only a manager removes from it" {
  with_server(() => {
    olga = signed_in("olga")
    (bo, _) = hire(olga, "bo", "butcher")
    for product in ["ribeye", "chuck", "shin"] { _ = set_price(olga, product, "cut", "10") }
    _ = set_price(olga, "chuck", "trim", "4")

    first = bo.get("/prices?limit=2")
    expect first.json_at("prices.0") == `{"product":"chuck","kind":"trim","price_per_kg":4.00}`
    expect bo.get("/prices?from={first.text_at("next")}").body
      == `{"prices":[{"product":"shin","kind":"cut","price_per_kg":10.00}],"next":null}`

    expect bo.delete("/prices/shin").status() == 403
    expect olga.delete("/prices/shin").status() == 204
    expect olga.delete("/prices/shin").status() == 404
    expect bo.get("/prices").int_at("prices.size") == 2
  })
}
