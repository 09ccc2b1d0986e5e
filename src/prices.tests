import server/scenarios { anonymous }
import ./shop { set_price, signed_in, with_server }

with scenarios

test "a price is set by someone who's signed in" {
  with_server(() => {
    expect set_price(anonymous(), "ribeye", "cut", "30").status() == 401
    expect set_price(signed_in("olga"), "ribeye", "cut", "30.5").body
      == `{"product":"ribeye","kind":"cut","price_per_kg":30.50}`
  })
}

test "a bad price is refused, and never rounded" {
  with_server(() => {
    olga = signed_in("olga")
    for per_kg in ["0", "-1", "1.005", "1000000.01", "1e30", "null"] {
      expect set_price(olga, "ribeye", "cut", per_kg).status() == 400
    }

    expect set_price(olga, "bone", "waste", "1").text_at("field") == "kind"
    expect set_price(olga, "Ribeye", "cut", "1").text_at("field") == "product"
  })
}
