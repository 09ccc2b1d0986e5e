// The routes for the price list.
import error
import json { Json }
import server/http { Request, Response, Staff }
import server/verbs { Verbs }
import ./access
import ./amounts { PricePerKg }
import ./product { Kind, Price, ProductCode }
import ./state { database }

pub fn add_routes(edit router: http.Router<Text>) { router.write("PUT /prices/:product", set) }

data NewPrice is Json { kind: Kind, price_per_kg: PricePerKg }
data PriceView is Json { product: Text, kind: Kind, price_per_kg: PricePerKg }

fn view(product: Str, price: Price) -> PriceView {
  PriceView { product, kind: price.kind, price_per_kg: price.per_kg }
}

fn set(caller: Staff<Text>, request: Request, product: Str, new: NewPrice) -> Response {
  code = error.check_field(
    "product",
    ProductCode.of(product),
    "must be 1 to 64 lower-case letters, digits or hyphens",
  )

  database.write(request, caller, (state, tx) => {
    access.check_manager(tx)
    price = Price { kind: new.kind, per_kg: new.price_per_kg }
    state.prices.put(code, price)
    http.json_of(200, view(code, price))
  })
}
