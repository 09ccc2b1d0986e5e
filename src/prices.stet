// The routes for the price list.
import error
import json { Json }
import server/http { Request, Response, SignedIn, Staff }
import server/verbs { Verbs }
import ./access
import ./amounts { PricePerKg }
import ./product { Kind, Price, ProductCode }
import ./query { WantedPage, names_in }
import ./state { database }

pub fn add_routes(edit router: http.Router<Text>) {
  router.read("GET /prices", list)
  router.write("PUT /prices/:product", set)
  router.write("DELETE /prices/:product", remove)
}

data NewPrice is Json { kind: Kind, price_per_kg: PricePerKg }
data PriceView is Json { product: Text, kind: Kind, price_per_kg: PricePerKg }

fn view(product: Str, price: Price) -> PriceView {
  PriceView { product, kind: price.kind, price_per_kg: price.per_kg }
}

data PriceList { prices: List<PriceView>, next: Text? }
PriceList is Json { writes_null = true }

fn list(_: SignedIn<Text>, request: Request, wanted: WantedPage) -> PriceList {
  query.check_names(request, "this list", [names_in(wanted)])
  database.read(request, state => {
    page = state.prices.all().page(wanted.from, wanted.limit, (code, price) => view(code, price))
    PriceList { prices: page.items, next: page.next }
  })
}

// A `ProductCode` parameter would answer a bad code with 404. Reading it as a body's field is read
// gives 400, with the type's own message.
fn read_code(product: Str) -> ProductCode {
  json.decode<ProductCode>(json.quote(product)) catch refusal {
    fail error.with_field(error.bad_request(refusal.reason_as_sentence()), "product")
  }
}

fn set(caller: Staff<Text>, request: Request, product: Str, new: NewPrice) -> Response {
  code = read_code(product)
  database.write(request, caller, (state, tx) => {
    access.check_manager(tx)
    price = Price { kind: new.kind, per_kg: new.price_per_kg }
    state.prices.put(code, price)
    http.json_of(200, view(code, price))
  })
}

fn remove(caller: Staff<Text>, request: Request, product: Str) -> Response {
  database.write(request, caller, (state, tx) => {
    access.check_manager(tx)
    if not state.prices.has(product) { fail error.not_found() }
    state.prices.remove(product)
    http.empty(204)
  })
}
