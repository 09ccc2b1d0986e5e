// The routes for the shop's waste limit.
import json { Json }
import server/http { Request, Response, SignedIn }
import server/verbs { Verbs }
import ./access { Owner }
import ./amounts { WasteLimit }
import ./shop_limit { ShopLimit }
import ./stamp { Stamp }
import ./state { database }

pub fn add_routes(edit router: http.Router<Text>) {
  router.read("GET /waste-limit", show)
  router.write("PUT /waste-limit", set)
}

data LimitView { max_waste_percent: WasteLimit, set: Stamp? }
LimitView is Json { writes_null = true }

fn view(limit: ShopLimit) -> LimitView {
  LimitView { max_waste_percent: limit.max_waste_percent, set: limit.set }
}

fn show(_: SignedIn<Text>, request: Request) -> LimitView {
  database.read(request, state => view(state.shop_limit))
}

data NewLimit is Json { max_waste_percent: WasteLimit }

fn set(owner: Owner, request: Request, new: NewLimit) -> Response {
  database.write(request, owner.caller, (state, tx) => {
    access.check_may_set_limit(tx)
    state.shop_limit = ShopLimit { max_waste_percent: new.max_waste_percent, set: stamp.of(tx) }
    http.json_of(200, view(state.shop_limit))
  })
}
