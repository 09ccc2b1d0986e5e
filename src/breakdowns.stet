// The routes for breakdowns.
import error
import format { Flat }
import json { Json }
import server/http { Created, Reply, Request, Response, SignedIn, Staff }
import server/saved_state { Tx }
import server/store
import server/verbs { Verbs }
import ./access
import ./amounts { WasteWeight, Weight }
import ./breakdown { Breakdown, Status }
import ./breakdown_view { BreakdownView }
import ./carcass { Carcass }
import ./carcasses
import ./costing { Costing, Piece }
import ./product { Price, ProductCode }
import ./query { WantedPage, names_in }
import ./stamp { Voiding, VoidRequest }
import ./state { database, State }

pub fn add_routes(edit router: http.Router<Text>) {
  // This has room for the most pieces, with the longest codes.
  router.with(http.Options { max_body: 256 << 10 }, group => {
    group.write("POST /carcasses/:id/breakdowns", submit)
  })

  router.read("GET /carcasses/:id/breakdowns", history)
  router.read("GET /breakdowns", list)
  router.read("GET /breakdowns/:id", show)
  router.write("POST /breakdowns/:id/approve", approve)
  router.write("POST /breakdowns/:id/void", void)
}

data Weighed { product: ProductCode, kg: Weight }
type WeighedPieces = List<Weighed> where it.size <= 1_000, "can have at most 1,000 pieces"
data NewBreakdown is Json { pieces: WeighedPieces, waste_kg: WasteWeight }

spec fn are_priced(state: State, weighed: [Weighed]) -> Bool {
  every line in weighed { state.prices.row(line.product) is not none }
}

spec fn are_as_weighed(pieces: [Piece], weighed: [Weighed]) -> Bool {
  pieces.size == weighed.size and every i in 0..weighed.size {
    pieces[i].product == weighed[i].product and pieces[i].kg == weighed[i].kg
  }
}

fn at_current_prices(state: State, weighed: [Weighed]) -> List<Piece> {
  claim succeeds == are_priced(state, weighed)
  claim if succeeds { are_as_weighed(result, weighed) }
  claim if succeeds {
    every piece in result {
      state.prices.row(piece.product) == Price { kind: piece.kind, per_kg: piece.price_per_kg }
    }
  }

  var pieces = List<Piece>()
  for at, line in weighed {
    price = state.prices.get(line.product) else {
      unknown = error.new(422, "a manager has to set this product's price first", code: "no_price")
      fail error.with_field(unknown, "pieces[{at}].product")
    }

    pieces.push(Piece {
      product: line.product,
      kind: price.kind,
      kg: line.kg,
      price_per_kg: price.per_kg,
    })
  }

  pieces
}

fn work_out_costs(state: State, carcass: Carcass, new: NewBreakdown) -> Costing {
  pieces = at_current_prices(state, new.pieces)
  costing.divide(carcass.kg, carcass.cost, pieces, new.waste_kg) catch refusal {
    fail error.new(
      422,
      "the pieces and waste weigh {refusal.total} kg, but the carcass weighs {carcass.kg} kg",
      code: "weights_differ",
    )
  }
}

fn new_entry(state: State, tx: Tx, carcass_id: Str, new: NewBreakdown) -> Breakdown {
  // A server that refused everything would keep `State.rules`, so this says what's accepted.
  spec grams = new.pieces.sum(line => line.kg.units) + new.waste_kg.units
  claim succeeds
    == (state.is_uncut(carcass_id)
      and state.carcasses.row(carcass_id)?.kg.units == grams
      and are_priced(state, new.pieces))

  claim if succeeds {
    result.carcass_id == carcass_id
      and are_as_weighed(result.costing.pieces, new.pieces)
      and result.costing.waste_kg == new.waste_kg
  }

  carcass = carcasses.find_uncut(state, carcass_id)
  Breakdown {
    carcass_id,
    costing: work_out_costs(state, carcass, new),
    max_waste_percent: min(carcass.max_waste_percent, state.shop_limit.max_waste_percent),
    submitted: stamp.of(tx),
  }
}

fn submit(caller: SignedIn<Text>, request: Request, id: Str, new: NewBreakdown) -> Response {
  database.write(request, caller, (state, tx) => {
    access.check_signed_in(tx)
    entry = new_entry(state, tx, id, new)
    new_id = tx.new_id()
    state.breakdowns.insert(new_id, entry)
    Created(breakdown_view.of(new_id, entry)).respond()
  })
}

data BreakdownList { breakdowns: List<BreakdownView>, next: Text? }
BreakdownList is Json { writes_null = true }

// Returns a page of `rows`, newest first.
fn page_of<O: store.Order<Text, Breakdown, store.InMemory>>(
  take rows: store.Iter<Text, Breakdown, store.InMemory, O>,
  wanted: WantedPage,
) -> BreakdownList {
  page =
    rows.reversed().page(wanted.from, wanted.limit, (id, entry) => breakdown_view.of(id, entry))
  BreakdownList { breakdowns: page.items, next: page.next }
}

data BreakdownQuery { status: Status?, page: Flat<WantedPage> }
BreakdownQuery is http.Query { null_is_none = false }

fn list(_: SignedIn<Text>, request: Request, wanted: BreakdownQuery) -> BreakdownList {
  query.check_names(request, "this list", [names_in(wanted)])
  database.read(request, state => match wanted.status {
    some(status) =>
      page_of(state.breakdowns.all_with_key(it => it.status, status.name), wanted.page.value)
    none => page_of(state.breakdowns.all(), wanted.page.value)
  })
}

fn history(_: SignedIn<Text>, request: Request, id: Str, wanted: WantedPage) -> BreakdownList {
  query.check_names(request, "this list", [names_in(wanted)])
  database.read(request, state => {
    if not state.carcasses.has(id) { fail error.not_found() }
    page_of(state.breakdowns.all_with_key(it => it.carcass, id), wanted)
  })
}

fn show(_: SignedIn<Text>, request: Request, id: Str) -> BreakdownView {
  database.read(request, state => breakdown_view.of(id, error.found(state.breakdowns.get(id))))
}

fn approve(caller: Staff<Text>, request: Request, id: Str) -> Response {
  database.write(request, caller, (state, tx) => {
    var entry = error.found(state.breakdowns.get(id))
    access.check_may_approve(tx, entry)
    if entry.status() is not :open {
      fail error.conflict("this breakdown is {entry.status()}", code: "not_open")
    }

    entry.approved = stamp.of(tx)
    state.breakdowns.put(id, entry)
    http.json_of(200, breakdown_view.of(id, entry))
  })
}

fn void(caller: Staff<Text>, request: Request, id: Str, why: VoidRequest) -> Response {
  database.write(request, caller, (state, tx) => {
    var entry = error.found(state.breakdowns.get(id))
    access.check_may_void_breakdown(tx, entry)
    if entry.voided is not none { fail error.conflict("this breakdown is void", code: "void") }

    entry.voided = Voiding { stamp: stamp.of(tx), reason: why.reason }
    state.breakdowns.put(id, entry)
    http.json_of(200, breakdown_view.of(id, entry))
  })
}
