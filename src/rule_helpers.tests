// Helpers for the tests that break each of `State.rules` on purpose. The routes never do, so
// nothing else would notice if a rule were weakened or removed.
import server/saved_state
import ./access { Role }
import ./amounts { Cost, PricePerKg, Weight }
import ./breakdown { Breakdown }
import ./carcass { Carcass }
import ./costing { Piece }
import ./product { Price }
import ./shop_limit { ShopLimit }
import ./stamp { Stamp, Voiding }
import ./state { State }

// `price`, `carcass` and `breakdown` save the rows "chuck", "c" and "b", or with none remove them.
pub type Change =
  | limit(ShopLimit)
  | price(Price?)
  | carcass(Carcass?)
  | second_carcass(Carcass)
  | breakdown(Breakdown?)
  | second_breakdown(Breakdown)

pub fn changed(before: State, change: Change) -> State {
  var after = copy before
  match change {
    :limit(limit) => after.shop_limit = limit
    :price(some(price)) => after.prices.put("chuck", price)
    :price(none) => after.prices.remove("chuck")
    :carcass(some(carcass)) => after.carcasses.put("c", carcass)
    :carcass(none) => after.carcasses.remove("c")
    :second_carcass(carcass) => after.carcasses.put("c2", carcass)
    :breakdown(some(entry)) => after.breakdowns.put("b", entry)
    :breakdown(none) => after.breakdowns.remove("b")
    :second_breakdown(entry) => after.breakdowns.put("b2", entry)
  }

  after
}

pub const noon = Moment.from_seconds(1_800_014_400)

// Returns the rule that stops `who` from making this change at `noon`, or none if it's allowed.
pub fn rule_against(before: State, who: Str, role: Role, change: Change) -> Text? {
  var tx = saved_state.fake_tx(who, noon, role.rank)
  saved_state.run_rules(before, changed(before, change), edit tx)
  tx.broken_rule.map(rule => "{rule.text()}")
}

pub fn by(who: Str) -> Stamp { Stamp { by: who, at: noon } }
pub fn backdated(who: Str) -> Stamp { Stamp { by: who, at: noon - 1h } }
pub fn mark(who: Str) -> Voiding { Voiding { stamp: by(who), reason: "a mistake" } }

pub const chuck = Price { kind: :cut, per_kg: 10 }

pub fn beef() -> Carcass {
  Carcass { label: "Beef", kg: 100, cost: 500, max_waste_percent: 30, entered: by("mia") }
}

// A book with the price of chuck, and this carcass.
pub fn stocked(carcass: Carcass = beef()) -> State {
  changed(changed(State {}, :price(chuck)), :carcass(carcass))
}

// A book with `beef`, and this breakdown.
pub fn holding(entry: Breakdown) -> State { changed(stocked(), :breakdown(entry)) }

// Bo's breakdown of `beef`, whose waste is over the limit.
pub fn wasteful(kg: Weight = 100, cost: Cost = 500, price_per_kg: PricePerKg = 10) -> Breakdown {
  pieces = [Piece { product: "chuck", kind: :cut, kg: 60, price_per_kg }]
  figures = costing.divide(kg, cost, pieces, kg - 60) catch _ { panic("the weights add up") }
  Breakdown { carcass_id: "c", costing: figures, max_waste_percent: 30, submitted: by("bo") }
}

pub fn approved_by(who: Str) -> Breakdown { Breakdown { ..wasteful(), approved: by(who) } }
pub fn voided_by(who: Str) -> Breakdown { Breakdown { ..wasteful(), voided: mark(who) } }
