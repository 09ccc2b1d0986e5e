// What the shop bought, and what it yielded.
import json { Json }
import time
import ./breakdown_view { BreakdownView }
import ./carcass { Carcass }
import ./purchase_filter { PurchaseFilter }
import ./groups { Grouping, GroupRow, Groups }
import ./product_totals { Amount, ProductRow, ProductTotals }
import ./state { State }
import ./totals { Figure, Totals, TotalsView }

pub data Report { total: TotalsView, products: List<ProductRow>, groups: List<GroupRow> }
pub Report is Json

// Returns the carcass's breakdown that isn't void, as staff see it.
fn standing_of(state: State, carcass_id: Str) -> BreakdownView? {
  claim (result is none) == (state.breakdown_of(carcass_id) is none)
  claim if result is some(shown) {
    shown.carcass_id == carcass_id
      and shown.status is not :void
      and state.breakdowns.row(shown.id) is some(entry)
      and shown == breakdown_view.of(shown.id, entry)
  }

  state.breakdown_of(carcass_id).map(((id, entry)) => breakdown_view.of(id, entry))
}

// This holds one breakdown at a time, so its memory doesn't grow with the number of pieces.
pub fn of(state: State, filter: PurchaseFilter, by: Grouping?) -> Report {
  // Each carcass that's covered counts once, and no other counts at all.
  spec book = state.carcasses.entries()
  claim every figure: Figure {
    result.total.units_of(figure) == book.sum(row => in_total(state, filter, figure, row))
  }

  claim every group in result.groups {
    every figure: Figure {
      group.parts.value.units_of(figure)
        == book.sum(row => in_group(state, filter, by, group.key, figure, row))
    }
  }

  claim every it in result.products {
    every amount: Amount {
      it.units_of(amount) == book.sum(row => in_product(state, filter, it.product, amount, row))
    }
  }

  // The harm: an owner who checks the report by hand finds that its figures disagree.
  spec closed = result.total.closed
  claim result.total.adds_up() and every group in result.groups { group.parts.value.adds_up() }
  claim every it in result.products { it.has_right_ratios(closed.kg) }
  claim result.products.sum(it => it.cost.units) + closed.written_off.units == closed.cost.units
  claim every figure: Figure {
    result.groups.sum(group => group.parts.value.units_of(figure))
      == if by is none { 0 } else { result.total.units_of(figure) }
  }

  var total = Totals(), products = ProductTotals(), grouped = Groups()
  for at, id in state.carcasses.all().keys() {
    invariant products.cents() + total.written_off.units == total.closed.cost.units
    invariant every figure: Figure {
      total.units_of(figure) == book[..at].sum(row => in_total(state, filter, figure, row))
    }

    invariant every figure: Figure {
      grouped.total(figure) == if by is none { 0 } else { total.units_of(figure) }
    }

    invariant every key: Text? {
      every figure: Figure {
        grouped.units_of(key, figure)
          == book[..at].sum(row => in_group(state, filter, by, key, figure, row))
      }
    }

    invariant every product: Text {
      every amount: Amount {
        products.units_of(product, amount)
          == book[..at].sum(row => in_product(state, filter, product, amount, row))
      }
    }

    carcass = state.carcasses.get(id) else panic("it's one of the table's keys")
    prove book[at] == (id, carcass)
    if carcass.voided is not none or not filter.matches(carcass) { continue }
    standing = standing_of(state, id)
    if standing is some(shown) and (shown.carcass_kg, shown.cost) != (carcass.kg, carcass.cost) {
      panic("State.rules gives a breakdown its carcass's weight and cost")
    }

    total.add(carcass, standing)
    if standing is some(shown) and shown.status is :closed { products.add(shown.pieces) }
    if by is some(grouping) {
      grouped.add(grouping.key_of(carcass, standing), carcass, standing)
    }
  }

  Report { total: total.view(), products: products.rows(total.closed.kg), groups: grouped.rows() }
}

// The rest is for claims.

spec fn is_covered(filter: PurchaseFilter, carcass: Carcass) -> Bool {
  date = carcass.bought_on else time.date(carcass.entered.at)
  carcass.voided is none
    and (filter.first else date) <= date <= (filter.last else date)
    and (filter.supplier else carcass.supplier) == carcass.supplier
    and (filter.species else carcass.species) == carcass.species
}

// What a row of `State.carcasses` should add to a figure of the total.
spec fn in_total(
  state: State,
  filter: PurchaseFilter,
  figure: Figure,
  row: (Text, Carcass),
) -> Int {
  (id, carcass) = row
  if not is_covered(filter, carcass) { return 0 }
  totals.share(figure, carcass, standing_of(state, id))
}

// The same, for the group that has this key.
spec fn in_group(
  state: State,
  filter: PurchaseFilter,
  by: Grouping?,
  key: Text?,
  figure: Figure,
  row: (Text, Carcass),
) -> Int {
  (id, carcass) = row
  grouping = by else return 0
  if grouping.key_of(carcass, standing_of(state, id)) != key { return 0 }
  in_total(state, filter, figure, row)
}

// The same, for a product.
spec fn in_product(
  state: State,
  filter: PurchaseFilter,
  product: Text,
  amount: Amount,
  row: (Text, Carcass),
) -> Int {
  (id, carcass) = row
  if not is_covered(filter, carcass) { return 0 }
  shown = standing_of(state, id) else return 0
  if shown.status is :closed { product_totals.share(shown.pieces, product, amount) } else { 0 }
}

// No change to a price or to the shop's waste limit alters a report.
pub proof fn ignores_prices_and_limit(a: State, b: State, filter: PurchaseFilter, by: Grouping?) {
  require identical(a.carcasses, b.carcasses), identical(a.breakdowns, b.breakdowns)
  claim identical(of(a, filter, by), of(b, filter, by))
}
