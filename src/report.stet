// What the shop bought, and what it yielded.
import json { Json }
import ./breakdown_view
import ./carcass_filter { Filter }
import ./groups { Grouping, GroupRow, Groups }
import ./product_totals { ProductRow, ProductTotals }
import ./state { State }
import ./totals { Totals, TotalsView }

pub data Report { total: TotalsView, products: List<ProductRow>, groups: List<GroupRow> }
pub Report is Json

// This keeps sums and no rows, so its memory doesn't grow with the number of carcasses or pieces.
pub fn of(state: State, filter: Filter, by: Grouping?) -> Report {
  var total = Totals(), products = ProductTotals(), grouped = Groups()
  for row in state.carcasses.all() {
    carcass = row.value()
    if carcass.voided is not none or not filter.matches(carcass) { continue }
    standing = state.breakdown_of(row.key()).map(((id, entry)) => breakdown_view.of(id, entry))
    total.add(carcass, standing)
    if standing is some(shown) and shown.status is :closed { products.add(shown.pieces) }
    if by is some(grouping) {
      grouped.add(grouping.key_of(carcass, standing), carcass, standing)
    }
  }

  Report { total: total.view(), products: products.rows(total.closed.kg), groups: grouped.rows() }
}
