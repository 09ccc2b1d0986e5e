// What the shop bought, and what it yielded.
import json { Json }
import ./breakdown_view
import ./carcass_filter { Filter }
import ./state { State }
import ./totals { Totals, TotalsView }

pub data Report { total: TotalsView }
pub Report is Json

// This keeps sums and no rows, so a large book takes no more memory than a small one.
pub fn of(state: State, filter: Filter) -> Report {
  var total = Totals()
  for row in state.carcasses.all() {
    carcass = row.value()
    if carcass.voided is not none or not filter.matches(carcass) { continue }
    standing = state.breakdown_of(row.key()).map(((id, entry)) => breakdown_view.of(id, entry))
    total.add(carcass, standing)
  }

  Report { total: total.view() }
}
