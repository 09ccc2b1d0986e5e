// The route for reports.
import server/http { Request, Response, Staff }
import server/verbs { Verbs }
import ./purchase_filter { PurchaseFilter }
import ./groups { Grouping }
import ./query { names_in }
import ./report
import ./state { database }

pub fn add_routes(edit router: http.Router<Text>) { router.read("GET /report", show) }

data WantedGroups { by: Grouping? }
WantedGroups is http.Query { null_is_none = false }

fn show(
  _: Staff<Text>,
  request: Request,
  purchases: PurchaseFilter,
  wanted: WantedGroups,
) -> Response {
  query.check_names(request, "a report", [names_in(purchases), names_in(wanted)])
  purchases.check_dates()
  database.read(request, state => http.json_of(200, report.of(state, purchases, wanted.by)))
}
