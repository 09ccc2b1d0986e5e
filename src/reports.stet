// The route for reports.
import server/http { Request, Response, Staff }
import server/verbs { Verbs }
import ./carcass_filter { Filter }
import ./groups { Grouping }
import ./query
import ./report
import ./state { database }

pub fn add_routes(edit router: http.Router<Text>) { router.read("GET /report", show) }

data WantedGroups { by: Grouping? }
WantedGroups is http.Query { null_is_none = false }

fn show(_: Staff<Text>, request: Request, filter: Filter, wanted: WantedGroups) -> Response {
  query.check_names(request, "a report", ["first", "last", "supplier", "species", "by"])
  filter.check_dates()
  database.read(request, state => http.json_of(200, report.of(state, filter, wanted.by)))
}
