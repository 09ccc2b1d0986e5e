// The route for reports.
import error
import url
import server/http { Request, Response, Staff }
import server/verbs { Verbs }
import ./carcass_filter { Filter }
import ./groups { Grouping }
import ./report
import ./state { database }

pub fn add_routes(edit router: http.Router<Text>) { router.read("GET /report", show) }

// The library ignores a name that it doesn't know, so a misspelled filter would report on the whole
// book.
fn check_query_names(request: Request) {
  (_, query) = request.target().cut('?')
  for param in url.parse_query(query else "") {
    if param.name is not "first" | "last" | "supplier" | "species" | "by" {
      fail error.with_field(error.bad_request("isn't something that a report takes"), param.name)
    }
  }
}

data WantedGroups { by: Grouping? }
WantedGroups is http.Query { null_is_none = false }

fn show(_: Staff<Text>, request: Request, filter: Filter, wanted: WantedGroups) -> Response {
  check_query_names(request)
  filter.check_dates()
  database.read(request, state => http.json_of(200, report.of(state, filter, wanted.by)))
}
