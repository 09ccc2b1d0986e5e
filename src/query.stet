// The library ignores a name in a query that it doesn't know, so a misspelled filter would give the
// whole book. A claim in main.stet makes every list and report check its names here.
import error
import url
import server/http { Request }

fn params(request: Request) -> List<url.Param> {
  (_, query) = request.target().cut('?')
  url.parse_query(query else "")
}

// `taker` is what the client asked for, as in "a report".
pub fn check_names(request: Request, taker: Literal, names: [Str]) {
  claim succeeds == every param in params(request) { names.has(param.name) }

  for param in params(request) {
    if not names.has(param.name) {
      fail error.with_field(error.bad_request("isn't something that {taker} takes"), param.name)
    }
  }
}
