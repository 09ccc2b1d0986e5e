// What the queries of every list and report share. A route takes its query as records, and allows
// just the names of their fields. Merging or splitting those records changes which of two bad
// values is reported.
import error
import format
import url
import server/http { Request }

pub type PageSize = Int where 1 <= it <= 200

// `from` is the `next` of the page before.
pub data WantedPage { from: Text = "", limit: PageSize = 50 }
pub WantedPage is http.Query

const field_names<Q: http.Query>: List<Str> = format.names_of<Q, http.InQuery>()

pub fn names_in<Q: http.Query>(_input: Q) -> [Str] { field_names<Q> }

fn params(request: Request) -> List<url.Param> {
  (_, query) = request.target().cut('?')
  url.parse_query(query else "")
}

// The library ignores a name that it doesn't know, so a misspelled filter would give the whole
// book. A claim in main.stet makes every list and report call this. `taker` is what the client
// asked for, as in "a report", and `inputs` has the `names_in` each record that its route takes.
pub fn check_names(request: Request, taker: Literal, inputs: [[Str]]) {
  claim succeeds == every param in params(request) {
    any names in inputs { names.has(param.name) }
  }

  for param in params(request) {
    if not inputs.any(names => names.has(param.name)) {
      fail error.with_field(error.bad_request("isn't something that {taker} takes"), param.name)
    }
  }
}
