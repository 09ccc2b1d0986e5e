// Helpers that read the server's replies.
import json
import server/scenarios { Reply, TestClient }

pub fn expect_refused(reply: Reply, status: Int, code: Str) {
  expect reply.status() == status and reply.text_at("error") == code
}

pub fn expect_bad_field(reply: Reply, field: Str) {
  expect reply.status() == 400 and reply.text_at("field") == field
}

// Returns the values of the fields in `names`, with spaces between them as there. A text loses its
// quotes, unless it would then pass for other JSON, such as a number or null.
pub fn figures(reply: Reply, prefix: Str, names: Str) -> Text {
  values = names.words().map(name => {
    text = reply.text_at("{prefix}{name}")
    if json.try_decode<json.RawJson>(text) is none { text } else { reply.json_at("{prefix}{name}") }
  })

  values.join(" ")
}

// The same, for each row of a list.
pub fn rows(reply: Reply, list: Str, names: Str) -> List<Text> {
  List.filled_by(reply.int_at("{list}.size"), i => figures(reply, "{list}.{i}.", names))
}

// Follows a list to its end, and returns each page's `rows`, with spaces between them.
pub fn pages(reader: TestClient, path: Str, query: Str, names: Str) -> List<Text> {
  list = path.cut_last('/').1 else panic("a path ends in its list's name")
  var found = List<Text>(), cursor: Text? = ""
  while cursor is some(from) {
    page = reader.get("{path}?{query}&from={from}")
    found.push(rows(page, list, names).join(" "))
    cursor = json.decode<Text?>(page.json_at("next"))
  }

  found
}
