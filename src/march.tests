// The owner's worked example of a month's buying, whose figures were added up by hand.
import json
import server/scenarios { Reply, TestClient }
import ./shop { Shop, cut_up, set_price, strike_out, with_shop }

with scenarios

const in_march = "first=2026-03-01&last=2026-03-31"

const purchases: List<Text> = [
  `"label":"A","supplier":"hill","species":"beef","bought_on":"2026-03-01","kg":100,"cost":500`,
  `"label":"B","supplier":"dale","species":"beef","bought_on":"2026-03-31","kg":152.4,"cost":1181.1`,
  `"label":"C","supplier":"hill","species":"lamb","bought_on":"2026-03-15","kg":20,"cost":160`,
  `"label":"D","bought_on":"2026-03-20","kg":80,"cost":300`,
  `"label":"E","supplier":"dale","species":"beef","bought_on":"2026-03-10","kg":100,"cost":999`,
  `"label":"F","supplier":"dale","species":"beef","bought_on":"2026-04-01","kg":100,"cost":500`,
]

const weights_of_a =
  `{"pieces":[{"product":"ribeye","kg":50},{"product":"beef-trim","kg":20}],"waste_kg":30}`

const weights_of_b = """
  \{"pieces":[\{"product":"ribeye","kg":40.005},\{"product":"ribeye","kg":40.005},
  \{"product":"beef-trim","kg":32.39}],"waste_kg":40}
  """

// The replies to the breakdowns of A, B and C.
data Cut { a: Reply, b: Reply, c: Reply }

// A and B are closed, C's write-off is open, D and F are uncut, and E is void.
fn with_march(scene: fn(Shop, Cut)) {
  with_shop(shop => {
    ids = purchases.map(fields => {
      shop.mia.post("/carcasses", "\{{fields},\"max_waste_percent\":40}").text_at("id")
    })

    expect strike_out(shop.mia, "/carcasses/{ids[4]}").status() == 200
    a = cut_up(shop.bo, ids[0], weights_of_a)
    expect set_price(shop.mia, "ribeye", "cut", "32.50").status() == 200
    b = cut_up(shop.bea, ids[1], weights_of_b)
    scene(shop, Cut { a, b, c: cut_up(shop.bo, ids[2], `{"pieces":[],"waste_kg":20}`) })
  })
}

// Returns the values of the fields in `names`, with spaces between them as there.
fn figures(reply: Reply, prefix: Str, names: Str) -> Text {
  names.words().map(name => reply.json_at("{prefix}{name}").replace("\"", "")).join(" ")
}

// The same, for each row of a list.
fn rows(reply: Reply, list: Str, names: Str) -> List<Text> {
  List.filled_by(reply.int_at("{list}.size"), i => figures(reply, "{list}.{i}.", names))
}

test "each breakdown shows its sale value and margin" {
  with_march((_, cut) => {
    expect figures(cut.a, "", "status sale_value margin") == "closed 1600.00 1100.00"
    expect figures(cut.b, "", "status sale_value margin") == "closed 2762.27 1581.17"
    expect rows(cut.b, "pieces", "sale_value") == ["1300.16", "1300.16", "161.95"]
    expect figures(cut.c, "", "status sale_value margin") == "open 0.00 -160.00"
  })
}

fn labels(reader: TestClient, query: Str) -> Text {
  rows(reader.get("/carcasses?{query}"), "carcasses", "label").join("")
}

test "a butcher lists the carcasses behind a figure" {
  with_march((shop, _) => {
    listed = shop.bo.get("/carcasses?{in_march}")
    expect rows(listed, "carcasses", "label status supplier species") == [
      "E void dale beef", "D uncut null null", "C open hill lamb", "B closed dale beef",
      "A closed hill beef",
    ]

    expect labels(shop.bo, "status=uncut") == "FD" and labels(shop.bo, "status=void") == "E"
    expect labels(shop.bo, "supplier=dale&status=closed") == "B"
    expect labels(shop.bo, "first=2026-03-02&last=2026-03-30") == "EDC"
    expect labels(shop.bo, "first=2026-03-31&last=2026-03-31") == "B"
    expect labels(shop.bo, "first=2026-03-31") == "FB" and labels(shop.bo, "last=2026-03-01") == "A"
  })
}

test "a filtered list of carcasses has each one on one page" {
  with_march((shop, _) => {
    var pages = List<Text>(), cursor: Text? = ""
    while cursor is some(from) {
      page = shop.bo.get("/carcasses?species=beef&limit=1&from={from}")
      pages.push(rows(page, "carcasses", "label").join(""))
      cursor = json.decode<Text?>(page.json_at("next"))
    }

    expect pages == ["F", "E", "B", "A"]
  })
}
