// The owner's worked example of a month's buying, whose figures were added up by hand.
import server/scenarios { Reply, kill, start }
import ./reply_helpers { figures, pages, rows }
import ./scene_helpers {
  Shop, cut_up, ribeye_and_trim, set_limit, set_price, sign_off, strike_out, with_shop,
}

with scenarios

const in_march = "first=2026-03-01&last=2026-03-31"

const purchases: List<Text> = [
  `"label":"A","supplier":"hill","species":"beef","bought_on":"2026-03-01","kg":100,"cost":500`,
  `"label":"B","supplier":"dale","species":"beef","bought_on":"2026-03-31","kg":152.4,"cost":1181.1`,
  `"label":"C","supplier":"hill","species":"lamb","bought_on":"2026-03-15","kg":20,"cost":160`,
  `"label":"D","bought_on":"2026-03-20","kg":80,"cost":300`,
  `"label":"E","supplier":"dale","species":"beef","bought_on":"2026-03-10","kg":100,"cost":999`,
  `"label":"F","supplier":"dale","species":"beef","bought_on":"2026-04-01","kg":100,"cost":500`,
]

const weights_of_b = """
  \{"pieces":[\{"product":"ribeye","kg":40.005},\{"product":"ribeye","kg":40.005},
  \{"product":"beef-trim","kg":32.39}],"waste_kg":40}
  """

// The replies to the breakdowns of A, B and C.
data Cut { a: Reply, b: Reply, c: Reply }

// A and B are closed, C's write-off is open, D and F are uncut, and E is void.
fn with_march(scene: fn(Shop, Cut)) {
  with_shop(shop => {
    ids = purchases.map(fields => shop.buy("{fields},\"max_waste_percent\":40"))
    expect strike_out(shop.mia, "/carcasses/{ids[4]}").status() == 200
    a = cut_up(shop.bo, ids[0], ribeye_and_trim)
    expect set_price(shop.mia, "ribeye", "cut", "32.50").status() == 200
    b = cut_up(shop.bea, ids[1], weights_of_b)
    scene(shop, Cut { a, b, c: cut_up(shop.bo, ids[2], `{"pieces":[],"waste_kg":20}`) })
  })
}

test "each breakdown shows its sale value and margin" {
  with_march((_, cut) => {
    expect figures(cut.a, "", "status sale_value margin") == "closed 1600.00 1100.00"
    expect figures(cut.b, "", "status sale_value margin") == "closed 2762.27 1581.17"
    expect rows(cut.b, "pieces", "sale_value") == ["1300.16", "1300.16", "161.95"]
    expect figures(cut.c, "", "status sale_value margin") == "open 0.00 -160.00"
  })
}

test "a butcher lists the carcasses behind a figure" {
  with_march((shop, _) => {
    listed = shop.bo.get("/carcasses?{in_march}")
    expect rows(listed, "carcasses", "label status supplier species") == [
      "E void dale beef", "D uncut null null", "C open hill lamb", "B closed dale beef",
      "A closed hill beef",
    ]

    expect pages(shop.bo, "/carcasses", "status=uncut", "label") == ["F D"]
    expect pages(shop.bo, "/carcasses", "status=void", "label") == ["E"]
    expect pages(shop.bo, "/carcasses", "supplier=dale&status=closed", "label") == ["B"]
    expect pages(shop.bo, "/carcasses", "first=2026-03-02&last=2026-03-30", "label") == ["E D C"]
    expect pages(shop.bo, "/carcasses", "first=2026-03-31&last=2026-03-31", "label") == ["B"]
    expect pages(shop.bo, "/carcasses", "first=2026-03-31", "label") == ["F B"]
    expect pages(shop.bo, "/carcasses", "last=2026-03-01", "label") == ["A"]
  })
}

test "a filtered list of carcasses has each one on one page" {
  with_march((shop, _) => {
    expect pages(shop.bo, "/carcasses", "species=beef&limit=1", "label") == ["F", "E", "B", "A"]
  })
}

// Bought, uncut, open and closed.
fn parts(report: Reply, at: Str = "total") -> List<Text> {
  ["bought", "uncut", "open", "closed"].map(part => {
    figures(report, "{at}.{part}.", "carcasses kg cost")
  })
}

fn closed(report: Reply, names: Str) -> Text { figures(report, "total.closed.", names) }

fn products(report: Reply) -> List<Text> {
  rows(report, "products", "product kg cost sale_value cost_per_kg yield_percent")
}

const sums = "cuts_kg trim_kg waste_kg written_off sale_value margin"
const ratios = "yield_percent margin_percent cost_per_salable_kg"

test "a month's report counts only closed breakdowns as results" {
  with_march((shop, _) => {
    report = shop.mia.get("/report?{in_march}")
    expect parts(report)
      == ["4 352.400 2141.10", "1 80.000 300.00", "1 20.000 160.00", "2 252.400 1681.10"]
    expect closed(report, sums) == "130.010 52.390 70.000 0.00 4362.27 2681.17"
    expect closed(report, ratios) == "72.27 61.46 9.22" and report.json_at("groups") == "[]"
    expect products(report)
      == ["beef-trim 52.390 100.50 261.95 1.92 20.76", "ribeye 130.010 1580.60 4100.32 12.16 51.51"]
  })
}

test "a write-off counts once it's approved" {
  with_march((shop, cut) => {
    expect sign_off(shop.mia, cut.c.text_at("id")).status() == 200
    report = shop.mia.get("/report?{in_march}")
    expect parts(report)
      == ["4 352.400 2141.10", "1 80.000 300.00", "0 0.000 0.00", "3 272.400 1841.10"]
    expect closed(report, sums) == "130.010 52.390 90.000 160.00 4362.27 2521.17"
    expect closed(report, ratios) == "66.96 57.79 10.09"
    expect products(report)[1] == "ribeye 130.010 1580.60 4100.32 12.16 47.73"

    lamb = shop.mia.get("/report?species=lamb")
    expect closed(lamb, "margin {ratios}") == "-160.00 0.00 null null" and products(lamb).is_empty()
  })
}

test "a report is grouped by supplier, butcher, month or species, with null last" {
  with_march((shop, cut) => {
    expect sign_off(shop.mia, cut.c.text_at("id")).status() == 200
    plain = shop.mia.get("/report?{in_march}")
    report = shop.mia.get("/report?{in_march}&by=supplier")
    expect report.json_at("total") == plain.json_at("total") and products(report) == products(plain)

    results = "closed.margin closed.yield_percent closed.margin_percent closed.cost_per_salable_kg"
    expect rows(report, "groups", "key {results}") == [
      "dale 1581.17 73.75 57.24 10.51",
      "hill 940.00 58.33 58.75 9.43",
      "null 0.00 null null null",
    ]

    nothing = "0 0.000 0.00"
    dale: List<Text> = ["1 152.400 1181.10", nothing, nothing, "1 152.400 1181.10"]
    hill: List<Text> = ["2 120.000 660.00", nothing, nothing, "2 120.000 660.00"]
    unknown: List<Text> = ["1 80.000 300.00", "1 80.000 300.00", nothing, nothing]
    expect List.filled_by(3, i => parts(report, "groups.{i}")) == [dale, hill, unknown]
    expect report.json_at("groups.2.key") == "null"

    // Bo was hired before Bea, so has the earlier id.
    by_butcher = shop.mia.get("/report?{in_march}&by=butcher")
    expect rows(by_butcher, "groups", "key") == [shop.id_of("bo"), shop.id_of("bea"), "null"]
    whole = "bought uncut open closed"
    expect rows(by_butcher, "groups", whole) == [1, 0, 2].map(i => rows(report, "groups", whole)[i])

    by_month = shop.mia.get("/report?by=month")
    expect rows(by_month, "groups", "key") == ["2026-03", "2026-04"]
    expect figures(by_month, "groups.0.", whole) == figures(plain, "total.", whole)
    expect parts(by_month, "groups.1") == ["1 100.000 500.00", "1 100.000 500.00", nothing, nothing]

    expect rows(shop.mia.get("/report?by=species"), "groups", "key bought.carcasses")
      == ["beef 3", "lamb 1", "null 1"]
  })
}

test "a carcass is under the butcher whose breakdown is open, and not one whose is void" {
  with_march((shop, cut) => {
    expect strike_out(shop.mia, "/breakdowns/{cut.b.text_at("id")}").status() == 200
    report = shop.mia.get("/report?{in_march}&by=butcher")
    expect rows(report, "groups", "key uncut.carcasses open.carcasses closed.carcasses")
      == ["{shop.id_of("bo")} 0 1 1", "null 2 0 0"]
  })
}

test "voiding and submitting again alter a report, and a price, a limit or a restart doesn't" {
  with_march((shop, cut) => {
    expect sign_off(shop.mia, cut.c.text_at("id")).status() == 200
    path = "/report?{in_march}"
    before = shop.mia.get(path)
    expect set_price(shop.mia, "ribeye", "cut", "40").status() == 200
    expect set_price(shop.mia, "beef-trim", "cut", "5").status() == 200
    expect set_limit(shop.olga, "35").status() == 200
    expect shop.mia.get(path).body == before.body
    kill()
    start([])
    expect shop.mia.get(path).body == before.body

    expect strike_out(shop.mia, "/breakdowns/{cut.a.text_at("id")}").status() == 200
    voided = shop.mia.get(path)
    expect parts(voided)
      == ["4 352.400 2141.10", "2 180.000 800.00", "0 0.000 0.00", "2 172.400 1341.10"]
    expect closed(voided, "yield_percent") == "65.20"

    expect cut_up(shop.bea, cut.a.text_at("carcass_id"), ribeye_and_trim).status() == 201
    resubmitted = shop.mia.get(path)
    expect parts(resubmitted) == parts(before)
    expect closed(resubmitted, "cuts_kg trim_kg sale_value") == "150.010 32.390 4862.27"
    expect rows(resubmitted, "products", "product kg cost")
      == ["beef-trim 52.390 93.06", "ribeye 130.010 1588.04"]

    expect shop.mia.delete("/prices/ribeye").status() == 204
    expect shop.mia.get(path).body == resubmitted.body
  })
}

test "a report on nothing has sums of 0 and no ratios" {
  with_march((shop, _) => {
    report = shop.mia.get("/report?supplier=nobody&by=species")
    expect parts(report) == List.filled(4, "0 0.000 0.00")
    expect closed(report, sums) == "0.000 0.000 0.000 0.00 0.00 0.00"
    expect closed(report, ratios) == "null null null"
    expect report.json_at("products") == "[]" and report.json_at("groups") == "[]"
  })
}
