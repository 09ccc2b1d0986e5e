// Runs generated requests on the server and on a plain model of NOTES.md's rules. The proofs say
// what can't be saved, and this checks that everything else is, and reads back in every list.
import json
import server/scenarios { Reply, TestClient, kill, start }
import ./amounts { Kg }
import ./reply_helpers { expect_refused, rows }
import ./scene_helpers {
  all_waste, amend, at_limit, cut_up, over_limit, set_limit, set_price, sign_off, strike_out,
  try_buy, with_shop,
}

with scenarios

type Person = olga | mia | bo

// How far back from the newest entry to look. It's small, so that steps often meet on one entry.
type Back = Int where 0 <= it <= 1

type WholePrice = Int where 1 <= it <= 99

// Below, at and above the 30% that each carcass is entered with.
table Limit | percent: Int {
  lower     | 29
  same      | 30
  higher    | 31
}

table Waste   | body: Str {
  accepted    | at_limit
  a_gram_more | over_limit
  everything  | all_waste
}

// "" is a field that's left out. A scene's carcasses are entered on 2027-03-01.
table Purchase | supplier: Str | species: Str | bought_on: Str {
  plain        | ""            | ""           | ""
  hill_beef    | "hill"        | "beef"       | "2026-12-31"
  hill_lamb    | "hill"        | "lamb"       | "2027-01-01"
  dale_beef    | "dale"        | "beef"       | "2027-03-02"
}

fn Purchase.fields(self) -> Text {
  if self is :plain { return "" }
  "\"supplier\":\"{@supplier}\",\"species\":\"{@species}\",\"bought_on\":\"{@bought_on}\""
}

fn Purchase.date(self) -> Str {
  if @bought_on == "" { "2027-03-01" } else { @bought_on }
}

// Each carcass is entered `as_typed`, and each way to cut one adds up to that weight.
table Invoice | kg: Int | cost: Int {
  as_typed    | 100     | 500
  dearer      | 100     | 600
  lighter     | 90      | 500
}

type Action =
  | limit_waste(Limit)
  | price_ribeye(WholePrice)
  | buy(Purchase)
  | correct(Back, Purchase, Invoice)
  | cut(Back, Waste)
  | approve(Back)
  | void(Back)
  | void_carcass(Back)
  | switch_role(Person)

type Step = act(Person, Action) | crash
type Steps = List<Step> where it.size <= 16

data Bought {
  id: Text,
  purchase: Purchase,
  invoice: Invoice = :as_typed,
  is_void: Bool = false,
  corrections: List<(Person, Text)> = [],  // who made each, and its `was`
}

// Returns the fields that a correction sends, as JSON members, in the order that `was` has them.
fn Bought.fields(self) -> List<Text> {
  [
    "\"supplier\":{quoted_or_null(@purchase.supplier)}",
    "\"species\":{quoted_or_null(@purchase.species)}",
    "\"bought_on\":\"{@purchase.date()}\"",
    "\"kg\":{@invoice.kg}.000",
    "\"cost\":{@invoice.cost}.00",
  ]
}

fn quoted_or_null(code: Str) -> Text {
  if code == "" { "null" } else { json.quote(code) }
}

data Entry {
  id: Text,
  carcass_id: Text,
  author: Person,
  waste: Waste,
  shop_percent: Int,
  ribeye_per_kg: Int,
  cost: Int,
  shown: Reply,  // the reply to its submission
  approver: Person? = none,
  voider: Person? = none,
}

// The waste that its carcass accepts is 30%.
fn Entry.is_big_loss(self) -> Bool { @waste is not :accepted or @shop_percent < 30 }

fn Entry.status(self) -> Str {
  if @voider is not none { return "void" }
  if @is_big_loss() and @approver is none { "open" } else { "closed" }
}

// Carcasses and entries are newest first. `ids` and `is_manager` are by Person.
data Book {
  ids: List<Text>,
  is_manager: List<Bool> = [true, true, false],
  shop_percent: Int = 100,
  ribeye_per_kg: Int = 30,
  carcasses: List<Bought> = [],
  entries: List<Entry> = [],
}

fn Book.standing(self, carcass_id: Str) -> Text? {
  @entries.first_where(it => it.carcass_id == carcass_id and it.voider is none).map(it => it.id)
}

// Whether this person has to ask the owner to void the carcass, or to change its weight or cost.
fn Book.must_ask(self, who: Person, carcass_id: Str) -> Bool {
  who is not :olga and @entries.any(it => it.carcass_id == carcass_id and it.is_big_loss())
}

// Expects the status that the model predicts, and returns whether the request was carried out.
fn is_done(reply: Reply, is_allowed: Bool, is_possible: Bool = true) -> Bool {
  if is_allowed and is_possible {
    expect reply.status() is 200 | 201
  } else {
    expect reply.status() == if is_allowed { 409 } else { 403 }
  }

  is_allowed and is_possible
}

fn Book.act(edit self, who: Person, client: TestClient, action: Action) {
  is_manager = @is_manager[Int(who)]
  match action {
    :limit_waste(limit) => if is_done(set_limit(client, "{limit.percent}"), who is :olga) {
      @shop_percent = limit.percent
    }
    :price_ribeye(per_kg) => if is_done(
      set_price(client, "ribeye", "cut", "{per_kg}"),
      is_manager,
    ) {
      @ribeye_per_kg = per_kg
    }
    :buy(purchase) => {
      reply = try_buy(client, purchase.fields())
      if is_done(reply, is_manager) {
        @carcasses.insert(0, Bought { id: reply.text_at("id"), purchase })
      }
    }
    :correct(back, purchase, invoice) => {
      carcass = @carcasses[back]
      var fixed = Bought { ..carcass, purchase, invoice }
      reply = amend(client, carcass.id, fixed.fields().join(","))
      fits_breakdown = invoice == carcass.invoice or @standing(carcass.id) is none
      is_possible = not carcass.is_void and fits_breakdown
      if is_manager and is_possible and invoice != carcass.invoice and @must_ask(who, carcass.id) {
        expect_refused(reply, 403, "owner_only")
      } else if is_done(reply, is_manager, is_possible) {
        was = carcass.fields().filter(field => not fixed.fields().has(field))
        if not was.is_empty() { fixed.corrections.push((who, "\{{was.join(",")}}")) }
        @carcasses[back] = fixed
      }
    }
    :cut(back, waste) => {
      carcass = @carcasses[back]
      reply = cut_up(client, carcass.id, waste.body)
      is_uncut = not carcass.is_void and @standing(carcass.id) is none
      if is_uncut and carcass.invoice is :lighter {
        expect reply.status() == 422
      } else if is_done(reply, true, is_uncut) {
        @entries.insert(0, Entry {
          id: reply.text_at("id"),
          carcass_id: carcass.id,
          author: who,
          waste,
          shop_percent: @shop_percent,
          ribeye_per_kg: @ribeye_per_kg,
          cost: carcass.invoice.cost,
          shown: reply,
        })
      }
    }
    :approve(back) => {
      entry = @entries[back]
      reply = sign_off(client, entry.id)
      if is_done(reply, is_manager and who != entry.author, entry.status() == "open") {
        @entries[back].approver = who
      }
    }
    :void(back) => {
      entry = @entries[back]
      is_own_open = who == entry.author and entry.status() == "open"
      reply = strike_out(client, "/breakdowns/{entry.id}")
      if is_done(reply, is_manager and not is_own_open, entry.voider is none) {
        @entries[back].voider = who
      }
    }
    :void_carcass(back) => {
      carcass = @carcasses[back]
      reply = strike_out(client, "/carcasses/{carcass.id}")
      is_uncut = not carcass.is_void and @standing(carcass.id) is none
      if is_manager and is_uncut and @must_ask(who, carcass.id) {
        expect_refused(reply, 403, "owner_only")
      } else if is_done(reply, is_manager, is_uncut) {
        @carcasses[back].is_void = true
      }
    }
    :switch_role(person) => {
      role = if @is_manager[Int(person)] { "butcher" } else { "manager" }
      reply = client.patch("/staff/{@ids[Int(person)]}", "\{\"role\":\"{role}\"}")
      if is_done(reply, who is :olga and person is not :olga) {
        @is_manager[Int(person)] = role == "manager"
      }
    }
  }
}

// Returns the text at `path`, or none if `holder` is null.
fn optional_text(reply: Reply, holder: Str, field: Str = "") -> Text? {
  if reply.json_at(holder) == "null" { none } else { reply.text_at("{holder}{field}") }
}

fn Book.expect_listed(self, reply: Reply, entries: [Entry]) {
  expect reply.int_at("breakdowns.size") == entries.size
  for i, entry in entries {
    at = "breakdowns.{i}"
    expect reply.text_at("{at}.id") == entry.id and reply.text_at("{at}.status") == entry.status()
    expect reply.text_at("{at}.carcass_id") == entry.carcass_id
    if entry.waste is :everything {
      expect reply.int_at("{at}.pieces.size") == 0
      expect reply.json_at("{at}.written_off") == "{entry.cost}.00"
    } else {
      expect reply.json_at("{at}.pieces.0.price_per_kg") == "{entry.ribeye_per_kg}.00"
      expect reply.json_at("{at}.written_off") == "0.00"
    }

    expect reply.json_at("{at}.max_waste_kg") == "{min(entry.shop_percent, 30)}.000"
    expect reply.text_at("{at}.submitted.by") == @ids[Int(entry.author)]
    expect optional_text(reply, "{at}.approved", ".by") == entry.approver.map(it => @ids[Int(it)])
    expect optional_text(reply, "{at}.voided", ".by") == entry.voider.map(it => @ids[Int(it)])
  }
}

fn Book.expect_shown_to(self, reader: TestClient) {
  expect reader.get("/waste-limit").json_at("max_waste_percent") == "{@shop_percent}.00"
  @expect_listed(reader.get("/breakdowns"), @entries)
  for status in ["open", "closed", "void"] {
    wanted = @entries.filter(entry => entry.status() == status)
    @expect_listed(reader.get("/breakdowns?status={status}"), wanted)
  }

  listed = reader.get("/carcasses")
  expect listed.int_at("carcasses.size") == @carcasses.size
  for i, carcass in @carcasses {
    expect listed.text_at("carcasses.{i}.id") == carcass.id
    expect listed.text_at("carcasses.{i}.status") == @status_of(carcass)
    for field in carcass.fields() {
      name = field.cut(':').0.replace("\"", "")
      expect "\"{name}\":{listed.json_at("carcasses.{i}.{name}")}" == field
    }

    expect listed.int_at("carcasses.{i}.corrections.size") == carcass.corrections.size
    for n, (who, was) in carcass.corrections {
      expect listed.text_at("carcasses.{i}.corrections.{n}.by") == @ids[Int(who)]
      expect listed.json_at("carcasses.{i}.corrections.{n}.was") == was
    }

    expect (listed.json_at("carcasses.{i}.voided") != "null") == carcass.is_void
    expect optional_text(listed, "carcasses.{i}.breakdown_id") == @standing(carcass.id)
    history = @entries.filter(entry => entry.carcass_id == carcass.id)
    @expect_listed(reader.get("/carcasses/{carcass.id}/breakdowns"), history)
  }
}

table Query  | text: Str {
  everything | ""
  hill       | "supplier=hill"
  late_beef  | "species=beef&first=2027-01-01"
  winter     | "first=2026-12-31&last=2027-03-01"
}

fn Query.matches(self, purchase: Purchase) -> Bool {
  match self {
    :everything => true
    :hill => purchase is :hill_beef | :hill_lamb
    :late_beef => purchase is :dale_beef
    :winter => purchase is not :dale_beef
  }
}

fn Book.entry_of(self, carcass: Bought) -> Entry? {
  @entries.first_where(it => it.id == @standing(carcass.id))
}

fn Book.status_of(self, carcass: Bought) -> Text {
  if carcass.is_void { return "void" }
  entry = @entry_of(carcass) else return "uncut"
  entry.status()
}

// This is "" for a carcass that has no such value.
fn Book.key_of(self, carcass: Bought, by: Str) -> Text {
  match by {
    "supplier" => carcass.purchase.supplier
    "species" => carcass.purchase.species
    "month" => carcass.purchase.date()[..7]
    else => @entry_of(carcass).map(entry => @ids[Int(entry.author)]) else ""
  }
}

fn Book.closed_of(self, carcasses: [Bought]) -> List<Reply> {
  carcasses.filter(it => @status_of(it) == "closed").filter_map(it => @entry_of(it)?.shown)
}

// Returns a weight or an amount of money in thousandths.
fn amount(reply: Reply, path: Str) -> Int {
  (Kg.read(reply.json_at(path)) else panic("it's a number")).units
}

// A ratio is the nearest hundredth, and of two that are as near, the one that's further from zero.
fn expect_ratio(reply: Reply, path: Str, dividend: Int, divisor: Int) {
  expect (reply.json_at(path) == "null") == (divisor == 0)
  if divisor == 0 { return }
  hundredths = (200 * dividend.abs() + divisor) / (2 * divisor)
  expect amount(reply, path) == 10 * hundredths * dividend.sign()
}

fn Book.expect_parts(self, report: Reply, at: Str, covered: [Bought]) {
  for part in ["bought", "uncut", "open", "closed"] {
    invoices =
      covered.filter(it => part == "bought" or part == @status_of(it)).map(it => it.invoice)
    expect ["carcasses", "kg", "cost"].map(name => amount(report, "{at}.{part}.{name}"))
      == [invoices.size, invoices.sum(it => it.kg), invoices.sum(it => it.cost)].map(n => n * 1_000)
  }

  closed = @closed_of(covered)
  for name in ["cuts_kg", "trim_kg", "waste_kg", "written_off", "sale_value", "margin"] {
    expect amount(report, "{at}.closed.{name}") == closed.sum(shown => amount(shown, name))
  }

  (kg, cost) = (closed.size * 100_000, closed.sum(shown => amount(shown, "cost")))
  salable = closed.sum(shown => amount(shown, "cuts_kg") + amount(shown, "trim_kg"))
  sale_value = closed.sum(shown => amount(shown, "sale_value"))
  expect_ratio(report, "{at}.closed.yield_percent", 100 * salable, kg)
  expect_ratio(report, "{at}.closed.margin_percent", 100 * (sale_value - cost), sale_value)
  expect_ratio(report, "{at}.closed.cost_per_salable_kg", cost, salable)
}

// Every breakdown that has pieces has ribeye, chuck and beef-trim, which is the reverse of their
// codes' order.
fn expect_products(report: Reply, closed: [Reply]) {
  cut = closed.filter(shown => shown.int_at("pieces.size") > 0)
  expect report.int_at("products.size") == if cut.is_empty() { 0 } else { 3 }
  for i in 0..report.int_at("products.size") {
    (row, piece) = ("products.{i}", "pieces.{2 - i}")
    expect report.text_at("{row}.product") == cut[0].text_at("{piece}.product")
    for name in ["kg", "cost", "sale_value"] {
      expect amount(report, "{row}.{name}") == cut.sum(shown => amount(shown, "{piece}.{name}"))
    }

    kg = amount(report, "{row}.kg")
    expect_ratio(report, "{row}.cost_per_kg", amount(report, "{row}.cost"), kg)
    expect_ratio(report, "{row}.yield_percent", 100 * kg, closed.size * 100_000)
  }
}

fn Book.expect_reported_to(self, manager: TestClient, query: Query) {
  matching = @carcasses.filter(it => query.matches(it.purchase))
  for status in ["uncut", "open", "closed", "void"] {
    listed = manager.get("/carcasses?{query.text}&status={status}")
    expect rows(listed, "carcasses", "id")
      == matching.filter(it => @status_of(it) == status).map(it => it.id)
  }

  for field in ["supplier", "species"] {
    listed = manager.get("/carcasses?{query.text}&without={field}")
    expect rows(listed, "carcasses", "id")
      == matching.filter(it => @key_of(it, field) == "").map(it => it.id)
  }

  covered = matching.filter(it => not it.is_void)
  for by in ["supplier", "species", "month", "butcher"] {
    report = manager.get("/report?{query.text}&by={by}")
    @expect_parts(report, "total", covered)
    expect_products(report, @closed_of(covered))

    var keys = Set.of(covered.map(it => @key_of(it, by))).keys().sorted()
    if keys.has("") { keys.push(keys.remove(0)) }
    expect report.int_at("groups.size") == keys.size
    for i, key in keys {
      expect (optional_text(report, "groups.{i}.key") else "") == key
      @expect_parts(report, "groups.{i}", covered.filter(it => @key_of(it, by) == key))
    }
  }
}

// A closed breakdown for reports to show, and then two open ones and an uncut carcass, so that
// every action has something to act on.
const opening: List<Step> = [
  :act(:mia, :buy(:dale_beef)),
  :act(:bo, :cut(0, :accepted)),
  :act(:mia, :buy(:hill_beef)),
  :act(:bo, :cut(0, :a_gram_more)),
  :act(:mia, :buy(:plain)),
  :act(:mia, :cut(0, :a_gram_more)),
  :act(:mia, :buy(:hill_lamb)),
]

fn expect_as_modeled(steps: [Step], query: Query) {
  with_shop(shop => {
    clients = [shop.olga, shop.mia, shop.bo]
    var book = Book { ids: Person.all.map(person => shop.id_of(person.name)) }
    for step in steps {
      match step {
        :act(who, action) => book.act(who, clients[Int(who)], action)
        :crash => {
          kill()
          start([])
        }
      }
    }

    book.expect_shown_to(shop.bea)
    book.expect_reported_to(shop.olga, query)
  })
}

test "the server agrees with a plain model of the book" (steps: Steps, query: Query) {
  set_time_limit(5m)
  expect_as_modeled(opening + steps, query)
}

// Drawn steps seldom get this far by themselves.
test "it agrees once the newest carcass's breakdown is void" (first: Waste, steps: Steps) {
  set_time_limit(5m)
  cut_and_voided: List<Step> = [:act(:bo, :cut(0, first)), :act(:mia, :void(0))]
  expect_as_modeled(opening + cut_and_voided + steps, :everything)
}
