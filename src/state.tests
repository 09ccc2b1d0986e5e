// These tests break each rule in `State.rules` on purpose. The routes never do, so nothing else
// would notice if a rule were weakened or removed.
import time { Date }
import ./access { Role }
import ./amounts { Cost, PricePerKg, Weight }
import ./correction { Correction, Values }
import ./costing { Piece }
import ./stamp { Stamp, Voiding }

const noon = Moment.from_seconds(1_800_014_400)

// Returns the name of the rule that refuses this edit, or none if it's allowed.
fn broken_rule(before: State, who: Str, role: Role, make_edit: fn(edit State)) -> Text? {
  var after = copy before, tx = saved_state.fake_tx(who, noon, role.rank)
  make_edit(edit after)
  saved_state.run_rules(before, after, edit tx)
  tx.broken_rule.map(rule => "{rule.text()}")
}

fn set_price(edit state: State) { state.prices.put("chuck", Price { kind: :cut, per_kg: 10 }) }

test "only a manager changes prices" {
  expect broken_rule(State {}, "mia", :manager, set_price) is none
  expect broken_rule(State {}, "bo", :butcher, set_price) == "only a manager changes prices"
}

fn by(who: Str) -> Stamp { Stamp { by: who, at: noon } }
fn backdated(who: Str) -> Stamp { Stamp { by: who, at: noon - 1h } }

test "only an owner changes the shop's limit, in their own name" {
  before = State { shop_limit: ShopLimit { max_waste_percent: 40, set: by("olga") } }
  raised = ShopLimit { max_waste_percent: 90, set: by("otto") }
  expect broken_rule(before, "otto", :owner, state => state.shop_limit = raised) is none

  rule = "only an owner changes the shop's limit"
  expect broken_rule(before, "otto", :manager, state => state.shop_limit = raised) == rule
  for set in [none, some(by("olga")), some(backdated("otto"))] {
    unsigned = ShopLimit { ..raised, set }
    expect broken_rule(before, "otto", :owner, state => state.shop_limit = unsigned) == rule
  }
}

fn beef() -> Carcass {
  Carcass { label: "Beef", kg: 100, cost: 500, max_waste_percent: 30, entered: by("mia") }
}

// A price for chuck, and the carcass "c".
fn stocked() -> State {
  var state = State {}
  set_price(edit state)
  state.carcasses.insert("c", beef())
  state
}

test "a butcher can't edit or remove a price either" {
  expect broken_rule(stocked(), "bo", :butcher, state => {
    if each(true, false) {
      state.prices.remove("chuck")
    } else {
      state.prices.put("chuck", Price { kind: :trim, per_kg: 10 })
    }
  }) == "only a manager changes prices"
}

test "only a manager enters a carcass, in their own name" {
  expect broken_rule(State {}, "mia", :manager, state => state.carcasses.put("c", beef())) is none
  expect broken_rule(State {}, "mia", :butcher, state => state.carcasses.put("c", beef()))
    == "only a manager changes carcasses"
  expect broken_rule(State {}, "max", :manager, state => state.carcasses.put("c", beef()))
    == "a carcass changes only by a correction"
}

test "a carcass changes only by a correction" {
  expect broken_rule(stocked(), "mia", :manager, state => {
    match each(0..11) {
      0 => state.carcasses.remove("c")
      1 => state.carcasses.put("c", Carcass { ..beef(), cost: 400 })
      2 => state.carcasses.put("c", Carcass { ..beef(), kg: 90 })
      3 => state.carcasses.put("c", Carcass { ..beef(), label: "Lamb" })
      4 => state.carcasses.put("c", Carcass { ..beef(), entered: by("max") })
      5 => state.carcasses.put("new", Carcass { ..beef(), entered: backdated("mia") })
      6 => state.carcasses.put("new", Carcass { ..beef(), voided: mark("mia") })
      7 => state.carcasses.put("c", Carcass { ..beef(), supplier: "hill" })
      8 => state.carcasses.put("c", Carcass { ..beef(), species: "lamb" })
      9 => state.carcasses.put("c", Carcass { ..beef(), bought_on: Date.of(2026, 3, 1) })
      else => state.carcasses.put("c", Carcass { ..beef(), max_waste_percent: 90 })
    }
  }) == "a carcass changes only by a correction"
}

fn rule_against_buying(date: Date?) -> Text? {
  carcass = Carcass { ..beef(), bought_on: date }
  broken_rule(State {}, "mia", :manager, state => state.carcasses.put("c", carcass))
}

test "a purchase date is from 2000 through tomorrow" {
  today = time.date(noon)
  expect rule_against_buying(each(Date.of(2000, 1, 1), today.plus_days(1))) is none
  expect rule_against_buying(each(Date.of(1999, 12, 31), today.plus_days(2)))
    == "a purchase date is from 2000 through tomorrow"
}

// Bo's breakdown of "c", whose waste is over the limit.
fn wasteful(kg: Weight = 100, cost: Cost = 500, price_per_kg: PricePerKg = 10) -> Breakdown {
  pieces = [Piece { product: "chuck", kind: :cut, kg: 60, price_per_kg }]
  figures = costing.divide(kg, cost, pieces, kg - 60) catch _ { panic("the weights add up") }
  Breakdown { carcass_id: "c", costing: figures, max_waste_percent: 30, submitted: by("bo") }
}

// The same, with only the first of its two pieces sure to match the price list.
fn ending_with(piece: Piece) -> Breakdown {
  pieces = [Piece { product: "chuck", kind: :cut, kg: 30, price_per_kg: 10 }, piece]
  figures = costing.divide(100, 500, pieces, 40) catch _ { panic("the weights add up") }
  Breakdown { ..wasteful(), costing: figures }
}

// `stocked`, with this as the breakdown "b".
fn holding(entry: Breakdown) -> State {
  var state = stocked()
  state.breakdowns.insert("b", entry)
  state
}

test "a new breakdown matches its carcass, the shop's limit and the prices" {
  expect broken_rule(stocked(), "bo", :butcher, state => state.breakdowns.put("b", wasteful()))
    is none
  bad = [
    wasteful(kg: 99),
    wasteful(cost: 499.99),
    wasteful(price_per_kg: 11),
    Breakdown { ..wasteful(), carcass_id: "missing" },
    Breakdown { ..wasteful(), max_waste_percent: 40 },
    Breakdown { ..wasteful(), submitted: by("bea") },
    Breakdown { ..wasteful(), submitted: backdated("bo") },
    ending_with(Piece { product: "chuck", kind: :trim, kg: 30, price_per_kg: 10 }),
    ending_with(Piece { product: "unlisted", kind: :cut, kg: 30, price_per_kg: 10 }),
  ]

  for entry in bad {
    expect broken_rule(stocked(), "bo", :butcher, state => state.breakdowns.put("b", entry))
      == "a new breakdown matches its carcass, the shop's limit and the prices"
  }
}

test "a new breakdown is held to the shop's limit where that's the lower" {
  rule = "a new breakdown matches its carcass, the shop's limit and the prices"
  held_to_20 = Breakdown { ..wasteful(), max_waste_percent: 20 }
  expect rule_against(stocked(), "bo", :butcher, held_to_20) == rule

  strict = State { ..stocked(), shop_limit: ShopLimit { max_waste_percent: 20, set: by("olga") } }
  expect rule_against(strict, "bo", :butcher, held_to_20) is none
  expect rule_against(strict, "bo", :butcher, wasteful()) == rule
}

test "a breakdown has an author" {
  unsigned = Breakdown { ..wasteful(), submitted: by("") }
  expect rule_against(stocked(), "", :butcher, unsigned) == "a breakdown has an author"
}

test "a breakdown stays as it was submitted" {
  expect broken_rule(holding(wasteful()), "mia", :manager, state => {
    match each(0..5) {
      0 => state.breakdowns.remove("b")
      1 => state.breakdowns.put("b", wasteful(price_per_kg: 11))
      2 => state.breakdowns.put("b", Breakdown { ..wasteful(), max_waste_percent: 40 })
      3 => state.breakdowns.put("b", Breakdown { ..wasteful(), carcass_id: "another" })
      else => state.breakdowns.put("b", Breakdown { ..wasteful(), submitted: by("mia") })
    }
  }) == "a breakdown stays as it was submitted"
}

test "a carcass's cost is counted once" {
  expect broken_rule(
    holding(wasteful()),
    "bo",
    :butcher,
    state => state.breakdowns.put("b2", wasteful()),
  ) == "a carcass's cost is counted once"
  expect broken_rule(
    holding(voided_by("mia")),
    "bo",
    :butcher,
    state => state.breakdowns.put("b2", wasteful()),
  ) is none
}

fn approved_by(who: Str) -> Breakdown { Breakdown { ..wasteful(), approved: by(who) } }

// Returns the rule that stops `who` from saving `entry` as "b".
fn rule_against(before: State, who: Str, role: Role, entry: Breakdown) -> Text? {
  broken_rule(before, who, role, state => state.breakdowns.put("b", entry))
}

test "only another manager approves, once" {
  (waiting, closed) = (holding(wasteful()), holding(approved_by("mia")))
  expect rule_against(waiting, "mia", :manager, approved_by("mia")) is none

  rule = "only another manager approves, once"
  expect rule_against(waiting, "bo", :owner, approved_by("bo")) == rule
  expect rule_against(waiting, "bo", :manager, approved_by("mia")) == rule
  expect rule_against(waiting, "bea", :butcher, approved_by("bea")) == rule
  expect rule_against(stocked(), "bo", :butcher, approved_by("mia")) == rule
  expect rule_against(closed, "max", :manager, approved_by("max")) == rule
  expect rule_against(closed, "mia", :manager, wasteful()) == rule

  earlier = Breakdown { ..wasteful(), approved: backdated("mia") }
  expect rule_against(waiting, "mia", :manager, earlier) == rule

  // There's nothing to approve if it's void, or within its limit.
  lean = Breakdown { ..wasteful(), max_waste_percent: 40 }
  for entry in [voided_by("max"), lean] {
    approved = Breakdown { ..entry, approved: by("mia") }
    expect rule_against(holding(entry), "mia", :manager, approved) == rule
  }
}

fn mark(who: Str) -> Voiding { Voiding { stamp: by(who), reason: "a mistake" } }
fn voided_by(who: Str) -> Breakdown { Breakdown { ..wasteful(), voided: mark(who) } }

test "a manager voids for good, but not their own open breakdown" {
  (waiting, gone) = (holding(wasteful()), holding(voided_by("mia")))
  expect rule_against(waiting, "mia", :manager, voided_by("mia")) is none

  rule = "a manager voids for good, but not their own open breakdown"
  expect rule_against(waiting, "bo", :manager, voided_by("bo")) == rule
  expect rule_against(waiting, "bea", :butcher, voided_by("bea")) == rule
  expect rule_against(waiting, "max", :manager, voided_by("mia")) == rule
  expect rule_against(stocked(), "bo", :manager, voided_by("bo")) == rule
  expect rule_against(gone, "max", :manager, voided_by("max")) == rule
  expect rule_against(gone, "mia", :manager, wasteful()) == rule

  earlier = Breakdown { ..wasteful(), voided: Voiding { ..mark("mia"), stamp: backdated("mia") } }
  expect rule_against(waiting, "mia", :manager, earlier) == rule
  reworded = Breakdown { ..wasteful(), voided: Voiding { ..mark("mia"), reason: "spoiled" } }
  expect rule_against(gone, "mia", :manager, reworded) == rule
}

test "only an uncut carcass is voided, and for good" {
  struck = Carcass { ..beef(), voided: mark("mia") }
  var gone = stocked()
  gone.carcasses.put("c", struck)
  expect broken_rule(stocked(), "mia", :manager, state => state.carcasses.put("c", struck)) is none

  rule = "only an uncut carcass is voided, and for good"
  expect broken_rule(
    holding(wasteful()),
    "mia",
    :manager,
    state => state.carcasses.put("c", struck),
  ) == rule
  expect broken_rule(stocked(), "max", :manager, state => state.carcasses.put("c", struck)) == rule
  expect broken_rule(gone, "mia", :manager, state => state.carcasses.put("c", beef())) == rule
  reworded = Carcass { ..beef(), voided: Voiding { ..mark("mia"), reason: "spoiled" } }
  expect broken_rule(gone, "mia", :manager, state => state.carcasses.put("c", reworded)) == rule
  expect broken_rule(stocked(), "mia", :butcher, state => state.carcasses.put("c", struck))
    == "only a manager changes carcasses"
  expect rule_against(gone, "bo", :butcher, wasteful())
    == "a new breakdown matches its carcass, the shop's limit and the prices"
}

fn fix(was: Values, stamp: Stamp = by("mia")) -> Correction {
  Correction { stamp, reason: "a typo", was }
}

// `beef`, after Mia has given it a supplier.
fn from_hill() -> Carcass {
  Carcass { ..beef(), supplier: "hill", corrections: [fix(Values { supplier: some(none) })] }
}

// Returns the rule that stops Mia from replacing `earlier` with `later`.
fn rule_against_fixing(earlier: Carcass, later: Carcass, role: Role = :manager) -> Text? {
  var before = State {}
  before.carcasses.insert("c", earlier)
  broken_rule(before, "mia", role, state => state.carcasses.put("c", later))
}

test "only a manager corrects a carcass, and not a void or a new one" {
  expect rule_against_fixing(beef(), from_hill()) is none
  expect rule_against_fixing(beef(), from_hill(), :butcher) == "only a manager changes carcasses"

  rule = "a carcass changes only by a correction"
  voided = mark("mia")
  expect rule_against_fixing(Carcass { ..beef(), voided }, Carcass { ..from_hill(), voided })
    == rule
  expect broken_rule(State {}, "mia", :manager, state => state.carcasses.put("c", from_hill()))
    == rule
}

test "a correction says who made it, when, and just what it replaced" {
  was = Values { supplier: some(none) }
  bad = [
    Carcass { ..from_hill(), corrections: [fix(was, by("max"))] },
    Carcass { ..from_hill(), corrections: [fix(was, backdated("mia"))] },
    Carcass { ..from_hill(), corrections: [fix(Values { supplier: some("dale") })] },
    Carcass { ..from_hill(), corrections: [fix(Values { ..was, label: "Beef" })] },
    Carcass { ..beef(), corrections: [fix(Values {})] },
    Carcass { ..from_hill(), label: "Lamb" },
    Carcass { ..from_hill(), species: "lamb" },
    Carcass { ..from_hill(), bought_on: Date.of(2026, 3, 1) },
    Carcass { ..from_hill(), kg: 90 },
    Carcass { ..from_hill(), cost: 400 },
    Carcass { ..from_hill(), max_waste_percent: 90 },
    Carcass { ..from_hill(), entered: by("max") },
  ]

  for later in bad {
    expect rule_against_fixing(beef(), later) == "a carcass changes only by a correction"
  }
}

test "a correction stays for good" {
  (first, second) = (from_hill().corrections[0], fix(Values { label: "Beef" }))
  lamb = Carcass { ..from_hill(), label: "Lamb", corrections: [first, second] }
  expect rule_against_fixing(from_hill(), lamb) is none

  reworded = Correction { ..first, reason: "the invoice" }
  bad = [
    beef(),
    Carcass { ..from_hill(), corrections: [] },
    Carcass { ..from_hill(), corrections: [reworded] },
    Carcass { ..from_hill(), corrections: [], voided: mark("mia") },
    Carcass { ..lamb, corrections: [second] },
    Carcass { ..lamb, corrections: [second, first] },
    Carcass { ..lamb, corrections: [reworded, second] },
    Carcass { ..lamb, corrections: [first, first, second] },
  ]

  for later in bad {
    expect rule_against_fixing(from_hill(), later) == "a carcass changes only by a correction"
  }
}

test "a corrected purchase date is from 2000 through the day after its entry" {
  entered = Stamp { by: "mia", at: noon - 240h }
  (earlier, day) = (Carcass { ..beef(), entered }, time.date(entered.at))
  dated = Carcass { ..earlier, corrections: [fix(Values { bought_on: day })] }
  for bought_on in [Date.of(2000, 1, 1), day.plus_days(1)] {
    expect rule_against_fixing(earlier, Carcass { ..dated, bought_on }) is none
  }

  for bought_on in [Date.of(1999, 12, 31), day.plus_days(2)] {
    expect rule_against_fixing(earlier, Carcass { ..dated, bought_on })
      == "a purchase date is from 2000 through tomorrow"
  }
}

fn rule_against_saving(before: State, later: Carcass, role: Role = :manager) -> Text? {
  broken_rule(before, "mia", role, state => state.carcasses.put("c", later))
}

test "a cut carcass keeps its weight and cost" {
  later = each(
    Carcass { ..beef(), kg: 90, corrections: [fix(Values { kg: 100 })] },
    Carcass { ..beef(), cost: 400, corrections: [fix(Values { cost: 500 })] },
  )

  expect rule_against_saving(stocked(), later) is none
  expect rule_against_saving(holding(voided_by("max")), later, :owner) is none

  cut = holding(each(wasteful(), approved_by("max")))
  expect rule_against_saving(cut, later, each(:manager, :owner))
    == "a cut carcass keeps its weight and cost"
  expect rule_against_saving(cut, from_hill()) is none
}

test "after a big loss, only an owner voids a carcass or changes its figures" {
  later = each(
    Carcass { ..beef(), kg: 90, corrections: [fix(Values { kg: 100 })] },
    Carcass { ..beef(), cost: 600, corrections: [fix(Values { cost: 500 })] },
    Carcass { ..beef(), voided: mark("mia") },
  )

  small = Breakdown { ..voided_by("max"), max_waste_percent: 40 }
  expect rule_against_saving(holding(small), later) is none

  nothing = costing.divide(100, 500, [], 100) catch _ { panic("the weights add up") }
  lost = holding(
    each(
      voided_by("max"),
      Breakdown { ..voided_by("max"), approved: by("max") },
      Breakdown { ..voided_by("max"), costing: nothing, max_waste_percent: 100 },
    )
  )

  expect rule_against_saving(lost, later)
    == "after a big loss, only an owner voids a carcass or changes its figures"
  expect rule_against_saving(lost, later, :owner) is none
  expect rule_against_saving(lost, from_hill()) is none
}
