import ./costing { Piece }
import ./rule_helpers {
  approved_by, backdated, by, holding, mark, rule_against, stocked, voided_by, wasteful,
}
import ./shop_limit { ShopLimit }
import ./stamp { Voiding }

// `wasteful`, with only the first of its two pieces sure to match the price list.
fn ending_with(piece: Piece) -> Breakdown {
  pieces = [Piece { product: "chuck", kind: :cut, kg: 30, price_per_kg: 10 }, piece]
  figures = costing.divide(100, 500, pieces, 40) catch _ { panic("the weights add up") }
  Breakdown { ..wasteful(), costing: figures }
}

test "a new breakdown matches its carcass, the shop's limit and the prices" {
  expect rule_against(stocked(), "bo", :butcher, :breakdown(wasteful())) is none
  bad = [
    wasteful(kg: 99),
    wasteful(cost: 499.99),
    wasteful(price_per_kg: 11),
    Breakdown { ..wasteful(), carcass_id: "missing" },
    Breakdown { ..wasteful(), max_waste_percent: 40 },
    Breakdown { ..wasteful(), submitted: by("bea") },
    Breakdown { ..wasteful(), submitted: backdated("bo") },
    ending_with(Piece { product: "chuck", kind: :trim, kg: 30, price_per_kg: 10 }),
    ending_with(Piece { product: "unlisted", kind: :cut, kg: 30, price_per_kg: 10 }),
  ]

  for entry in bad {
    expect rule_against(stocked(), "bo", :butcher, :breakdown(entry))
      == "a new breakdown matches its carcass, the shop's limit and the prices"
  }
}

test "a new breakdown is held to the shop's limit where that's the lower" {
  rule = "a new breakdown matches its carcass, the shop's limit and the prices"
  held_to_20 = Breakdown { ..wasteful(), max_waste_percent: 20 }
  expect rule_against(stocked(), "bo", :butcher, :breakdown(held_to_20)) == rule

  strict = State { ..stocked(), shop_limit: ShopLimit { max_waste_percent: 20, set: by("olga") } }
  expect rule_against(strict, "bo", :butcher, :breakdown(held_to_20)) is none
  expect rule_against(strict, "bo", :butcher, :breakdown(wasteful())) == rule
}

test "a breakdown has an author" {
  unsigned = Breakdown { ..wasteful(), submitted: by("") }
  expect rule_against(stocked(), "", :butcher, :breakdown(unsigned)) == "a breakdown has an author"
}

test "a carcass's cost is counted once" {
  expect rule_against(holding(wasteful()), "bo", :butcher, :second_breakdown(wasteful()))
    == "a carcass's cost is counted once"
  expect rule_against(holding(voided_by("mia")), "bo", :butcher, :second_breakdown(wasteful()))
    is none
}

test "a breakdown stays as it was submitted" {
  bad: List<Breakdown?> = [
    none,
    wasteful(price_per_kg: 11),
    Breakdown { ..wasteful(), max_waste_percent: 40 },
    Breakdown { ..wasteful(), carcass_id: "another" },
    Breakdown { ..wasteful(), submitted: by("mia") },
  ]

  for later in bad {
    expect rule_against(holding(wasteful()), "mia", :manager, :breakdown(later))
      == "a breakdown stays as it was submitted"
  }
}

test "only another manager approves, once" {
  (waiting, closed) = (holding(wasteful()), holding(approved_by("mia")))
  expect rule_against(waiting, "mia", :manager, :breakdown(approved_by("mia"))) is none

  rule = "only another manager approves, once"
  expect rule_against(waiting, "bo", :owner, :breakdown(approved_by("bo"))) == rule
  expect rule_against(waiting, "bo", :manager, :breakdown(approved_by("mia"))) == rule
  expect rule_against(waiting, "bea", :butcher, :breakdown(approved_by("bea"))) == rule
  expect rule_against(stocked(), "bo", :butcher, :breakdown(approved_by("mia"))) == rule
  expect rule_against(closed, "max", :manager, :breakdown(approved_by("max"))) == rule
  expect rule_against(closed, "mia", :manager, :breakdown(wasteful())) == rule

  earlier = Breakdown { ..wasteful(), approved: backdated("mia") }
  expect rule_against(waiting, "mia", :manager, :breakdown(earlier)) == rule

  // There's nothing to approve if it's void, or within its limit.
  lean = Breakdown { ..wasteful(), max_waste_percent: 40 }
  for entry in [voided_by("max"), lean] {
    approved = Breakdown { ..entry, approved: by("mia") }
    expect rule_against(holding(entry), "mia", :manager, :breakdown(approved)) == rule
  }
}

test "a manager voids for good, but not their own open breakdown" {
  (waiting, gone) = (holding(wasteful()), holding(voided_by("mia")))
  expect rule_against(waiting, "mia", :manager, :breakdown(voided_by("mia"))) is none

  rule = "a manager voids for good, but not their own open breakdown"
  expect rule_against(waiting, "bo", :manager, :breakdown(voided_by("bo"))) == rule
  expect rule_against(waiting, "bea", :butcher, :breakdown(voided_by("bea"))) == rule
  expect rule_against(waiting, "max", :manager, :breakdown(voided_by("mia"))) == rule
  expect rule_against(stocked(), "bo", :manager, :breakdown(voided_by("bo"))) == rule
  expect rule_against(gone, "max", :manager, :breakdown(voided_by("max"))) == rule
  expect rule_against(gone, "mia", :manager, :breakdown(wasteful())) == rule

  earlier = Breakdown { ..wasteful(), voided: Voiding { ..mark("mia"), stamp: backdated("mia") } }
  expect rule_against(waiting, "mia", :manager, :breakdown(earlier)) == rule
  reworded = Breakdown { ..wasteful(), voided: Voiding { ..mark("mia"), reason: "spoiled" } }
  expect rule_against(gone, "mia", :manager, :breakdown(reworded)) == rule
}
