import time { Date }
import ./correction { Correction }
import ./costing
import ./rule_helpers {
  Change, approved_by, backdated, beef, by, holding, mark, noon, rule_against, stocked, voided_by,
  wasteful,
}
import ./stamp { Stamp, Voiding }

test "only a manager enters a carcass, in their own name" {
  expect rule_against(State {}, "mia", :manager, :carcass(beef())) is none
  expect rule_against(State {}, "mia", :butcher, :carcass(beef()))
    == "only a manager changes carcasses"
  expect rule_against(State {}, "max", :manager, :carcass(beef()))
    == "a carcass changes only by a correction"
}

test "a carcass changes only by a correction" {
  bad: List<Change> = [
    :carcass(none),
    :carcass(Carcass { ..beef(), cost: 400 }),
    :carcass(Carcass { ..beef(), kg: 90 }),
    :carcass(Carcass { ..beef(), label: "Lamb" }),
    :carcass(Carcass { ..beef(), entered: by("max") }),
    :carcass(Carcass { ..beef(), supplier: "hill" }),
    :carcass(Carcass { ..beef(), species: "lamb" }),
    :carcass(Carcass { ..beef(), bought_on: Date.of(2026, 3, 1) }),
    :carcass(Carcass { ..beef(), max_waste_percent: 90 }),
    :second_carcass(Carcass { ..beef(), entered: backdated("mia") }),
    :second_carcass(Carcass { ..beef(), voided: mark("mia") }),
  ]

  for change in bad {
    expect rule_against(stocked(), "mia", :manager, change)
      == "a carcass changes only by a correction"
  }
}

test "a purchase date is from 2000 through tomorrow" {
  today = time.date(noon)
  for bought_on in [Date.of(2000, 1, 1), today.plus_days(1)] {
    expect rule_against(State {}, "mia", :manager, :carcass(Carcass { ..beef(), bought_on }))
      is none
  }

  for bought_on in [Date.of(1999, 12, 31), today.plus_days(2)] {
    expect rule_against(State {}, "mia", :manager, :carcass(Carcass { ..beef(), bought_on }))
      == "a purchase date is from 2000 through tomorrow"
  }
}

test "only an uncut carcass is voided, and for good" {
  struck = Carcass { ..beef(), voided: mark("mia") }
  gone = stocked(struck)
  expect rule_against(stocked(), "mia", :manager, :carcass(struck)) is none

  rule = "only an uncut carcass is voided, and for good"
  expect rule_against(holding(wasteful()), "mia", :manager, :carcass(struck)) == rule
  expect rule_against(stocked(), "max", :manager, :carcass(struck)) == rule
  expect rule_against(gone, "mia", :manager, :carcass(beef())) == rule
  reworded = Carcass { ..beef(), voided: Voiding { ..mark("mia"), reason: "spoiled" } }
  expect rule_against(gone, "mia", :manager, :carcass(reworded)) == rule
  expect rule_against(stocked(), "mia", :butcher, :carcass(struck))
    == "only a manager changes carcasses"
  expect rule_against(gone, "bo", :butcher, :breakdown(wasteful()))
    == "a new breakdown matches its carcass, the shop's limit and the prices"
}

fn fix(was: Values, stamp: Stamp = by("mia")) -> Correction {
  Correction { stamp, reason: "a typo", was }
}

// `beef`, after Mia has given it a supplier.
fn from_hill() -> Carcass {
  Carcass { ..beef(), supplier: "hill", corrections: [fix(Values { supplier: some(none) })] }
}

test "only a manager corrects a carcass, and not a void or a new one" {
  expect rule_against(stocked(), "mia", :manager, :carcass(from_hill())) is none
  expect rule_against(stocked(), "mia", :butcher, :carcass(from_hill()))
    == "only a manager changes carcasses"

  rule = "a carcass changes only by a correction"
  voided = mark("mia")
  gone = stocked(Carcass { ..beef(), voided })
  expect rule_against(gone, "mia", :manager, :carcass(Carcass { ..from_hill(), voided })) == rule
  expect rule_against(State {}, "mia", :manager, :carcass(from_hill())) == rule
}

test "a correction says who made it, when, and just what it replaced" {
  was = Values { supplier: some(none) }
  bad = [
    Carcass { ..from_hill(), corrections: [fix(was, by("max"))] },
    Carcass { ..from_hill(), corrections: [fix(was, backdated("mia"))] },
    Carcass { ..from_hill(), corrections: [fix(Values { supplier: some("dale") })] },
    Carcass { ..from_hill(), corrections: [fix(Values { ..was, label: "Beef" })] },
    Carcass { ..beef(), corrections: [fix(Values {})] },
    Carcass { ..from_hill(), label: "Lamb" },
    Carcass { ..from_hill(), species: "lamb" },
    Carcass { ..from_hill(), bought_on: Date.of(2026, 3, 1) },
    Carcass { ..from_hill(), kg: 90 },
    Carcass { ..from_hill(), cost: 400 },
    Carcass { ..from_hill(), max_waste_percent: 90 },
    Carcass { ..from_hill(), entered: by("max") },
  ]

  for later in bad {
    expect rule_against(stocked(), "mia", :manager, :carcass(later))
      == "a carcass changes only by a correction"
  }
}

test "a correction stays for good" {
  (first, second) = (from_hill().corrections[0], fix(Values { label: "Beef" }))
  lamb = Carcass { ..from_hill(), label: "Lamb", corrections: [first, second] }
  expect rule_against(stocked(from_hill()), "mia", :manager, :carcass(lamb)) is none

  reworded = Correction { ..first, reason: "the invoice" }
  bad = [
    beef(),
    Carcass { ..from_hill(), corrections: [] },
    Carcass { ..from_hill(), corrections: [reworded] },
    Carcass { ..from_hill(), corrections: [], voided: mark("mia") },
    Carcass { ..lamb, corrections: [second] },
    Carcass { ..lamb, corrections: [second, first] },
    Carcass { ..lamb, corrections: [reworded, second] },
    Carcass { ..lamb, corrections: [first, first, second] },
  ]

  for later in bad {
    expect rule_against(stocked(from_hill()), "mia", :manager, :carcass(later))
      == "a carcass changes only by a correction"
  }
}

test "a corrected purchase date is from 2000 through the day after its entry" {
  entered = Stamp { by: "mia", at: noon - 240h }
  (earlier, day) = (Carcass { ..beef(), entered }, time.date(entered.at))
  dated = Carcass { ..earlier, corrections: [fix(Values { bought_on: day })] }
  for bought_on in [Date.of(2000, 1, 1), day.plus_days(1)] {
    expect rule_against(stocked(earlier), "mia", :manager, :carcass(Carcass { ..dated, bought_on }))
      is none
  }

  for bought_on in [Date.of(1999, 12, 31), day.plus_days(2)] {
    expect rule_against(stocked(earlier), "mia", :manager, :carcass(Carcass { ..dated, bought_on }))
      == "a purchase date is from 2000 through tomorrow"
  }
}

test "a cut carcass keeps its weight and cost" {
  later = each(
    Carcass { ..beef(), kg: 90, corrections: [fix(Values { kg: 100 })] },
    Carcass { ..beef(), cost: 400, corrections: [fix(Values { cost: 500 })] },
  )

  expect rule_against(stocked(), "mia", :manager, :carcass(later)) is none
  expect rule_against(holding(voided_by("max")), "mia", :owner, :carcass(later)) is none

  cut = holding(each(wasteful(), approved_by("max")))
  expect rule_against(cut, "mia", each(:manager, :owner), :carcass(later))
    == "a cut carcass keeps its weight and cost"
  expect rule_against(cut, "mia", :manager, :carcass(from_hill())) is none
}

test "after a big loss, only an owner voids a carcass or changes its figures" {
  later = each(
    Carcass { ..beef(), kg: 90, corrections: [fix(Values { kg: 100 })] },
    Carcass { ..beef(), cost: 600, corrections: [fix(Values { cost: 500 })] },
    Carcass { ..beef(), voided: mark("mia") },
  )

  small = Breakdown { ..voided_by("max"), max_waste_percent: 40 }
  expect rule_against(holding(small), "mia", :manager, :carcass(later)) is none

  nothing = costing.divide(100, 500, [], 100) catch _ { panic("the weights add up") }
  lost = holding(
    each(
      voided_by("max"),
      Breakdown { ..voided_by("max"), approved: by("max") },
      Breakdown { ..voided_by("max"), costing: nothing, max_waste_percent: 100 },
    )
  )

  expect rule_against(lost, "mia", :manager, :carcass(later))
    == "after a big loss, only an owner voids a carcass or changes its figures"
  expect rule_against(lost, "mia", :owner, :carcass(later)) is none
  expect rule_against(lost, "mia", :manager, :carcass(from_hill())) is none
}
