// Figures worked out by hand, as a check on the claims' own arithmetic.
import ./amounts { Cost, PricePerKg, WasteLimit, WasteWeight }

fn piece(kind: Kind, kg: Weight, price_per_kg: PricePerKg = 1) -> Piece {
  Piece { product: kind.name, kind, kg, price_per_kg }
}

fn shown(
  pieces: [Piece],
  waste_kg: WasteWeight,
  cost: Cost = 0,
  limit: WasteLimit = 0,
) -> BreakdownView {
  carcass_kg = pieces.sum(it => Kg(it.kg)) + waste_kg
  of("b", Breakdown {
    carcass_id: "c",
    costing: costing.divide(carcass_kg, cost, pieces, waste_kg) catch _ { panic("they add up") },
    max_waste_percent: limit,
    submitted: Stamp { by: "bo", at: Moment.epoch() },
  })
}

fn yield_and_waste(salable_kg: Weight, waste_kg: WasteWeight) -> (Percent, Percent) {
  view = shown([piece(:cut, salable_kg)], waste_kg)
  (view.yield_percent, view.waste_percent)
}

test yield_and_waste {
  2, 1                 => (66.67, 33.33)
  1, 2                 => (33.33, 66.67)
  5.002, 2.998         => (62.53, 37.47)  // exactly 62.525
  5.006, 2.994         => (62.58, 37.42)  // exactly 62.575
  6_252.499, 3_747.501 => (62.52, 37.48)  // a gram short of the half
  0.001, 0             => (100, 0)
  0.001, 9_999.999     => (0, 100)
}

fn sale_value(kg: Weight, price_per_kg: PricePerKg) -> Money {
  shown([piece(:cut, kg, price_per_kg)], 0).pieces[0].sale_value
}

test sale_value {
  0.333, 12.99      => 4.33   // 4.32567
  0.337, 12.91      => 4.35   // 4.35067
  2.5, 12.97        => 32.43  // exactly 32.425
  0.001, 0.01       => 0
  10_000, 1_000_000 => 10_000_000_000
}

test "a breakdown's sale value adds its pieces' as they're shown, and its margin may be negative" {
  // Each piece is worth exactly 32.425, so rounding their sum would give 64.85.
  pieces = [piece(:cut, 2.5, 12.97), piece(:trim, 2.5, 12.97)]
  expect shown(pieces, 1, cost: 60).sale_value == 64.86
  expect shown(pieces, 1, cost: 60).margin == 4.86 and shown(pieces, 1, cost: 70).margin == -5.14
}

fn cost_per_kg(kg: Weight, cost: Cost) -> Money {
  shown([piece(:cut, kg)], 0, cost).pieces[0].cost_per_kg
}

test cost_per_kg {
  3, 10                => 3.33
  3, 20                => 6.67
  8, 1                 => 0.13  // exactly 0.125
  0.001, 1_000_000_000 => 1_000_000_000_000
}

test "cuts and trim are totaled apart, and both count toward the yield" {
  pieces = [piece(:trim, 1.25), piece(:cut, 7.003), piece(:trim, 0.5), piece(:cut, 9.1)]
  view = shown(pieces, 5.6)
  expect view.cuts_kg == 16.103 and view.trim_kg == 1.75 and view.yield_percent == 76.12

  all_trim = shown([piece(:trim, 3)], 1)
  expect all_trim.cuts_kg == 0 and all_trim.trim_kg == 3 and all_trim.yield_percent == 75
}

test "a limit that falls between two grams is shown as the lower" {
  // 27.5% of 23.453 kg is 6.449575 kg.
  within = shown([piece(:cut, 17.004)], 6.449, limit: 27.5)
  expect within.max_waste_kg == 6.449 and within.status is :closed
  expect shown([piece(:cut, 17.003)], 6.45, limit: 27.5).status is :open
}
