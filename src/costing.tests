fn cut(kg: Weight, price_per_kg: PricePerKg) -> Piece {
  Piece { product: "cut", kind: :cut, kg, price_per_kg }
}

test "cost follows weight times price, and waste carries none" {
  pieces = [cut(10, 30), cut(40, 10), cut(20, 5)]
  expect divide(100, 500, pieces, 30).shares == [187.50, 250.00, 62.50]
}

test "a leftover cent goes to the piece that lost the most, and in a tie to the earlier" {
  expect divide(7, 1, [cut(1, 1), cut(2, 1), cut(4, 1)], 0).shares == [0.14, 0.29, 0.57]
  expect divide(3, 1, [cut(1, 1), cut(1, 1), cut(1, 1)], 0).shares == [0.34, 0.33, 0.33]
  expect divide(3, 0.02, [cut(1, 1), cut(1, 1), cut(1, 1)], 0).shares == [0.01, 0.01, 0]
}

test "a gram too much or too little is refused" {
  expect divide(100, 500, [cut(70, 10)], 30.001) fails WeightsDiffer { total: 100.001 }
  expect divide(100, 500, [cut(70, 10)], 29.999) fails WeightsDiffer { total: 99.999 }
}

test "the whole cost is written off if there's no piece, and none of it if there's a gram" {
  expect divide(100, 500, [], 100).written_off() == 500
  expect divide(100, 500, [cut(0.001, 0.01)], 99.999).written_off() == 0
  expect divide(100, 500, [], 99.999) fails WeightsDiffer { total: 99.999 }
}

test "the extremes" {
  expect divide(1, 0, [cut(1, 1)], 0).shares == [0]
  pieces = [cut(0.001, 0.01), cut(9_999.999, 1_000_000)]
  expect divide(10_000, 1_000_000_000, pieces, 0).shares == [0, 1_000_000_000]
}

// Hands out the cents one at a time, each to the piece that's furthest below its exact share.
fn shares_by_hand(cents: Int, pieces: [Piece]) -> List<Int> {
  values = pieces.map(piece => piece.kg.units * piece.price_per_kg.units)
  var shares = List.filled(pieces.size, 0)
  for _ in 0..cents {
    var neediest = 0
    for i in 1..pieces.size {
      lead = cents * (values[i] - values[neediest]) - (shares[i] - shares[neediest]) * values.sum()
      if lead > 0 { neediest = i }
    }

    shares[neediest] += 1
  }

  shares
}

// Small numbers make ties common.
type Small = Int where 1 <= it <= 9

test "shares match a division by hand" (
  cents: u8,
  first: (Small, Small),
  rest: List<(Small, Small)>,
) {
  pieces = ([first] + rest).map(((grams, price)) => cut(Kg.units(grams), Money.units(price)))
  costing = divide(pieces.sum(piece => Kg(piece.kg)), Money.units(cents), pieces, 0)
  expect costing.shares.map(share => share.units) == shares_by_hand(cents, pieces)
}
