import decimal

test by_value {
  100, [1, 1, 1]  => [34, 33, 33]
  100, [4, 1, 2]  => [57, 14, 29]
  2, [2, 1, 1]    => [1, 1, 0]  // The first share is exact, so the cent goes to the second.
  3, [1, 3, 1, 3] => [1, 1, 0, 1]
  0, [5, 7]       => [0, 0]
}

// The most that a piece can be worth is 10,000 kg at 1,000,000.00.
type Value = Int where 1 <= it <= 1_000_000_000_000_000
type Values = List<Value> where 1 <= it.size <= 1_000

test "the shares are the same as std's" (cents: Cents, values: Values) {
  expect by_value(cents, values) == decimal.split_by_weights(cents, values)
}
