// Figures worked out by hand.

fn margin_percent(margin: Money, sale_value: Money) -> Text {
  json.encode(percent(margin, sale_value))
}

test margin_percent {
  2, 3                      => "66.67"
  -1, 3                     => "-33.33"
  1, 800                    => "0.13"  // exactly 0.125
  -1, 800                   => "-0.13"
  -1, 800.01                => "-0.12"
  -0.01, 1_000              => "0.00"
  1.05, 100                 => "1.05"
  -160, 0                   => "null"
  0, 0                      => "null"
  -50_000_000_000_000, 0.01 => "-500000000000000000.00"
}

fn cost_per_kg(cost: Money, kg: Kg) -> Text { json.encode(per_kg(cost, kg)) }

test cost_per_kg {
  10, 3                      => "3.33"
  1, 8                       => "0.13"  // exactly 0.125
  0, 5                       => "0.00"
  160, 0                     => "null"
  100_000_000_000_000, 0.001 => "100000000000000000.00"
}
