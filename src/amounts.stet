// Weights, money and shares. All are exact decimals, and their ranges are tested as they're read.

pub type Money = Decimal(2)

// A piece that sells for nothing is waste, so a price is never 0.
pub type PricePerKg = Money where 0.01 <= it <= 1_000_000
