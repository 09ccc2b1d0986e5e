// Weights, money and shares. All are exact decimals, and their ranges are tested as they're read.

pub type Kg = Decimal(3)
pub type Money = Decimal(2)
pub type Percent = Decimal(2)

// These limits are far beyond any carcass. They keep weight times price inside an Int.
pub type Weight = Kg where 0.001 <= it <= 10_000
pub type WasteWeight = Kg where 0 <= it <= 10_000
pub type Cost = Money where 0 <= it <= 1_000_000_000

// A piece that sells for nothing is waste, so a price is never 0.
pub type PricePerKg = Money where 0.01 <= it <= 1_000_000

pub type WasteLimit = Percent where 0 <= it <= 100
