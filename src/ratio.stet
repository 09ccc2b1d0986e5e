// A report's ratios, which are rounded to two places.
import json
import ./amounts { Kg, Money }

// A Decimal is too small for this. Within the book's limits, a loss can be 10^17 times the sale
// value that it's divided by.
pub data Ratio { hundredths: i128 }

// In JSON it's a number with two places, as a Decimal is.
pub Ratio is StandIn {
  fn stand_in(self) -> json.Number {
    sign = if @hundredths < 0 { "-" } else { "" }
    size = @hundredths.abs()
    json.Number.of("{sign}{size / 100}.{Int(size % 100).zero_pad(2)}") else panic("it's a number")
  }

  fn from_stand_in(take _number: json.Number) -> Ratio? { none }  // No request has one.
}

// A half goes away from zero, and there's no ratio if the divisor is 0.
fn rounded(hundredths: i128, divisor: Int) -> Ratio? {
  Ratio { hundredths: try hundredths.div_round(divisor, :half_up) }
}

// Whether `shown` is the nearest whole number of hundredths to hundredths / divisor, and of two
// that are as near, the further from zero. It says nothing of a negative divisor, which no report
// has.
pub spec fn is_quotient(shown: Ratio?, hundredths: Int, divisor: Int) -> Bool {
  ratio = shown else return divisor == 0
  if divisor <= 0 { return divisor < 0 }
  excess = 2 * (ratio.hundredths * divisor - hundredths)
  if hundredths >= 0 { -divisor < excess <= divisor } else { -divisor <= excess < divisor }
}

pub fn percent<D: Decimal>(part: D, whole: D) -> Ratio? {
  claim is_quotient(result, 10_000 * part.units, whole.units)

  rounded(i128(part.units) * 10_000, whole.units)
}

pub fn per_kg(cost: Money, kg: Kg) -> Ratio? {
  claim is_quotient(result, 1_000 * cost.units, kg.units)

  rounded(i128(cost.units) * 1_000, kg.units)
}
