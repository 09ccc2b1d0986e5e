// What each product in some closed breakdowns adds up to.
import json { Json }
import ./amounts { Kg, Money }
import ./breakdown_view { PieceView }
import ./ratio { Ratio }

data Sums { kg: Kg = 0, cost: Money = 0, sale_value: Money = 0 }

// It's by code alone, so a product whose kind has changed still has one row.
pub type ProductTotals { by_code: Map<Text, Sums> = Map() }

pub fn ProductTotals.new() -> ProductTotals { ProductTotals {} }

pub fn ProductTotals.add(edit self, pieces: [PieceView]) {
  for piece in pieces {
    edit sums = @by_code.get_or_insert(piece.product, Sums {})
    sums.kg += piece.kg
    sums.cost += piece.cost
    sums.sale_value += piece.sale_value
  }
}

pub data ProductRow {
  product: Text,
  kg: Kg,
  cost: Money,
  sale_value: Money,
  cost_per_kg: Ratio?,
  yield_percent: Ratio?,
}

pub ProductRow is Json { writes_null = true }

fn row(product: Str, sums: Sums, closed_kg: Kg) -> ProductRow {
  Sums { kg, cost, sale_value } = sums
  ProductRow {
    product,
    kg,
    cost,
    sale_value,
    cost_per_kg: ratio.per_kg(cost, kg),
    yield_percent: ratio.percent(kg, closed_kg),
  }
}

// `closed_kg` is the weight of the carcasses that these came from.
pub fn ProductTotals.rows(self, closed_kg: Kg) -> List<ProductRow> {
  @by_code.map((product, sums) => row(product, sums, closed_kg)).sorted_by(it => it.product[..])
}
