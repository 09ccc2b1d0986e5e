// What each product in some closed breakdowns adds up to.
import json { Json }
import ./amounts { Kg, Money }
import ./breakdown_view { PieceView }
import ./ratio { Ratio }

data Sums { kg: Kg = 0, cost: Money = 0, sale_value: Money = 0 }

// It's by code alone, so a product whose kind has changed still has one row.
pub type ProductTotals { by_code: Map<Text, Sums> = Map() }

pub fn ProductTotals.new() -> ProductTotals { ProductTotals {} }

pub fn ProductTotals.add(edit self, pieces: [PieceView]) {
  claim @cents() == (old self).cents() + pieces.sum(piece => piece.cost.units)
  claim every product: Text {
    every amount: Amount {
      @units_of(product, amount)
        == (old self).units_of(product, amount) + share(pieces, product, amount)
    }
  }

  for at, piece in pieces {
    invariant @cents() == (old self).cents() + pieces[..at].sum(it => it.cost.units)
    invariant every product: Text {
      every amount: Amount {
        @units_of(product, amount)
          == (old self).units_of(product, amount) + share(pieces[..at], product, amount)
      }
    }

    edit sums = @by_code.get_or_insert(piece.product, Sums {})
    sums.kg += piece.kg
    sums.cost += piece.cost
    sums.sale_value += piece.sale_value
  }
}

pub data ProductRow {
  product: Text,
  kg: Kg,
  cost: Money,
  sale_value: Money,
  cost_per_kg: Ratio?,
  yield_percent: Ratio?,
}

pub ProductRow is Json { writes_null = true }

fn row(product: Str, sums: Sums, closed_kg: Kg) -> ProductRow {
  Sums { kg, cost, sale_value } = sums
  ProductRow {
    product,
    kg,
    cost,
    sale_value,
    cost_per_kg: ratio.per_kg(cost, kg),
    yield_percent: ratio.percent(kg, closed_kg),
  }
}

// `closed_kg` is the weight of the carcasses that these came from.
pub fn ProductTotals.rows(self, closed_kg: Kg) -> List<ProductRow> {
  claim result.sum(it => it.cost.units) == @cents()
  claim every it in result { it.has_right_ratios(closed_kg) }
  claim every it in result {
    every amount: Amount { it.units_of(amount) == @units_of(it.product, amount) }
  }

  @by_code.map((product, sums) => row(product, sums, closed_kg)).sorted_by(it => it.product[..])
}

// The rest is for claims, which count in grams and cents.

pub type Amount = kg | cost | sale_value

spec fn units_in_piece(piece: PieceView, amount: Amount) -> Int {
  Sums { kg: piece.kg, cost: piece.cost, sale_value: piece.sale_value }.units_of(amount)
}

pub spec fn ProductRow.units_of(self, amount: Amount) -> Int {
  Sums { kg: @kg, cost: @cost, sale_value: @sale_value }.units_of(amount)
}

spec fn Sums.units_of(self, amount: Amount) -> Int {
  match amount {
    :kg => @kg.units
    :cost => @cost.units
    :sale_value => @sale_value.units
  }
}

pub spec fn ProductTotals.units_of(self, product: Text, amount: Amount) -> Int {
  if @by_code.get(product) is some(sums) { sums.units_of(amount) } else { 0 }
}

// What these pieces add to a product's row.
pub spec fn share(pieces: [PieceView], product: Text, amount: Amount) -> Int {
  pieces.sum(piece => if piece.product == product { units_in_piece(piece, amount) } else { 0 })
}

pub spec fn ProductTotals.cents(self) -> Int { @by_code.values().sum(sums => sums.cost.units) }

pub spec fn ProductRow.has_right_ratios(self, closed_kg: Kg) -> Bool {
  ratio.is_quotient(@cost_per_kg, 1_000 * @cost.units, @kg.units)
    and ratio.is_quotient(@yield_percent, 10_000 * @kg.units, closed_kg.units)
}
