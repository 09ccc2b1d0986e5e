// How one carcass's weight and cost are divided among its pieces.
import server/store
import ./amounts { Cost, Kg, Money, PricePerKg, WasteWeight, Weight }
import ./product { Kind, ProductCode }

// A salable piece, with the price that it was costed at.
pub data Piece { product: ProductCode, kind: Kind, kg: Weight, price_per_kg: PricePerKg }

// Weight times selling price, in thousandths of a cent, so nothing is rounded.
fn Piece.value(self) -> Int { @kg.units * @price_per_kg.units }

// `shares[i]` is what `pieces[i]` cost the shop. Only `divide` makes one, and nothing changes it.
pub type Costing {
  pub readonly carcass_kg: Weight,
  pub readonly cost: Cost,
  pub readonly pieces: List<Piece>,
  pub readonly shares: List<Money>,
  pub readonly waste_kg: WasteWeight,
}
  claim @pieces.sum(piece => piece.kg.units) + @waste_kg.units == @carcass_kg.units
  claim @shares.size == @pieces.size
  claim @shares.sum(share => share.units) == @cost.units
  // The harm: no piece is booked as a gain, or as dearer than the whole carcass.
  claim every share in @shares { 0 <= share <= @cost }

pub Costing is store.Row

pub type Refusal = nothing_salable | weights_differ(total: Kg)

spec fn total_value(pieces: [Piece]) -> Int {
  pieces.sum(piece => piece.kg.units * piece.price_per_kg.units)
}

// Whether `share` is less than a cent from cost * (the piece's value / all pieces' value).
spec fn is_within_a_cent(share: Money, cost: Cost, piece: Piece, pieces: [Piece]) -> Bool {
  (share.units - 1) * total_value(pieces)
    < cost.units * (piece.kg.units * piece.price_per_kg.units)
    < (share.units + 1) * total_value(pieces)
}

// Each share is rounded down to a cent. The cents that are left go one each to the pieces that lost
// the most by that, and to the earlier of two that lost the same.
pub fn divide(carcass_kg: Weight, cost: Cost, pieces: [Piece], waste_kg: WasteWeight) -> Costing {
  spec adds_up = pieces.sum(piece => piece.kg.units) + waste_kg.units == carcass_kg.units
  claim succeeds == (adds_up and pieces.size > 0)
  claim if succeeds {
    result.carcass_kg == carcass_kg
      and result.cost == cost
      and result.pieces == pieces
      and result.waste_kg == waste_kg
  }

  claim if succeeds {
    every i in 0..pieces.size { is_within_a_cent(result.shares[i], cost, pieces[i], pieces) }
  }

  total = pieces.sum(piece => Kg(piece.kg)) + waste_kg
  if total != carcass_kg { fail Refusal.weights_differ(total) }
  if pieces.is_empty() { fail Refusal.nothing_salable }

  shares = Money(cost).split_by_weights(pieces.map(piece => piece.value()))
    else panic("every piece has a weight and a price")
  Costing { carcass_kg, cost, pieces, shares, waste_kg }
}
