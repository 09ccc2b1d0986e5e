// How one carcass's weight and cost are divided among its pieces.
import server/store
import ./amounts { Cost, Kg, Money, PricePerKg, WasteWeight, Weight }
import ./apportion
import ./product { Kind, ProductCode }

// A salable piece, with the price that it was costed at.
pub data Piece { product: ProductCode, kind: Kind, kg: Weight, price_per_kg: PricePerKg }

// Weight times selling price, in thousandths of a cent, so nothing is rounded.
fn Piece.value(self) -> Int { @kg.units * @price_per_kg.units }

// `shares[i]` is what `pieces[i]` cost the shop. Only `divide` makes one, and nothing changes it.
// One with no piece is a write-off.
pub type Costing {
  pub readonly carcass_kg: Weight,
  pub readonly cost: Cost,
  pub readonly pieces: List<Piece>,
  pub readonly shares: List<Money>,
  pub readonly waste_kg: WasteWeight,
}
  claim @pieces.sum(piece => piece.kg.units) + @waste_kg.units == @carcass_kg.units
  claim @shares.size == @pieces.size
  claim if @pieces.size > 0 { @shares.sum(share => share.units) == @cost.units }
  // The harm: no piece is booked as a gain, or as dearer than the whole carcass.
  claim every share in @shares { 0 <= share <= @cost }

pub Costing is store.Row

pub fn Costing.is_write_off(self) -> Bool { @pieces.is_empty() }

// The cost that no piece carries.
pub fn Costing.written_off(self) -> Money {
  if @is_write_off() { @cost } else { 0 }
}

pub data WeightsDiffer { total: Kg }

// Whether the cost is shared in proportion to weight times price, as README.md describes.
pub spec fn Costing.is_fair(self) -> Bool {
  cents = @shares.map(share => share.units)
  values = @pieces.map(piece => piece.kg.units * piece.price_per_kg.units)
  apportion.is_within_a_cent(cents, @cost.units, values)
    and apportion.favors_the_neediest(cents, @cost.units, values)
}

// Each share is rounded down to a cent. The cents that are left go one each to the pieces that lost
// the most by that, and to the earlier of two that lost the same.
pub fn divide(carcass_kg: Weight, cost: Cost, pieces: [Piece], waste_kg: WasteWeight) -> Costing {
  spec adds_up = pieces.sum(piece => piece.kg.units) + waste_kg.units == carcass_kg.units
  claim succeeds == adds_up
  claim if succeeds {
    result.carcass_kg == carcass_kg
      and result.cost == cost
      and result.pieces == pieces
      and result.waste_kg == waste_kg
  }

  claim if succeeds { result.is_fair() }

  total = pieces.sum(piece => Kg(piece.kg)) + waste_kg
  if total != carcass_kg { fail WeightsDiffer { total } }
  if pieces.is_empty() {
    return Costing { carcass_kg, cost, pieces, shares: [], waste_kg }
  }

  cents = apportion.by_value(cost.units, pieces.map(piece => piece.value()))
  shares = cents.map(share => Money.units(share))
  Costing { carcass_kg, cost, pieces, shares, waste_kg }
}
