// A butcher's record of how one carcass was cut, and whether it's closed.
import ./amounts { Kg, Percent, WasteLimit, Weight }
import ./costing { Costing }
import ./stamp { Stamp, Voiding }

// It has its own copy of the prices and the limit, so nothing outside it can change what it says.
pub data Breakdown {
  carcass_id: Text,
  costing: Costing,
  // the lower of its carcass's and the shop's, when it was submitted
  max_waste_percent: WasteLimit,
  submitted: Stamp,
  approved: Stamp? = none,
  voided: Voiding? = none,
}

pub type Status = open | closed | void

// Rounding down loses nothing, since waste is weighed in whole grams.
pub fn max_waste_kg(carcass_kg: Weight, limit: WasteLimit) -> Kg {
  Kg.units(carcass_kg.units * limit.units / 10_000)
}

// Whether waste / carcass > limit / 100%, with nothing rounded.
spec fn Breakdown.has_too_much_waste(self) -> Bool {
  @costing.waste_kg.units * Percent(100).units
    > @max_waste_percent.units * @costing.carcass_kg.units
}

// A big loss has too much waste, or no piece. It's open until it's approved or voided, and is still
// a big loss after that.
pub fn Breakdown.is_big_loss(self) -> Bool {
  claim result == (@has_too_much_waste() or @costing.pieces.size == 0)

  @costing.is_write_off()
    or @costing.waste_kg > max_waste_kg(@costing.carcass_kg, @max_waste_percent)
}

// This is worked out and not stored, so no route can close a breakdown by setting a field.
pub fn Breakdown.status(self) -> Status {
  spec is_big_loss = @has_too_much_waste() or @costing.pieces.size == 0
  claim (result is :open) == (is_big_loss and @approved is none and @voided is none)
  claim (result is :void) == (@voided is not none)

  if @voided is not none { return :void }
  if @approved is none and @is_big_loss() { :open } else { :closed }
}
