// A manager's fix to a carcass, which stays in the book with what it replaced.
import json { Json }
import time { Date }
import ./amounts { Cost, Weight }
import ./carcass { Carcass, Label, Species, Supplier }
import ./stamp { Reason, Stamp }

// Some of the fields that can be corrected. None leaves a field out, and `some(none)` is null.
pub data Values {
  label: Label? = none,
  supplier: Supplier?? = none,
  species: Species?? = none,
  bought_on: Date? = none,
  kg: Weight? = none,
  cost: Cost? = none,
}

pub Values is Json { null_is_none = false }

pub fn Values.is_empty(self) -> Bool { self == Values {} }

pub fn Values.applied_to(self, carcass: Carcass) -> Carcass {
  Carcass {
    ..carcass,
    label: @label else carcass.label,
    supplier: @supplier else carcass.supplier,
    species: @species else carcass.species,
    bought_on: @bought_on else carcass.bought_on,
    kg: @kg else carcass.kg,
    cost: @cost else carcass.cost,
  }
}

// Returns what `earlier` showed in each field where `later` shows something else.
pub fn replaced(earlier: Carcass, later: Carcass) -> Values {
  var was = Values {}
  if later.label != earlier.label { was.label = earlier.label }
  if later.supplier != earlier.supplier { was.supplier = some(earlier.supplier) }
  if later.species != earlier.species { was.species = some(earlier.species) }
  if later.purchase_date() != earlier.purchase_date() { was.bought_on = earlier.purchase_date() }
  if later.kg != earlier.kg { was.kg = earlier.kg }
  if later.cost != earlier.cost { was.cost = earlier.cost }
  was
}

pub data Correction { stamp: Stamp, reason: Reason, was: Values }

pub data CorrectionView { by: Text, at: Moment, reason: Text, was: Values }
pub CorrectionView is Json

pub fn Correction.view(self) -> CorrectionView {
  CorrectionView { by: @stamp.by, at: @stamp.at, reason: @reason, was: @was }
}
