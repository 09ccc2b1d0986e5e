// A manager's fix to a carcass, which stays in the book with what it replaced.
import json { Json }
import time { Date }
import ./amounts { Cost, Weight }
import ./carcass { Carcass, Label, Species, Supplier }
import ./stamp { Reason, Stamp }

// Some of the fields that can be corrected. None leaves a field out, and `some(none)` is null.
pub data Values {
  label: Label? = none,
  supplier: Supplier?? = none,
  species: Species?? = none,
  bought_on: Date? = none,
  kg: Weight? = none,
  cost: Cost? = none,
}

pub Values is Json { null_is_none = false }

pub fn Values.is_empty(self) -> Bool { self == Values {} }

pub fn Values.applied_to(self, carcass: Carcass) -> Carcass {
  Carcass {
    ..carcass,
    label: @label else carcass.label,
    supplier: @supplier else carcass.supplier,
    species: @species else carcass.species,
    bought_on: @bought_on else carcass.bought_on,
    kg: @kg else carcass.kg,
    cost: @cost else carcass.cost,
  }
}

// Returns what `earlier` showed in each field where `later` shows something else.
pub fn replaced(earlier: Carcass, later: Carcass) -> Values {
  // The rules and the route both trust this, so only these claims would notice a slip in it.
  claim (result.label is none) == (later.label == earlier.label)
  claim (result.supplier is none) == (later.supplier == earlier.supplier)
  claim (result.species is none) == (later.species == earlier.species)
  claim (result.bought_on is none) == (later.purchase_date() == earlier.purchase_date())
  claim (result.kg is none) == (later.kg == earlier.kg)
  claim (result.cost is none) == (later.cost == earlier.cost)
  claim result.turn(later, earlier)

  var was = Values {}
  if later.label != earlier.label { was.label = earlier.label }
  if later.supplier != earlier.supplier { was.supplier = some(earlier.supplier) }
  if later.species != earlier.species { was.species = some(earlier.species) }
  if later.purchase_date() != earlier.purchase_date() { was.bought_on = earlier.purchase_date() }
  if later.kg != earlier.kg { was.kg = earlier.kg }
  if later.cost != earlier.cost { was.cost = earlier.cost }
  was
}

// Whether `to` shows these values, and what `from` shows in the fields that they leave out.
pub spec fn Values.turn(self, from: Carcass, to: Carcass) -> Bool {
  to.label == (@label else from.label)
    and to.supplier == (if @supplier is some(given) { given } else { from.supplier })
    and to.species == (if @species is some(given) { given } else { from.species })
    and to.purchase_date() == (@bought_on else from.purchase_date())
    and to.kg == (@kg else from.kg)
    and to.cost == (@cost else from.cost)
}

pub data Correction { stamp: Stamp, reason: Reason, was: Values }

pub data CorrectionView { by: Text, at: Moment, reason: Text, was: Values }
pub CorrectionView is Json

pub fn Correction.view(self) -> CorrectionView {
  CorrectionView { by: @stamp.by, at: @stamp.at, reason: @reason, was: @was }
}

// Whether clients are told of every correction, in order and as it was saved.
pub spec fn shows(views: [CorrectionView], saved: [Correction]) -> Bool {
  views.size == saved.size and every i in 0..saved.size {
    views[i].by == saved[i].stamp.by
      and views[i].at == saved[i].stamp.at
      and views[i].reason == saved[i].reason
      and views[i].was == saved[i].was
  }
}
