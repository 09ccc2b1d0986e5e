// A carcass as managers have entered and corrected it.
import time { Date }
import unicode
import ./amounts { Cost, WasteLimit, Weight }
import ./breakdown { Breakdown }
import ./correction { Correction }
import ./product { ProductCode }
import ./stamp { Stamp, Voiding }

pub type Label = Text
  where not unicode.trim(it).is_empty() and it.char_count() <= 200, "must be 1 to 200 characters"

// These are spelled as a product's code is, so that a report can't split "Hill" from "hill".
pub type Supplier = ProductCode
pub type Species = ProductCode

pub data Carcass {
  label: Label,
  kg: Weight,
  cost: Cost,
  max_waste_percent: WasteLimit,
  entered: Stamp,
  voided: Voiding? = none,
  supplier: Supplier? = none,
  species: Species? = none,
  bought_on: Date? = none,  // This is none if the manager gave no date, so read `purchase_date`.
  corrections: List<Correction> = [],  // oldest first
}

pub type Status = uncut | open | closed | void

// `standing` is its breakdown that isn't void.
pub fn Carcass.status(self, standing: Breakdown?) -> Status {
  if @voided is not none { return :void }
  match standing?.status() {
    none | some(:void) => :uncut
    some(:open) => :open
    some(:closed) => :closed
  }
}

pub fn Carcass.purchase_date(self) -> Date { @bought_on else time.date(@entered.at) }

// Tomorrow is allowed, since it's already that day in a shop that's east of UTC.
pub fn Carcass.has_possible_date(self) -> Bool {
  date = @bought_on else return true
  date.year >= 2000 and date.day_number() <= time.date(@entered.at).day_number() + 1
}
