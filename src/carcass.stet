// A carcass as a manager entered it.
import unicode
import ./amounts { Cost, WasteLimit, Weight }
import ./stamp { Stamp, Voiding }

pub type Label = Text
  where not unicode.trim(it).is_empty() and it.char_count() <= 200, "must be 1 to 200 characters"

pub data Carcass {
  label: Label,
  kg: Weight,
  cost: Cost,
  max_waste_percent: WasteLimit,
  entered: Stamp,
  voided: Voiding? = none,
}
