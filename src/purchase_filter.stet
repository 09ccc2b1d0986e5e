// Which carcasses a list or a report is about. Both use this, so the list has the carcasses that
// are behind a report's figures.
import error
import time { Date }
import server/http
import ./carcass { Carcass, Species, Supplier }

// `first` and `last` are purchase dates, and both are included.
pub data PurchaseFilter {
  first: Date? = none,
  last: Date? = none,
  supplier: Supplier? = none,
  species: Species? = none,
}

// An empty `supplier=` is refused, since the whole book could pass for one supplier's.
pub PurchaseFilter is http.Query { null_is_none = false }

pub fn PurchaseFilter.check_dates(self) {
  if @first is some(first) and @last is some(last) and first > last {
    fail error.with_field(error.bad_request("can't be after last"), "first")
  }
}

pub fn PurchaseFilter.matches(self, carcass: Carcass) -> Bool {
  date = carcass.purchase_date()
  if @first is some(first) and date < first { return false }
  if @last is some(last) and date > last { return false }
  (@supplier is none or @supplier == carcass.supplier)
    and (@species is none or @species == carcass.species)
}
