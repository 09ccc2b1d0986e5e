// A report's totals for each supplier, species, month or butcher.
import format { Flat }
import json { Json }
import ./breakdown_view { BreakdownView }
import ./carcass { Carcass }
import ./totals { Totals, TotalsView }

pub type Grouping = supplier | species | month | butcher

// `standing` is the carcass's breakdown that isn't void, which may still be open.
pub fn Grouping.key_of(self, carcass: Carcass, standing: BreakdownView?) -> Text? {
  match self {
    :supplier => carcass.supplier
    :species => carcass.species
    :month => "{carcass.purchase_date().year_month()}"
    :butcher => standing?.submitted.by
  }
}

pub type Groups { by_key: Map<Text?, Totals> = Map() }

pub fn Groups.new() -> Groups { Groups {} }

pub fn Groups.add(edit self, key: Text?, carcass: Carcass, standing: BreakdownView?) {
  @by_key.get_or_insert(key, Totals()).add(carcass, standing)
}

pub data GroupRow { key: Text?, parts: Flat<TotalsView> }
pub GroupRow is Json { writes_null = true }

// They're in order of key, with none last.
pub fn Groups.rows(self) -> List<GroupRow> {
  var rows = @by_key.map((key, sums) => GroupRow { key, parts: Flat(sums.view()) })
  rows.sort_by(row => (row.key is none, row.key else ""))
  rows
}
