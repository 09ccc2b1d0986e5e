// A report's totals for each supplier, species, month or butcher.
import format { Flat }
import json { Json }
import ./breakdown_view { BreakdownView }
import ./carcass { Carcass }
import ./totals { Figure, Totals, TotalsView }

pub type Grouping = supplier | species | month | butcher

// `standing` is the carcass's breakdown that isn't void, which may still be open.
pub fn Grouping.key_of(self, carcass: Carcass, standing: BreakdownView?) -> Text? {
  match self {
    :supplier => carcass.supplier
    :species => carcass.species
    :month => "{carcass.purchase_date().year_month()}"
    :butcher => standing?.submitted.by
  }
}

pub type Groups { by_key: Map<Text?, Totals> = Map() }

pub fn Groups.new() -> Groups { Groups {} }

pub fn Groups.add(edit self, key: Text?, carcass: Carcass, standing: BreakdownView?) {
  proved require totals.is_cut_from(standing, carcass)
  claim every figure: Figure {
    @total(figure) == (old self).total(figure) + totals.share(figure, carcass, standing)
  }

  claim every other: Text? {
    every figure: Figure {
      added = if other == key { totals.share(figure, carcass, standing) } else { 0 }
      @units_of(other, figure) == (old self).units_of(other, figure) + added
    }
  }

  @by_key.get_or_insert(key, Totals()).add(carcass, standing)
}

pub data GroupRow { key: Text?, parts: Flat<TotalsView> }
pub GroupRow is Json { writes_null = true }

// They're in order of key, with none last.
pub fn Groups.rows(self) -> List<GroupRow> {
  claim every row in result { row.parts.value.adds_up() }
  claim every row in result {
    every figure: Figure {
      row.parts.value.units_of(figure) == @units_of(row.key, figure)
    }
  }

  claim every figure: Figure {
    result.sum(row => row.parts.value.units_of(figure)) == @total(figure)
  }

  var rows = @by_key.map((key, sums) => GroupRow { key, parts: Flat(sums.view()) })
  rows.sort_by(row => (row.key is none, row.key else ""))
  rows
}

// The rest is for claims.

pub spec fn Groups.units_of(self, key: Text?, figure: Figure) -> Int {
  if @by_key.get(key) is some(sums) { sums.units_of(figure) } else { 0 }
}

pub spec fn Groups.total(self, figure: Figure) -> Int {
  @by_key.values().sum(sums => sums.units_of(figure))
}
