// What some carcasses add up to. A report has one of these for its total, and one for each group.
import json { Json }
import ./amounts { Kg, Money }
import ./breakdown_view { BreakdownView }
import ./carcass { Carcass }
import ./ratio { Ratio }

pub data Part { carcasses: Int = 0, kg: Kg = 0, cost: Money = 0 }

fn Part.add(edit self, carcass: Carcass) {
  @carcasses += 1
  @kg += carcass.kg
  @cost += carcass.cost
}

// The fields after `closed` are sums over the closed breakdowns.
pub type Totals {
  pub readonly bought: Part = Part {},
  pub readonly uncut: Part = Part {},
  pub readonly open: Part = Part {},
  pub readonly closed: Part = Part {},
  pub readonly cuts_kg: Kg = 0,
  pub readonly trim_kg: Kg = 0,
  pub readonly waste_kg: Kg = 0,
  pub readonly written_off: Money = 0,
  pub readonly sale_value: Money = 0,
}

pub fn Totals.new() -> Totals { Totals {} }

// `standing` is the carcass's breakdown that isn't void.
pub fn Totals.add(edit self, carcass: Carcass, standing: BreakdownView?) {
  @bought.add(carcass)
  shown = standing else return @uncut.add(carcass)
  if shown.status is not :closed { return @open.add(carcass) }

  @closed.add(carcass)
  @cuts_kg += shown.cuts_kg
  @trim_kg += shown.trim_kg
  @waste_kg += shown.waste_kg
  @written_off += shown.written_off
  @sale_value += shown.sale_value
}

pub data ClosedView {
  carcasses: Int,
  kg: Kg,
  cost: Money,
  cuts_kg: Kg,
  trim_kg: Kg,
  waste_kg: Kg,
  written_off: Money,
  sale_value: Money,
  margin: Money,
  yield_percent: Ratio?,
  margin_percent: Ratio?,
  cost_per_salable_kg: Ratio?,
}

pub ClosedView is Json { writes_null = true }

pub data TotalsView { bought: Part, uncut: Part, open: Part, closed: ClosedView }
pub TotalsView is Json

pub fn Totals.view(self) -> TotalsView {
  Part { carcasses, kg, cost } = @closed
  salable_kg = @cuts_kg + @trim_kg
  margin = @sale_value - cost
  closed = ClosedView {
    carcasses,
    kg,
    cost,
    cuts_kg: @cuts_kg,
    trim_kg: @trim_kg,
    waste_kg: @waste_kg,
    written_off: @written_off,
    sale_value: @sale_value,
    margin,
    yield_percent: ratio.percent(salable_kg, kg),
    margin_percent: ratio.percent(margin, @sale_value),
    cost_per_salable_kg: ratio.per_kg(cost, salable_kg),
  }

  TotalsView { bought: @bought, uncut: @uncut, open: @open, closed }
}
