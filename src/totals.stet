// What some carcasses add up to. A report has one of these for its total, and one for each group.
import json { Json }
import ./amounts { Kg, Money }
import ./breakdown_view { BreakdownView }
import ./carcass { Carcass }
import ./ratio { Ratio }

pub data Part { carcasses: Int = 0, kg: Kg = 0, cost: Money = 0 }

fn Part.add(edit self, carcass: Carcass) {
  @carcasses += 1
  @kg += carcass.kg
  @cost += carcass.cost
}

// The fields after `closed` are sums over the closed breakdowns.
pub type Totals {
  pub readonly bought: Part = Part {},
  pub readonly uncut: Part = Part {},
  pub readonly open: Part = Part {},
  pub readonly closed: Part = Part {},
  pub readonly cuts_kg: Kg = 0,
  pub readonly trim_kg: Kg = 0,
  pub readonly waste_kg: Kg = 0,
  pub readonly written_off: Money = 0,
  pub readonly sale_value: Money = 0,
}
  claim are_parts_of(@bought, @uncut, @open, @closed)
  claim @cuts_kg.units + @trim_kg.units + @waste_kg.units == @closed.kg.units

pub fn Totals.new() -> Totals { Totals {} }

// `standing` is the carcass's breakdown that isn't void.
pub fn Totals.add(edit self, carcass: Carcass, standing: BreakdownView?) {
  proved require is_cut_from(standing, carcass)
  claim every figure: Figure {
    @units_of(figure) == (old self).units_of(figure) + share(figure, carcass, standing)
  }

  @bought.add(carcass)
  shown = standing else return @uncut.add(carcass)
  if shown.status is not :closed { return @open.add(carcass) }

  @closed.add(carcass)
  @cuts_kg += shown.cuts_kg
  @trim_kg += shown.trim_kg
  @waste_kg += shown.waste_kg
  @written_off += shown.written_off
  @sale_value += shown.sale_value
}

pub data ClosedView {
  carcasses: Int,
  kg: Kg,
  cost: Money,
  cuts_kg: Kg,
  trim_kg: Kg,
  waste_kg: Kg,
  written_off: Money,
  sale_value: Money,
  margin: Money,
  yield_percent: Ratio?,
  margin_percent: Ratio?,
  cost_per_salable_kg: Ratio?,
}

pub ClosedView is Json { writes_null = true }

pub data TotalsView { bought: Part, uncut: Part, open: Part, closed: ClosedView }
pub TotalsView is Json

pub fn Totals.view(self) -> TotalsView {
  claim every figure: Figure { result.units_of(figure) == @units_of(figure) }
  claim result.adds_up()

  Part { carcasses, kg, cost } = @closed
  salable_kg = @cuts_kg + @trim_kg
  margin = @sale_value - cost
  closed = ClosedView {
    carcasses,
    kg,
    cost,
    cuts_kg: @cuts_kg,
    trim_kg: @trim_kg,
    waste_kg: @waste_kg,
    written_off: @written_off,
    sale_value: @sale_value,
    margin,
    yield_percent: ratio.percent(salable_kg, kg),
    margin_percent: ratio.percent(margin, @sale_value),
    cost_per_salable_kg: ratio.per_kg(cost, salable_kg),
  }

  TotalsView { bought: @bought, uncut: @uncut, open: @open, closed }
}

// The rest is for claims, which count in grams and cents.

// Each count and sum, so that a claim can speak of them all.
pub type Figure = part(PartName, Measure) | cuts_kg | trim_kg | waste_kg | written_off | sale_value

pub type PartName = bought | uncut | open | closed
pub type Measure = carcasses | kg | cost

// What one carcass adds to a figure. Only a closed breakdown is a result.
pub spec fn share(figure: Figure, carcass: Carcass, standing: BreakdownView?) -> Int {
  if figure is :part(name, measure) {
    is_in_part = match name {
      :bought => true
      :uncut => standing is none
      :open => standing is some(shown) and shown.status is not :closed
      :closed => standing is some(shown) and shown.status is :closed
    }

    alone = Part { carcasses: 1, kg: carcass.kg, cost: carcass.cost }
    return if is_in_part { alone.units_of(measure) } else { 0 }
  }

  shown = standing else return 0
  if shown.status is not :closed { return 0 }
  match figure {
    :cuts_kg => shown.cuts_kg.units
    :trim_kg => shown.trim_kg.units
    :waste_kg => shown.waste_kg.units
    :written_off => shown.written_off.units
    :sale_value => shown.sale_value.units
    :part(_, _) => 0
  }
}

spec fn Part.units_of(self, measure: Measure) -> Int {
  match measure {
    :carcasses => @carcasses
    :kg => @kg.units
    :cost => @cost.units
  }
}

pub spec fn Totals.units_of(self, figure: Figure) -> Int {
  match figure {
    :part(:bought, measure) => @bought.units_of(measure)
    :part(:uncut, measure) => @uncut.units_of(measure)
    :part(:open, measure) => @open.units_of(measure)
    :part(:closed, measure) => @closed.units_of(measure)
    :cuts_kg => @cuts_kg.units
    :trim_kg => @trim_kg.units
    :waste_kg => @waste_kg.units
    :written_off => @written_off.units
    :sale_value => @sale_value.units
  }
}

pub spec fn TotalsView.units_of(self, figure: Figure) -> Int {
  match figure {
    :part(:bought, measure) => @bought.units_of(measure)
    :part(:uncut, measure) => @uncut.units_of(measure)
    :part(:open, measure) => @open.units_of(measure)
    :part(:closed, measure) => @closed.part().units_of(measure)
    :cuts_kg => @closed.cuts_kg.units
    :trim_kg => @closed.trim_kg.units
    :waste_kg => @closed.waste_kg.units
    :written_off => @closed.written_off.units
    :sale_value => @closed.sale_value.units
  }
}

spec fn ClosedView.part(self) -> Part { Part { carcasses: @carcasses, kg: @kg, cost: @cost } }

pub spec fn is_cut_from(standing: BreakdownView?, carcass: Carcass) -> Bool {
  shown = standing else return true
  shown.cuts_kg.units + shown.trim_kg.units + shown.waste_kg.units == carcass.kg.units
}

spec fn are_parts_of(whole: Part, a: Part, b: Part, c: Part) -> Bool {
  whole.carcasses == a.carcasses + b.carcasses + c.carcasses
    and whole.kg.units == a.kg.units + b.kg.units + c.kg.units
    and whole.cost.units == a.cost.units + b.cost.units + c.cost.units
}

// Whether someone who checks these figures against each other by hand finds that they agree.
pub spec fn TotalsView.adds_up(self) -> Bool {
  ClosedView { kg, cost, sale_value, margin, .. } = @closed
  salable_grams = @closed.cuts_kg.units + @closed.trim_kg.units
  are_parts_of(@bought, @uncut, @open, @closed.part())
    and salable_grams + @closed.waste_kg.units == kg.units
    and margin.units == sale_value.units - cost.units
    and ratio.is_quotient(@closed.yield_percent, 10_000 * salable_grams, kg.units)
    and ratio.is_quotient(@closed.margin_percent, 10_000 * margin.units, sale_value.units)
    and ratio.is_quotient(@closed.cost_per_salable_kg, 1_000 * cost.units, salable_grams)
}
