// A breakdown as clients see it. Percentages, sale values and costs per kg are rounded here, for
// people to read and for reports to add up, and nothing is decided by them.
import json { Json }
import ./amounts { Kg, Money, Percent, Weight }
import ./breakdown { Breakdown, Status }
import ./costing { Piece }
import ./product { Kind }
import ./stamp { Stamp, VoidingView }

pub data PieceView {
  product: Text,
  kind: Kind,
  kg: Kg,
  price_per_kg: Money,
  sale_value: Money,
  cost: Money,
  cost_per_kg: Money,
}

pub data BreakdownView {
  id: Text,
  carcass_id: Text,
  status: Status,
  carcass_kg: Kg,
  cuts_kg: Kg,
  trim_kg: Kg,
  waste_kg: Kg,
  max_waste_kg: Kg,
  yield_percent: Percent,
  waste_percent: Percent,
  cost: Money,
  written_off: Money,
  sale_value: Money,
  margin: Money,
  pieces: List<PieceView>,
  submitted: Stamp,
  approved: Stamp?,
  voided: VoidingView?,
}

pub BreakdownView is Json { writes_null = true }

// Whether `shown` is the whole number nearest to numerator / denominator, with a half going up.
spec fn is_rounded(shown: Int, numerator: Int, denominator: Int) -> Bool {
  (2 * shown - 1) * denominator <= 2 * numerator < (2 * shown + 1) * denominator
}

fn piece_view(piece: Piece, cost: Money) -> PieceView {
  Piece { product, kind, kg, price_per_kg } = piece
  sale_value =
    Money(price_per_kg).mul(Kg(kg), :half_up) else panic("weights and prices are limited")
  cost_per_kg = cost.mul_div(Kg(1).units, kg.units, :half_up) else panic("costs are limited")
  PieceView { product, kind, kg, price_per_kg, sale_value, cost, cost_per_kg }
}

fn kg_of(pieces: [Piece], kind: Kind) -> Kg {
  pieces.sum(piece => if piece.kind == kind { Kg(piece.kg) } else { Kg(0) })
}

fn percent_of(part: Kg, whole: Weight) -> Percent {
  Percent(100).mul_div(part.units, whole.units, :half_up) else panic("a part is at most 100%")
}

pub fn of(id: Str, entry: Breakdown) -> BreakdownView {
  // What's sent is what was proved of the Breakdown.
  claim result.id == id and result.carcass_id == entry.carcass_id
  claim result.status == entry.status()
  claim result.submitted == entry.submitted and result.approved == entry.approved
  claim stamp.shows(result.voided, entry.voided)
  claim result.carcass_kg == entry.costing.carcass_kg and result.waste_kg == entry.costing.waste_kg
  claim result.cost == entry.costing.cost and result.pieces.size == entry.costing.pieces.size
  claim every i in 0..result.pieces.size {
    result.pieces[i].cost == entry.costing.shares[i]
      and result.pieces[i].product == entry.costing.pieces[i].product
      and result.pieces[i].kind == entry.costing.pieces[i].kind
      and result.pieces[i].kg == entry.costing.pieces[i].kg
      and result.pieces[i].price_per_kg == entry.costing.pieces[i].price_per_kg
  }

  // The yield is the salable share of the carcass, in hundredths of a percent.
  spec pieces = entry.costing.pieces
  spec salable_grams = pieces.sum(piece => piece.kg.units)
  claim is_rounded(result.yield_percent.units, 10_000 * salable_grams, result.carcass_kg.units)
  claim result.yield_percent.units + result.waste_percent.units == 10_000
  claim result.cuts_kg.units == pieces.sum(it => if it.kind is :cut { it.kg.units } else { 0 })
  claim result.trim_kg.units == pieces.sum(it => if it.kind is :trim { it.kg.units } else { 0 })

  // The limit shown is the most whole grams that are within it.
  spec allowed = entry.max_waste_percent.units * result.carcass_kg.units
  claim result.max_waste_kg.units * 10_000 <= allowed < (result.max_waste_kg.units + 1) * 10_000

  // A sale value is in cents, and a cost per kg is in cents for 1,000 grams.
  claim every shown in result.pieces {
    is_rounded(shown.sale_value.units, shown.kg.units * shown.price_per_kg.units, 1_000)
      and is_rounded(shown.cost_per_kg.units, shown.cost.units * 1_000, shown.kg.units)
  }

  claim result.sale_value.units == result.pieces.sum(shown => shown.sale_value.units)
  claim result.margin.units == result.sale_value.units - result.cost.units

  // The harm: a butcher who checks the figures by hand finds that they disagree.
  claim result.cuts_kg.units + result.trim_kg.units + result.waste_kg.units
    == result.carcass_kg.units
  claim result.pieces.sum(shown => shown.cost.units) + result.written_off.units == result.cost.units
  claim if result.pieces.size > 0 { result.written_off == 0 }
  claim 0 <= result.yield_percent <= 100
  claim if result.status is :open {
    result.waste_kg > result.max_waste_kg or result.pieces.size == 0
  }

  claim if result.status is :closed and result.approved is none {
    result.waste_kg <= result.max_waste_kg and result.written_off == 0
  }

  // An entry that couldn't be shown would break every list that it's in, and can't be removed.
  claim never panics

  figures = entry.costing
  yield_percent = percent_of(figures.carcass_kg - figures.waste_kg, figures.carcass_kg)
  shown_pieces =
    List.filled_by(figures.pieces.size, i => piece_view(figures.pieces[i], figures.shares[i]))

  // A gram sells for at most 100,000 cents, and the pieces weigh no more than the carcass, so this
  // sum fits.
  prove every i, shown in shown_pieces {
    0 <= shown.sale_value.units <= 100_000 * pieces[i].kg.units
  }

  prove shown_pieces.sum(shown => shown.sale_value.units) <= 100_000 * salable_grams
  sale_value = shown_pieces.sum(shown => shown.sale_value)
  BreakdownView {
    id,
    carcass_id: entry.carcass_id,
    status: entry.status(),
    carcass_kg: figures.carcass_kg,
    cuts_kg: kg_of(figures.pieces, :cut),
    trim_kg: kg_of(figures.pieces, :trim),
    waste_kg: figures.waste_kg,
    max_waste_kg: breakdown.max_waste_kg(figures.carcass_kg, entry.max_waste_percent),
    yield_percent,
    waste_percent: Percent(100) - yield_percent,
    cost: figures.cost,
    written_off: figures.written_off(),
    sale_value,
    margin: sale_value - figures.cost,
    pieces: shown_pieces,
    submitted: entry.submitted,
    approved: entry.approved,
    voided: entry.voided.map(mark => mark.view()),
  }
}
