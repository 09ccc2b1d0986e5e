// The rules on how a breakdown is submitted, approved and voided.
import server/saved_state { Tx }
import ./access { Role }
import ./breakdown { Breakdown }
import ./product { Price }
import ./state { State }

// What a new breakdown has to be.
pub fn keep_submissions(before: State, after: State, edit tx: Tx) {
  var kept = tx.keeps_rule(
    "a new breakdown matches its carcass, the shop's limit and the prices",
    after.breakdowns.all_changes(before.breakdowns, (_, was, now) => {
      (none, some(new)) = (was, now) else return true
      carcass = after.carcasses.get(new.carcass_id) else return false
      new.submitted.is_made_in(tx)
        and carcass.voided is none
        and new.costing.carcass_kg == carcass.kg
        and new.costing.cost == carcass.cost
        and new.max_waste_percent
          == min(carcass.max_waste_percent, after.shop_limit.max_waste_percent)
        and has_listed_prices(after, new)
    }),
  )
  proved require kept

  // A change that's made for nobody has "" as its user, so the real author could approve it.
  kept = tx.keeps_rule(
    "a breakdown has an author",
    after.breakdowns.all_new_values(before.breakdowns, it => it.submitted.by, by => by != ""),
  )
  proved require kept

  // A proof starts from any rows at all, so this says that no change adds a second.
  kept = tx.keeps_rule(
    "a carcass's cost is counted once",
    after.breakdowns.all_changes(before.breakdowns, (_, _, now) => {
      entry = now else return true
      count = after.breakdowns.count_by(it => it.standing, entry.carcass_id)
      count <= 1 or count <= before.breakdowns.count_by(it => it.standing, entry.carcass_id)
    }),
  )
  proved require kept

  if not tx.skips_proof {
    // The harm: a cent goes to the wrong piece.
    proved require every id: Text {
      if before.breakdowns.row(id) is none and after.breakdowns.row(id) is some(new) {
        new.costing.is_fair()
      }
    }

    // The harm: a big loss goes into the book with nobody asked to look.
    proved require every id: Text {
      if before.breakdowns.row(id) is none and after.breakdowns.row(id) is some(new) {
        new.status() is :open or is_small_loss(after, new)
      }
    }
  }
}

fn has_listed_prices(state: State, entry: Breakdown) -> Bool {
  entry.costing.pieces.all(piece => {
    state.prices.get(piece.product) == Price { kind: piece.kind, per_kg: piece.price_per_kg }
  })
}

// Whether something can be sold, and the waste is within both the carcass's limit and the shop's.
spec fn is_small_loss(state: State, entry: Breakdown) -> Bool {
  carcass = state.carcasses.row(entry.carcass_id) else return false
  waste = entry.costing.waste_kg.units * 10_000
  entry.costing.pieces.size > 0
    and waste <= carcass.max_waste_percent.units * carcass.kg.units
    and waste <= state.shop_limit.max_waste_percent.units * carcass.kg.units
}

// What may happen to a breakdown once it's in the book, and who may do it.
pub fn keep_history(before: State, after: State, edit tx: Tx) {
  is_manager = tx.role >= Role.manager.rank
  var kept = tx.keeps_rule(
    "a breakdown stays as it was submitted",
    after.breakdowns.all_changes(before.breakdowns, (_, was, now) => {
      earlier = was else return true
      now is some(later)
        and later == Breakdown { ..earlier, approved: later.approved, voided: later.voided }
    }),
  )
  proved require kept

  kept = tx.keeps_rule(
    "only another manager approves, once",
    after.breakdowns.all_changes(before.breakdowns, (_, was, now) => {
      if now?.approved == was?.approved { return true }
      was is some(earlier)
        and earlier.status() is :open
        and now?.approved is some(approval)
        and approval.is_made_in(tx)
        and is_manager
        and approval.by != earlier.submitted.by
    }),
  )
  proved require kept

  kept = tx.keeps_rule(
    "a manager voids for good, but not their own open breakdown",
    after.breakdowns.all_changes(before.breakdowns, (_, was, now) => {
      if now?.voided == was?.voided { return true }
      earlier = was else return false
      mark = now?.voided else return false
      is_own_open = earlier.status() is :open and earlier.submitted.by == tx.user_id
      earlier.voided is none and mark.stamp.is_made_in(tx) and is_manager and not is_own_open
    }),
  )
  proved require kept
}
