// The rules on how a carcass is entered, corrected and voided.
import server/saved_state { Tx }
import ./access { Role }
import ./amounts { Cost, Weight }
import ./breakdown { Breakdown }
import ./carcass { Carcass }
import ./correction { Values }
import ./state { State }

// Who changes a carcass, and what stays on record when they do.
pub fn keep_history(before: State, after: State, edit tx: Tx) {
  var kept = tx.keeps_rule(
    "only a manager changes carcasses",
    after.carcasses.all_changes(before.carcasses, (_, _, _) => tx.role >= Role.manager.rank),
  )
  proved require kept

  kept = tx.keeps_rule(
    "a carcass changes only by a correction",
    after.carcasses.all_changes(before.carcasses, (_, was, now) => match (was, now) {
      (none, some(new)) =>
        new.entered.is_made_in(tx) and new.voided is none and new.corrections.is_empty()
      (some(earlier), some(later)) =>
        later == Carcass { ..earlier, voided: later.voided } or is_corrected(earlier, later, tx)
      (_, none) => false
    }),
  )
  proved require kept

  kept = tx.keeps_rule(
    "a purchase date is from 2000 through tomorrow",
    after.carcasses.all_changes(before.carcasses, (_, was, now) => {
      carcass = now else return true
      carcass.bought_on == was?.bought_on or carcass.has_possible_date()
    }),
  )
  proved require kept

  kept = tx.keeps_rule(
    "only an uncut carcass is voided, and for good",
    after.carcasses.all_changes(before.carcasses, (id, was, now) => {
      if now?.voided == was?.voided { return true }
      mark = now?.voided else return false
      was?.voided is none
        and mark.stamp.is_made_in(tx)
        and after.breakdowns.count_by(it => it.standing, id) == 0
    }),
  )
  proved require kept

  // The harm: nobody can find out what a carcass used to show.
  if not tx.skips_proof {
    proved require every id: Text {
      if before.carcasses.row(id) is some(earlier) {
        after.carcasses.row(id) is some(later) and remembers(later, earlier)
      }
    }
  }
}

// Whether `later` has `earlier`'s corrections and one more, which says just what was replaced.
fn is_corrected(earlier: Carcass, later: Carcass, tx: Tx) -> Bool {
  Carcass { label, supplier, species, bought_on, kg, cost, corrections, .. } = later
  newest = corrections.last() else return false
  earlier.voided is none
    and later == Carcass { ..earlier, label, supplier, species, bought_on, kg, cost, corrections }
    and corrections[..corrections.size - 1] == earlier.corrections
    and newest.stamp.is_made_in(tx)
    and newest.was == correction.replaced(earlier, later)
    and not newest.was.is_empty()
}

// Whether `later` still has `earlier`'s corrections, and undoing any new one gives what it showed.
spec fn remembers(later: Carcass, earlier: Carcass) -> Bool {
  count = earlier.corrections.size
  undo = later.corrections.get(count)?.was else Values {}
  later.corrections.size >= count
    and later.corrections[..count] == earlier.corrections
    and undo.turn(later, earlier)
}

// A breakdown never changes, so its pieces wouldn't add up to a new weight or cost.
pub fn keep_figures(before: State, after: State, edit tx: Tx) {
  kept = tx.keeps_rule(
    "a cut carcass keeps its weight and cost",
    after.carcasses.all_changes(before.carcasses, (id, was, now) => {
      (some(earlier), some(later)) = (was, now) else return true
      later.kg == earlier.kg and later.cost == earlier.cost
        or after.breakdowns.count_by(it => it.standing, id) == 0
    }),
  )
  proved require kept
}

pub fn keep_big_losses(before: State, after: State, edit tx: Tx) {
  is_owner = tx.role >= Role.owner.rank
  kept = tx.keeps_rule(
    "after a big loss, only an owner voids a carcass or changes its figures",
    after.carcasses.all_changes(before.carcasses, (id, was, now) => {
      (some(earlier), some(later)) = (was, now) else return true
      later.kg == earlier.kg and later.cost == earlier.cost and later.voided == earlier.voided
        or is_owner
        or not before.had_big_loss(id)
    }),
  )
  proved require kept

  // The harm: a big loss leaves the reports, or shrinks in them, and no owner had a say.
  if not tx.skips_proof {
    proved require is_owner or every id: Text {
      if before.breakdowns.row(id) is some(entry)
          and Breakdown { ..entry, approved: none, voided: none }.status() is :open
          and as_bought(before, entry.carcass_id) is some(figures) {
        as_bought(after, entry.carcass_id) == figures
      }
    }
  }
}

// The weight and cost that a carcass adds to a report's `bought`, or none if it counts nowhere.
spec fn as_bought(state: State, carcass_id: Str) -> (Weight, Cost)? {
  carcass = try state.carcasses.row(carcass_id)
  if carcass.voided is none { (carcass.kg, carcass.cost) } else { none }
}
