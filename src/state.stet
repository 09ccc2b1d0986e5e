// The stored data, and the rules that every change to it follows.
import error
import server/saved_state { Tx }
import server/store
import ./access { Role }
import ./amounts { Cost, Weight }
import ./breakdown { Breakdown }
import ./carcass { Carcass }
import ./correction { Values }
import ./product { Price }
import ./shop_limit { ShopLimit }
import ./stamp { Stamp }

pub data BreakdownIndexes {
  carcass: store.Index<Text>,
  standing: store.Index<Text>,  // by carcass too, but without those that are void
  big_loss: store.Index<Text>,  // by carcass too, but only those that started open
  status: store.Index<Text>,
}

pub BreakdownIndexes is store.Indexes<Text, Breakdown> {
  fn add_keys(edit self, _id: Text, entry: Breakdown) {
    // The rules and the routes both trust these indexes, so only these claims would notice a slip.
    claim every key: Text {
      @standing.has(key)
        == ((old @standing).has(key) or key == entry.carcass_id and entry.voided is none)
    }

    claim every key: Text {
      @big_loss.has(key)
        == ((old @big_loss).has(key) or key == entry.carcass_id and entry.needed_approval())
    }

    @carcass.add(entry.carcass_id)
    @status.add(entry.status().name)
    if entry.voided is none { @standing.add_unique(entry.carcass_id) }
    if entry.needed_approval() { @big_loss.add(entry.carcass_id) }
  }
}

pub type State {
  pub prices: store.Table<Text, Price> = store.Table(),       // by product code
  pub carcasses: store.Table<Text, Carcass> = store.Table(),  // by id
  pub breakdowns: store.Table<Text, Breakdown, store.InMemory, BreakdownIndexes> = store.Table(),
  pub shop_limit: ShopLimit = ShopLimit {},
}

pub State is store.Tables

// Returns the carcass's breakdown that isn't void, with its id.
pub fn State.breakdown_of(self, carcass_id: Str) -> (Text, Breakdown)? {
  claim if result is some((id, entry)) {
    @breakdowns.row(id) == entry and entry.carcass_id == carcass_id and entry.voided is none
  }

  claim if result is none {
    every id: Text {
      if @breakdowns.row(id) is some(entry) and entry.carcass_id == carcass_id {
        entry.voided is not none
      }
    }
  }

  @breakdowns.find(it => it.standing, carcass_id)
}

// Whether the carcass is in the book and isn't void, and any breakdowns that it has are void.
pub spec fn State.is_uncut(self, carcass_id: Str) -> Bool {
  @carcasses.row(carcass_id) is some(carcass) and carcass.voided is none and every id: Text {
    if @breakdowns.row(id) is some(entry) and entry.carcass_id == carcass_id {
      entry.voided is not none
    }
  }
}

// Returns a carcass that can still be cut or voided, or fails with the reason why it can't.
pub fn State.uncut_carcass(self, id: Str) -> Carcass {
  claim succeeds == @is_uncut(id)
  claim if succeeds { @carcasses.row(id) == result }

  carcass = error.found(@carcasses.get(id))
  if carcass.voided is not none { fail error.conflict("this carcass is void", code: "void") }
  if @breakdowns.count_by(it => it.standing, id) > 0 {
    fail error.conflict("this carcass has a breakdown that isn't void", code: "already_cut")
  }

  carcass
}

// Whether the carcass has ever had a breakdown that started open, even one that's now void.
pub fn State.had_big_loss(self, carcass_id: Str) -> Bool {
  claim result == any id: Text {
    @breakdowns.row(id) is some(entry)
      and entry.carcass_id == carcass_id
      and entry.needed_approval()
  }

  @breakdowns.count_by(it => it.big_loss, carcass_id) > 0
}

pub const database = saved_state.Database<State>.new()

pub State is saved_state.Stored {
  keeps_members = true

  // These are proved for every route, and also tested before each change is saved.
  fn rules(before: State, after: State, edit tx: Tx) {
    // A new table won't compile until it's listed here.
    State { prices, carcasses, breakdowns, shop_limit } = after
    is_manager = tx.role >= Role.manager.rank
    is_owner = tx.role >= Role.owner.rank

    owner_sets_limit = shop_limit == before.shop_limit
      or is_owner and shop_limit.set is some(change) and is_signed(change, tx)

    kept_limit = tx.keeps_rule("only an owner changes the shop's limit", owner_sets_limit)
    proved require kept_limit

    managers_set_prices = prices.all_changes(before.prices, (_, _, _) => is_manager)
    kept_prices = tx.keeps_rule("only a manager changes prices", managers_set_prices)
    proved require kept_prices

    managers_keep_carcasses = carcasses.all_changes(before.carcasses, (_, _, _) => is_manager)
    kept_managers = tx.keeps_rule("only a manager changes carcasses", managers_keep_carcasses)
    proved require kept_managers

    carcasses_stay = carcasses.all_changes(before.carcasses, (_, was, now) => {
      match (was, now) {
        (none, some(new)) =>
          is_signed(new.entered, tx) and new.voided is none and new.corrections.is_empty()
        (some(earlier), some(later)) =>
          later == Carcass { ..earlier, voided: later.voided } or is_corrected(earlier, later, tx)
        (_, none) => false
      }
    })

    kept_carcasses = tx.keeps_rule("a carcass changes only by a correction", carcasses_stay)
    proved require kept_carcasses

    dates_are_possible = carcasses.all_changes(before.carcasses, (_, was, now) => {
      carcass = now else return true
      carcass.bought_on == was?.bought_on or carcass.has_possible_date()
    })

    kept_dates = tx.keeps_rule("a purchase date is from 2000 through tomorrow", dates_are_possible)
    proved require kept_dates

    // Its breakdown never changes, so the pieces would no longer add up to it.
    cut_figures_stay = carcasses.all_changes(before.carcasses, (id, was, now) => {
      (some(earlier), some(later)) = (was, now) else return true
      later.kg == earlier.kg and later.cost == earlier.cost
        or breakdowns.count_by(it => it.standing, id) == 0
    })

    kept_figures = tx.keeps_rule("a cut carcass keeps its weight and cost", cut_figures_stay)
    proved require kept_figures

    voided_uncut = carcasses.all_changes(before.carcasses, (id, was, now) => {
      if now?.voided == was?.voided { return true }
      mark = now?.voided else return false
      was?.voided is none
        and is_signed(mark.stamp, tx)
        and breakdowns.count_by(it => it.standing, id) == 0
    })

    kept_uncut = tx.keeps_rule("only an uncut carcass is voided, and for good", voided_uncut)
    proved require kept_uncut

    losses_stay = carcasses.all_changes(before.carcasses, (id, was, now) => {
      (some(earlier), some(later)) = (was, now) else return true
      later.kg == earlier.kg and later.cost == earlier.cost and later.voided == earlier.voided
        or is_owner
        or not before.had_big_loss(id)
    })

    kept_losses = tx.keeps_rule(
      "after a big loss, only an owner voids a carcass or changes its figures",
      losses_stay,
    )
    proved require kept_losses

    starts_right = breakdowns.all_changes(before.breakdowns, (_, was, now) => {
      match (was, now) {
        (none, some(new)) => is_signed(new.submitted, tx) and after.agrees_with(new)
        _ => true
      }
    })

    kept_start = tx.keeps_rule("a new breakdown matches its carcass and the prices", starts_right)
    proved require kept_start

    // A change that's made for nobody has "" as its user, so the real author could approve it.
    has_author = breakdowns.all_new_values(before.breakdowns, it => it.submitted.by, by => by != "")
    kept_author = tx.keeps_rule("a breakdown has an author", has_author)
    proved require kept_author

    // Only proofs can ask this, so it isn't tested as a change is saved.
    if not tx.skips_proof {
      proved require every id: Text {
        if before.breakdowns.row(id) is none and breakdowns.row(id) is some(new) {
          new.costing.is_fair()
        }
      }

      // The harm: a big loss goes into the book with nobody asked to look.
      proved require every id: Text {
        if before.breakdowns.row(id) is none and breakdowns.row(id) is some(new) {
          new.status() is :open or after.is_small_loss(new)
        }
      }

      // The harm: a loss that somebody had to look at leaves the reports, or shrinks in them, and
      // no owner had a say.
      proved require is_owner or every id: Text {
        if before.breakdowns.row(id) is some(entry)
            and Breakdown { ..entry, approved: none, voided: none }.status() is :open
            and before.as_bought(entry.carcass_id) is some(figures) {
          after.as_bought(entry.carcass_id) == figures
        }
      }

      // The harm: the book has two weights or two costs for one carcass.
      proved require if before.has_matching_figures() { after.has_matching_figures() }

      // The harm: nobody can find out what a carcass used to show.
      proved require every id: Text {
        if before.carcasses.row(id) is some(earlier) {
          carcasses.row(id) is some(later) and remembers(later, earlier)
        }
      }
    }

    breakdowns_stay = breakdowns.all_changes(before.breakdowns, (_, was, now) => {
      earlier = was else return true
      now is some(later)
        and later == Breakdown { ..earlier, approved: later.approved, voided: later.voided }
    })

    kept_breakdowns = tx.keeps_rule("a breakdown stays as it was submitted", breakdowns_stay)
    proved require kept_breakdowns

    approved_by_another = breakdowns.all_changes(before.breakdowns, (_, was, now) => {
      if now?.approved == was?.approved { return true }
      was is some(earlier)
        and earlier.status() is :open
        and now?.approved is some(approval)
        and is_signed(approval, tx)
        and is_manager
        and approval.by != earlier.submitted.by
    })

    kept_approval = tx.keeps_rule("only another manager approves, once", approved_by_another)
    proved require kept_approval

    voided_by_manager = breakdowns.all_changes(before.breakdowns, (_, was, now) => {
      if now?.voided == was?.voided { return true }
      earlier = was else return false
      mark = now?.voided else return false
      is_own_open = earlier.status() is :open and earlier.submitted.by == tx.user_id
      earlier.voided is none and is_signed(mark.stamp, tx) and is_manager and not is_own_open
    })

    kept_voiding =
      tx.keeps_rule("a manager voids for good, but not their own open breakdown", voided_by_manager)
    proved require kept_voiding

    // A proof starts from any rows at all, so this says that no change adds a second.
    counted_once = breakdowns.all_changes(before.breakdowns, (_, _, now) => {
      entry = now else return true
      count = breakdowns.count_by(it => it.standing, entry.carcass_id)
      count <= 1 or count <= before.breakdowns.count_by(it => it.standing, entry.carcass_id)
    })

    kept_once = tx.keeps_rule("a carcass's cost is counted once", counted_once)
    proved require kept_once
  }
}

fn is_signed(stamp: Stamp, tx: Tx) -> Bool { stamp.by == tx.user_id and stamp.at == tx.now }

// Whether `later` has `earlier`'s corrections and one more, which says just what was replaced.
fn is_corrected(earlier: Carcass, later: Carcass, tx: Tx) -> Bool {
  Carcass { label, supplier, species, bought_on, kg, cost, corrections, .. } = later
  newest = corrections.last() else return false
  earlier.voided is none
    and later == Carcass { ..earlier, label, supplier, species, bought_on, kg, cost, corrections }
    and corrections[..corrections.size - 1] == earlier.corrections
    and is_signed(newest.stamp, tx)
    and newest.was == correction.replaced(earlier, later)
    and not newest.was.is_empty()
}

// Whether `later` still has `earlier`'s corrections, and undoing any new one gives what it showed.
spec fn remembers(later: Carcass, earlier: Carcass) -> Bool {
  count = earlier.corrections.size
  undo = later.corrections.get(count)?.was else Values {}
  later.corrections.size >= count
    and later.corrections[..count] == earlier.corrections
    and undo.turn(later, earlier)
}

// The weight and cost that a carcass adds to a report's `bought`, or none if it counts nowhere.
spec fn State.as_bought(self, carcass_id: Str) -> (Weight, Cost)? {
  carcass = try @carcasses.row(carcass_id)
  if carcass.voided is none { (carcass.kg, carcass.cost) } else { none }
}

// Whether each breakdown that isn't void has its carcass's weight and cost.
spec fn State.has_matching_figures(self) -> Bool {
  every id: Text {
    if @breakdowns.row(id) is some(entry) and entry.voided is none {
      @carcasses.row(entry.carcass_id) is some(carcass)
        and entry.costing.carcass_kg == carcass.kg
        and entry.costing.cost == carcass.cost
    }
  }
}

pub proof fn new_book_has_matching_figures() { claim State {}.has_matching_figures() }

// Whether something can be sold, and the waste is within both the carcass's limit and the shop's.
spec fn State.is_small_loss(self, entry: Breakdown) -> Bool {
  carcass = @carcasses.row(entry.carcass_id) else return false
  waste = entry.costing.waste_kg.units * 10_000
  entry.costing.pieces.size > 0
    and waste <= carcass.max_waste_percent.units * carcass.kg.units
    and waste <= @shop_limit.max_waste_percent.units * carcass.kg.units
}

fn State.agrees_with(self, entry: Breakdown) -> Bool {
  carcass = @carcasses.get(entry.carcass_id) else return false
  carcass.voided is none
    and entry.costing.carcass_kg == carcass.kg
    and entry.costing.cost == carcass.cost
    and entry.max_waste_percent == min(carcass.max_waste_percent, @shop_limit.max_waste_percent)
    and entry.costing.pieces.all(piece => {
      @prices.get(piece.product) == Price { kind: piece.kind, per_kg: piece.price_per_kg }
    })
}
