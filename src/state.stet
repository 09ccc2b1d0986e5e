// The stored data, and the rules that every change to it follows.
import error
import server/saved_state { Tx }
import server/store
import ./breakdown { Breakdown }
import ./breakdown_rules
import ./carcass { Carcass }
import ./carcass_rules
import ./product { Price }
import ./shop_limit { ShopLimit }
import ./shop_rules

pub data BreakdownIndexes {
  carcass: store.Index<Text>,
  standing: store.Index<Text>,  // by carcass too, but without those that are void
  big_loss: store.Index<Text>,  // by carcass too, but only those that started open
  status: store.Index<Text>,
}

pub BreakdownIndexes is store.Indexes<Text, Breakdown> {
  fn add_keys(edit self, _id: Text, entry: Breakdown) {
    // The rules and the routes both trust these indexes, so only these claims would notice a slip.
    claim every key: Text {
      @standing.has(key)
        == ((old @standing).has(key) or key == entry.carcass_id and entry.voided is none)
    }

    claim every key: Text {
      @big_loss.has(key)
        == ((old @big_loss).has(key) or key == entry.carcass_id and entry.needed_approval())
    }

    @carcass.add(entry.carcass_id)
    @status.add(entry.status().name)
    if entry.voided is none { @standing.add_unique(entry.carcass_id) }
    if entry.needed_approval() { @big_loss.add(entry.carcass_id) }
  }
}

pub type State {
  pub prices: store.Table<Text, Price> = store.Table(),       // by product code
  pub carcasses: store.Table<Text, Carcass> = store.Table(),  // by id
  pub breakdowns: store.Table<Text, Breakdown, store.InMemory, BreakdownIndexes> = store.Table(),
  pub shop_limit: ShopLimit = ShopLimit {},
}

pub State is store.Tables

// Returns the carcass's breakdown that isn't void, with its id.
pub fn State.breakdown_of(self, carcass_id: Str) -> (Text, Breakdown)? {
  claim if result is some((id, entry)) {
    @breakdowns.row(id) == entry and entry.carcass_id == carcass_id and entry.voided is none
  }

  claim if result is none {
    every id: Text {
      if @breakdowns.row(id) is some(entry) and entry.carcass_id == carcass_id {
        entry.voided is not none
      }
    }
  }

  @breakdowns.find(it => it.standing, carcass_id)
}

// Whether the carcass is in the book and isn't void, and any breakdowns that it has are void.
pub spec fn State.is_uncut(self, carcass_id: Str) -> Bool {
  @carcasses.row(carcass_id) is some(carcass) and carcass.voided is none and every id: Text {
    if @breakdowns.row(id) is some(entry) and entry.carcass_id == carcass_id {
      entry.voided is not none
    }
  }
}

// Returns a carcass that can still be cut or voided, or fails with the reason why it can't.
pub fn State.uncut_carcass(self, id: Str) -> Carcass {
  claim succeeds == @is_uncut(id)
  claim if succeeds { @carcasses.row(id) == result }

  carcass = error.found(@carcasses.get(id))
  if carcass.voided is not none { fail error.conflict("this carcass is void", code: "void") }
  if @breakdowns.count_by(it => it.standing, id) > 0 {
    fail error.conflict("this carcass has a breakdown that isn't void", code: "already_cut")
  }

  carcass
}

// Whether the carcass has ever had a breakdown that started open, even one that's now void.
pub fn State.had_big_loss(self, carcass_id: Str) -> Bool {
  claim result == any id: Text {
    @breakdowns.row(id) is some(entry)
      and entry.carcass_id == carcass_id
      and entry.needed_approval()
  }

  @breakdowns.count_by(it => it.big_loss, carcass_id) > 0
}

pub const database = saved_state.Database<State>.new()

pub State is saved_state.Stored {
  keeps_members = true

  // `stet prove` shows that no route can break a rule. One that's given to `tx.keeps_rule` is also
  // tested before each change is saved. One that's under `if not tx.skips_proof` asks what only a
  // proof can, so it never runs.
  fn rules(before: State, after: State, edit tx: Tx) {
    // A new table won't compile until it's listed here. Give it rules too.
    State { prices: _, carcasses: _, breakdowns: _, shop_limit: _ } = after

    shop_rules.keep_limit_and_prices(before, after, edit tx)
    carcass_rules.keep_history(before, after, edit tx)
    carcass_rules.keep_figures(before, after, edit tx)
    carcass_rules.keep_big_losses(before, after, edit tx)
    breakdown_rules.keep_submissions(before, after, edit tx)
    breakdown_rules.keep_history(before, after, edit tx)

    // The harm, which takes the rules on both tables to prevent: the book has two weights or two
    // costs for one carcass.
    if not tx.skips_proof {
      proved require if before.has_matching_figures() { after.has_matching_figures() }
    }
  }
}

// Whether each breakdown that isn't void has its carcass's weight and cost.
spec fn State.has_matching_figures(self) -> Bool {
  every id: Text {
    if @breakdowns.row(id) is some(entry) and entry.voided is none {
      @carcasses.row(entry.carcass_id) is some(carcass)
        and entry.costing.carcass_kg == carcass.kg
        and entry.costing.cost == carcass.cost
    }
  }
}

pub proof fn new_book_has_matching_figures() { claim State {}.has_matching_figures() }
