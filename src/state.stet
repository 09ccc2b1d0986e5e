// The stored data, and which rules every change to it follows.
part lookups

import server/saved_state { Tx }
import server/store
import ./breakdown { Breakdown }
import ./breakdown_rules
import ./carcass { Carcass }
import ./carcass_rules
import ./product { Price }
import ./shop_limit { ShopLimit }
import ./shop_rules

pub type State {
  pub prices: store.Table<Text, Price> = store.Table(),       // by product code
  pub carcasses: store.Table<Text, Carcass> = store.Table(),  // by id
  pub breakdowns: store.Table<Text, Breakdown, store.InMemory, BreakdownIndexes> = store.Table(),
  pub shop_limit: ShopLimit = ShopLimit {},
}

pub State is store.Tables

pub const database = saved_state.Database<State>.new()

pub State is saved_state.Stored {
  keeps_members = true

  // `stet prove` shows that no route can break a rule. One that's given to `tx.keeps_rule` is also
  // tested before each change is saved. One that's under `if not tx.skips_proof` asks what only a
  // proof can, so it never runs.
  fn rules(before: State, after: State, edit tx: Tx) {
    // A new table won't compile until it's listed here. Give it rules too.
    State { prices: _, carcasses: _, breakdowns: _, shop_limit: _ } = after

    shop_rules.keep_limit_and_prices(before, after, edit tx)
    carcass_rules.keep_history(before, after, edit tx)
    carcass_rules.keep_figures(before, after, edit tx)
    carcass_rules.keep_big_losses(before, after, edit tx)
    breakdown_rules.keep_submissions(before, after, edit tx)
    breakdown_rules.keep_history(before, after, edit tx)

    // The harm, which takes the rules on both tables to prevent: the book has two weights or two
    // costs for one carcass.
    if not tx.skips_proof {
      proved require if before.has_matching_figures() { after.has_matching_figures() }
    }
  }
}

// Whether each breakdown that isn't void has its carcass's weight and cost.
spec fn State.has_matching_figures(self) -> Bool {
  every id: Text {
    if @breakdowns.row(id) is some(entry) and entry.voided is none {
      @carcasses.row(entry.carcass_id) is some(carcass)
        and entry.costing.carcass_kg == carcass.kg
        and entry.costing.cost == carcass.cost
    }
  }
}

pub proof fn new_book_has_matching_figures() { claim State {}.has_matching_figures() }
