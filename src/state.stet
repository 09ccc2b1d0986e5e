// The stored data, and the rules that every change to it follows.
import server/saved_state { Tx }
import server/store
import ./access { Role }
import ./product { Price }

pub type State {
  pub prices: store.Table<Text, Price> = store.Table(),  // by product code
}

pub State is store.Tables

pub const database = saved_state.Database<State>.new()

pub State is saved_state.Stored {
  keeps_members = true

  // These are proved for every route, and also tested before each change is saved.
  fn rules(before: State, after: State, edit tx: Tx) {
    State { prices } = after  // A new table won't compile until it's listed here.
    is_manager = tx.role >= Role.manager.rank

    managers_set_prices = prices.all_changes(before.prices, (_, _, _) => is_manager)
    kept_prices = tx.keeps_rule("only a manager changes prices", managers_set_prices)
    proved require kept_prices
  }
}
