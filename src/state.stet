// The stored data, and the rules that every change to it follows.
import server/saved_state { Tx }
import server/store
import ./access { Role }
import ./carcass { Carcass }
import ./product { Price }
import ./stamp { Stamp }

pub type State {
  pub prices: store.Table<Text, Price> = store.Table(),       // by product code
  pub carcasses: store.Table<Text, Carcass> = store.Table(),  // by id
}

pub State is store.Tables

pub const database = saved_state.Database<State>.new()

pub State is saved_state.Stored {
  keeps_members = true

  // These are proved for every route, and also tested before each change is saved.
  fn rules(before: State, after: State, edit tx: Tx) {
    State { prices, carcasses } = after  // A new table won't compile until it's listed here.
    is_manager = tx.role >= Role.manager.rank

    managers_set_prices = prices.all_changes(before.prices, (_, _, _) => is_manager)
    kept_prices = tx.keeps_rule("only a manager changes prices", managers_set_prices)
    proved require kept_prices

    managers_keep_carcasses = carcasses.all_changes(before.carcasses, (_, _, _) => is_manager)
    kept_managers = tx.keeps_rule("only a manager changes carcasses", managers_keep_carcasses)
    proved require kept_managers

    carcasses_stay = carcasses.all_changes(before.carcasses, (_, was, now) => {
      match (was, now) {
        (none, some(new)) => is_signed(new.entered, tx)
        _ => was == now
      }
    })

    kept_carcasses = tx.keeps_rule("a carcass stays as it was entered", carcasses_stay)
    proved require kept_carcasses
  }
}

fn is_signed(stamp: Stamp, tx: Tx) -> Bool { stamp.by == tx.user_id and stamp.at == tx.now }
