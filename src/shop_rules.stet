// The rules on the shop's waste limit and its price list.
import server/saved_state { Tx }
import ./access { Role }
import ./state { State }

pub fn keep_limit_and_prices(before: State, after: State, edit tx: Tx) {
  var kept = tx.keeps_rule(
    "only an owner changes the shop's limit",
    after.shop_limit == before.shop_limit
      or tx.role >= Role.owner.rank and after.shop_limit.set is some(set) and set.is_made_in(tx),
  )
  proved require kept

  kept = tx.keeps_rule(
    "only a manager changes prices",
    after.prices.all_changes(before.prices, (_, _, _) => tx.role >= Role.manager.rank),
  )
  proved require kept
}
