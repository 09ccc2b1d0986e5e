// These tests break each rule in `State.rules` on purpose. The routes never do, so nothing else
// would notice if a rule were weakened or removed.

const noon = Moment.from_seconds(1_800_014_400)

// Returns the name of the rule that refuses this edit, or none if it's allowed.
fn broken_rule(before: State, who: Str, role: Role, make_edit: fn(edit State)) -> Text? {
  var after = copy before, tx = saved_state.fake_tx(who, noon, role.rank)
  make_edit(edit after)
  saved_state.run_rules(before, after, edit tx)
  tx.broken_rule.map(rule => "{rule.text()}")
}

fn set_price(edit state: State) { state.prices.put("chuck", Price { kind: :cut, per_kg: 10 }) }

test "only a manager changes prices" {
  expect broken_rule(State {}, "mia", :manager, set_price) is none
  expect broken_rule(State {}, "bo", :butcher, set_price) == "only a manager changes prices"
}
