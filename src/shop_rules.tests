import ./product { Price }
import ./rule_helpers { backdated, by, chuck, rule_against, stocked }
import ./shop_limit { ShopLimit }

test "only an owner changes the shop's limit, in their own name" {
  before = State { shop_limit: ShopLimit { max_waste_percent: 40, set: by("olga") } }
  raised = ShopLimit { max_waste_percent: 90, set: by("otto") }
  expect rule_against(before, "otto", :owner, :limit(raised)) is none

  rule = "only an owner changes the shop's limit"
  expect rule_against(before, "otto", :manager, :limit(raised)) == rule
  for set in [none, some(by("olga")), some(backdated("otto"))] {
    expect rule_against(before, "otto", :owner, :limit(ShopLimit { ..raised, set })) == rule
  }
}

test "only a manager changes prices" {
  expect rule_against(State {}, "mia", :manager, :price(chuck)) is none
  expect rule_against(State {}, "bo", :butcher, :price(chuck)) == "only a manager changes prices"
}

test "a butcher can't edit or remove a price either" {
  for price in [none, some(Price { ..chuck, kind: :trim })] {
    expect rule_against(stocked(), "bo", :butcher, :price(price)) == "only a manager changes prices"
  }
}
