import random
import ./model

test "passing over whole groups finds as cheap a kit as pricing every one" {
  var rng = random.new(each(0..60))
  plan = model.random_model(edit rng)
  kits = plan.ways_to_finish(plan.cart)
  found = cheapest_of(kits, kits[0], plan.cart, Demand(plan.building().rooms))
  expect kits.has(found)
  expect plan.weekly_cost(plan.cart + found)
    == kits.map(kit => plan.weekly_cost(plan.cart + kit)).min()
}

test "each kit is listed once, and one with a reaction only if that's allowed" {
  needs: List<Need> = [[:lemon_drop, :white_flag], [:lemon_drop, :suds], [:white_flag, :suds]]
  expect kits_within(2, needs, :allowed).size == 3
  expect kits_within(2, needs, :barred) == [[:suds, :lemon_drop], [:suds, :white_flag]]
  expect kits_within(1, needs, :allowed) == []
}
