import random
import ./figures { Use }
import ./helpers { dusty_basin }
import ./model

test "jobs that share a bottle and a spot count once, and an uncovered one uses nothing" {
  demand = Demand(helpers.floor.rooms)
  expect demand.price([:quarry]) == 5000 * 300
  expect demand.price([:quarry, :daybreak]) == 5000 * 36 + 50 * 300
  expect demand.price([:daybreak]) == 5000 * 36
  expect demand.price([]) == 0
}

test "a choice moves its job's mix to that bottle, while it's in the kit" {
  var rooms = copy helpers.floor.rooms
  rooms[0].spots[0].set_choice(:mud, :quarry)
  expect Demand(rooms).price([:quarry, :daybreak]) == 5000 * 300 + 250 * 36
  expect Demand(rooms).price([:daybreak]) == 5000 * 36
}

test "half a cent is rounded up, and less is rounded down" {
  expect Demand(dusty_basin(Use { ml: 50, times: 1 }).rooms).cents([:quarry]) == 2
  expect Demand(dusty_basin(Use { ml: 49, times: 1 }).rooms).cents([:quarry]) == 1
  expect Demand(dusty_basin(Use { ml: 50, times: 3 }).rooms).cents([:quarry]) == 5
}

// It's 5.28¢ a liter, which the page shows as 5.3¢.
test "Long Haul is priced as it's shown" {
  expect Demand(dusty_basin(Use { ml: 10_000, times: 10 }).rooms).cents([:long_haul]) == 530
}

test "each bottle's mix and the weekly cost agree with the model" {
  var rng = random.new(each(0..200))
  plan = model.random_model(edit rng)
  demand = Demand(plan.building().rooms)
  for kit in [plan.cart, plan.offered()] {
    expected = plan.weekly_mixes(kit)
    expect demand.mixes(kit) == Product.all.map(bottle => expected.get(bottle) else 0)
    expect demand.price(kit) == plan.weekly_cost(kit)
  }
}
