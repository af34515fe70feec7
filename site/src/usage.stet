// How much of each bottle's mix a building takes in a week, and what that costs. Costs are in
// millionths of a dollar, which is what a ml comes to at a mill a liter, so none is rounded.
import ./building { Room, Spot }
import ./catalog { Product }
import ./jobs { bottle_for, can_do, job_at }

// Jobs on one spot that get the same bottle are done together, so only the largest counts.
spec fn mix_on(room: Room, spot: Spot, kit: [Product], bottle: Product) -> Int {
  spot.dirt_in_order()
      .filter(dirt => bottle_for(kit, job_at(room, spot, dirt)) == bottle)
      .map(dirt => spot.use_for(dirt).weekly_ml())
      .max()
    else 0
}

spec fn mix_in(room: Room, kit: [Product], bottle: Product) -> Int {
  room.count * room.spots.sum(spot => mix_on(room, spot, kit, bottle))
}

pub spec fn weekly_mix(rooms: [Room], kit: [Product], bottle: Product) -> Int {
  rooms.sum(room => mix_in(room, kit, bottle))
}

pub spec fn weekly_cost(rooms: [Room], kit: [Product]) -> Int {
  Product.all.sum(bottle => bottle.mills_per_liter() * weekly_mix(rooms, kit, bottle))
}

// The rest of this file gets the same answers quickly, since a suggestion may price thousands of
// kits.

// All that settles which bottle a job draws on, if any: the products that could do it, and those
// that could do each larger job on its spot.
data Turn { able: List<Product>, ahead: List<List<Product>> }

data Share { turn: Turn, ml: Size }

// A building's weekly mix, with that of like jobs added together.
pub type Demand { shares: List<Share> } where shares.sum(share => share.ml) <= Int.max_value()

spec fn gets(able: [Product], kit: [Product], bottle: Product) -> Bool {
  able.has(bottle) and kit.has(bottle) and every other in kit {
    if able.has(other) { bottle.mills_per_liter() <= other.mills_per_liter() }
  }
}

spec fn draws_on(turn: Turn, kit: [Product], bottle: Product) -> Bool {
  gets(turn.able, kit, bottle) and every able in turn.ahead { not gets(able, kit, bottle) }
}

spec fn drawn(share: Share, kit: [Product], bottle: Product) -> Int {
  if draws_on(share.turn, kit, bottle) { share.ml } else { 0 }
}

spec fn mix_of(shares: [Share], kit: [Product], bottle: Product) -> Int {
  shares.sum(share => drawn(share, kit, bottle))
}

pub spec fn Demand.mix(self, kit: [Product], bottle: Product) -> Int {
  mix_of(@shares, kit, bottle)
}

pub spec fn Demand.cost(self, kit: [Product]) -> Int {
  Product.all.sum(bottle => bottle.mills_per_liter() * @mix(kit, bottle))
}

pub fn Demand.new(rooms: [Room]) -> Demand {
  claim every kit: List<Product> {
    every bottle: Product { result.mix(kit, bottle) == weekly_mix(rooms, kit, bottle) }
  }

  claim every kit: List<Product> { result.cost(kit) == weekly_cost(rooms, kit) }

  Demand { shares: merged(rooms.flat_map(shares_in)) }
}

fn shares_in(room: Room) -> List<Share> { room.spots.flat_map(spot => shares_on(room, spot)) }

fn shares_on(room: Room, spot: Spot) -> List<Share> {
  var shares = List<Share>(), ahead = List<List<Product>>()
  for dirt in spot.dirt_in_order().sorted_by(dirt => -spot.use_for(dirt).weekly_ml()) {
    job = job_at(room, spot, dirt)
    able = Product.all.filter(product => can_do(product, job))
    shares.push(Share {
      turn: Turn { able, ahead },
      ml: Size(room.count * spot.use_for(dirt).weekly_ml()),
    })

    ahead.push(able)
  }

  shares
}

fn merged(shares: [Share]) -> List<Share> {
  shares
    .group_by(share => share.turn)
    .map((turn, group) => Share { turn, ml: Size(group.sum(share => share.ml)) })
}

// The ml of each product's mix, in the catalog's order.
pub fn Demand.mixes(self, kit: [Product]) -> List<Int> {
  claim result.size == Product.all.size
  claim every bottle: Product { result[Int(bottle)] == @mix(kit, bottle) }

  cheapest_first = kit.sorted_by(bottle => bottle.mills_per_liter())
  var mixes = List.filled(Product.all.size, 0)
  for share in @shares {
    if source_of(share.turn, cheapest_first) is some(bottle) { mixes[Int(bottle)] += share.ml }
  }

  mixes
}

fn source_of(turn: Turn, cheapest_first: [Product]) -> Product? {
  bottle = try first_able(turn.able, cheapest_first)
  if turn.ahead.any(able => first_able(able, cheapest_first) == bottle) { none } else { bottle }
}

fn first_able(able: [Product], cheapest_first: [Product]) -> Product? {
  cheapest_first.first_where(bottle => able.has(bottle))
}

// What each product's mix costs, in the catalog's order.
pub fn Demand.prices(self, kit: [Product]) -> List<i128> {
  claim result.size == Product.all.size
  claim every bottle: Product {
    result[Int(bottle)] == bottle.mills_per_liter() * @mix(kit, bottle)
  }

  mixes = @mixes(kit)
  Product.all.map(bottle => i128(bottle.mills_per_liter()) * mixes[Int(bottle)])
}

pub fn Demand.price(self, kit: [Product]) -> i128 {
  claim result == @cost(kit)

  @prices(kit).sum()
}

// To the nearest cent, with halves up.
pub fn Demand.cents(self, kit: [Product]) -> Int {
  claim result * 10_000 - 5000 <= @cost(kit) < result * 10_000 + 5000

  Int((@price(kit) + 5000) / 10_000)
}
