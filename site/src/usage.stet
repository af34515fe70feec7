// How much of each bottle's mix a building takes in a week, and what that costs. Costs are in
// millionths of a dollar, which is what a ml comes to at a mill a liter, so none is rounded.
import ./building { Room, Spot }
import ./cards { is_given }
import ./catalog { Product }
import ./jobs { can_do, job_at, usable_choice }
import ./surfaces { Dirt }

// A job's weekly mix, over all the like rooms.
spec fn job_mix(room: Room, spot: Spot, dirt: Dirt) -> Int {
  room.count * spot.use_for(dirt).weekly_ml()
}

// Jobs on one spot that get the same bottle are done together, so only the largest counts.
spec fn mix_on(room: Room, spot: Spot, kit: [Product], bottle: Product) -> Int {
  claim result == 0 or any dirt: Dirt {
    spot.dirt.has(dirt)
      and is_given(room, spot, dirt, kit, bottle)
      and job_mix(room, spot, dirt) == result
  }

  claim every dirt: Dirt {
    if spot.dirt.has(dirt) and is_given(room, spot, dirt, kit, bottle) {
      job_mix(room, spot, dirt) <= result
    }
  }

  Dirt.all
      .filter(dirt => spot.dirt.has(dirt) and is_given(room, spot, dirt, kit, bottle))
      .map(dirt => job_mix(room, spot, dirt))
      .max()
    else 0
}

pub spec fn mix_in(room: Room, kit: [Product], bottle: Product) -> Int {
  room.spots.sum(spot => mix_on(room, spot, kit, bottle))
}

pub spec fn weekly_mix(rooms: [Room], kit: [Product], bottle: Product) -> Int {
  rooms.sum(room => mix_in(room, kit, bottle))
}

pub spec fn weekly_cost(rooms: [Room], kit: [Product]) -> Int {
  Product.all.sum(bottle => bottle.mills_per_liter() * weekly_mix(rooms, kit, bottle))
}

pub proof fn mix_scales(room: Room, one: Room, kit: [Product], bottle: Product) {
  require identical(one.spots, room.spots) and one.count == 1
  claim mix_in(room, kit, bottle) == room.count * mix_in(one, kit, bottle)

  prove every spot in room.spots {
    mix_on(room, spot, kit, bottle) == room.count * mix_on(one, spot, kit, bottle)
  } by {
    prove every dirt: Dirt {
      is_given(room, spot, dirt, kit, bottle) == is_given(one, spot, dirt, kit, bottle)
    }

    prove every dirt: Dirt {
      job_mix(room, spot, dirt) == room.count * job_mix(one, spot, dirt)
    }
  }

  sum_scaled(
    room.spots,
    room.count,
    spot => mix_on(one, spot, kit, bottle),
    spot => mix_on(room, spot, kit, bottle),
  )
}

// She never pays for a bottle that no card shows, and none that's shown is left out.
pub proof fn counts_just_the_bottles_shown(rooms: [Room], kit: [Product], bottle: Product) {
  claim weekly_mix(rooms, kit, bottle) >= 0
  claim (weekly_mix(rooms, kit, bottle) > 0) == any room in rooms { is_on_card(room, kit, bottle) }

  prove every room in rooms {
    mix_in(room, kit, bottle) >= 0
      and (mix_in(room, kit, bottle) > 0) == is_on_card(room, kit, bottle)
  } by {
    room_counts_its_card(room, kit, bottle)
  }
}

spec fn is_on_card(room: Room, kit: [Product], bottle: Product) -> Bool {
  cards.bottles_used(cards.lines_for(room, kit), kit).has(bottle)
}

proof fn room_counts_its_card(room: Room, kit: [Product], bottle: Product) {
  claim mix_in(room, kit, bottle) >= 0
  claim (mix_in(room, kit, bottle) > 0) == is_on_card(room, kit, bottle)

  spec lines = cards.lines_for(room, kit)
  prove every at in 0..room.spots.size {
    (mix_on(room, room.spots[at], kit, bottle) > 0)
      == (kit.has(bottle) and any task in lines[at].tasks { task.bottle == bottle })
  } by {
    prove every dirt: Dirt {
      lines[at].dirt_for(bottle).has(dirt)
        == (room.spots[at].dirt.has(dirt) and is_given(room, room.spots[at], dirt, kit, bottle))
    } by {
      cards.rows_have_what_is_given(room, kit, at, dirt, bottle)
    }
  }
}

// The rest of this file gets the same answers quickly, since a suggestion may price thousands of
// kits.

// The products that could do a job, and her choice if it's one of them.
data Options { able: List<Product>, choice: Product? }

// All that settles which bottle a job draws on, if any: its own options, and those of each larger
// job on its spot.
data Turn { options: Options, ahead: List<Options> }

data Share { turn: Turn, ml: Size }

// A building's weekly mix, with that of like jobs added together.
pub type Demand { shares: List<Share> } where shares.sum(share => share.ml) <= Int.max_value()
  // More bottles can only take jobs away from one that's there.
  claim every bottle: Product {
    every kit: List<Product> {
      every larger: List<Product> {
        if has_more_rivals(bottle, kit, larger) {
          mix_of(@shares, larger, bottle) <= mix_of(@shares, kit, bottle)
        }
      }
    }
  }

spec fn gets(options: Options, kit: [Product], bottle: Product) -> Bool {
  opaque

  if options.choice is some(chosen) and kit.has(chosen) { return bottle == chosen }
  options.able.has(bottle) and kit.has(bottle) and every other in kit {
    if options.able.has(other) { bottle.mills_per_liter() <= other.mills_per_liter() }
  }
}

spec fn draws_on(turn: Turn, kit: [Product], bottle: Product) -> Bool {
  gets(turn.options, kit, bottle) and every options in turn.ahead { not gets(options, kit, bottle) }
}

spec fn drawn(share: Share, kit: [Product], bottle: Product) -> Int {
  if draws_on(share.turn, kit, bottle) { share.ml } else { 0 }
}

spec fn mix_of(shares: [Share], kit: [Product], bottle: Product) -> Int {
  shares.sum(share => drawn(share, kit, bottle))
}

pub spec fn Demand.mix(self, kit: [Product], bottle: Product) -> Int {
  mix_of(@shares, kit, bottle)
}

pub spec fn Demand.cost(self, kit: [Product]) -> Int {
  Product.all.sum(bottle => bottle.mills_per_liter() * @mix(kit, bottle))
}

pub spec fn Demand.cost_of(self, bottles: [Product], kit: [Product]) -> Int {
  Product.all.sum(bottle => if bottles.has(bottle) {
    bottle.mills_per_liter() * @mix(kit, bottle)
  } else {
    0
  })
}

spec fn has_more_rivals(bottle: Product, kit: [Product], larger: [Product]) -> Bool {
  kit.has(bottle) and kit.all(each => larger.has(each))
}

proof fn rivals_lower_the_mix(rooms: [Room], bottle: Product, kit: [Product], larger: [Product]) {
  require has_more_rivals(bottle, kit, larger)
  claim weekly_mix(rooms, larger, bottle) <= weekly_mix(rooms, kit, bottle)

  prove every room in rooms { mix_in(room, larger, bottle) <= mix_in(room, kit, bottle) } by {
    prove every spot in room.spots {
      mix_on(room, spot, larger, bottle) <= mix_on(room, spot, kit, bottle)
    }
  }
}

pub proof fn rivals_lower_the_cost(
  demand: Demand,
  part: [Product],
  kit: [Product],
  larger: [Product],
) {
  require part.all(each => kit.has(each)) and kit.all(each => larger.has(each))
  claim demand.cost_of(part, larger) <= demand.cost(kit)

  prove every bottle in part { demand.mix(larger, bottle) <= demand.mix(kit, bottle) }
}

pub proof fn order_is_ignored(demand: Demand, kit: [Product], other: [Product]) {
  require every product: Product { kit.has(product) == other.has(product) }
  claim demand.cost(kit) == demand.cost(other)

  prove every bottle: Product { demand.mix(kit, bottle) == demand.mix(other, bottle) }
}

pub fn Demand.new(rooms: [Room]) -> Demand {
  claim every kit: List<Product> {
    every bottle: Product { result.mix(kit, bottle) == weekly_mix(rooms, kit, bottle) }
  }

  claim every kit: List<Product> { result.cost(kit) == weekly_cost(rooms, kit) }

  prove every bottle: Product {
    every kit: List<Product> {
      every larger: List<Product> {
        if has_more_rivals(bottle, kit, larger) {
          weekly_mix(rooms, larger, bottle) <= weekly_mix(rooms, kit, bottle)
        }
      }
    }
  } by {
    rivals_lower_the_mix(rooms, bottle, kit, larger)
  }

  Demand { shares: merged(all_shares(rooms)) }
}

fn all_shares(rooms: [Room]) -> List<Share> {
  claim every kit: List<Product> {
    every bottle: Product {
      mix_of(result, kit, bottle) == weekly_mix(rooms, kit, bottle)
    }
  }

  var shares = List<Share>()
  for room in rooms { shares.append(shares_in(room)) }

  shares
}

fn shares_in(room: Room) -> List<Share> {
  claim every kit: List<Product> {
    every bottle: Product { mix_of(result, kit, bottle) == mix_in(room, kit, bottle) }
  }

  var shares = List<Share>()
  for at, spot in room.spots {
    invariant every kit: List<Product> {
      every bottle: Product {
        mix_of(shares, kit, bottle) == room.spots[..at].sum(done => mix_on(room, done, kit, bottle))
      }
    }

    shares.append(shares_on(room, spot))
  }

  shares
}

fn shares_on(room: Room, spot: Spot) -> List<Share> {
  claim every kit: List<Product> {
    every bottle: Product {
      mix_of(result, kit, bottle) == mix_on(room, spot, kit, bottle)
    }
  }

  listed = spot.dirt_in_order()
  chores = listed.map(dirt => chore_for(room, spot, dirt))
  prove every kit: List<Product> {
    every bottle: Product {
      is_largest(mix_on(room, spot, kit, bottle), chores, kit, bottle)
    }
  } by {
    spec largest = mix_on(room, spot, kit, bottle)
    if listed.find_where(
      dirt => is_given(room, spot, dirt, kit, bottle) and job_mix(room, spot, dirt) == largest
    ) is some(at) {
      prove gets(chores[at].options, kit, bottle) and chores[at].ml == largest
    }
  }

  in_turn(chores.sorted_by(chore => -chore.ml))
}

// A job by itself, with its weekly mix over all the like rooms.
data Chore { options: Options, ml: Size }

fn chore_for(room: Room, spot: Spot, dirt: Dirt) -> Chore {
  claim result.ml == job_mix(room, spot, dirt)
  claim every kit: List<Product> {
    every bottle: Product {
      gets(result.options, kit, bottle) == is_given(room, spot, dirt, kit, bottle)
    }
  }

  job = job_at(room, spot, dirt)
  able = Product.all.filter(product => can_do(product, job))
  Chore {
    options: Options { able, choice: usable_choice(able, job) },
    ml: Size(room.count * spot.use_for(dirt).weekly_ml()),
  }
}

spec fn is_largest(ml: Int, chores: [Chore], kit: [Product], bottle: Product) -> Bool {
  (ml == 0 or any chore in chores { gets(chore.options, kit, bottle) and chore.ml == ml })
    and every chore in chores {
      if gets(chore.options, kit, bottle) { chore.ml <= ml }
    }
}

fn in_turn(chores: [Chore]) -> List<Share> {
  proved require every later in 0..chores.size {
    every earlier in 0..later { chores[earlier].ml >= chores[later].ml }
  }

  claim every kit: List<Product> {
    every bottle: Product { is_largest(mix_of(result, kit, bottle), chores, kit, bottle) }
  }

  var shares = List<Share>()
  for at, chore in chores {
    invariant every kit: List<Product> {
      every bottle: Product {
        is_largest(mix_of(shares, kit, bottle), chores[..at], kit, bottle)
      }
    }

    ahead = chores[..at].map(larger => larger.options)
    shares.push(Share { turn: Turn { options: chore.options, ahead }, ml: chore.ml })
  }

  shares
}

fn merged(shares: [Share]) -> List<Share> {
  claim every kit: List<Product> {
    every bottle: Product { mix_of(result, kit, bottle) == mix_of(shares, kit, bottle) }
  }

  var sums = List<Share>(), places = Map<Turn, Size>()
  for at, share in shares {
    invariant every turn, place in places { place < sums.size and sums[place].turn == turn }
    invariant every kit: List<Product> {
      every bottle: Product {
        mix_of(sums, kit, bottle) == mix_of(shares[..at], kit, bottle)
      }
    }

    if places.get(share.turn) is some(place) {
      sums[place].ml += share.ml
    } else {
      places[share.turn] = sums.size
      sums.push(share)
    }
  }

  sums
}

// The ml of each product's mix, in the catalog's order.
pub fn Demand.mixes(self, kit: [Product]) -> List<Int> {
  claim result.size == Product.all.size
  claim every bottle: Product { result[Int(bottle)] == @mix(kit, bottle) }
  claim every mix in result { mix >= 0 }

  cheapest_first = kit.sorted_by(bottle => bottle.mills_per_liter())
  var mixes = List.filled(Product.all.size, 0)
  prove every bottle: Product { cheapest_first.has(bottle) == kit.has(bottle) }
  for at, share in @shares {
    invariant mixes.size == Product.all.size

    // Each total is that of the shares so far, which can't overflow, since all of them fit.
    invariant every bottle: Product { mixes[Int(bottle)] == mix_of(@shares[..at], kit, bottle) }
    invariant every mix in mixes { 0 <= mix <= @shares[..at].sum(done => done.ml) }

    source = source_of(share.turn, cheapest_first)
    prove every bottle: Product { (source == bottle) == draws_on(share.turn, kit, bottle) }
    if source is some(bottle) { mixes[Int(bottle)] += share.ml }
  }

  mixes
}

spec fn is_by_cost(kit: [Product]) -> Bool {
  every later in 0..kit.size {
    every earlier in 0..later {
      kit[earlier].mills_per_liter() <= kit[later].mills_per_liter()
    }
  }
}

fn source_of(turn: Turn, cheapest_first: [Product]) -> Product? {
  proved require is_by_cost(cheapest_first)
  claim every bottle: Product { (result == bottle) == draws_on(turn, cheapest_first, bottle) }

  bottle = try bottle_among(turn.options, cheapest_first)
  if turn.ahead.any(options => bottle_among(options, cheapest_first) == bottle) {
    none
  } else {
    bottle
  }
}

fn bottle_among(options: Options, cheapest_first: [Product]) -> Product? {
  proved require is_by_cost(cheapest_first)
  claim every bottle: Product { (result == bottle) == gets(options, cheapest_first, bottle) }

  proof catalog.costs_differ()
  if options.choice is some(chosen) and cheapest_first.has(chosen) { return chosen }
  cheapest_first.first_where(bottle => options.able.has(bottle))
}

// What each product's mix costs, in the catalog's order.
pub fn Demand.prices(self, kit: [Product]) -> List<i128> {
  claim result.size == Product.all.size
  claim every bottle: Product {
    result[Int(bottle)] == bottle.mills_per_liter() * @mix(kit, bottle)
  }

  claim every price in result { 0 <= price <= 50_000 * Int.max_value() }

  mixes = @mixes(kit)
  Product.all.map(bottle => i128(bottle.mills_per_liter()) * mixes[Int(bottle)])
}

// What just these bottles cost, as part of the kit.
pub fn Demand.price_of(self, bottles: [Product], kit: [Product]) -> i128 {
  claim result == @cost_of(bottles, kit) and result >= 0

  prices = @prices(kit)
  var total: i128 = 0
  for at, bottle in Product.all {
    invariant 0 <= total <= at * 50_000 * Int.max_value()
    invariant total == Product.all[..at].sum(done => if bottles.has(done) {
      done.mills_per_liter() * @mix(kit, done)
    } else {
      0
    })

    if bottles.has(bottle) { total += prices[Int(bottle)] }
  }

  total
}

pub fn Demand.price(self, kit: [Product]) -> i128 {
  claim result == @cost(kit) and result >= 0

  @price_of(Product.all, kit)
}

// To the nearest cent, with halves up.
pub fn Demand.cents(self, kit: [Product]) -> Int {
  claim result * 10_000 - 5000 <= @cost(kit) < result * 10_000 + 5000

  Int((@price(kit) + 5000) / 10_000)
}
