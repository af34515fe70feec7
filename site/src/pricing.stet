// A quick way to get the mixes and costs that usage.stet defines, since a suggestion may price
// thousands of kits. A building is boiled down once to a `Demand`, which can then price any kit.
//
// 1. Each job becomes a `Chore`: its weekly mix, and its `Options`, which say what bottle it would
//    get from any kit.
// 2. Of the jobs on a spot that get the same bottle, only the largest counts. So a spot's chores
//    take turns, largest first. A job's `Turn` has its own options and those of the jobs ahead of
//    it, and it draws on its bottle only if none of those gets the same one.
// 3. A `Share` is a turn with its mix. Equal turns draw on the same bottle whatever the kit, so a
//    `Demand` has one share for all of them, however many rooms they're in.
//
// A Demand has each amount twice. `mix`, `cost` and `cost_of` are definitions, which only claims
// can use. `mixes`, `price` and `price_of` are the code that the page runs, and are proved to equal
// them.
import ./building { Room, Spot }
import ./cards { is_given }
import ./catalog { Product, most_mills_per_liter }
import ./jobs { can_do, job_at, usable_choice }
import ./surfaces { Dirt }
import ./usage { job_mix, mix_in, mix_on, weekly_cost, weekly_mix }

// The products that could do a job, and her choice if it's one of them.
data Options { able: List<Product>, choice: Product? }

// A job by itself, with its weekly mix over all the like rooms.
data Chore { options: Options, ml: Size }

// All that settles which bottle a job draws on, if any: its own options, and those of each larger
// job on its spot.
data Turn { options: Options, ahead: List<Options> }

// The weekly mix of the jobs that have this turn.
data Share { turn: Turn, ml: Size }

// A building's weekly mix, with that of like jobs added together.
pub type Demand { shares: List<Share> } where shares.sum(share => share.ml) <= Int.max_value()
  // More bottles can only take jobs away from one that's there.
  claim every bottle: Product {
    every kit: List<Product> {
      every larger: List<Product> {
        if has_more_rivals(bottle, kit, larger) {
          mix_of(@shares, larger, bottle) <= mix_of(@shares, kit, bottle)
        }
      }
    }
  }

spec fn gets(options: Options, kit: [Product], bottle: Product) -> Bool {
  opaque

  if options.choice is some(chosen) and kit.has(chosen) { return bottle == chosen }
  options.able.has(bottle) and kit.has(bottle) and every other in kit {
    if options.able.has(other) { bottle.mills_per_liter() <= other.mills_per_liter() }
  }
}

spec fn draws_on(turn: Turn, kit: [Product], bottle: Product) -> Bool {
  gets(turn.options, kit, bottle) and every options in turn.ahead { not gets(options, kit, bottle) }
}

spec fn drawn(share: Share, kit: [Product], bottle: Product) -> Int {
  if draws_on(share.turn, kit, bottle) { share.ml } else { 0 }
}

spec fn mix_of(shares: [Share], kit: [Product], bottle: Product) -> Int {
  shares.sum(share => drawn(share, kit, bottle))
}

pub spec fn Demand.mix(self, kit: [Product], bottle: Product) -> Int {
  mix_of(@shares, kit, bottle)
}

// What the kit costs a week, in millionths of a dollar. `price` works it out.
pub spec fn Demand.cost(self, kit: [Product]) -> Int {
  Product.all.sum(bottle => bottle.mills_per_liter() * @mix(kit, bottle))
}

// What just these bottles cost, as part of the kit. `price_of` works it out.
pub spec fn Demand.cost_of(self, bottles: [Product], kit: [Product]) -> Int {
  Product.all.sum(bottle => if bottles.has(bottle) {
    bottle.mills_per_liter() * @mix(kit, bottle)
  } else {
    0
  })
}

spec fn has_more_rivals(bottle: Product, kit: [Product], larger: [Product]) -> Bool {
  kit.has(bottle) and kit.all(each => larger.has(each))
}

proof fn rivals_lower_the_mix(rooms: [Room], bottle: Product, kit: [Product], larger: [Product]) {
  require has_more_rivals(bottle, kit, larger)
  claim weekly_mix(rooms, larger, bottle) <= weekly_mix(rooms, kit, bottle)

  prove every room in rooms { mix_in(room, larger, bottle) <= mix_in(room, kit, bottle) } by {
    prove every spot in room.spots {
      mix_on(room, spot, larger, bottle) <= mix_on(room, spot, kit, bottle)
    }
  }
}

pub proof fn rivals_lower_the_cost(
  demand: Demand,
  part: [Product],
  kit: [Product],
  larger: [Product],
) {
  require part.all(each => kit.has(each)) and kit.all(each => larger.has(each))
  claim demand.cost_of(part, larger) <= demand.cost(kit)

  prove every bottle in part { demand.mix(larger, bottle) <= demand.mix(kit, bottle) }
}

pub proof fn order_is_ignored(demand: Demand, kit: [Product], other: [Product]) {
  require every product: Product { kit.has(product) == other.has(product) }
  claim demand.cost(kit) == demand.cost(other)

  prove every bottle: Product { demand.mix(kit, bottle) == demand.mix(other, bottle) }
}

pub fn Demand.new(rooms: [Room]) -> Demand {
  claim every kit: List<Product> {
    every bottle: Product { result.mix(kit, bottle) == weekly_mix(rooms, kit, bottle) }
  }

  claim every kit: List<Product> { result.cost(kit) == weekly_cost(rooms, kit) }

  prove every bottle: Product {
    every kit: List<Product> {
      every larger: List<Product> {
        if has_more_rivals(bottle, kit, larger) {
          weekly_mix(rooms, larger, bottle) <= weekly_mix(rooms, kit, bottle)
        }
      }
    }
  } by {
    rivals_lower_the_mix(rooms, bottle, kit, larger)
  }

  Demand { shares: merged(all_shares(rooms)) }
}

fn all_shares(rooms: [Room]) -> List<Share> {
  claim every kit: List<Product> {
    every bottle: Product {
      mix_of(result, kit, bottle) == weekly_mix(rooms, kit, bottle)
    }
  }

  var shares = List<Share>()
  for room in rooms { shares.append(shares_in(room)) }

  shares
}

fn shares_in(room: Room) -> List<Share> {
  claim every kit: List<Product> {
    every bottle: Product { mix_of(result, kit, bottle) == mix_in(room, kit, bottle) }
  }

  var shares = List<Share>()
  for at, spot in room.spots {
    invariant every kit: List<Product> {
      every bottle: Product {
        mix_of(shares, kit, bottle) == room.spots[..at].sum(done => mix_on(room, done, kit, bottle))
      }
    }

    shares.append(shares_on(room, spot))
  }

  shares
}

fn shares_on(room: Room, spot: Spot) -> List<Share> {
  claim every kit: List<Product> {
    every bottle: Product {
      mix_of(result, kit, bottle) == mix_on(room, spot, kit, bottle)
    }
  }

  listed = spot.dirt_in_order()
  chores = listed.map(dirt => chore_for(room, spot, dirt))
  prove every kit: List<Product> {
    every bottle: Product {
      is_largest(mix_on(room, spot, kit, bottle), chores, kit, bottle)
    }
  } by {
    spec largest = mix_on(room, spot, kit, bottle)
    if listed.find_where(
      dirt => is_given(room, spot, dirt, kit, bottle) and job_mix(room, spot, dirt) == largest
    ) is some(at) {
      prove gets(chores[at].options, kit, bottle) and chores[at].ml == largest
    }
  }

  in_turn(chores.sorted_by(chore => -chore.ml))
}

fn chore_for(room: Room, spot: Spot, dirt: Dirt) -> Chore {
  claim result.ml == job_mix(room, spot, dirt)
  claim every kit: List<Product> {
    every bottle: Product {
      gets(result.options, kit, bottle) == is_given(room, spot, dirt, kit, bottle)
    }
  }

  job = job_at(room, spot, dirt)
  able = Product.all.filter(product => can_do(product, job))
  Chore {
    options: Options { able, choice: usable_choice(able, job) },
    ml: Size(room.count * spot.use_for(dirt).weekly_ml()),
  }
}

spec fn is_largest(ml: Int, chores: [Chore], kit: [Product], bottle: Product) -> Bool {
  (ml == 0 or any chore in chores { gets(chore.options, kit, bottle) and chore.ml == ml })
    and every chore in chores {
      if gets(chore.options, kit, bottle) { chore.ml <= ml }
    }
}

fn in_turn(chores: [Chore]) -> List<Share> {
  proved require every later in 0..chores.size {
    every earlier in 0..later { chores[earlier].ml >= chores[later].ml }
  }

  claim every kit: List<Product> {
    every bottle: Product { is_largest(mix_of(result, kit, bottle), chores, kit, bottle) }
  }

  var shares = List<Share>()
  for at, chore in chores {
    invariant every kit: List<Product> {
      every bottle: Product {
        is_largest(mix_of(shares, kit, bottle), chores[..at], kit, bottle)
      }
    }

    ahead = chores[..at].map(larger => larger.options)
    shares.push(Share { turn: Turn { options: chore.options, ahead }, ml: chore.ml })
  }

  shares
}

fn merged(shares: [Share]) -> List<Share> {
  claim every kit: List<Product> {
    every bottle: Product { mix_of(result, kit, bottle) == mix_of(shares, kit, bottle) }
  }

  var sums = List<Share>(), places = Map<Turn, Size>()
  for at, share in shares {
    invariant every turn, place in places { place < sums.size and sums[place].turn == turn }
    invariant every kit: List<Product> {
      every bottle: Product {
        mix_of(sums, kit, bottle) == mix_of(shares[..at], kit, bottle)
      }
    }

    if places.get(share.turn) is some(place) {
      sums[place].ml += share.ml
    } else {
      places[share.turn] = sums.size
      sums.push(share)
    }
  }

  sums
}

// The ml of each product's mix, in the catalog's order.
pub fn Demand.mixes(self, kit: [Product]) -> List<Int> {
  claim result.size == Product.all.size
  claim every bottle: Product { result[Int(bottle)] == @mix(kit, bottle) }
  claim every mix in result { mix >= 0 }

  cheapest_first = kit.sorted_by(bottle => bottle.mills_per_liter())
  var mixes = List.filled(Product.all.size, 0)
  prove every bottle: Product { cheapest_first.has(bottle) == kit.has(bottle) }
  for at, share in @shares {
    invariant mixes.size == Product.all.size

    // Each total is that of the shares so far, which can't overflow, since all of them fit.
    invariant every bottle: Product { mixes[Int(bottle)] == mix_of(@shares[..at], kit, bottle) }
    invariant every mix in mixes { 0 <= mix <= @shares[..at].sum(done => done.ml) }

    source = source_of(share.turn, cheapest_first)
    prove every bottle: Product { (source == bottle) == draws_on(share.turn, kit, bottle) }
    if source is some(bottle) { mixes[Int(bottle)] += share.ml }
  }

  mixes
}

spec fn is_by_cost(kit: [Product]) -> Bool {
  every later in 0..kit.size {
    every earlier in 0..later {
      kit[earlier].mills_per_liter() <= kit[later].mills_per_liter()
    }
  }
}

fn source_of(turn: Turn, cheapest_first: [Product]) -> Product? {
  proved require is_by_cost(cheapest_first)
  claim every bottle: Product { (result == bottle) == draws_on(turn, cheapest_first, bottle) }

  bottle = try bottle_among(turn.options, cheapest_first)
  if turn.ahead.any(options => bottle_among(options, cheapest_first) == bottle) {
    none
  } else {
    bottle
  }
}

fn bottle_among(options: Options, cheapest_first: [Product]) -> Product? {
  proved require is_by_cost(cheapest_first)
  claim every bottle: Product { (result == bottle) == gets(options, cheapest_first, bottle) }

  proof catalog.costs_differ()
  if options.choice is some(chosen) and cheapest_first.has(chosen) { return chosen }
  cheapest_first.first_where(bottle => options.able.has(bottle))
}

// What each product's mix costs, in the catalog's order.
pub fn Demand.prices(self, kit: [Product]) -> List<i128> {
  claim result.size == Product.all.size
  claim every bottle: Product {
    result[Int(bottle)] == bottle.mills_per_liter() * @mix(kit, bottle)
  }

  claim every price in result { 0 <= price <= most_mills_per_liter * Int.max_value() }

  mixes = @mixes(kit)
  Product.all.map(bottle => i128(bottle.mills_per_liter()) * mixes[Int(bottle)])
}

pub fn Demand.price_of(self, bottles: [Product], kit: [Product]) -> i128 {
  claim result == @cost_of(bottles, kit) and result >= 0

  prices = @prices(kit)
  var total: i128 = 0
  for at, bottle in Product.all {
    invariant 0 <= total <= at * most_mills_per_liter * Int.max_value()
    invariant total == Product.all[..at].sum(done => if bottles.has(done) {
      done.mills_per_liter() * @mix(kit, done)
    } else {
      0
    })

    if bottles.has(bottle) { total += prices[Int(bottle)] }
  }

  total
}

pub fn Demand.price(self, kit: [Product]) -> i128 {
  claim result == @cost(kit) and result >= 0

  @price_of(Product.all, kit)
}

// To the nearest cent, with halves up.
pub fn Demand.cents(self, kit: [Product]) -> Int {
  claim result * 10_000 - 5000 <= @cost(kit) < result * 10_000 + 5000

  Int((@price(kit) + 5000) / 10_000)
}
