// A slow, plain account of the brief, for page tests to compare the screens with. It reads the
// tables of products and chemistry, and must call none of the rules that it checks.
import random { Rng }
import ./building { Building, Room, Spot }
import ./catalog { Product, label_of }
import ./chemistry
import ./figures { Ml, RoomCount, Times, Use }
import ./surfaces { Dirt, Surface }

// The model has no ids. A room lists the names of the pairs that touch, and a spot lists the ml and
// the times that she's set, and the bottles that she's chosen.
pub data ModelSpot {
  name: Text,
  surface: Surface,
  dirt: List<Dirt>,
  figures: Map<Dirt, (Int, Int)> = Map(),
  chosen: Map<Dirt, Product> = Map(),
}

pub data ModelRoom {
  name: Text,
  spots: List<ModelSpot>,
  touching: List<(Text, Text)>,
  count: Int = 1,
}

pub data ModelJob {
  room: Text,
  spot: Text,
  dirt: Dirt,
  surface: Surface,
  at_risk: List<Surface>,
  count: Int,
  chosen: Product?,
}

pub data Model { rooms: List<ModelRoom>, cart: List<Product>, ruled_out: List<Product> }

pub fn ModelRoom.touches(self, first: Str, second: Str) -> Bool {
  @touching.any(((a, b)) => (a == first and b == second) or (a == second and b == first))
}

pub fn ModelRoom.jobs_on(self, spot: ModelSpot) -> List<ModelJob> {
  at_risk = @spots
    .filter(other => other.name == spot.name or @touches(spot.name, other.name))
    .map(other => other.surface)
  Dirt.all.filter(dirt => spot.dirt.has(dirt)).map(dirt => ModelJob {
    room: @name,
    spot: spot.name,
    dirt,
    surface: spot.surface,
    at_risk,
    count: @count,
    chosen: spot.chosen.get(dirt),
  })
}

pub fn Model.jobs(self) -> List<ModelJob> {
  @rooms.flat_map(room => room.spots.flat_map(spot => room.jobs_on(spot)))
}

// The jobs as they would be if each like room were listed by itself.
pub fn written_out(work: [ModelJob]) -> List<ModelJob> {
  work.flat_map(job => List.filled(Size(job.count), ModelJob { ..job, count: 1 }))
}

pub fn Model.offered(self) -> List<Product> {
  Product.all.filter(product => not @ruled_out.has(product))
}

pub fn harms(product: Product, surface: Surface) -> Bool {
  label_of(product).agents.any(agent => chemistry.damage(agent, surface) is not none)
}

pub fn ModelJob.is_shifted_by(self, product: Product) -> Bool {
  label_of(product).lifts.has(@dirt) and label_of(product).made_for.has(@surface.family)
}

pub fn ModelJob.allows(self, product: Product) -> Bool {
  @is_shifted_by(product) and not @at_risk.any(surface => harms(product, surface))
}

pub fn ModelJob.bottle(self, kit: [Product]) -> Product? {
  kit.filter(product => @allows(product)).min_by(product => (@chosen != product, cost(product)))
}

// In cents for 15,000 liters, which is exact for every size of bottle.
pub fn cost(product: Product) -> Int {
  product.cents * product.dose_ml * (15_000 / product.size_ml)
}

fn ModelSpot.weekly_ml(self, dirt: Dirt) -> Int {
  if @figures.get(dirt) is some((ml, times)) { return ml * times }
  match dirt {
    :mud => 5000
    :dust | :fingerprints | :grease | :germs => 250
    else => 50
  }
}

// The ml of mix for each bottle that's used.
pub fn Model.weekly_mixes(self, kit: [Product]) -> Map<Product, Int> {
  var mixes = Map<Product, Int>()
  for room in @rooms {
    for spot in room.spots {
      var largest = Map<Product, Int>()
      for job in room.jobs_on(spot) {
        bottle = job.bottle(kit) else continue
        largest[bottle] = max(largest.get(bottle) else 0, spot.weekly_ml(job.dirt))
      }

      for bottle, ml in largest { mixes.get_or_insert(bottle, 0) += ml * room.count }
    }
  }

  mixes
}

// In millionths of a dollar. The page shows a liter's cost to the nearest tenth of a cent.
pub fn Model.weekly_cost(self, kit: [Product]) -> Int {
  @weekly_mixes(kit).map((bottle, ml) => ml * ((cost(bottle) + 750) / 1500)).sum()
}

pub fn reactions(kit: [Product]) -> List<(Product, Product)> {
  var pairs = List<(Product, Product)>()
  for at, first in kit {
    for second in kit[at + 1..] {
      if label_of(first).agents.any(a => label_of(second).agents.any(b => chemistry.reacts(a, b))) {
        pairs.push((first, second))
      }
    }
  }

  pairs
}

// Tries every product for the first job, and then every product for the first that's left.
pub fn can_be_done_with(bottles: Int, work: [ModelJob], offered: [Product]) -> Bool {
  first = work.first() else return true
  bottles > 0
    and offered.any(
      product => first.allows(product)
        and can_be_done_with(bottles - 1, work.filter(job => not job.allows(product)), offered)
    )
}

// Every kit that does this work and has no spare, among some that have one.
fn ways_to_do(work: [ModelJob], products: [Product]) -> List<List<Product>> {
  first = work.first() else return [[]]
  var ways = List<List<Product>>(), untried: List<Product> = products
  for product in products.filter(product => first.allows(product)) {
    untried.retain(other => other != product)
    for rest in ways_to_do(work.filter(job => not job.allows(product)), untried) {
      ways.push(Product.all.filter(other => other == product or rest.has(other)))
    }
  }

  ways
}

// What could be added to the picks, to do all that can be done.
pub fn Model.ways_to_finish(self, picks: [Product]) -> List<List<Product>> {
  left = @jobs().filter(job => job.bottle(picks) is none and job.bottle(@offered()) is not none)
  ways_to_do(left, @offered())
}

// There are several if they tie.
fn Model.best_of(self, ways: [List<Product>], picks: [Product]) -> List<List<Product>> {
  fewest = ways.map(way => way.size).min()
  smallest = ways.filter(way => way.size == fewest)
  best = smallest.map(way => @score(way, picks)).min()
  smallest.filter(way => @score(way, picks) == best)
}

fn Model.score(self, added: [Product], picks: [Product]) -> (Bool, Int, Int) {
  (
    reactions(picks + added).size > reactions(picks).size,
    @weekly_cost(picks + added),
    added.sum(cost),
  )
}

fn Model.without_spares(self, take kit: List<Product>) -> List<Product> {
  for bottle in kit.sorted_by(bottle => -cost(bottle)) {
    others = kit.filter(other => other != bottle)
    if @jobs().all(job => not job.allows(bottle) or job.bottle(others) is not none) { kit = others }
  }

  kit
}

pub data ModelOffer { title: Text, kit: List<Product> }

// Each list of offers that would be right. The rules don't say who wins a tie.
pub fn Model.right_offers(self) -> List<List<ModelOffer>> {
  ways = @ways_to_finish([])
  smallest = @best_of(ways, [])
  unreactive = @best_of(ways.filter(way => reactions(way).is_empty()), [])
  var fresh = List<List<ModelOffer>>()
  for kit in smallest {
    fewest = ModelOffer { title: "Fewest possible", kit }
    if reactions(kit).is_empty() or unreactive.is_empty() {
      fresh.push([fewest])
    } else {
      for other in unreactive {
        fresh.push([fewest, ModelOffer { title: "Nothing that reacts", kit: other }])
      }
    }
  }

  @best_of(@ways_to_finish(@cart), @cart)
    .flat_map(added => fresh.map(offers => with_finished(@without_spares(@cart + added), offers)))
}

fn with_finished(kit: [Product], take offers: List<ModelOffer>) -> List<ModelOffer> {
  match offers.find_where(offer => Set.of(offer.kit) == Set.of(kit)) {
    some(same) => offers[same].kit = kit
    none => offers.insert(0, ModelOffer { title: "Finish my cart", kit })
  }

  offers
}

// The last room is a copy of the first, so that some jobs are equal.
pub fn random_model(edit rng: Rng) -> Model {
  var rooms = [random_room(edit rng, "East"), random_room(edit rng, "West")] + List<ModelRoom>()
  rooms.push(ModelRoom { ..rooms[0], name: "Annex" })
  products = rng.sample(Product.all, 14)
  cart_size = rng.below(9)
  for edit room in rooms {
    room.count = [1, 1, 2, 7][rng.below(4)]
    for edit spot in room.spots {
      for dirt in spot.dirt {
        if rng.chance(0.4) {
          spot.figures[dirt] = (1 + rng.below(10_000), 1 + rng.below(21))
        }
      }
    }
  }

  cart = products[..cart_size]
  for edit room in rooms { choose_at_random(edit room, cart, edit rng) }
  Model { rooms, cart, ruled_out: products[8..] }
}

// A choice may be in use, or off the cart, or on it and unable to do a job that's since changed.
fn choose_at_random(edit room: ModelRoom, cart: [Product], edit rng: Rng) {
  for at in 0..room.spots.size {
    for job in room.jobs_on(room.spots[at]) {
      candidates = match rng.below(5) {
        0 => cart.filter(product => job.allows(product))
        1 => Product.all.filter(product => job.allows(product))
        2 => cart.filter(product => job.is_shifted_by(product) and not job.allows(product))
        3 => cart.filter(product => not job.is_shifted_by(product))
        else => continue
      }

      if rng.choice(candidates) is some(bottle) { room.spots[at].chosen[job.dirt] = bottle }
    }
  }
}

fn random_room(edit rng: Rng, name: Str) -> ModelRoom {
  var room = ModelRoom { name, spots: [], touching: [] }
  for number in 1..=rng.between(2, 4) {
    spot_name = "{name} {number}"
    for other in room.spots {
      if rng.chance(0.4) { room.touching.push((other.name, spot_name)) }
    }

    dirt_count = if number == 1 { 3 } else { rng.below(4) }
    room.spots.push(ModelSpot {
      name: spot_name,
      surface: Surface.all[rng.below(Surface.all.size)],
      dirt: rng.sample(Dirt.all, Size(dirt_count)),
    })
  }

  room
}

// The ids count down, so that none is a position, and each pair is marked on just one side.
pub fn Model.building(self) -> Building {
  var site = Building { name: "Model" }
  for at, room in @rooms {
    var spots = List<Spot>()
    for place, spot in room.spots {
      var adjoins = Set<Int>()
      for other_place, other in room.spots {
        is_ours = (place < other_place) == ((place + other_place) % 2 == 0)
        if is_ours and room.touches(spot.name, other.name) { adjoins.add(5 - other_place) }
      }

      var uses = Map<Dirt, Use>()
      for dirt, (ml, times) in spot.figures { uses[dirt] = Use { ml: Ml(ml), times: Times(times) } }
      spots.push(Spot {
        id: 5 - place,
        name: spot.name,
        surface: spot.surface,
        dirt: Set.of(spot.dirt),
        adjoins,
        uses,
        choices: spot.chosen,
      })
    }

    site.rooms.push(Room { id: 4 - at, name: room.name, spots, count: RoomCount(room.count) })
  }

  site
}
