// A slow, plain account of the brief, for page tests to compare the screens with. It reads the
// tables of products and chemistry, and must call none of the rules that it checks.
import random { Rng }
import ./building { Building, Room, Spot }
import ./catalog { Product, label_of }
import ./chemistry
import ./surfaces { Dirt, Surface }

// The model has no ids. A room lists the names of the pairs that touch.
pub data ModelSpot { name: Text, surface: Surface, dirt: List<Dirt> }
pub data ModelRoom { name: Text, spots: List<ModelSpot>, touching: List<(Text, Text)> }
pub data ModelJob { room: Text, spot: Text, dirt: Dirt, surface: Surface, at_risk: List<Surface> }
pub data Model { rooms: List<ModelRoom>, cart: List<Product>, ruled_out: List<Product> }

pub fn ModelRoom.touches(self, first: Str, second: Str) -> Bool {
  @touching.any(((a, b)) => (a == first and b == second) or (a == second and b == first))
}

pub fn ModelRoom.jobs_on(self, spot: ModelSpot) -> List<ModelJob> {
  at_risk = @spots
    .filter(other => other.name == spot.name or @touches(spot.name, other.name))
    .map(other => other.surface)
  Dirt.all
    .filter(dirt => spot.dirt.has(dirt))
    .map(dirt => ModelJob { room: @name, spot: spot.name, dirt, surface: spot.surface, at_risk })
}

pub fn Model.jobs(self) -> List<ModelJob> {
  @rooms.flat_map(room => room.spots.flat_map(spot => room.jobs_on(spot)))
}

pub fn Model.offered(self) -> List<Product> {
  Product.all.filter(product => not @ruled_out.has(product))
}

pub fn harms(product: Product, surface: Surface) -> Bool {
  label_of(product).agents.any(agent => chemistry.damage(agent, surface) is not none)
}

pub fn ModelJob.is_shifted_by(self, product: Product) -> Bool {
  label_of(product).lifts.has(@dirt) and label_of(product).made_for.has(@surface.family)
}

pub fn ModelJob.allows(self, product: Product) -> Bool {
  @is_shifted_by(product) and not @at_risk.any(surface => harms(product, surface))
}

pub fn ModelJob.bottle(self, kit: [Product]) -> Product? {
  kit.filter(product => @allows(product)).min_by(cost)
}

// In cents for 15,000 liters, which is exact for every size of bottle.
pub fn cost(product: Product) -> Int {
  product.cents * product.dose_ml * (15_000 / product.size_ml)
}

pub fn bad_pairs(kit: [Product]) -> List<(Product, Product)> {
  var pairs = List<(Product, Product)>()
  for at, first in kit {
    for second in kit[at + 1..] {
      if label_of(first).agents.any(a => label_of(second).agents.any(b => chemistry.reacts(a, b))) {
        pairs.push((first, second))
      }
    }
  }

  pairs
}

// Tries every product for the first job, and then every product for the first that's left.
pub fn can_be_done_with(bottles: Int, work: [ModelJob], offered: [Product]) -> Bool {
  first = work.first() else return true
  bottles > 0
    and offered.any(
      product => first.allows(product)
        and can_be_done_with(bottles - 1, work.filter(job => not job.allows(product)), offered)
    )
}

// The last room is a copy of the first, so that some jobs are equal.
pub fn random_model(edit rng: Rng) -> Model {
  var rooms = [random_room(edit rng, "East"), random_room(edit rng, "West")] + List<ModelRoom>()
  rooms.push(ModelRoom { ..rooms[0], name: "Annex" })
  products = rng.sample(Product.all, 14)
  cart_size = rng.below(9)
  Model { rooms, cart: products[..cart_size], ruled_out: products[8..] }
}

fn random_room(edit rng: Rng, name: Str) -> ModelRoom {
  var room = ModelRoom { name, spots: [], touching: [] }
  for number in 1..=rng.between(2, 4) {
    spot_name = "{name} {number}"
    for other in room.spots {
      if rng.chance(0.4) { room.touching.push((other.name, spot_name)) }
    }

    dirt_count = if number == 1 { 3 } else { rng.below(4) }
    room.spots.push(ModelSpot {
      name: spot_name,
      surface: Surface.all[rng.below(Surface.all.size)],
      dirt: rng.sample(Dirt.all, Size(dirt_count)),
    })
  }

  room
}

// The ids count down, so that none is a position, and each pair is marked on just one side.
pub fn Model.building(self) -> Building {
  var site = Building { name: "Model" }
  for at, room in @rooms {
    var spots = List<Spot>()
    for place, spot in room.spots {
      var adjoins = Set<Int>()
      for other_place, other in room.spots {
        is_ours = (place < other_place) == ((place + other_place) % 2 == 0)
        if is_ours and room.touches(spot.name, other.name) { adjoins.add(5 - other_place) }
      }

      spots.push(Spot {
        id: 5 - place,
        name: spot.name,
        surface: spot.surface,
        dirt: Set.of(spot.dirt),
        adjoins,
      })
    }

    site.rooms.push(Room { id: 4 - at, name: room.name, spots })
  }

  site
}
