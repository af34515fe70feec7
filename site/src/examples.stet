// Typical rooms to start from, and whole buildings that are made of them.
import ./building { Building, Room, Spot }
import ./surfaces { Dirt, Surface }

// `beside` names other spots in the room.
data Sketch { name: Text, surface: Surface, dirt: List<Dirt>, beside: List<Text> }

fn spot(name: Str, surface: Surface, dirt: [Dirt], beside: List<Text> = []) -> Sketch {
  Sketch { name, surface, dirt, beside }
}

fn room(name: Str, sketches: [Sketch]) -> Room {
  var spots = List<Spot>()
  for index, sketch in sketches {
    neighbors = sketch.beside.map(
      other => sketches.find_where(it => it.name == other) else panic("no such spot")
    )
    spots.push(Spot {
      id: index + 1,
      name: sketch.name,
      surface: sketch.surface,
      dirt: Set.of(sketch.dirt),
      adjoins: Set.of(neighbors.map(position => position + 1)),
    })
  }

  Room { id: 0, name, spots }
}

pub const empty_room = room(building.new_room_name, [])

const marble_bathroom = room("Marble bathroom", [
  spot("Taps", :chrome, [:limescale, :fingerprints], beside: ["Vanity"]),
  spot("Vanity", :marble, [:soap_scum]),
  spot("Mirror", :glass, [:fingerprints], beside: ["Vanity"]),
  spot("Toilet", :porcelain, [:limescale, :germs]),
  spot("Shower joints", :grout, [:mold]),
])

const lobby = room("Lobby", [
  spot("Floor", :terrazzo, [:dust, :mud, :scuffs]),
  spot("Front doors", :glass, [:fingerprints], beside: ["Floor", "Kick plates"]),
  spot("Kick plates", :brass, [:tarnish], beside: ["Floor"]),
  spot("Front desk", :wood, [:dust, :fingerprints]),
])

const kitchen = room("Kitchen", [
  spot("Worktops", :steel, [:grease, :germs], beside: ["Range"]),
  spot("Range", :steel, [:grease, :burnt_food], beside: ["Hood"]),
  spot("Hood", :aluminum, [:grease]),
  spot("Sink", :steel, [:limescale], beside: ["Worktops"]),
  spot("Floor", :tile, [:mud, :grease]),
])

const lounge = room("Lounge", [
  spot("Carpet", :carpet, [:mud, :drinks]),
  spot("Sofas", :upholstery, [:drinks], beside: ["Carpet"]),
  spot("Bar top", :granite, [:drinks, :germs], beside: ["Paneling"]),
  spot("Paneling", :wood, [:dust]),
])

const washroom = room("Washroom", [
  spot("Taps", :chrome, [:limescale, :germs], beside: ["Basins"]),
  spot("Basins", :porcelain, [:soap_scum, :rust]),
  spot("Toilets", :porcelain, [:limescale, :germs], beside: ["Floor"]),
  spot("Floor", :vinyl, [:mud, :germs]),
])

const office = room("Office", [
  spot("Desks", :laminate, [:dust, :drinks, :germs], beside: ["Monitors"]),
  spot("Monitors", :screen, [:dust, :fingerprints]),
  spot("Chairs", :leather, [:dust]),
  spot("Carpet", :carpet, [:mud, :drinks]),
])

const classroom = room("Classroom", [
  spot("Desks", :laminate, [:germs, :gum]),
  spot("Floor", :linoleum, [:mud, :scuffs, :gum], beside: ["Walls"]),
  spot("Walls", :paint, [:fingerprints, :scuffs]),
  spot("Smartboard", :screen, [:fingerprints], beside: ["Walls"]),
])

const gym = room("Gym", [
  spot("Court", :wood, [:dust, :scuffs], beside: ["Mats"]),
  spot("Mats", :rubber, [:germs]),
  spot("Shower screens", :acrylic, [:limescale, :soap_scum], beside: ["Shower joints"]),
  spot("Shower joints", :grout, [:mold]),
])

pub const rooms: List<Room> = [
  washroom,
  marble_bathroom,
  kitchen,
  lobby,
  lounge,
  office,
  classroom,
  gym,
]

fn building_of(name: Str, models: [Room]) -> Building {
  var site = Building { name }
  for model in models { _ = site.add_room(model) }
  site
}

pub const hotel = building_of("Harbor House Hotel", [marble_bathroom, lobby, kitchen, lounge])
pub const school = building_of("Elm Street School", [classroom, gym, washroom, kitchen, office])
pub const empty_building = building_of(building.new_building_name, [])
