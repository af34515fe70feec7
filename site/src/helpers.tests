import json
import test_tabs { BrowserTab, css, open_blank_tab, role }
import ./building { Building, Room, Spot }
import ./catalog { Product }
import ./examples
import ./figures { RoomCount, Use }
import ./plan { Plan }
import ./surfaces { Dirt, Surface }

fn spot(id: Int, name: Str, surface: Surface, dirt: [Dirt], adjoins: [Int] = []) -> Spot {
  Spot { id, name, surface, dirt: Set.of(dirt), adjoins: Set.of(adjoins) }
}

// Seven jobs, which is few enough to work out by hand. Nothing can polish the brass safely.
pub const inn = Building {
  name: "The Inn",
  rooms: [
    Room {
      id: 1,
      name: "Bathroom",
      spots: [
        spot(1, "Taps", :chrome, [:limescale, :fingerprints], adjoins: [2]),
        spot(2, "Vanity", :marble, [:soap_scum]),
        spot(3, "Toilet", :porcelain, [:limescale, :germs]),
      ],
    },
    Room {
      id: 2,
      name: "Hall",
      spots: [
        spot(1, "Plates", :brass, [:tarnish]),
        spot(2, "Floor", :terrazzo, [:mud], adjoins: [1]),
      ],
    },
  ],
}

pub const basin = building_with(spot(1, "Basin", :porcelain, [:limescale, :drinks]))

// Only a peroxide lifts its mold, and only an acid its rust.
pub const chair = building_with(spot(1, "Chair", :upholstery, [:mold, :rust]))

pub const floor = building_with(spot(1, "Floor", :terrazzo, [:dust, :mud, :scuffs]))

pub fn dusty_basin(given: Use) -> Building {
  var only = spot(1, "Basin", :porcelain, [:dust])
  only.set_use(:dust, given)
  building_with(only)
}

pub fn with_typical_rooms(names: [Str]) -> Building {
  var site = Building { name: "Annex" }
  for room in examples.rooms {
    if names.has(room.name) { _ = site.add_room(room) }
  }

  site
}

pub fn with_count(take site: Building, name: Str, count: RoomCount) -> Building {
  for edit room in site.rooms {
    if room.name == name { room.count = count }
  }

  site
}

fn building_with(only: Spot) -> Building {
  Building { name: "Annex", rooms: [Room { id: 1, name: "Hall", spots: [only] }] }
}

pub fn open_step(
  step: Str,
  cart: [Product] = [],
  site: Building = inn,
  ruled_out: [Product] = [],
) -> BrowserTab {
  var saved = Plan(site)
  saved.load_cart(cart)
  for product in ruled_out { saved.rule_out(product) }
  tab = open_blank_tab()
  tab.visit("/")
  tab.store(:unsent, "plan", json.encode(saved))
  tab.visit("/?step={step}")
  tab
}

pub fn stored_plan(tab: BrowserTab) -> Plan? {
  json.try_decode<Plan>(try tab.stored(:unsent, "plan"))
}

pub fn chips(tab: BrowserTab) -> List<Text> {
  tab.texts(css(".chip")).map(text => text.replace(" ×", ""))
}

pub fn choose(tab: BrowserTab, field: Str, option: Str) {
  tab.type(field, option)
  tab.click(role(:option, option))
  tab.press("escape")
}

pub fn rename(tab: BrowserTab, field: Str, name: Str) {
  tab.type(field, name)
  tab.press("enter")
}

pub fn set_figure(tab: BrowserTab, field: Str, typed: Str) {
  tab.type(field, typed)
  tab.press("enter")
}

pub fn open_file(tab: BrowserTab, body: [u8]) {
  tab.add_file("building.json", "application/json", body)
  tab.type(css("input[type=file]"), "building.json")
}

// Each row's product, need, bottles and price, and then the total.
pub fn order_in(tab: BrowserTab) -> List<Text> {
  tab.texts(css("td :is(strong, .needed, .price), .total")).chunks(4).map(row => row.join(", "))
}
