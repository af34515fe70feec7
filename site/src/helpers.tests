// The buildings that the tests share, and the steps that they take on the page.
import json
import test_tabs { BrowserTab, css, open_blank_tab, role }
import ./building { Building, Room, Spot }
import ./catalog { Product }
import ./examples
import ./figures { RoomCount, Use }
import ./plan { Plan }
import ./surfaces { Dirt, Surface }

fn spot(id: Int, name: Str, surface: Surface, dirt: [Dirt], adjoins: [Int] = []) -> Spot {
  Spot { id, name, surface, dirt: Set.of(dirt), adjoins: Set.of(adjoins) }
}

// Seven jobs, which is few enough to work out by hand. Nothing can polish the brass safely.
pub const inn = Building {
  name: "The Inn",
  rooms: [
    Room {
      id: 1,
      name: "Bathroom",
      spots: [
        spot(1, "Taps", :chrome, [:limescale, :fingerprints], adjoins: [2]),
        spot(2, "Vanity", :marble, [:soap_scum]),
        spot(3, "Toilet", :porcelain, [:limescale, :germs]),
      ],
    },
    Room {
      id: 2,
      name: "Hall",
      spots: [
        spot(1, "Plates", :brass, [:tarnish]),
        spot(2, "Floor", :terrazzo, [:mud], adjoins: [1]),
      ],
    },
  ],
}

pub const basin = building_with(spot(1, "Basin", :porcelain, [:limescale, :drinks]))

// Only a peroxide lifts its mold, and only an acid its rust.
pub const chair = building_with(spot(1, "Chair", :upholstery, [:mold, :rust]))

pub const floor = building_with(spot(1, "Floor", :terrazzo, [:dust, :mud, :scuffs]))

// What "Fewest possible" is for the example hotel.
pub const hotel_kit: List<Product> = [
  :rinse_cycle, :soft_tide, :quarry, :night_watch, :slow_soak, :deep_pile,
]

pub fn dusty_basin(given: Use) -> Building {
  var only = spot(1, "Basin", :porcelain, [:dust])
  only.set_use(:dust, given)
  building_with(only)
}

pub fn with_typical_rooms(names: [Str]) -> Building {
  var site = Building { name: "Annex" }
  for room in examples.rooms {
    if names.has(room.name) { _ = site.add_room(room) }
  }

  site
}

pub fn with_count(take site: Building, name: Str, count: RoomCount) -> Building {
  for edit room in site.rooms {
    if room.name == name { room.count = count }
  }

  site
}

fn building_with(only: Spot) -> Building {
  Building { name: "Annex", rooms: [Room { id: 1, name: "Hall", spots: [only] }] }
}

pub fn open_step(
  step: Str,
  cart: [Product] = [],
  site: Building = inn,
  ruled_out: [Product] = [],
) -> BrowserTab {
  var saved = Plan(site)
  saved.load_cart(cart)
  for product in ruled_out { saved.rule_out(product) }
  tab = open_blank_tab()
  tab.visit("/")
  tab.store(:unsent, "plan", json.encode(saved))
  tab.visit("/?step={step}")
  tab
}

pub fn open_hotel(step: Str) -> BrowserTab {
  open_step(step, cart: hotel_kit, site: examples.hotel)
}

pub fn open_floor(step: Str, cart: [Product] = [:quarry]) -> BrowserTab {
  open_step(step, cart: cart, site: floor)
}

pub fn open_with_suggested_kit(site: Building) -> BrowserTab {
  tab = open_step("kit", site: site)
  tab.click("Suggest a kit")
  tab.click("Load this kit: Fewest possible")
  tab
}

pub fn stored_plan(tab: BrowserTab) -> Plan? {
  json.try_decode<Plan>(try tab.stored(:unsent, "plan"))
}

// Types a name or a figure, and presses Enter.
pub fn enter(tab: BrowserTab, field: Str, typed: Str) {
  tab.type(field, typed)
  tab.press("enter")
}

pub fn add_surface(tab: BrowserTab, material: Str) {
  tab.click("Add a surface")
  tab.click(role(:menuitem, material))
}

// A chip and a notice each end with the × that removes them.
fn without_crosses(texts: [Text]) -> List<Text> { texts.map(text => text.replace(" ×", "")) }

pub fn notices(tab: BrowserTab) -> List<Text> { without_crosses(tab.texts(css(".toast"))) }

// The selector for one field's chips, or with none, for all of the room's.
fn chips_of(field: Str?) -> Text {
  if field is some(label) { ".picker:has([aria-label='{label}']) .chip" } else { ".chip" }
}

pub fn chips(tab: BrowserTab, field: Str? = none) -> List<Text> {
  without_crosses(tab.texts(css(chips_of(field))))
}

pub fn add_chip(tab: BrowserTab, field: Str, option: Str) {
  tab.type(field, option)
  tab.click(role(:option, option))
  tab.press("escape")
}

pub fn remove_chip(tab: BrowserTab, field: Str, option: Str) {
  at = chips(tab, field: field).find(option) else panic("{field} has no chip for {option}")
  tab.click(css("{chips_of(field)}:nth-of-type({at + 1}) [role=button]"))
}

// `job` is as in "Mud on Floor in Hall".
pub fn open_job(tab: BrowserTab, job: Str) { tab.click(css(".task[aria-label^='{job}:']")) }

// Asks for a suggestion. Returns each offer's heading, weekly cost, bottles and warnings.
pub fn suggested_offers(tab: BrowserTab) -> List<Text> {
  tab.click("Suggest a kit")
  List.filled_by(
    Size(tab.count(css("dialog article"))),
    at => tab.texts(css("dialog article:nth-of-type({at + 1}) :is(h3, .weekly, strong)"))
      .join(", "),
  )
}

pub fn open_file(tab: BrowserTab, body: [u8]) {
  tab.add_file("building.json", "application/json", body)
  tab.type(css("input[type=file]"), "building.json")
}

// Each row's product, need, bottles and price, and then the total.
pub fn order_in(tab: BrowserTab) -> List<Text> {
  tab.texts(css("td :is(strong, .needed, .price), .total")).chunks(4).map(row => row.join(", "))
}

pub fn room_list(tab: BrowserTab) -> List<Text> { tab.texts(css("button.room")) }
