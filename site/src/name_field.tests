// How the building, its rooms and their surfaces come by their names, on the page.
import json
import random
import test_tabs { BrowserTab, css, open_tab, role }
import ./building { Building, Room, Spot }
import ./examples
import ./helpers { enter, notices, open_hotel }
import ./model
import ./plan { Plan }
import ./surfaces { Surface }

with test_tabs

test "a name that's left blank comes back" {
  tab = open_tab("/")
  enter(tab, "Room's name", "  ")
  expect tab.value("Room's name") == "Marble bathroom"
}

test "a building's name that's emptied comes back, with no notice and no step to undo" {
  tab = open_hotel("rooms")
  enter(tab, "Building's name", "")
  expect tab.value("Building's name") == "Harbor House Hotel"
  expect notices(tab) == [] and tab.is_disabled("Undo")
}

test "a building's name is trimmed, and may be that of one of its rooms" {
  tab = open_hotel("rooms")
  enter(tab, "Building's name", "  Lobby ")
  expect tab.value("Building's name") == "Lobby"
  tab.click("Order")
  expect tab.texts(css("h1")) == ["Order for Lobby"]
  expect tab.title() == "Order · Fewest Bottles on the Cart"
}

test "a field takes sixty letters, and a room's copy has all of those and its number" {
  set_time_limit(120s)
  sixty = "abcdefghij".repeat(6)
  tab = open_hotel("rooms")
  tab.type("Room's name", "")
  tab.paste("Room's name", "{sixty}klmnopqrst")
  tab.press("enter")
  expect tab.value("Room's name") == sixty
  tab.click("Duplicate")
  expect tab.value("Room's name") == "{sixty} 2"
}

fn surface_names(tab: BrowserTab) -> List<Text> {
  List.filled_by(
    Size(tab.count(css(".spots > li"))),
    at => tab.value(css(".spots > li:nth-of-type({at + 1}) .name-field")),
  )
}

test "a new surface or room takes the lowest number that's free, and is listed last" {
  set_time_limit(120s)
  tab = open_hotel("rooms")
  tab.click("Open Kitchen")
  for material in ["Vinyl", "Terrazzo"] { helpers.add_surface(tab, material) }
  expect surface_names(tab)[4..] == ["Floor", "Floor 2", "Floor 3"]
  tab.click("Remove the surface Floor 2")
  helpers.add_surface(tab, "Linoleum")
  expect surface_names(tab)[4..] == ["Floor", "Floor 3", "Floor 2"]

  for kind in ["Kitchen", "An empty room", "An empty room"] {
    tab.click("Add a room")
    tab.click(role(:menuitem, kind))
  }

  expect tab.texts(css("button.room strong"))[4..] == ["Kitchen 2", "New room", "New room 2"]
}

test "a duplicate counts on from its room's number" {
  var site = copy examples.empty_building
  for name in ["Room 101", "Room 102", "Suite 009", "Office"] {
    _ = site.add_room(Room { id: 0, name })
  }

  tab = helpers.open_step("rooms", site: site)
  for (name, copied) in [
    ("Room 101", "Room 103"), ("Suite 009", "Suite 010"), ("Office", "Office 2"),
  ] {
    tab.click("Open {name}")
    tab.click("Duplicate")
    expect tab.value("Room's name") == copied
  }
}

test "a surface can't take the name of another in its room, or its card would contradict itself" {
  tab = helpers.open_step("rooms", cart: [:lemon_drop])
  enter(tab, "Name of Toilet", "Vanity")
  tab.click("Cards")
  expect tab.texts(css(".line:has(.dot) .spot strong")) == ["Toilet"]
  expect tab.texts(css(".warnings li")).first()
    == "1 Keep Lemon Drop off Vanity, and off what adjoins: Taps."
  expect tab.is_visible("Another surface in this room is already called “Vanity”.")
}

test "a room can't take the name of another, but can change how its own is written" {
  tab = helpers.open_step("rooms")
  enter(tab, "Room's name", "hall")
  expect tab.value("Room's name") == "Bathroom" and tab.is_disabled("Undo")
  expect tab.is_visible("Another room is already called “hall”.")

  enter(tab, "Room's name", "BATHROOM")
  expect helpers.room_list(tab) == ["BATHROOM 5 jobs", "Hall 2 jobs"]
}

test "a name that only differs by an odd space or an invisible character is taken" {
  set_time_limit(120s)
  tab = open_tab("/")
  for name in ["Shower\u{a0}joints", "Ta\u{200b}ps"] {
    enter(tab, "Name of Vanity", name)
    expect tab.count(css(".toast"), showing: "Another surface in this room is already called") == 1
    expect tab.value("Name of Vanity") == "Vanity"
    tab.click("Dismiss")
  }

  enter(tab, "Name of Vanity", "Showerjoints")
  expect tab.value("Name of Showerjoints") == "Showerjoints"

  tab.click("Open Kitchen")
  enter(tab, "Room's name", "Marble\u{a0}bathroom")
  expect tab.value("Room's name") == "Kitchen"
  expect tab.has_text(css(".toast"), "Another room is already called")
}

test "a file or a saved plan with such a repeat opens, and the repeat is numbered" {
  var site = copy examples.hotel
  site.rooms[0].spots[1].name = "Shower\u{a0}joints"
  is_file = each(false, true)
  tab = if is_file { open_tab("/") } else { helpers.open_step("rooms", site: site) }
  if is_file { helpers.open_file(tab, json.encode(Plan(site)).bytes) }
  expect tab.value(css(".spots > li:nth-of-type(2) .name-field")) == "Shower\u{a0}joints"
  expect tab.value(css(".spots > li:nth-of-type(5) .name-field")) == "Shower joints (2)"
}

test "names that were saved alike are numbered, and the rest are kept" {
  var site = copy helpers.inn
  for edit room in site.rooms { room.name = "Room 101" }
  site.rooms[0].spots[1].name = "taps"
  site.rooms[0].spots[2].name = "Taps (2)"
  tab = helpers.open_step("cards", site: site)
  expect tab.texts(css(".room-card h3")) == ["Room 101", "Room 101 (2)"]
  expect tab.texts(css(".spot strong")) == ["Taps", "taps (3)", "Taps (2)", "Plates", "Floor"]
}

test "a saved plan's repeats and blanks are numbered in parentheses, but a copy counts on" {
  set_time_limit(120s)
  floors: List<Spot> = [
    Spot { id: 1, name: "Floor", surface: :vinyl },
    Spot { id: 2, name: "FLOOR", surface: :tile },
    Spot { id: 3, name: " ", surface: :terrazzo },
  ]
  rooms: List<Room> = [
    Room { id: 1, name: "Room 7", spots: floors },
    Room { id: 2, name: "room 7" },
    Room { id: 3, name: "" },
  ]
  tab = helpers.open_step("cards", cart: [:lemon_drop], site: Building { name: "Annex", rooms })
  expect tab.texts(css(".room-card h3")) == ["Room 7", "room 7 (2)", "New room"]
  expect tab.texts(css(".spot strong")) == ["Floor", "FLOOR (2)", "Floor (3)"]
  expect tab.texts(css(".warnings li")) == ["1 Keep Lemon Drop off Floor (3)."]

  tab.click("Rooms")
  tab.click("Duplicate")
  expect tab.value("Room's name") == "Room 8"
}

const random_buildings = 12

// Some are what a new room or surface would be called, apart from their capitals, their spacing or
// characters that don't show.
const similar_names: List<Text> = [
  "Taps", "taps", "Ta\u{200b}ps", "TAPS  2", "Taps\u{a0}2", "Gym", "gym", "Gym\u{ad}", "Gym  2",
  "Gym\u{2009}2", "Hall",
]

fn loosely(name: Str) -> Text {
  var seen = name.lower_ascii()
  for unseen in [" ", "\t", "\u{a0}", "\u{ad}", "\u{2009}", "\u{200b}", "\u{200e}", "\u{3000}"] {
    seen = seen.replace(unseen, "")
  }

  seen
}

fn are_all_different(names: [Text]) -> Bool { Set.of(names.map(loosely)).size == names.size }

test "however rooms and surfaces come by their names, no two on the cards read alike" {
  set_time_limit(120s)
  var rng = random.new(each(0..random_buildings))
  var plan = model.random_model(edit rng)
  var site = plan.building()
  for edit room in site.rooms {
    if rng.chance(0.5) { room.name = similar_names[rng.below(similar_names.size)] }
    for edit spot in room.spots {
      if rng.chance(0.5) { spot.name = similar_names[rng.below(similar_names.size)] }
    }
  }

  tab = helpers.open_step("rooms", site: site)
  for _ in 0..8 {
    name = similar_names[rng.below(similar_names.size)]
    match rng.below(6) {
      0 => tab.click("Duplicate")
      1 => {
        tab.click("Add a room")
        tab.click(role(:menuitem, "Gym"))
      }
      2 => helpers.add_surface(tab, "Chrome")
      3 => enter(tab, "Room's name", name)
      else => enter(tab, css(".spots > li:nth-of-type({rng.between(1, 2)}) .name-field"), name)
    }
  }

  tab.click("Cards")
  rooms = tab.texts(css(".room-card h3"))
  expect rooms.size >= site.rooms.size and are_all_different(rooms)
  for at in 1..=rooms.size {
    spots = tab.texts(css(".room-card:nth-of-type({at}) .spot strong"))
    expect spots.size >= 2 and are_all_different(spots)
  }
}

const blank_names: List<Text> = [
  "",
  " ",
  " \t ",
  "\u{a0}",
  "\u{3000}",
  "\u{200b}",
  "\u{200e}",
  "\u{ad} ",
]

test "whatever blanks are saved or typed, everything on the cards has a name of its own" {
  set_time_limit(120s)
  var rng = random.new(each(0..random_buildings))
  var site = model.random_model(edit rng).building()
  saved_names = blank_names + ["New room", "vanity", "Floor", "Floor (2)"]
  site.name = saved_names[rng.below(saved_names.size)]
  for edit room in site.rooms {
    room.name = saved_names[rng.below(saved_names.size)]
    for edit spot in room.spots {
      spot.name = saved_names[rng.below(saved_names.size)]
      spot.surface = [Surface.marble, :terrazzo, :vinyl][rng.below(3)]
    }
  }

  tab = helpers.open_step("rooms", site: site)
  for field in [".building-name", ".room-name", ".spots > li:first-child .name-field"] {
    enter(tab, css(field), blank_names[rng.below(blank_names.size)])
  }

  tab.click("Cards")
  var lists = [tab.texts(css("h1")), tab.texts(css(".room-card h3"))] + List<List<Text>>()
  for at in 1..=site.rooms.size {
    lists.push(tab.texts(css(".room-card:nth-of-type({at}) .spot strong")))
  }

  expect lists.map(names => names.size)
    == [1, site.rooms.size] + site.rooms.map(room => room.spots.size)
  expect lists.all(
    names => are_all_different(names) and not names.any(name => loosely(name).is_empty())
  )
}
