import json
import test_tabs { BrowserTab, css, open_tab }
import ./helpers { add_chip, chips, enter }
import ./plan { Plan }

with test_tabs

fn room_list(tab: BrowserTab) -> List<Text> { tab.texts(css("button.room")) }

test "each room is listed with its jobs" {
  tab = open_tab("/")
  expect room_list(tab)
    == ["Marble bathroom 7 jobs", "Lobby 7 jobs", "Kitchen 8 jobs", "Lounge 6 jobs"]
}

test "a room is described from nothing, and is still there after a reload" {
  set_time_limit(120s)
  tab = open_tab("/")
  tab.click("Add a room")
  tab.click("An empty room")
  enter(tab, "Room's name", "  Spa ")
  for surface in ["Chrome", "Marble"] { helpers.add_surface(tab, surface) }

  add_chip(tab, "Dirt on Taps", "Limescale")
  add_chip(tab, "What adjoins Taps", "Vanity")
  tab.reload()
  tab.click("Open Spa")
  expect room_list(tab).last() == "Spa 1 job"
  expect chips(tab) == ["Limescale", "Vanity", "Taps"]
}

test "a row says what its neighbors rule out, and what nothing can remove" {
  tab = helpers.open_step("rooms")
  expect tab.texts(css(".notes small")) == [
    "Kept off, to protect what adjoins it: Skylark, Lemon Drop, Rinse Cycle, Short Order, Mirror Finish and Red Herring.",
  ]

  tab.click("Open Hall")
  expect tab.texts(css(".notes small")) == [
    "Kept off, to protect what adjoins it: Elbow Grease, Brass Band and Mirror Finish.",
    "Nothing on offer can safely remove the tarnish.",
  ]
}

test "rooms are put in order with the keys, and the cards follow" {
  tab = helpers.open_step("rooms")
  tab.press_in(css("aside li:first-child button:not(.room)"), "space")
  tab.press("down")
  tab.press("space")
  tab.click("Cards")
  expect tab.texts(css(".room-card h3")) == ["Hall", "Bathroom"]
}

test "a name that's left blank comes back" {
  tab = open_tab("/")
  enter(tab, "Room's name", "  ")
  expect tab.value("Room's name") == "Marble bathroom"
}

test "changing a material changes how many bottles are needed" {
  tab = open_tab("/")
  tab.type("Material of Vanity", "Porcelain")
  expect tab.has_text(css("h1"), "This building needs 5.")
}

test "a duplicate is changed without touching the original" {
  tab = open_tab("/")
  tab.click("Duplicate")
  expect tab.value("Room's name") == "Marble bathroom 2"
  tab.click("Remove the surface Vanity")
  expect chips(tab) == ["Fingerprints", "Limescale", "Fingerprints", "Limescale", "Germs", "Mold"]
  expect room_list(tab).first() == "Marble bathroom 7 jobs"
  expect room_list(tab).last() == "Marble bathroom 2 6 jobs"
}

test "a duplicate counts on from its room's number" {
  var site = copy examples.empty_building
  for name in ["Room 101", "Room 102", "Suite 009", "Office"] {
    _ = site.add_room(Room { id: 0, name })
  }

  tab = helpers.open_step("rooms", site: site)
  for (name, copied) in [
    ("Room 101", "Room 103"), ("Suite 009", "Suite 010"), ("Office", "Office 2"),
  ] {
    tab.click("Open {name}")
    tab.click("Duplicate")
    expect tab.value("Room's name") == copied
  }
}

test "with every room removed, the page says how to begin" {
  tab = open_tab("/")
  for _ in 0..4 { tab.click("Remove room") }
  expect tab.is_visible("No rooms yet") and tab.has_text(css("h1"), "How few do you need?")

  tab.click("Start with Gym")
  expect room_list(tab) == ["Gym 6 jobs"]
}

test "two tabs work on one building without losing each other's changes" {
  (first, second) = (open_tab("/"), open_tab("/"))
  first.type("Room's name", "Suite")
  second.click("Remove the surface Toilet")
  first.press("enter")
  expect room_list(first).first() == "Suite 5 jobs" and room_list(second) == room_list(first)
}

test "a row's notes leave out the products that are ruled out" {
  tab = helpers.open_step("rooms", ruled_out: [:soft_tide, :skylark, :lemon_drop, :rinse_cycle])
  expect tab.texts(css(".notes small")) == [
    "Kept off, to protect what adjoins it: Short Order, Mirror Finish and Red Herring.",
    "Nothing on offer can safely remove the limescale.",
  ]
}

test "editing or removing the second room leaves the first alone" {
  set_time_limit(120s)
  tab = helpers.open_step("rooms")
  tab.click("Open Hall")
  add_chip(tab, "Dirt on Floor", "Dust")
  tab.type("Material of Floor", "Vinyl")
  expect room_list(tab) == ["Bathroom 5 jobs", "Hall 3 jobs"]
  tab.click("Remove room")
  tab.click("Cards")
  expect tab.texts(css(".line .spot"))
    == ["Taps Chrome, beside marble", "Vanity Marble, beside chrome", "Toilet Porcelain"]
}

test "a surface can't take the name of another in its room, or its card would contradict itself" {
  tab = helpers.open_step("rooms", cart: [:lemon_drop])
  enter(tab, "Name of Toilet", "Vanity")
  tab.click("Cards")
  expect tab.texts(css(".line:has(.dot) .spot strong")) == ["Toilet"]
  expect tab.texts(css(".warnings li")).first()
    == "1 Keep Lemon Drop off Vanity, and off what adjoins: Taps."
  expect tab.is_visible("Another surface in this room is already called “Vanity”.")
}

test "a room can't take the name of another, but can change how its own is written" {
  tab = helpers.open_step("rooms")
  enter(tab, "Room's name", "hall")
  expect tab.value("Room's name") == "Bathroom" and tab.is_disabled("Undo")
  expect tab.is_visible("Another room is already called “hall”.")

  enter(tab, "Room's name", "BATHROOM")
  expect room_list(tab) == ["BATHROOM 5 jobs", "Hall 2 jobs"]
}

test "names that were saved alike are numbered, and the rest are kept" {
  var site = copy helpers.inn
  for edit room in site.rooms { room.name = "Room 101" }
  site.rooms[0].spots[1].name = "taps"
  site.rooms[0].spots[2].name = "Taps (2)"
  tab = helpers.open_step("cards", site: site)
  expect tab.texts(css(".room-card h3")) == ["Room 101", "Room 101 (2)"]
  expect tab.texts(css(".spot strong")) == ["Taps", "taps (3)", "Taps (2)", "Plates", "Floor"]
}

test "a name that's still being typed isn't lost without a question" {
  set_time_limit(120s)
  field = each("Building's name", "Room's name", "Name of Taps")
  tab = helpers.open_step("kit")
  tab.click("Rooms")
  tab.type(field, "West wing")
  tab.back()
  expect tab.browser_messages() == ["Leave without keeping the name that you're typing?"]
  expect tab.value(field) == "West wing"

  tab.reload()
  expect tab.browser_messages()[1..] == ["Leave site?"]
}

test "there's no question once a name has been kept or refused" {
  set_time_limit(120s)
  tab = helpers.open_step("rooms")
  tab.type("Room's name", "Suite")
  tab.click("Cards")
  expect tab.texts(css(".room-card h3")) == ["Suite", "Hall"]

  tab.back()
  for name in ["Hall", " ", "Suite"] {
    enter(tab, "Room's name", name)
    tab.reload()
  }

  expect tab.browser_messages() == []
}

test "a name that only differs by an odd space or an invisible character is taken" {
  set_time_limit(120s)
  tab = open_tab("/")
  for name in ["Shower\u{a0}joints", "Ta\u{200b}ps"] {
    enter(tab, "Name of Vanity", name)
    expect tab.count(css(".toast"), showing: "Another surface in this room is already called") == 1
    expect tab.value("Name of Vanity") == "Vanity"
    tab.click("Dismiss")
  }

  enter(tab, "Name of Vanity", "Showerjoints")
  expect tab.value("Name of Showerjoints") == "Showerjoints"

  tab.click("Open Kitchen")
  enter(tab, "Room's name", "Marble\u{a0}bathroom")
  expect tab.value("Room's name") == "Kitchen"
  expect tab.has_text(css(".toast"), "Another room is already called")
}

test "a file or a saved plan with such a repeat opens, and the repeat is numbered" {
  var site = copy examples.hotel
  site.rooms[0].spots[1].name = "Shower\u{a0}joints"
  is_file = each(false, true)
  tab = if is_file { open_tab("/") } else { helpers.open_step("rooms", site: site) }
  if is_file { helpers.open_file(tab, json.encode(Plan(site)).bytes) }
  expect tab.value(css(".spots > li:nth-of-type(2) .name-field")) == "Shower\u{a0}joints"
  expect tab.value(css(".spots > li:nth-of-type(5) .name-field")) == "Shower joints (2)"
}
