import test_tabs { css, open_tab }
import ./helpers { add_chip, chips, enter, room_list }

with test_tabs

test "each room is listed with its jobs" {
  tab = open_tab("/")
  expect room_list(tab)
    == ["Marble bathroom 7 jobs", "Lobby 7 jobs", "Kitchen 8 jobs", "Lounge 6 jobs"]
}

test "a room is described from nothing, and is still there after a reload" {
  set_time_limit(120s)
  tab = open_tab("/")
  tab.click("Add a room")
  tab.click("An empty room")
  enter(tab, "Room's name", "  Spa ")
  for surface in ["Chrome", "Marble"] { helpers.add_surface(tab, surface) }

  add_chip(tab, "Dirt on Taps", "Limescale")
  add_chip(tab, "What adjoins Taps", "Vanity")
  tab.reload()
  tab.click("Open Spa")
  expect room_list(tab).last() == "Spa 1 job"
  expect chips(tab) == ["Limescale", "Vanity", "Taps"]
}

test "rooms are put in order with the keys, and the cards follow" {
  tab = helpers.open_step("rooms")
  tab.press_in(css("aside li:first-child button:not(.room)"), "space")
  tab.press("down")
  tab.press("space")
  tab.click("Cards")
  expect tab.texts(css(".room-card h3")) == ["Hall", "Bathroom"]
}

test "changing a material changes how many bottles are needed" {
  tab = open_tab("/")
  tab.type("Material of Vanity", "Porcelain")
  expect tab.has_text(css("h1"), "This building needs 5.")
}

test "a duplicate is changed without touching the original" {
  tab = open_tab("/")
  tab.click("Duplicate")
  expect tab.value("Room's name") == "Marble bathroom 2"
  tab.click("Remove the surface Vanity")
  expect chips(tab) == ["Fingerprints", "Limescale", "Fingerprints", "Limescale", "Germs", "Mold"]
  expect room_list(tab).first() == "Marble bathroom 7 jobs"
  expect room_list(tab).last() == "Marble bathroom 2 6 jobs"
}

test "with every room removed, the page says how to begin" {
  tab = open_tab("/")
  for _ in 0..4 { tab.click("Remove room") }
  expect tab.is_visible("No rooms yet") and tab.has_text(css("h1"), "How few do you need?")

  tab.click("Start with Gym")
  expect room_list(tab) == ["Gym 6 jobs"]
}

test "two tabs work on one building without losing each other's changes" {
  (first, second) = (open_tab("/"), open_tab("/"))
  first.type("Room's name", "Suite")
  second.click("Remove the surface Toilet")
  first.press("enter")
  expect room_list(first).first() == "Suite 5 jobs" and room_list(second) == room_list(first)
}

test "editing or removing the second room leaves the first alone" {
  set_time_limit(120s)
  tab = helpers.open_step("rooms")
  tab.click("Open Hall")
  add_chip(tab, "Dirt on Floor", "Dust")
  tab.type("Material of Floor", "Vinyl")
  expect room_list(tab) == ["Bathroom 5 jobs", "Hall 3 jobs"]
  tab.click("Remove room")
  tab.click("Cards")
  expect tab.texts(css(".line .spot"))
    == ["Taps Chrome, beside marble", "Vanity Marble, beside chrome", "Toilet Porcelain"]
}
