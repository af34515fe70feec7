import test_tabs { css }
import ./examples
import ./helpers { enter, open_step, with_count, with_typical_rooms }

with test_tabs

test "a room's count is shown, copied, saved and undone" {
  tab = open_step("rooms")
  expect tab.value("Rooms like this") == "1"
  enter(tab, "Rooms like this", "40")
  tab.click("Duplicate")
  expect tab.value("Rooms like this") == "40"
  enter(tab, "Rooms like this", "999")
  expect tab.has_text(css(".caption"), "cover 5,196 of 5,197 jobs")

  tab.click("Undo")
  tab.reload()
  expect helpers.room_list(tab)
    == ["Bathroom × 40 200 jobs", "Hall 2 jobs", "Bathroom 2 × 40 200 jobs"]
}

test "a bad count is refused, and leaves no step to undo" {
  tab = open_step("rooms", site: with_count(helpers.inn, "Bathroom", 3))
  enter(tab, "Rooms like this", each("0", "1000", "2.5", "", "forty"))
  expect tab.is_visible("“Rooms like this” must be a whole number from 1 to 999.")
  expect tab.value("Rooms like this") == "3" and tab.is_disabled("Undo")
}

test "forty bathrooms outweigh a lobby, in the ranking and in the catalog" {
  site = with_count(with_typical_rooms(["Marble bathroom", "Lobby"]), "Marble bathroom", 40)
  tab = open_step("kit", site: site)
  expect tab.texts(css(".candidate :is(.title, .gain)"))[..6]
    == ["Night Watch", "+124 jobs", "Odd Job", "+123 jobs", "Quick Dry", "+121 jobs"]

  tab.click("Catalog")
  expect tab.texts(css("tr:has([aria-label='About Night Watch']) td")).has("124")
  tab.click("About Night Watch")
  expect tab.is_visible("It can do 124 of 287 jobs.")
}

test "an uncovered job in two like rooms counts twice, and has one line" {
  tab = open_step(
    "cards",
    cart: helpers.hotel_kit,
    site: with_count(with_count(examples.hotel, "Marble bathroom", 40), "Lobby", 2),
  )
  expect tab.texts(css(".room-card h3"))
    == ["Marble bathroom × 40", "Lobby × 2", "Kitchen", "Lounge"]
  expect tab.is_visible("2 jobs uncovered")
  expect tab.texts(css(".uncovered-jobs li"))
    == ["Lobby × 2: Tarnish on Kick plates Nothing on offer can do it safely."]
}
