import test_tabs { css }
import ./building { Building, Room }
import ./examples
import ./helpers { inn, open_step }

with test_tabs

test "each card says what to use where, and what to keep away" {
  tab = open_step("cards", cart: [:soft_tide, :lemon_drop, :odd_job, :white_flag])
  expect tab.texts(css(".room-card header")) == ["Bathroom 1 2 3 4", "Hall 3"]
  expect tab.texts(css(".line")) == [
    "Taps Chrome, beside marble 1 Limescale Soft Tide, 100 ml per liter 3 Fingerprints Odd Job, ready to use",
    "Vanity Marble, beside chrome 1 Soap scum Soft Tide, 100 ml per liter",
    "Toilet Porcelain 2 Limescale Lemon Drop, 40 ml per liter 4 Germs White Flag, 25 ml per liter",
    "Plates Brass, beside terrazzo Tarnish Uncovered: use nothing from the cart",
    "Floor Terrazzo, beside brass 3 Mud Odd Job, ready to use",
  ]
  expect tab.texts(css(".warnings li")) == [
    "2 Keep Lemon Drop off Vanity, and off what adjoins: Taps.",
    "4 Keep White Flag off Vanity, and off what adjoins: Taps.",
    "Never mix Lemon Drop with White Flag. Rinse between them.",
    "Never mix Odd Job with White Flag. Rinse between them.",
    "2 Keep Lemon Drop off Plates and Floor.",
    "4 Keep White Flag off Plates and Floor.",
  ]
  expect tab.texts(css(".reaction-list li"))
    == ["Lemon Drop and White Flag react dangerously.", "Odd Job and White Flag react dangerously."]
}

test "the kit is priced, and every job that it leaves is listed" {
  tab = open_step("cards", cart: [:odd_job, :rinse_cycle])
  expect tab.texts(css("h2"))[..2]
    == ["The kit: 2 bottles, $37.90 for one of each", "2 jobs uncovered"]
  expect tab.texts(css(".kit li")) == [
    "1 Odd Job Multi-surface spray, 750 ml for $3.90 Ready to use · $5.20 a liter",
    "2 Rinse Cycle Washroom cleaner, 5 L for $34.00 50 ml per liter · 34.0¢ a liter",
  ]
  expect tab.texts(css(".uncovered-jobs li"))
    == ["Bathroom: Limescale on Taps", "Hall: Tarnish on Plates Nothing on offer can do it safely."]
}

test "marking a surface as adjoining takes a bottle off the card" {
  tab = open_step("cards", cart: [:rinse_cycle])
  expect tab.texts(css(".line", showing: "Toilet"))
    == ["Toilet Porcelain 1 Limescale, Germs Rinse Cycle, 50 ml per liter"]

  tab.click("Rooms")
  tab.type("What adjoins Toilet", "Van")
  tab.click(test_tabs.role(:option, "Vanity"))
  tab.press("escape")
  tab.click("Cards")
  expect tab.texts(css(".line", showing: "Toilet"))
    == ["Toilet Porcelain, beside marble Limescale, Germs Uncovered: use nothing from the cart"]
}

test "an empty cart leaves all seven jobs on the uncovered list" {
  tab = open_step("cards")
  expect tab.is_visible("The cart is empty") and tab.count(css(".uncovered-jobs li")) == 7
}

test "it only says that every job is covered when there are some, and they are" {
  bathroom = Building { ..inn, rooms: [inn.rooms[0], Room { id: 5, name: "Attic" }] }
  tab = open_step("cards", cart: [:soft_tide, :night_watch], site: bathroom)
  expect tab.is_visible("Every job is covered")
  expect tab.is_visible("No surfaces are listed for this room.")
  expect open_step("cards", site: examples.empty_building).is_visible("No jobs are listed yet")
}

test "a card only warns against mixing the bottles that it calls for" {
  tab = open_step("cards", cart: [:white_flag, :skylark])
  expect tab.texts(css(".reaction-list li")) == ["White Flag and Skylark react dangerously."]
  expect tab.texts(css(".warnings li")).all(warning => not warning.starts_with("Never mix"))
}

test "the hotel's cards keep bleach off what it would harm, and off what adjoins that" {
  tab = open_step(
    "kit",
    cart: [:soft_tide, :quarry, :white_flag, :night_watch, :slow_soak, :deep_pile],
    site: examples.hotel,
  )
  expect tab.texts(css(".weekly")) == ["$5.73 a week"]

  tab.click("Cards")
  expect tab.texts(css(".warnings li"))[..3] == [
    "3 Keep White Flag off Vanity, and off what adjoins: Taps and Mirror.",
    "3 Keep White Flag off Floor, Kick plates and Front desk, and off what adjoins: Front doors.",
    "3 Keep White Flag off Worktops, Range, Hood and Sink.",
  ]
}

test "when a bottle is put back, the rest are numbered from 1 on the order and on the cards" {
  set_time_limit(120s)
  tab = helpers.open_hotel("kit")
  tab.click("Put back Rinse Cycle")
  tab.click("Order")
  numbered: List<Text> = ["1 Soft Tide", "2 Quarry", "3 Night Watch", "4 Slow Soak", "5 Deep Pile"]
  expect tab.texts(css(".product :is(svg, strong)")).chunks(2).map(row => row.join(" ")) == numbered

  tab.click("Cards")
  expect tab.texts(css("h2"))[..2]
    == ["The kit: 5 bottles, $125.00 for one of each", "2 jobs uncovered"]
  headings = tab.texts(css(".room-card header"))
  expect headings[1] == "Lobby 2 3" and headings[3] == "Lounge 2 3 5"
}
