import json
import test_tabs { becomes_true, css, open_tab }
import ./catalog { Product }
import ./examples
import ./helpers
import ./plan { Plan }

with test_tabs

test "the first screen picks the example's six bottles out of the catalog" {
  tab = open_tab("/")
  expect tab.texts(css("h1")) == ["32 bottles in the catalog. This building needs 6."]
  expect tab.texts(css(".caption")) == [
    "The bottles in color cover 27 of 28 jobs in Harbor House Hotel. Nothing on offer is safe for the rest.",
  ]
  for title in ["Rinse Cycle", "Soft Tide", "Quarry", "Night Watch", "Slow Soak", "Deep Pile"] {
    expect tab.count(css(".needed[aria-label='About {title}']")) == 1
  }

  expect tab.count(css(".place")) == 32 and tab.count(css(".place.needed")) == 6
}

test "the example in README.md runs as shown" {
  set_time_limit(120s)
  tab = open_tab("/")
  expect tab.is_visible("This building needs 6.") and tab.is_visible("Start my own building")
  expect helpers.chips(tab, field: "What adjoins Taps") == ["Vanity"]

  tab.click("Kit")
  expect helpers.suggested_offers(tab) == [
    "Fewest possible: 6 bottles, $5.62 a week, Rinse Cycle, Soft Tide, Quarry, Night Watch, Slow Soak, Deep Pile",
  ]
  tab.click("Load this kit: Fewest possible")
  expect tab.texts(css("h1")) == ["6 bottles, 27 of 28 jobs covered"]

  tab.click("Cards")
  bathroom = ".room-card:nth-of-type(1)"
  expect tab.texts(css("{bathroom} .line", showing: "Limescale")) == [
    "Taps Chrome, beside marble 2 Limescale Soft Tide, 100 ml per liter 4 Fingerprints Night Watch, 25 ml per liter",
    "Toilet Porcelain 1 Limescale Rinse Cycle, 50 ml per liter 4 Germs Night Watch, 25 ml per liter",
  ]
  expect tab.texts(css("{bathroom} .warnings li"))
    == ["1 Keep Rinse Cycle off Vanity, and off what adjoins: Taps and Mirror."]
  expect tab.texts(css(".uncovered-jobs li"))
    == ["Lobby: Tarnish on Kick plates Nothing on offer can do it safely."]

  tab.click("Order")
  expect tab.value("Weeks") == "4" and tab.is_visible("Total: $159.00")
  expect tab.texts(css(".to-order")) == List.filled(6, Text("1 bottle"))
  helpers.enter(tab, "On the shelf: Quarry", "1")
  expect tab.is_visible("Total: $144.00")
}

test "the example school goes from the first screen to an order for its nine bottles" {
  set_time_limit(120s)
  tab = open_tab("/")
  tab.click("New")
  tab.click("The example school")
  expect tab.texts(css("h1 em, .caption"))
    == ["This building needs 9.", "The bottles in color cover every job in Elm Street School."]

  tab.click("Kit")
  expect helpers.suggested_offers(tab) == [
    "Fewest possible: 9 bottles, $7.46 a week, Daybreak, Suds & Co, Rinse Cycle, Slow Soak, Cold Snap, Red Herring, Beeline, Deep Pile, Clean Slate",
  ]
  expect tab.texts(css("dialog article p")) == ["$149.70 for one of each."]
  tab.click("Load this kit: Fewest possible")
  expect tab.texts(css("h1")) == ["9 bottles, 38 of 38 jobs covered"]

  tab.click("Order")
  rows = helpers.order_in(tab)
  expect tab.value("Weeks") == "4" and rows[6] == "Beeline, 1,000 ml, 2 bottles, $12.40"
  expect tab.texts(css(".to-order")).count(text => text == "1 bottle") == 8
  expect rows[9..] == ["Total: $155.90"]
}

test "the shelf picks out the smallest kit of what's on offer, whatever is on the cart" {
  tab = helpers.open_step("rooms", cart: [:saddler], ruled_out: [:soft_tide])
  expect tab.count(css(".place.needed")) == 2
  for title in ["Odd Job", "Rinse Cycle"] {
    expect tab.count(css(".needed[aria-label='About {title}']")) == 1
  }

  expect tab.has_text(css(".caption"), "cover 5 of 7 jobs")
}

test "every step fits a phone, even with the whole catalog on the cart and a long name" {
  set_time_limit(120s)
  var long_named = copy examples.school
  long_named.name = "W".repeat(60)
  long_named.rooms[0].name = "W".repeat(60)
  long_named.rooms[0].spots[0].name = "W".repeat(60)
  long_named.rooms[0].spots[1].name = "M".repeat(60)

  tab = helpers.open_step("rooms", cart: Product.all, site: long_named)
  tab.resize(360, 740)
  for step in Step.all {
    tab.click(step.label)
    expect not tab.overflows_horizontally(css("html"))
  }
}

test "on a phone, opening a room brings it into sight" {
  set_time_limit(120s)
  tab = open_tab("/")
  tab.resize(390, 700)
  tab.click("Open Lobby")
  expect becomes_true(2s, () => 0.0 < tab.bounding_box("Room's name").y < 500.0)
}

test "a saved plan that can't be read gives way to the example" {
  tab = open_tab("/")
  tab.store(:unsent, "plan", "not a plan")
  tab.visit("/?step=nonsense")
  expect tab.value("Building's name") == "Harbor House Hotel"
}

// A test can't kill the browser. What's in :unsent is copied to disk after each write.
test "a change is saved where a crash can't undo it" {
  tab = open_tab("/")
  tab.click("Remove room")
  saved = json.try_decode<Plan>(tab.stored(:unsent, "plan") else "")
  expect saved?.site.rooms == examples.hotel.rooms[1..]
}

test "a plan that an earlier version saved is carried on from" {
  tab = open_tab("/")
  tab.store(:local, "plan", json.encode(Plan(helpers.inn)))
  tab.reload()
  tab.click("Remove room")
  tab.reload()
  expect tab.value("Building's name") == "The Inn"
  expect helpers.room_list(tab) == ["Hall 2 jobs"]
}

// The shelf's gray bottles are left out, since the catalog says the same of them.
test "on every step, whatever has a tooltip can be reached by Tab" {
  set_time_limit(120s)
  tab = helpers.open_step("rooms", cart: [:saddler, :soft_tide], ruled_out: [:suds])
  for step in Step.all {
    tab.click(step.label)
    expect tab.count(css("[data-tip]")) > 0
    expect tab.texts(css("[data-tip]:not(button, a, [tabindex='0'])")) == []
    expect tab.count(css("[data-tip][tabindex='-1']:not(.place)")) == 0
  }
}

test "clicking and typing at random breaks nothing" {
  set_time_limit(240s)
  for step in Step.all {
    open_tab("/?step={step.name}", browser: step.name).run_random_steps(40)
  }
}
