import test_tabs { css }
import ./examples
import ./helpers { open_step, suggested_offers, with_count, with_typical_rooms }

with test_tabs

test "an empty cart is offered the smallest kit, with the reason for each bottle" {
  tab = open_step("kit")
  tab.click("Suggest a kit")
  expect tab.has_text(css("dialog"), "It covers 6 of 7 jobs")
  expect tab.texts(css("dialog h3")) == ["Fewest possible: 3 bottles"]
  expect tab.texts(css("dialog li")) == [
    "1 Daybreak needed for 2 jobs",
    "2 Rinse Cycle needed for 1 job",
    "3 Soft Tide needed for 2 jobs",
  ]
  expect tab.texts(css("dialog article p")) == ["$71.00 for one of each."]

  tab.click("Load this kit: Fewest possible")
  expect tab.texts(css("h1")) == ["3 bottles, 6 of 7 jobs covered"]
}

test "finishing a cart keeps the picks that are needed, and names the ones that go" {
  tab = open_step("kit", cart: [:lemon_drop, :night_watch, :saddler])
  tab.click("Suggest a kit")
  expect tab.texts(css("dialog article p")) == [
    "$75.00 for one of each. Puts back Lemon Drop and Saddler.",
    "$71.00 for one of each. Puts back Lemon Drop, Night Watch and Saddler.",
  ]

  tab.click("Load this kit: Finish my cart")
  expect tab.texts(css(".loaded li"))
    == ["1 Night Watch 1 job", "2 Daybreak 2 jobs", "3 Soft Tide 3 jobs"]
}

test "turning a suggestion down leaves the cart alone" {
  tab = open_step("kit", cart: [:saddler])
  tab.click("Suggest a kit")
  tab.click("Keep my cart as it is")
  expect tab.texts(css(".loaded li")) == ["1 Saddler 0 jobs Spare"]
}

test "picks that lead to the smallest kit keep their numbers" {
  tab = open_step("kit", cart: [:rinse_cycle])
  tab.click("Suggest a kit")
  expect tab.texts(css("dialog li strong")) == ["Rinse Cycle", "Daybreak", "Soft Tide"]
}

test "with every product ruled out, there's nothing to suggest and every job is uncovered" {
  tab = open_step("kit", ruled_out: Product.all)
  expect tab.is_disabled("Suggest a kit")
  expect tab.has_text(css(".verdict"), "Nothing on offer can safely do 7 jobs.")
  tab.click("Cards")
  expect tab.count(css(".uncovered-jobs li small")) == 7
}

test "if another tab removes every job, the suggestions don't come back by themselves" {
  first = open_step("kit")
  first.click("Suggest a kit")
  expect first.count(css("dialog h2")) == 1

  second = test_tabs.open_tab("/")
  for _ in 0..2 { second.click("Remove room") }
  second.click("Start with Gym")
  expect first.count(css("dialog h2")) == 0
}

test "a basin isn't given acid and bleach, even if the bleach has been picked" {
  fewest = "Fewest possible: 2 bottles, $0.02 a week, Suds & Co, Lemon Drop"
  expect suggested_offers(open_step("kit", site: helpers.basin)) == [fewest]
  expect suggested_offers(open_step("kit", cart: [:white_flag], site: helpers.basin))
    == ["Finish my cart: 2 bottles, $0.10 a week, White Flag, Soft Tide", fewest]
}

test "a lobby and a washroom get a smallest kit that has no reaction" {
  tab = open_step("kit", site: with_typical_rooms(["Lobby", "Washroom"]))
  expect suggested_offers(tab)
    == ["Fewest possible: 4 bottles, $0.77 a week, Daybreak, Rinse Cycle, Quarry, Red Herring"]
  expect tab.has_text(css("dialog"), "It covers 14 of 15 jobs")
}

const unavoidable = "Every kit that covers as much has bottles that react."

test "if every smallest kit has a reaction, a larger one with none is offered too" {
  tab = open_step("kit", site: with_typical_rooms(["Lobby", "Washroom", "Office"]))
  expected: List<Text> = [
    "Fewest possible: 6 bottles, $5.66 a week, Daybreak, Quarry, Fizz, Red Herring, Beeline, Deep Pile, Fizz and Red Herring react dangerously.",
    "Nothing that reacts: 7 bottles, $4.94 a week, Daybreak, Suds & Co, Rinse Cycle, Quarry, Red Herring, Beeline, Deep Pile",
  ]
  expect suggested_offers(tab) == expected
  expect tab.has_text(css("dialog"), "It covers 22 of 23 jobs") and not tab.is_visible(unavoidable)

  tab.click("Load this kit: Nothing that reacts")
  expect tab.texts(css("h1")) == ["7 bottles, 22 of 23 jobs covered"]
  expect not tab.is_visible("Spare")
  expect tab.texts(css(".verdict")) == [
    "Any smaller kit that covers as much has bottles that react. Nothing on offer can safely do 1 job.",
  ]
  expect suggested_offers(tab) == expected
}

test "picks that lead to the kit with no reaction keep their numbers" {
  site = with_typical_rooms(["Lobby", "Washroom", "Office"])
  expect suggested_offers(open_step("kit", cart: [:rinse_cycle, :suds], site: site))[1..] == [
    "Nothing that reacts: 7 bottles, $4.94 a week, Rinse Cycle, Suds & Co, Daybreak, Quarry, Red Herring, Beeline, Deep Pile",
  ]
}

test "no job is given up to avoid a reaction, and the dialog says that there's no way round it" {
  tab = open_step("kit", site: helpers.chair)
  expect suggested_offers(tab) == [
    "Fewest possible: 2 bottles, $0.15 a week, Fizz, Red Herring, Fizz and Red Herring react dangerously.",
  ]
  expect tab.is_visible(unavoidable)
}

test "the hotel gets the kit that's cheapest to run, with one marble bathroom or forty" {
  (site, covered, weekly) = each(
    (examples.hotel, "27 of 28", "$5.62 a week"),
    (with_count(examples.hotel, "Marble bathroom", 40), "300 of 301", "$16.80 a week"),
  )
  tab = open_step("kit", site: site)
  expect suggested_offers(tab) == [
    "Fewest possible: 6 bottles, {weekly}, Rinse Cycle, Soft Tide, Quarry, Night Watch, Slow Soak, Deep Pile",
  ]
  expect tab.has_text(css("dialog"), "It covers {covered} jobs")

  tab.click("Load this kit: Fewest possible")
  expect tab.texts(css("h1, .weekly")) == ["6 bottles, {covered} jobs covered", Text(weekly)]
}

test "forty washrooms change which kit is cheapest" {
  site = with_typical_rooms(["Washroom", "Kitchen"])
  one = open_step("kit", site: site)
  expect suggested_offers(one)
    == ["Fewest possible: 4 bottles, $1.80 a week, Long Haul, Rinse Cycle, Slow Soak, Red Herring"]

  forty = open_step("kit", site: with_count(site, "Washroom", 40))
  expect suggested_offers(forty)
    == ["Fewest possible: 4 bottles, $23.81 a week, Daybreak, Rinse Cycle, Slow Soak, Red Herring"]
}

test "finishing a cart may cost more a week than starting afresh" {
  tab = open_step("kit", cart: [:daybreak], site: with_typical_rooms(["Kitchen"]))
  expect suggested_offers(tab) == [
    "Finish my cart: 3 bottles, $1.33 a week, Daybreak, Rinse Cycle, Slow Soak",
    "Fewest possible: 3 bottles, $1.15 a week, Long Haul, Rinse Cycle, Slow Soak",
  ]
}
