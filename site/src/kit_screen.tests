import test_tabs { css }
import ./examples
import ./helpers { open_step }

with test_tabs

test "products are ranked by uncovered jobs, and then by cost once diluted" {
  tab = open_step("kit")
  expect tab.count(css(".candidate")) == 6
  tab.click("Show 11 more")
  expect tab.texts(css(".candidate .title")) == [
    "Soft Tide", "Odd Job", "Daybreak", "Night Watch", "Quarry", "Rinse Cycle", "Scale Hammer",
    "Quick Dry", "White Flag", "Suds & Co", "Short Order", "Lemon Drop", "Fizz", "Clean Slate",
    "Red Herring", "Elbow Grease", "Spore War",
  ]
  expect tab.texts(css(".candidate .figures"))[..3]
    == ["+3 jobs $1.90 a liter", "+3 jobs $5.20 a liter", "+2 jobs 3.6¢ a liter"]
  expect tab.texts(css(".candidate .barred"))[..2] == ["Unsafe for 2 more", "Unsafe for 1 more"]
  expect tab.texts(css("summary")) == ["Would do damage (4)", "Nothing left for them to clean (11)"]
}

test "each pick ranks the rest again" {
  tab = open_step("kit")
  tab.click("Pick Soft Tide")
  expect tab.texts(css(".candidate .title"))[..5]
    == ["Daybreak", "Night Watch", "Odd Job", "Quick Dry", "White Flag"]
  expect tab.texts(css("h1")) == ["1 bottle, 3 of 7 jobs covered"]
  expect tab.texts(css(".verdict")) == [
    "3 jobs to go. The smallest kit has 3 bottles in all. Nothing on offer can safely do 1 job.",
  ]

  tab.click("Pick Daybreak")
  tab.click("Pick White Flag")
  expect tab.texts(css("h1")) == ["3 bottles, 6 of 7 jobs covered"]
  expect tab.has_text(css(".verdict"), "No smaller kit covers as much.")
  expect tab.is_visible("No other bottle would cover another job.")
}

test "a bottle that others have made needless is marked as spare" {
  tab = open_step("kit", cart: [:lemon_drop, :soft_tide, :daybreak, :white_flag])
  expect tab.texts(css(".loaded li"))
    == ["1 Lemon Drop 1 job Spare", "2 Soft Tide 2 jobs", "3 Daybreak 2 jobs", "4 White Flag 1 job"]
  expect tab.has_text(css(".verdict"), "but 3 bottles would do.")

  tab.click("Put back Lemon Drop")
  expect tab.texts(css(".loaded li"))
    == ["1 Soft Tide 3 jobs", "2 Daybreak 2 jobs", "3 White Flag 1 job"]
}

test "the cart and the bar are drawn from the kit" {
  tab = open_step("kit", cart: [:soft_tide, :daybreak, :saddler, :beeline, :heartwood, :deep_pile])
  expect tab.texts(css(".deck.top svg")) == ["1", "2", "3", "4", "5"]
  expect tab.texts(css(".deck.bottom svg")) == ["6"]

  widths = tab.bounding_boxes(css(".coverage span")).map(box => box.width)
  expect widths.map(width => (7.0 * width / widths.sum()).round())
    == [3.0, 2.0, 0.0, 0.0, 0.0, 0.0, 1.0, 1.0]

  tab.click("Empty the cart")
  expect tab.count(css(".deck svg")) == 0
}

test "a double click doesn't also pick the bottle that moves under the pointer" {
  tab = open_step("kit")
  tab.double_click("Pick Soft Tide")
  expect tab.texts(css(".loaded li")) == ["1 Soft Tide 3 jobs"]
}

test "with no jobs, the page leads back to the rooms" {
  tab = open_step("kit", site: examples.empty_building)
  tab.click("Describe the rooms")
  expect tab.is_visible("No rooms yet")
}

test "the keyboard can find out what Spare means" {
  tab = open_step("kit", cart: [:saddler])
  tab.press_in("Put back Saddler", "shift+tab")
  test_tabs.wait(2s)
  expect tab.texts(test_tabs.role(:tooltip))
    == ["You could put this one back without losing a job."]
}

test "a reaction is named for as long as both bottles are on the cart" {
  tab = open_step("kit", cart: [:white_flag], site: helpers.basin)
  expect tab.texts(css(".reaction")) == []
  tab.click("Pick Lemon Drop")
  expect tab.texts(css(".reaction")) == ["White Flag and Lemon Drop react dangerously."]
  tab.click("Put back White Flag")
  expect tab.texts(css(".reaction")) == []
}

test "fewer bottles are said to do, unless the cart has no reaction and every smaller kit has one" {
  site = helpers.with_typical_rooms(["Lobby", "Washroom", "Office"])
  shared: List<Product> = [:daybreak, :quarry, :red_herring, :beeline, :deep_pile]
  fewer = "That covers all that can be covered, but 6 bottles would do."
  cases: List<(List<Product>, Str)> = [
    ([:fizz], "No smaller kit covers as much."),
    ([:suds, :night_watch], "Any smaller kit that covers as much has bottles that react."),
    ([:fizz, :suds], fewer),
    ([:suds, :night_watch, :saddler], fewer),
  ]
  for (others, verdict) in cases {
    expect open_step("kit", cart: shared + others, site: site).texts(css(".verdict"))
      == ["{verdict} Nothing on offer can safely do 1 job."]
  }
}

test "the weekly cost follows the cart" {
  tab = helpers.open_floor("kit")
  expect tab.texts(css(".weekly")) == ["$1.50 a week"]
  tab.click("Mud on Floor in Hall: Quarry")
  tab.click("Pick Daybreak for this job")
  expect tab.texts(css(".weekly")) == ["$0.20 a week"]
  tab.click("Empty the cart")
  expect tab.texts(css(".weekly")) == ["$0.00 a week"]
}
