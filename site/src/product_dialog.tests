import test_tabs { css }
import ./helpers { open_step }

with test_tabs

test "a product's label says what it cleans, what it harms and what it's good for here" {
  tab = open_step("kit")
  tab.click("Show 11 more")
  tab.click("Lemon Drop")
  expect tab.texts(css("dialog p"))
    == ["Citric descaler, 1 L for $8.00", "40 ml per liter, so 32.0¢ a liter"]
  expect tab.texts(css("dialog dd")) == [
    "Limescale, Soap scum, Tarnish",
    "Metal, Glass, Ceramic, Plastic and rubber",
    "It contains mild acid. discolors brass etches marble etches terrazzo",
    "It can do 1 of 7 jobs. It would clean 2 more, but do damage.",
  ]

  tab.click("Pick it")
  expect tab.texts(css(".loaded li")) == ["1 Lemon Drop 1 job"]
}

test "a product that's ruled out leaves the cart, the ranking and the suggestion" {
  tab = open_step("rooms", cart: [:soft_tide])
  tab.click("About Soft Tide")
  tab.click("Rule it out")
  tab.click("Kit")
  expect tab.texts(css("h1")) == ["0 bottles, 0 of 7 jobs covered"]
  expect tab.has_text(css(".verdict"), "Nothing on offer can safely do 2 jobs.")
  expect not tab.texts(css(".candidate .title")).has("Soft Tide")

  tab.click("Suggest a kit")
  expect tab.texts(css("dialog li strong")) == ["Odd Job", "Rinse Cycle"]
  tab.click("Keep my cart as it is")

  tab.click("Ruled out (1)")
  tab.click("Soft Tide")
  tab.click("Put it on offer again")
  tab.click("Close")
  expect tab.texts(css(".candidate .title")).first() == "Soft Tide"
}

test "a bottle is put back from its label, and stays on offer" {
  tab = open_step("rooms", cart: [:soft_tide, :daybreak])
  tab.click("About Soft Tide")
  tab.click("Put it back")
  tab.click("Kit")
  expect tab.texts(css(".loaded strong")) == ["Daybreak"]
  expect tab.texts(css(".candidate .title")).first() == "Soft Tide"
}
