import test_tabs { css }
import ./helpers { open_step }

with test_tabs

test "the catalog is filtered by what a product cleans and what it's safe beside" {
  tab = open_step("catalog")
  expect tab.count(css(".product")) == 32
  tab.type("Cleans", "Cleans: Limescale")
  expect tab.texts(css(".product strong"))
    == ["Elbow Grease", "Lemon Drop", "Red Herring", "Rinse Cycle", "Scale Hammer", "Soft Tide"]

  tab.type("Safe beside", "Safe beside: Marble")
  expect tab.texts(css("tbody tr:has(.product)"))
    == ["S Soft Tide Acid-free descaler, 1 L Limescale, Soap scum $19.00 $1.90 3"]

  tab.type("Cleans", "Cleans: Tarnish")
  expect tab.count(css(".product")) == 0 and tab.is_visible("No results")
  expect tab.is_visible("Clear filters")
}

test "sorting by the diluted cost goes by the amount, and not by how it's written" {
  tab = open_step("catalog")
  tab.type("Search the catalog", "descaler")
  tab.click("Per liter")
  expect tab.texts(css(".product strong")) == ["Lemon Drop", "Scale Hammer", "Soft Tide"]
}

test "unticking a product takes it off the cart, and ticking it offers it again" {
  tab = open_step("catalog", cart: [:daybreak, :soft_tide])
  tab.click("Daybreak is on offer")
  tab.click("Kit")
  expect tab.texts(css(".loaded strong")) == ["Soft Tide"]
  expect tab.texts(css(".candidate .title")).first() == "Night Watch"

  tab.back()
  tab.click("Daybreak is on offer")
  tab.click("Kit")
  expect tab.texts(css(".candidate .title")).first() == "Daybreak"
}

test "Clear filters brings back the whole catalog" {
  tab = open_step("catalog")
  tab.type("Cleans", "Cleans: Limescale")
  tab.type("Safe beside", "Safe beside: Marble")
  tab.type("Search the catalog", "lemon")
  tab.click("Clear filters")
  expect tab.count(css(".product")) == 32
  expect tab.value("Cleans") == "" and tab.value("Safe beside") == ""
}
