import test_tabs { css, open_tab }
import ./examples
import ./figures { Use }
import ./helpers { dusty_basin, enter, open_floor, open_step, with_count }

with test_tabs

const quarry_shelf = "On the shelf: Quarry"

test "the order follows the weeks and the shelf" {
  tab = open_floor("order")
  expect tab.value("Weeks") == "4" and tab.value(quarry_shelf) == "0"
  expect helpers.order_in(tab) == ["Quarry, 400 ml, 1 bottle, $15.00", "Total: $15.00"]
  enter(tab, "Weeks", "10")
  expect helpers.order_in(tab) == ["Quarry, 1,000 ml, 1 bottle, $15.00", "Total: $15.00"]
  enter(tab, "Weeks", "11")
  expect helpers.order_in(tab) == ["Quarry, 1,100 ml, 2 bottles, $30.00", "Total: $30.00"]
  enter(tab, quarry_shelf, "0.1")
  expect helpers.order_in(tab) == ["Quarry, 1,100 ml, 1 bottle, $15.00", "Total: $15.00"]
  enter(tab, quarry_shelf, "1.1")
  expect helpers.order_in(tab) == ["Quarry, 1,100 ml, 0 bottles, $0.00", "Total: $0.00"]
}

test "a cheaper bottle takes over the jobs that it can do, and the rows are in the cart's order" {
  expect helpers.order_in(open_floor("order", cart: [:quarry, :daybreak]))
    == ["Quarry, 4 ml, 1 bottle, $15.00", "Daybreak, 200 ml, 1 bottle, $18.00", "Total: $33.00"]
}

test "the hotel's order for twelve weeks, with forty marble bathrooms" {
  tab = helpers.open_with_suggested_kit(with_count(examples.hotel, "Marble bathroom", 40))
  tab.click("Order")
  enter(tab, "Weeks", "12")
  expect helpers.order_in(tab) == [
    "Rinse Cycle, 2,430 ml, 1 bottle, $34.00",
    "Soft Tide, 2,400 ml, 3 bottles, $57.00",
    "Quarry, 2,892 ml, 3 bottles, $45.00",
    "Night Watch, 9,450 ml, 2 bottles, $76.00",
    "Slow Soak, 600 ml, 1 bottle, $21.00",
    "Deep Pile, 1,818 ml, 1 bottle, $32.00",
    "Total: $265.00",
  ]
  expect tab.texts(css(".left-out")) == ["This order leaves out 1 job."]

  tab.click("Rooms")
  tab.click("Open Lobby")
  enter(tab, "Rooms like this", "2")
  tab.click("Order")
  expect tab.texts(css(".left-out")) == ["This order leaves out 2 jobs."]
}

test "a row has its bottle's number and label, and the word for what's on the shelf" {
  set_time_limit(120s)
  row = "tr:has([aria-label='{quarry_shelf}'])"
  tab = helpers.open_hotel("order")
  expect tab.texts(css("{row} :is(.product, .needed)"))
    == ["3 Quarry Stone soap, 1 L for $15.00", "808 ml"]

  for (stock, unit, to_order, total) in [
    ("1", "bottle", "0 bottles", "Total: $144.00"),
    ("1.5", "bottles", "0 bottles", "Total: $144.00"),
    ("0.5", "bottles", "1 bottle", "Total: $159.00"),
  ] {
    enter(tab, quarry_shelf, stock)
    expect tab.texts(css("{row} :is(.unit, .to-order), .total")) == [unit, to_order, total]
  }
}

test "the least and the most that one job can take" {
  (site, weeks, weekly, row) = each(
    (dusty_basin(Use { ml: 1, times: 1 }), "1", "$0.00 a week", "Daybreak, 1 ml, 1 bottle, $18.00"),
    (
      with_count(dusty_basin(Use { ml: 10_000, times: 21 }), "Hall", 999),
      "52",
      "$7,552.44 a week",
      "Daybreak, 109,090,800 ml, 21,819 bottles, $392,742.00",
    ),
  )
  tab = open_step("kit", cart: [:daybreak], site: site)
  expect tab.is_visible(weekly)
  tab.click("Order")
  enter(tab, "Weeks", weeks)
  expect helpers.order_in(tab).first() == row and tab.count(css(".left-out")) == 0
}

test "an empty cart points to the Kit step, and a full one has a row for every bottle" {
  tab = open_step("order")
  tab.click("Load the cart")
  expect tab.is_visible("Suggest a kit")
  expect open_step("order", cart: Product.all).count(css(".to-order")) == 32
}

test "a bad figure is refused with its range, and leaves no step to undo" {
  (field, range, too_much) = each(("Weeks", "1 to 52", "53"), (quarry_shelf, "0 to 999.9", "1000"))
  tab = open_floor("order")
  enter(tab, field, each("", "-1", "0.25", too_much))
  expect tab.has_text(css(".toast"), range)
  expect tab.value("Weeks") == "4" and tab.value(quarry_shelf) == "0" and tab.is_disabled("Undo")
}

test "the shelf takes decimals, but no letters" {
  tab = open_floor("order")
  enter(tab, quarry_shelf, "1e2")
  expect tab.value(quarry_shelf) == "0" and tab.has_text(css(".toast"), "0 to 999.9")
  enter(tab, quarry_shelf, each("2,5", "2.50"))
  expect tab.value(quarry_shelf) == "2.5"
}

test "the shelf is remembered while a product is off the cart, or ruled out" {
  tab = open_floor("order")
  enter(tab, quarry_shelf, "2.5")
  tab.click("Kit")
  tab.click("Put back Quarry")
  tab.reload()
  tab.click("Catalog")
  for _ in 0..2 { tab.click("Quarry is on offer") }
  tab.click("Kit")
  tab.click("Pick Quarry")
  tab.click("Order")
  expect tab.value(quarry_shelf) == "2.5"
}

test "the weeks and the shelf are saved to a file, count as her work, and are replaced and undone" {
  set_time_limit(120s)
  (field, at_first) = each(("Weeks", "4"), (quarry_shelf, "0"))
  tab = open_step("order", cart: [:quarry], site: examples.hotel)
  enter(tab, field, "9")
  tab.click("Undo")
  expect tab.value(field) == at_first
  tab.click("Redo")

  tab.click("Rooms")
  tab.click("Save")
  other = open_tab("/", browser: "phone")
  helpers.open_file(other, tab.downloads()[0].body)
  other.click("Order")
  expect other.value(field) == "9"

  for target in [
    "Kit", "Empty the cart", "Rooms", "New", "The example hotel", "Replace it", "Kit",
    "Pick Quarry", "Order",
  ] {
    tab.click(target)
  }

  expect tab.value(field) == at_first
}

test "a file from before there were figures opens with the starting ones" {
  tab = open_tab("/")
  helpers.open_file(tab, concat([
    `{"site":{"name":"Annex","rooms":[{"id":1,"name":"Hall","spots":[{"id":1,"name":"Floor",`,
    `"surface":"terrazzo","dirt":["mud"],"adjoins":[]}]}]},"cart":["quarry"],"ruled_out":[]}`,
  ]))
  expect tab.texts(css("button.room, summary")) == ["Hall 1 job", "Weekly use: mud 5 × 1,000 ml"]
  tab.click("Order")
  expect tab.value("Weeks") == "4" and tab.value(quarry_shelf) == "0"
}

test "a printed order has its figures, and no buttons" {
  set_time_limit(120s)
  tab = open_floor("order")
  expect tab.is_visible("Print")
  tab.set_printing(true)
  expect tab.is_visible(quarry_shelf) and tab.is_visible("Total: $15.00")
  expect not tab.is_visible("Print") and not tab.is_visible("Undo")
}
