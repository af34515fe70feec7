import test_tabs { css }
import ./helpers { open_step }

with test_tabs

test "a row says what its neighbors rule out, and what nothing can remove" {
  tab = open_step("rooms")
  expect tab.texts(css(".notes small")) == [
    "Kept off, to protect what adjoins it: Skylark, Lemon Drop, Rinse Cycle, Short Order, Mirror Finish and Red Herring.",
  ]

  tab.click("Open Hall")
  expect tab.texts(css(".notes small")) == [
    "Kept off, to protect what adjoins it: Elbow Grease, Brass Band and Mirror Finish.",
    "Nothing on offer can safely remove the tarnish.",
  ]
}

test "a row's notes leave out the products that are ruled out" {
  tab = open_step("rooms", ruled_out: [:soft_tide, :skylark, :lemon_drop, :rinse_cycle])
  expect tab.texts(css(".notes small")) == [
    "Kept off, to protect what adjoins it: Short Order, Mirror Finish and Red Herring.",
    "Nothing on offer can safely remove the limescale.",
  ]
}
