import test_tabs { css, open_tab }
import ./helpers { enter, notices, open_hotel }

with test_tabs

test "each figure that's refused has a notice of its own, and the old figure comes back" {
  set_time_limit(120s)
  (step, field, typed, before, notice) = each(
    (
      "rooms",
      "Limescale on Taps: ml each time",
      "10,001",
      "50",
      "The ml of mix each time must be a whole number from 1 to 10,000.",
    ),
    (
      "rooms",
      "Limescale on Taps: times a week",
      "22",
      "1",
      "The times a week must be a whole number from 1 to 21.",
    ),
    (
      "rooms",
      "Rooms like this",
      "",
      "1",
      "“Rooms like this” must be a whole number from 1 to 999.",
    ),
    ("order", "Weeks", "53", "4", "“Weeks” must be a whole number from 1 to 52."),
    (
      "order",
      "On the shelf: Quarry",
      "0.25",
      "0",
      "“On the shelf” must be from 0 to 999.9 bottles, in tenths.",
    ),
  )
  tab = open_hotel(step)
  if step == "rooms" { tab.click(css(".spots > li:first-child summary")) }
  enter(tab, field, typed)
  expect notices(tab) == [Text(notice)] and tab.value(field) == before and tab.is_disabled("Undo")
}

test "a whole figure may begin with zeros, which aren't shown" {
  tab = open_hotel("rooms")
  enter(tab, "Rooms like this", "007")
  expect tab.value("Rooms like this") == "7"
  expect helpers.room_list(tab).first() == "Marble bathroom × 7 49 jobs"
}

test "a whole figure is only digits, with or without commas between its thousands" {
  set_time_limit(120s)
  field = "Limescale on Taps: ml each time"
  tab = open_tab("/")
  tab.click(css(".spots > li:first-child summary"))
  for typed in ["1e2", "1.000", "10.000", "2.0", "+5"] {
    enter(tab, field, typed)
    expect tab.value(field) == "50" and tab.has_text(css(".toast"), "from 1 to 10,000.")
    tab.click("Dismiss")
  }

  for typed in ["1,000", " 1000 "] {
    enter(tab, field, typed)
    expect tab.value(field) == "1,000"
    tab.click("Undo")
  }
}
