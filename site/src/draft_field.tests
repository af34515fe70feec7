import test_tabs { css }
import ./helpers { enter, open_step }

with test_tabs

test "a name that's still being typed isn't lost without a question" {
  set_time_limit(120s)
  field = each("Building's name", "Room's name", "Name of Taps")
  tab = open_step("kit")
  tab.click("Rooms")
  tab.type(field, "West wing")
  tab.back()
  expect tab.browser_messages() == ["Leave without keeping the name that you're typing?"]
  expect tab.value(field) == "West wing"

  tab.reload()
  expect tab.browser_messages()[1..] == ["Leave site?"]
}

test "there's no question once a name has been kept or refused" {
  set_time_limit(120s)
  tab = open_step("rooms")
  tab.type("Room's name", "Suite")
  tab.click("Cards")
  expect tab.texts(css(".room-card h3")) == ["Suite", "Hall"]

  tab.back()
  for name in ["Hall", " ", "Suite"] {
    enter(tab, "Room's name", name)
    tab.reload()
  }

  expect tab.browser_messages() == []
}

test "a figure that's still being typed isn't lost without a question, and a click keeps it" {
  tab = open_step("kit")
  tab.click("Rooms")
  tab.type("Rooms like this", "12")
  tab.back()
  expect tab.browser_messages() == ["Leave without keeping the figure that you're typing?"]
  tab.click("Cards")
  expect tab.texts(css(".room-card h3")) == ["Bathroom × 12", "Hall"]
}
