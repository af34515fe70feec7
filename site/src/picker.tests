import test_tabs { BrowserTab, css, role }
import ./building { are_adjoining }
import ./helpers { chips, notices, open_hotel }

with test_tabs

const toilet = "What adjoins Toilet"

test "a surface's name that's left in “Adjoins” is marked, in one step that can be undone" {
  set_time_limit(120s)
  tab = open_hotel("rooms")
  if each(true, false) {
    tab.type(toilet, "Vanity")
    tab.press("tab")
    expect chips(tab, field: toilet) == ["Vanity"] and tab.value(toilet) == ""
  } else {
    tab.type(toilet, " vanity ")
  }

  tab.click("Cards")
  expect tab.texts(css(".line", showing: "Toilet")) == [
    "Toilet Porcelain, beside marble 2 Limescale Soft Tide, 100 ml per liter 4 Germs Night Watch, 25 ml per liter",
  ]
  expect tab.texts(css(".warnings li")).first()
    == "1 Keep Rinse Cycle off Vanity, and off what adjoins: Taps, Mirror and Toilet."
  expect notices(tab) == [] and tab.browser_messages() == []

  tab.click("Undo")
  tab.click("Rooms")
  expect chips(tab, field: toilet) == [] and tab.is_disabled("Undo")
}

test "dirt that's left in “Usual dirt” becomes a job" {
  set_time_limit(120s)
  tab = open_hotel("rooms")
  tab.type("Dirt on Vanity", "Mold")
  tab.click(css("h1"))
  tab.click("Kit")
  expect tab.has_text(css("main"), "27 of 29 jobs covered")
  tab.click("Cards")
  expect tab.count(css(".uncovered-jobs li"), showing: "Marble bathroom: Mold on Vanity") == 1
}

test "other text is cleared, with a notice that quotes it" {
  set_time_limit(120s)
  typed = each("Van", "Sofas", "Toilet")
  tab = open_hotel("rooms")
  tab.type(toilet, typed)
  tab.press("tab")
  expect tab.value(toilet) == "" and chips(tab, field: toilet) == [] and tab.is_disabled("Undo")
  expect notices(tab) == ["“{typed}” wasn't added to “Adjoins”."]
}

test "text that's blank, or names what's already there, is just cleared" {
  set_time_limit(120s)
  tab = open_hotel("rooms")
  tab.type("What adjoins Taps", each("Vanity", "  "))
  tab.press("tab")
  expect tab.value("What adjoins Taps") == ""
    and chips(tab, field: "What adjoins Taps") == ["Vanity"]
  expect notices(tab) == [] and tab.is_disabled("Undo")
}

test "picking from the list adds only what's picked, with no notice" {
  set_time_limit(120s)
  (typed, picked) = each(("Van", "Vanity"), ("Vanity", "Vanity top"))
  tab = open_hotel("rooms")
  helpers.enter(tab, "Name of Mirror", "Vanity top")
  tab.type(toilet, typed)
  if each(true, false) { tab.click(role(:option, picked)) } else { tab.tap(role(:option, picked)) }
  tab.press("tab")
  expect chips(tab, field: toilet) == [Text(picked)]
    and tab.value(toilet) == ""
    and notices(tab) == []
}

test "Back and a reload ask first, until the field is left" {
  set_time_limit(120s)
  field = each(toilet, "Dirt on Toilet")
  tab = open_hotel("kit")
  tab.click("Rooms")
  tab.type(field, "M")
  tab.back()
  expect tab.browser_messages() == ["Leave without adding what you're typing?"]
  expect tab.value(field) == "M"
  tab.reload()
  expect tab.browser_messages()[1..] == ["Leave site?"]

  tab.type(field, "M")
  tab.press("tab")
  tab.reload()
  expect tab.browser_messages().size == 2
}

type Exit =
  | tab_key
  | shift_tab
  | escape_and_tab
  | next_field
  | other_step
  | other_room
  | duplicate
  | chip_of_vanity
  | tap

fn leave(tab: BrowserTab, exit: Exit) {
  match exit {
    :tab_key => tab.press("tab")
    :shift_tab => tab.press("shift+tab")
    :escape_and_tab => for key in ["escape", "escape", "tab"] { tab.press(key) }
    :next_field => tab.click("Name of Taps")
    :other_step => tab.click("Order")
    :other_room => tab.click("Open Lobby")
    :duplicate => tab.click("Duplicate")
    :chip_of_vanity => helpers.remove_chip(tab, "What adjoins Vanity", "Taps")
    :tap => tab.tap("Cards")
  }
}

test "however a field is left, what was typed is either added or quoted in a notice" {
  set_time_limit(240s)
  (field, typed, is_a_name) = each(
    (toilet, "VANITY", true),
    (toilet, "Vanity, Taps", false),
    ("Dirt on Toilet", " soap\u{a0} scum", true),
    ("Dirt on Toilet", "Soap", false),
  )
  exit = each(Exit.all)
  tab = open_hotel("rooms")
  tab.type(field, typed)
  leave(tab, exit)

  room = (helpers.stored_plan(tab) else panic("nothing is saved")).site.rooms[0]
  (taps, vanity, own) = (room.spots[0], room.spots[1], room.spots[3])
  is_added = if field == toilet { are_adjoining(own, vanity) } else { own.dirt.has(:soap_scum) }
  expect is_added == is_a_name
  expect notices(tab).map(notice => notice.starts_with("“{typed}” wasn't added"))
    == if is_a_name { [] } else { [true] }
  expect are_adjoining(taps, vanity) == (exit != :chip_of_vanity)
  expect tab.browser_messages() == []
  if tab.is_visible(field) { expect tab.value(field) == "" }
}

test "a look at another window leaves the text to be finished" {
  tab = open_hotel("rooms")
  tab.type(toilet, "Van")
  tab.fire_event(toilet, "blur")
  expect tab.value(toilet) == "Van" and tab.is_focused(toilet) and notices(tab) == []
}

test "if another tab removes the row that she's typing in, a notice waits for her to come back" {
  tab = open_hotel("rooms")
  tab.type(toilet, "Vanity")
  tab.hide()
  test_tabs.open_tab("/").click(each("Remove the surface Toilet", "Remove room"))
  test_tabs.wait(1m)
  tab.show()
  expect notices(tab) == ["“Vanity” wasn't added to “Adjoins”."]
}
