import test_tabs { css, open_tab }
import ./helpers { open_step }

with test_tabs

test "a removed surface comes back with what it adjoined" {
  tab = open_step("rooms")
  expect tab.is_disabled("Undo")
  tab.click("Remove the surface Vanity")
  tab.click("Undo")
  tab.click("Kit")
  expect tab.texts(css(".spot")).first() == "Taps Chrome, beside marble"

  tab.click("Redo")
  expect tab.texts(css(".spot")).first() == "Taps Chrome"
}

test "loading a suggestion is one step, and the keys work too" {
  tab = open_step("kit", cart: [:saddler])
  tab.click("Suggest a kit")
  tab.click("Load this kit: Fewest possible")
  tab.press("ctrl+z")
  expect tab.texts(css(".loaded strong")) == ["Saddler"]
  tab.press("ctrl+shift+z")
  expect tab.count(css(".loaded strong")) == 3
}

test "a change that changes nothing isn't a step" {
  tab = open_step("rooms")
  tab.type("Room's name", "Bathroom ")
  tab.press("enter")
  expect tab.is_disabled("Undo")
}

test "undo can't erase what another tab has done" {
  (first, second) = (open_tab("/?step=kit"), open_tab("/?step=kit"))
  first.click("Pick Quarry")
  expect first.is_enabled("Undo")
  second.click("Pick Night Watch")
  expect first.is_disabled("Undo")
  expect first.texts(css(".loaded strong")) == ["Quarry", "Night Watch"]
}
