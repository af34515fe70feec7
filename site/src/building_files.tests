import test_tabs { css, open_tab }
import ./helpers { open_step }

with test_tabs

const file_field = "input[type=file]"

test "the example gives way without a question" {
  tab = open_tab("/")
  tab.click("Start my own building")
  expect tab.is_visible("No rooms yet") and tab.value("Building's name") == "New building"
}

test "someone's own rooms are only replaced if they agree, and can be brought back" {
  tab = open_step("rooms")
  tab.click("New")
  tab.click("The example school")
  expect tab.is_visible("Replace The Inn?")
  tab.click("Cancel")
  expect tab.value("Building's name") == "The Inn"

  tab.click("New")
  tab.click("The example school")
  tab.click("Replace it")
  expect tab.value("Building's name") == "Elm Street School"
  tab.click("Undo")
  expect tab.value("Building's name") == "The Inn"
}

test "a saved file opens in another browser, with its cart" {
  home = open_step("rooms", cart: [:quarry, :fizz])
  home.click("Save")
  saved = home.downloads()[0]
  expect saved.name == "The Inn.json"

  tab = open_tab("/", browser: "phone")
  tab.add_file(saved.name, "application/json", saved.body)
  tab.type(css(file_field), saved.name)
  tab.click("Kit")
  expect tab.texts(css(".loaded li")) == ["1 Quarry 2 jobs", "2 Fizz 1 job"]
}

test "a file that isn't a plan changes nothing" {
  tab = open_step("rooms")
  tab.add_file("notes.json", "application/json", `{"site": {"name": "X"}, "cart": ["nope"]}`.bytes)
  tab.type(css(file_field), "notes.json")
  expect tab.is_visible("That file isn't a building that was saved from this page.")
  expect tab.value("Building's name") == "The Inn"
}
