import test_tabs { css, open_tab }
import ./helpers { open_step }

with test_tabs

test "the example gives way without a question" {
  tab = open_tab("/")
  tab.click("Start my own building")
  expect tab.is_visible("No rooms yet") and tab.value("Building's name") == "New building"
}

test "someone's own rooms are only replaced if they agree, and can be brought back" {
  tab = open_step("rooms")
  tab.click("New")
  tab.click("The example school")
  expect tab.is_visible("Replace The Inn?")
  tab.click("Cancel")
  expect tab.value("Building's name") == "The Inn"

  tab.click("New")
  tab.click("The example school")
  tab.click("Replace it")
  expect tab.value("Building's name") == "Elm Street School"
  tab.click("Undo")
  expect tab.value("Building's name") == "The Inn"
}

test "a saved file opens in another browser, with its cart" {
  home = open_step("rooms", cart: [:quarry, :fizz])
  home.click("Save")
  saved = home.downloads()[0]
  expect saved.name == "The Inn.json"

  tab = open_tab("/", browser: "phone")
  helpers.open_file(tab, saved.body)
  tab.click("Kit")
  expect tab.texts(css(".loaded li")) == ["1 Quarry 2 jobs", "2 Fizz 1 job"]
}

test "a file that isn't a plan changes nothing" {
  tab = open_step("rooms")
  helpers.open_file(tab, `{"site": {"name": "X"}, "cart": ["nope"]}`.bytes)
  expect tab.is_visible("That file isn't a building that was saved from this page.")
  expect tab.value("Building's name") == "The Inn"
}

test "opening a file asks first, and then replaces the cart and what's ruled out too" {
  tab = open_step("rooms", cart: [:quarry], ruled_out: [:suds])
  text = `{"site": {"name": "Annex"}, "cart": ["suds"], "ruled_out": ["fizz"]}`
  before = tab.stored(:unsent, "plan")
  helpers.open_file(tab, text.bytes)
  expect tab.is_visible("Replace The Inn?")
  tab.click("Cancel")
  expect tab.stored(:unsent, "plan") == before

  helpers.open_file(tab, text.bytes)
  tab.press("escape")
  expect tab.stored(:unsent, "plan") == before

  helpers.open_file(tab, text.bytes)
  tab.click("Replace it")
  tab.click("Cards")
  expect tab.texts(css("h1")) == ["Annex"] and tab.texts(css(".kit strong")) == ["Suds & Co"]
  tab.click("Catalog")
  expect tab.is_checked("Quarry is on offer") and not tab.is_checked("Fizz is on offer")
}

test "an example that's been changed counts as someone's own" {
  tab = open_tab("/")
  tab.click("Remove the surface Toilet")
  expect not tab.is_visible("Start my own building")
  tab.click("New")
  tab.click("An empty building")
  expect tab.is_visible("Replace Harbor House Hotel?")
}

test "a saved file keeps the marks, and what's ruled out" {
  home = open_step("rooms", cart: [:fizz, :quarry], ruled_out: [:soft_tide])
  home.click("Save")
  saved = json.try_decode<Plan>(home.downloads()[0].body.utf8() else "") else panic("unreadable")
  expect saved.site == helpers.inn and saved.cart == [:fizz, :quarry]
  expect saved.ruled_out.keys() == [:soft_tide]
}

// To load one without its mark would send acid to the taps.
test "a file is refused whole if a mark leads nowhere or to two spots, or if it isn't text" {
  taps = `{"id": 1, "name": "Taps", "surface": "chrome", "adjoins": [2]}`
  vanity = `{"id": 2, "name": "Vanity", "surface": "marble"}`
  for at, (bytes, is_sound) in [
    (file_with([taps, vanity]), true),
    (file_with([taps]), false),
    (file_with([taps, vanity, vanity]), false),
    (file_with([taps, vanity]) + [0xff], false),
  ] {
    tab = open_tab("/", browser: "browser {at}")
    helpers.open_file(tab, bytes)
    expect tab.value("Building's name") == if is_sound { "Annex" } else { "Harbor House Hotel" }
    expect tab.is_visible("That file isn't a building that was saved from this page.") != is_sound
  }
}

fn file_with(spots: [Str]) -> List<u8> {
  concat([
    `{"site": {"name": "Annex", "rooms": [{"id": 1, "name": "A", "spots": [`,
    spots.join(", "),
    "]}]}}",
  ])
}

test "a file's repeated names are numbered, and its marks stay where they were" {
  tab = open_tab("/")
  helpers.open_file(tab, file_with([
    `{"id": 1, "name": "Floor", "surface": "tile", "adjoins": [2]}`,
    `{"id": 2, "name": "Floor", "surface": "marble"}`,
  ]))
  tab.click("Cards")
  expect tab.texts(css(".spot"))
    == ["Floor Glazed tile, beside marble", "Floor (2) Marble, beside glazed tile"]
}

test "a file is refused if any part of it would be skipped" {
  vanity = `{"id": 2, "name": "Vanity", "surface": "marble"}`
  taps = each(
    `{"id": 1, "name": "Taps", "surface": "chrome", "adjoin": [2]}`,
    `{"id": 1, "name": "Taps", "surface": "chrome", "dirts": ["limescale"]}`,
    `{"id": 1, "name": "Taps", "surface": "chrome", "adjoins": [2], "adjoins": []}`,
  )
  tab = open_tab("/")
  helpers.open_file(tab, file_with([taps, vanity]))
  expect tab.value("Building's name") == "Harbor House Hotel"
  expect tab.is_visible("That file isn't a building that was saved from this page.")
}

test "products that were ruled out beside the example aren't forgotten without a question" {
  tab = open_tab("/?step=catalog")
  tab.click("Daybreak is on offer")
  tab.click("Rooms")
  tab.click("Start my own building")
  expect tab.is_visible("Replace Harbor House Hotel?")
  expect tab.has_text(css("dialog"), "cart and the products that you've ruled out")
  tab.click("Cancel")
  tab.click("Catalog")
  expect not tab.is_checked("Daybreak is on offer")
}

type Work = nothing | name | room | cart | ruled_out

test "whatever replaces the plan asks first, just when some part of it is someone's own" {
  set_time_limit(120s)
  var plan = Plan(each(examples.hotel, examples.school, examples.empty_building))
  work = Work.all[each(0..Work.all.size)]
  match work {
    :nothing => {}
    :name => plan.site.name = "Annex"
    :room => _ = plan.site.add_room(examples.empty_room)
    :cart => plan.pick(:fizz)
    :ruled_out => plan.rule_out(:fizz)
  }

  tab = open_step("rooms", cart: plan.cart, site: plan.site, ruled_out: plan.ruled_out.keys())
  if each(true, false) {
    tab.click("New")
    tab.click("An empty building")
  } else {
    helpers.open_file(tab, `{"site": {"name": "New building"}}`.bytes)
  }

  expect tab.is_visible("Replace it") == (work != :nothing)
  if work != :nothing {
    expect helpers.stored_plan(tab) == plan
    tab.click("Replace it")
  }

  expect helpers.stored_plan(tab) == Plan(examples.empty_building)
}

test "if the saved plan can't be read, every step says so, and it can be downloaded" {
  set_time_limit(120s)
  text = each(
    `{"site": {"name": "Annex"}, "cart": ["withdrawn_product"]}`,
    `{"site": {"name": "Annex"}, "cart": ["fizz", "fizz"]}`,
    `{"site": {"name": "Ann`,
  )
  tab = open_tab("/")
  expect tab.count(css(".unreadable")) == 0
  tab.store(each(test_tabs.TabStorageArea.unsent, :local), "plan", text)
  tab.reload()
  for step in ["Kit", "Cards", "Catalog", "Rooms"] {
    tab.click(step)
    expect tab.count(css(".unreadable"), showing: "saved in this browser can't be read") == 1
  }

  tab.click("Download it")
  expect tab.downloads().map(file => file.body.utf8_lossy()) == [text]
  tab.click("Remove room")
  tab.reload()
  expect tab.count(css(".unreadable")) == 0
}

test "a file's blank names are filled in, so a card says what to keep a bottle off" {
  text = `{"cart": ["lemon_drop"], "site": {"name": "", "rooms": [{"id": 1, "name": " ", "spots": [`
    + `{"id": 1, "name": "", "surface": "marble", "dirt": ["soap_scum"], "adjoins": [2]}, `
    + `{"id": 2, "name": "Vanity", "surface": "marble", "dirt": ["dust"]}]}]}}`
  tab = open_tab("/")
  helpers.open_file(tab, text.bytes)
  expect tab.value("Building's name") == "New building" and tab.value("Room's name") == "New room"
  expect helpers.chips(tab) == ["Soap scum", "Vanity", "Dust", "Vanity (2)"]

  tab.click("Cards")
  expect tab.texts(css(".spot strong")) == ["Vanity (2)", "Vanity"]
  expect tab.texts(css(".warnings li")) == ["1 Keep Lemon Drop off Vanity (2) and Vanity."]
}
