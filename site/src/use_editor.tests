import test_tabs { BrowserTab, css, open_tab }
import ./helpers { enter, open_step, with_typical_rooms }

with test_tabs

const mud_ml = "Mud on Floor: ml each time"
const mud_times = "Mud on Floor: times a week"

fn unfold_floor(tab: BrowserTab) { tab.click(css(".spots > li:first-child summary")) }

fn open_lobby() -> BrowserTab {
  tab = open_step("rooms", site: with_typical_rooms(["Lobby"]))
  unfold_floor(tab)
  tab
}

fn shown(tab: BrowserTab) -> List<Text> {
  ["Rooms like this", mud_ml, mud_times].map(field => tab.value(field))
}

test "each kind of dirt has its starting figures, and the page says that they're guesses" {
  var site = with_typical_rooms(["Lobby"])
  site.rooms[0].spots[0].set_dirt(Set.of(Dirt.all))
  tab = open_step("rooms", site: site)
  expect tab.texts(css("summary")).first()
    == "Weekly use: dust 5 × 50 ml, fingerprints 5 × 50 ml, mud 5 × 1,000 ml, scuffs 1 × 50 ml, "
      + "drink stains 1 × 50 ml, grease 5 × 50 ml, burnt food 1 × 50 ml, limescale 1 × 50 ml, "
      + "soap scum 1 × 50 ml, mold 1 × 50 ml, germs 5 × 50 ml, rust 1 × 50 ml, tarnish 1 × 50 ml, "
      + "gum 1 × 50 ml"
  expect tab.has_text(css(".figures"), "are starting guesses")
}

test "a room's figures are copied and saved, forgotten with their dirt, and brought back by undo" {
  set_time_limit(120s)
  tab = open_lobby()
  enter(tab, "Rooms like this", "3")
  enter(tab, mud_ml, "4000")
  enter(tab, mud_times, "7")
  tab.click("Duplicate")
  unfold_floor(tab)
  expect tab.value("Room's name") == "Lobby 2" and shown(tab) == ["3", "4,000", "7"]

  tab.click("Save")
  other = open_tab("/", browser: "phone")
  helpers.open_file(other, tab.downloads()[0].body)
  unfold_floor(other)
  expect shown(other) == ["3", "4,000", "7"]

  helpers.remove_chip(tab, "Dirt on Floor", "Mud")
  helpers.add_chip(tab, "Dirt on Floor", "Mud")
  expect shown(tab) == ["3", "1,000", "5"]
  for _ in 0..2 { tab.click("Undo") }
  expect shown(tab) == ["3", "4,000", "7"]
}

test "a job keeps its figures when other dirt is added, or the material changes" {
  tab = open_lobby()
  enter(tab, mud_times, "21")
  enter(tab, mud_ml, "10,000")
  helpers.add_chip(tab, "Dirt on Floor", "Gum")
  tab.type("Material of Floor", "Vinyl")
  expect shown(tab) == ["1", "10,000", "21"]
}

test "a bad figure is refused with its range, and leaves no step to undo" {
  (field, range, too_much) = each((mud_ml, "1 to 10,000.", "10001"), (mud_times, "1 to 21.", "22"))
  tab = open_lobby()
  enter(tab, field, each("", "0", "1.5", too_much))
  expect tab.has_text(css(".toast"), range)
  expect shown(tab) == ["1", "1,000", "5"] and tab.is_disabled("Undo")
}

test "a figure counts as her work, unless it's changed back" {
  tab = open_tab("/")
  tab.click("Open Lobby")
  unfold_floor(tab)
  enter(tab, mud_ml, "1000")
  expect tab.is_disabled("Undo")

  enter(tab, mud_times, "6")
  is_changed_back = each(false, true)
  if is_changed_back { enter(tab, mud_times, "5") }
  tab.click("New")
  tab.click("An empty building")
  expect tab.is_visible("Replace Harbor House Hotel?") != is_changed_back
}
