import json
import test_tabs { BrowserTab, css }
import ./helpers { open_step }
import ./plan { Plan }

with test_tabs

fn jobs_that_are(tab: BrowserTab, state: Str) -> List<Text> {
  tab.texts(css(".task[data-state={state}]"))
}

test "every job is on the board, with its bottle's number if it has one" {
  tab = open_step("kit", cart: [:daybreak, :lemon_drop])
  expect tab.texts(css(".line")) == [
    "Taps Chrome, beside marble 1 Fingerprints Limescale",
    "Vanity Marble, beside chrome Soap scum",
    "Toilet Porcelain 2 Limescale Germs",
    "Plates Brass, beside terrazzo Tarnish",
    "Floor Terrazzo, beside brass 1 Mud",
  ]
  expect jobs_that_are(tab, "open") == ["Limescale", "Soap scum", "Germs"]
  expect jobs_that_are(tab, "impossible") == ["Tarnish"]
}

test "pointing at a product shows what it would cover and where it's unsafe" {
  tab = open_step("kit")
  tab.hover("Pick Rinse Cycle")
  expect jobs_that_are(tab, "would_cover") == ["Limescale", "Germs"]
  expect jobs_that_are(tab, "would_harm") == ["Fingerprints", "Limescale"]

  tab.hover(css("h1"))
  expect jobs_that_are(tab, "would_cover") == [] and jobs_that_are(tab, "would_harm") == []
}

test "a job says why each other product is barred, and a safe one can be picked there" {
  tab = open_step("kit")
  tab.click("Limescale on Taps in Bathroom: uncovered")
  expect tab.texts(css(".safe li")) == ["S Soft Tide $1.90 a liter Pick"]
  expect tab.texts(css(".unsafe li div")) == [
    "Lemon Drop Its mild acid etches the marble beside it.",
    "Scale Hammer Its strong acid corrodes the chrome.",
    "Rinse Cycle Its mild acid etches the marble beside it.",
    "Elbow Grease Its abrasive scratches the chrome.",
    "Red Herring Its mild acid etches the marble beside it.",
  ]

  tab.click("Pick Soft Tide for this job")
  expect not tab.is_visible(css("dialog"))
  expect tab.is_visible("Limescale on Taps in Bathroom: Soft Tide")
}

test "a job that nothing can do says so" {
  tab = open_step("kit")
  tab.click("Tarnish on Plates in Hall: uncovered")
  expect tab.has_text(css("dialog"), "Nothing in the catalog can do this safely")
  expect tab.count(css(".safe li")) == 0 and tab.count(css(".unsafe li")) == 4
}

test "a bottle that was picked by the keys isn't still previewed once that's undone" {
  tab = open_step("kit")
  tab.focus("Pick Daybreak")
  expect jobs_that_are(tab, "would_cover") == ["Fingerprints", "Mud"]
  tab.press("enter")
  tab.press("ctrl+z")
  expect jobs_that_are(tab, "would_cover") == [] and jobs_that_are(tab, "covered") == []
}

test "a job's safe products are listed cheapest first, once diluted" {
  tab = open_step("kit", cart: [:quarry])
  tab.click("Mud on Floor in Hall: Quarry")
  expect tab.texts(css(".safe li")) == [
    "D Daybreak 3.6¢ a liter Pick",
    "Q Quarry 30.0¢ a liter On the cart Use here",
    "C Clean Slate $1.30 a liter Pick",
    "O Odd Job $5.20 a liter Pick",
  ]
}

test "a safe product that's ruled out is listed, but can't be picked" {
  tab = open_step("kit", ruled_out: [:soft_tide])
  tab.click("Limescale on Taps in Bathroom: uncovered")
  expect tab.texts(css(".safe li")) == ["S Soft Tide $1.90 a liter Ruled out"]
}

test "an open job follows another tab's changes, and goes when its surface does" {
  first = open_step("kit")
  first.click("Limescale on Toilet in Bathroom: uncovered")
  expect first.count(css(".safe li")) == 6

  second = test_tabs.open_tab("/")
  helpers.add_chip(second, "What adjoins Toilet", "Vanity")
  expect first.texts(css(".safe strong")) == ["Soft Tide"]
  second.click("Remove the surface Toilet")
  expect not first.is_visible(css("dialog"))
}

test "a job's dialog doesn't come back for a new surface that's given the same id" {
  first = open_step("kit")
  first.click("Limescale on Toilet in Bathroom: uncovered")
  second = test_tabs.open_tab("/")
  second.click("Remove the surface Toilet")
  helpers.add_surface(second, "Marble")
  expect first.texts(css("dialog h2")) == []
}

type Removed = dirt | surface | room | every_room | another_job

test "a job's dialog is open until its job leaves the board, and then stays shut" {
  set_time_limit(120s)
  tab = open_step("kit")
  tab.click("Limescale on Toilet in Bathroom: uncovered")

  var site = copy helpers.inn
  removed = Removed.all[each(0..Removed.all.size)]
  match removed {
    :dirt => site.rooms[0].spots[2].dirt.swap_remove(:limescale)
    :surface => site.rooms[0].remove_spot(3)
    :room => site.remove_room(1)
    :every_room => site.rooms.clear()
    :another_job => site.rooms[0].spots[2].dirt.swap_remove(:germs)
  }

  for saved in [site, helpers.inn] {
    tab.store(:unsent, "plan", json.encode(Plan(saved)))
    expect tab.count(css("dialog h2", text: "Limescale on Toilet")) == Int(removed == :another_job)
  }
}
