// What a job's dialog lists and when it closes, and then all that follows from a choice made in it.
import json
import test_tabs { BrowserTab, css, open_tab }
import ./examples
import ./figures
import ./helpers {
  open_floor, open_job, open_step, open_with_suggested_kit, order_in, suggested_offers, with_count,
}
import ./plan { Plan }

with test_tabs

test "a job says why each other product is barred, and a safe one can be picked there" {
  tab = open_step("kit")
  tab.click("Limescale on Taps in Bathroom: uncovered")
  expect tab.texts(css(".safe li")) == ["S Soft Tide $1.90 a liter Pick"]
  expect tab.texts(css(".unsafe li div")) == [
    "Lemon Drop Its mild acid etches the marble beside it.",
    "Scale Hammer Its strong acid corrodes the chrome.",
    "Rinse Cycle Its mild acid etches the marble beside it.",
    "Elbow Grease Its abrasive scratches the chrome.",
    "Red Herring Its mild acid etches the marble beside it.",
  ]

  tab.click("Pick Soft Tide for this job")
  expect not tab.is_visible(css("dialog"))
  expect tab.is_visible("Limescale on Taps in Bathroom: Soft Tide")
}

test "a job that nothing can do says so" {
  tab = open_step("kit")
  tab.click("Tarnish on Plates in Hall: uncovered")
  expect tab.has_text(css("dialog"), "Nothing in the catalog can do this safely")
  expect tab.count(css(".safe li")) == 0 and tab.count(css(".unsafe li")) == 4
}

test "a job's safe products are listed cheapest first, once diluted" {
  tab = open_step("kit", cart: [:quarry])
  tab.click("Mud on Floor in Hall: Quarry")
  expect tab.texts(css(".safe li")) == [
    "D Daybreak 3.6¢ a liter Pick",
    "Q Quarry 30.0¢ a liter On the cart Use here",
    "C Clean Slate $1.30 a liter Pick",
    "O Odd Job $5.20 a liter Pick",
  ]
}

test "a safe product that's ruled out is listed, but can't be picked" {
  tab = open_step("kit", ruled_out: [:soft_tide])
  tab.click("Limescale on Taps in Bathroom: uncovered")
  expect tab.texts(css(".safe li")) == ["S Soft Tide $1.90 a liter Ruled out"]
}

test "an open job follows another tab's changes, and goes when its surface does" {
  first = open_step("kit")
  first.click("Limescale on Toilet in Bathroom: uncovered")
  expect first.count(css(".safe li")) == 6

  second = open_tab("/")
  helpers.add_chip(second, "What adjoins Toilet", "Vanity")
  expect first.texts(css(".safe strong")) == ["Soft Tide"]
  second.click("Remove the surface Toilet")
  expect not first.is_visible(css("dialog"))
}

test "a job's dialog doesn't come back for a new surface that's given the same id" {
  first = open_step("kit")
  first.click("Limescale on Toilet in Bathroom: uncovered")
  second = open_tab("/")
  second.click("Remove the surface Toilet")
  helpers.add_surface(second, "Marble")
  expect first.texts(css("dialog h2")) == []
}

type Removed = dirt | surface | room | every_room | another_job

test "a job's dialog is open until its job leaves the board, and then stays shut" {
  set_time_limit(120s)
  tab = open_step("kit")
  tab.click("Limescale on Toilet in Bathroom: uncovered")

  var site = copy helpers.inn
  removed = Removed.all[each(0..Removed.all.size)]
  match removed {
    :dirt => site.rooms[0].spots[2].dirt.swap_remove(:limescale)
    :surface => site.rooms[0].remove_spot(3)
    :room => site.remove_room(1)
    :every_room => site.rooms.clear()
    :another_job => site.rooms[0].spots[2].dirt.swap_remove(:germs)
  }

  for saved in [site, helpers.inn] {
    tab.store(:unsent, "plan", json.encode(Plan(saved)))
    expect tab.count(css("dialog h2", text: "Limescale on Toilet")) == Int(removed == :another_job)
  }
}

const mud = "Mud on Floor in Hall"

// Either can do the floor's dust and its mud. Daybreak is the cheaper.
const both: List<Product> = [:quarry, :daybreak]

fn use_here(tab: BrowserTab, job: Str, title: Str) {
  open_job(tab, job)
  tab.click("Use here: {title}")
  expect not tab.is_visible(css("dialog"))
}

fn use_the_cheapest(tab: BrowserTab, job: Str) {
  open_job(tab, job)
  tab.click("Use the cheapest")
  expect not tab.is_visible(css("dialog"))
}

// The dialog's rows that are marked as her choice.
fn choice_for(tab: BrowserTab, job: Str) -> List<Text> {
  open_job(tab, job)
  rows = tab.texts(css("dialog li:has(.choice)"))
  expect tab.is_visible("Use the cheapest") == not rows.is_empty()
  tab.click("Close")
  rows
}

fn marked(tab: BrowserTab) -> List<Text> { tab.texts(css(".task:has(.chosen)")) }

fn weekly(tab: BrowserTab) -> Text { tab.texts(css(".cart-panel .weekly")).join("") }

test "Quarry does the Lobby's floor in one pass, until the cheapest is used again" {
  set_time_limit(120s)
  dust = "Dust on Floor in Lobby"
  floor_rows = css(".room-card:nth-of-type(2) .line:nth-of-type(1) li")
  tab = open_with_suggested_kit(examples.hotel)
  before = helpers.stored_plan(tab)
  expect weekly(tab) == "$5.62 a week"
  open_job(tab, dust)
  expect tab.texts(css("dialog li:has([aria-label^='Use here']) strong"))
    == ["Night Watch", "Quarry"]

  tab.click("Use here: Quarry")
  expect marked(tab) == ["3 Dust"] and tab.is_visible("{dust}: Quarry, your choice")
  expect tab.is_visible("Dust on Front desk in Lobby: Night Watch")
  expect tab.texts(css(".loaded li"))[2..4] == ["3 Quarry 6 jobs", "4 Night Watch 9 jobs"]
  expect tab.texts(css("h1, .weekly")) == ["6 bottles, 27 of 28 jobs covered", "$5.58 a week"]
  tab.click("Cards")
  expect tab.texts(floor_rows) == ["3 Dust, Mud, Scuffs Quarry, 20 ml per liter"]
  tab.click("Order")
  expect tab.texts(css(".needed"))[2..4] == ["808 ml", "200 ml"]

  tab.click("Kit")
  use_the_cheapest(tab, dust)
  expect helpers.stored_plan(tab) == before
  expect marked(tab) == [] and weekly(tab) == "$5.62 a week"
  tab.click("Cards")
  expect tab.count(floor_rows) == 2
  tab.click("Order")
  expect tab.texts(css(".needed"))[2..4] == ["808 ml", "225 ml"]
}

test "a choice counts in all forty like rooms" {
  tab = open_with_suggested_kit(with_count(examples.hotel, "Marble bathroom", 40))
  use_here(tab, "Germs on Toilet in Marble bathroom", "Rinse Cycle")
  loaded = tab.texts(css(".loaded li"))
  expect loaded[0] == "1 Rinse Cycle 121 jobs" and loaded[3] == "4 Night Watch 87 jobs"
  expect weekly(tab) == "$17.62 a week"

  tab.click("Order")
  helpers.enter(tab, "Weeks", "12")
  rows = order_in(tab)
  expect rows[0] == "Rinse Cycle, 7,230 ml, 2 bottles, $68.00"
  expect rows[3] == "Night Watch, 6,450 ml, 2 bottles, $76.00" and rows.last() == "Total: $299.00"
}

test "each of a surface's jobs is chosen for by itself, and a bottle that's left idle isn't ordered" {
  tab = open_floor("kit", cart: both)
  expect weekly(tab) == "$0.20 a week"
  use_here(tab, mud, "Quarry")
  expect weekly(tab) == "$1.51 a week" and tab.is_visible("Dust on Floor in Hall: Daybreak")
  use_here(tab, "Dust on Floor in Hall", "Quarry")
  expect weekly(tab) == "$1.50 a week"
  tab.click("Order")
  expect order_in(tab)
    == ["Quarry, 400 ml, 1 bottle, $15.00", "Daybreak, 0 ml, 0 bottles, $0.00", "Total: $15.00"]
}

test "a choice waits while its bottle is off the cart or ruled out, and through a reload" {
  set_time_limit(120s)
  tab = open_floor("kit", cart: both)
  use_here(tab, mud, "Quarry")
  is_ruled_out = each(false, true)
  if is_ruled_out { toggle_quarry(tab) } else { tab.click("Put back Quarry") }
  expect tab.is_visible("{mud}: Daybreak") and tab.is_visible("Scuffs on Floor in Hall: uncovered")
  expect marked(tab) == [] and weekly(tab) == "$0.18 a week"
  expect choice_for(tab, mud)
    == ["Q Quarry Your choice 30.0¢ a liter {if is_ruled_out { "Ruled out" } else { "Pick" }}"]

  tab.reload()
  if is_ruled_out { toggle_quarry(tab) }
  tab.click("Pick Quarry")
  expect tab.is_visible("{mud}: Quarry, your choice") and weekly(tab) == "$1.51 a week"
}

fn toggle_quarry(tab: BrowserTab) {
  tab.click("Catalog")
  tab.click("Quarry is on offer")
  tab.click("Kit")
}

test "choosing the bottle that a job already has keeps a cheaper one from taking it" {
  tab = open_floor("kit")
  use_here(tab, mud, "Quarry")
  open_job(tab, "Dust on Floor in Hall")
  tab.click("Pick Daybreak for this job")
  expect tab.texts(css(".task")) == ["2 Dust", "1 Mud", "1 Scuffs"] and marked(tab) == ["1 Mud"]
  expect weekly(tab) == "$1.51 a week"
}

test "each suggestion is priced with her choices, as it would be once loaded" {
  kitchen = helpers.with_typical_rooms(["Kitchen"])
  tab = open_step("kit", cart: [:long_haul, :rinse_cycle, :slow_soak], site: kitchen)
  expect weekly(tab) == "$1.15 a week"
  use_here(tab, "Grease on Floor in Kitchen", "Slow Soak")
  expect weekly(tab) == "$1.42 a week"
  expect suggested_offers(tab) == [
    "Finish my cart: 3 bottles, $1.42 a week, Long Haul, Rinse Cycle, Slow Soak",
    "Fewest possible: 3 bottles, $1.33 a week, Daybreak, Rinse Cycle, Slow Soak",
  ]
  tab.click("Load this kit: Fewest possible")
  expect weekly(tab) == "$1.33 a week"
}

test "a chosen bottle is still spare if another could do its job" {
  basin = helpers.dusty_basin(figures.starting_use(:dust))
  tab = open_step("kit", cart: [:daybreak, :night_watch], site: basin)
  use_here(tab, "Dust on Basin in Hall", "Night Watch")
  expect weekly(tab) == "$0.05 a week"
  expect tab.texts(css(".loaded li")) == ["1 Daybreak 0 jobs Spare", "2 Night Watch 1 job Spare"]
  expect suggested_offers(tab) == ["Fewest possible: 1 bottle, $0.01 a week, Daybreak"]
}

test "a choice outlasts edits, is copied and saved, goes with its dirt, and comes back by undo" {
  set_time_limit(120s)
  (first, second) = ("Mud on Tiles in Hall", "Mud on Tiles in Hall 2")
  home = open_floor("kit", cart: both)
  use_here(home, mud, "Quarry")
  home.click("Rooms")
  helpers.enter(home, "Name of Floor", "Tiles")
  home.type("Material of Tiles", "Glazed tile")
  home.click("Duplicate")
  home.click("Save")

  tab = open_tab("/", browser: "phone")
  helpers.open_file(tab, home.downloads()[0].body)
  for shown in [home, tab] {
    shown.click("Kit")
    expect [first, second].all(job => shown.is_visible("{job}: Quarry, your choice"))
  }

  use_the_cheapest(tab, second)
  expect tab.is_visible("{first}: Quarry, your choice") and tab.is_visible("{second}: Daybreak")

  tab.click("Rooms")
  tab.click("Open Hall")
  helpers.remove_chip(tab, "Dirt on Tiles", "Mud")
  helpers.add_chip(tab, "Dirt on Tiles", "Mud")
  tab.click("Kit")
  expect tab.is_visible("{first}: Daybreak") and choice_for(tab, first) == []
  for _ in 0..2 { tab.click("Undo") }
  expect tab.is_visible("{first}: Quarry, your choice")
}

test "a choice that an edit makes harmful is kept, but isn't used until it's safe again" {
  set_time_limit(120s)
  job = "Limescale on Toilet in Bathroom"
  tab = open_step("kit", cart: [:lemon_drop, :soft_tide, :red_herring])
  use_here(tab, job, "Red Herring")
  tab.click("Rooms")
  helpers.add_chip(tab, "What adjoins Toilet", "Vanity")
  tab.click("Cards")
  expect tab.texts(css(".room-card:nth-of-type(1) .line:nth-of-type(3) li")).first()
    == "2 Limescale Soft Tide, 100 ml per liter"
  tab.click("Order")
  expect order_in(tab)[2] == "Red Herring, 0 ml, 0 bottles, $0.00"
  tab.click("Kit")
  expect tab.is_visible("{job}: Soft Tide") and marked(tab) == []
  expect choice_for(tab, job)
    == ["R Red Herring Your choice Its mild acid etches the marble beside it."]

  tab.click("Rooms")
  tab.type("Material of Vanity", "Glazed tile")
  tab.click("Kit")
  expect tab.is_visible("{job}: Red Herring, your choice")
}

test "a choice that isn't made for the new material covers nothing, and can still be forgotten" {
  tab = open_floor("kit", cart: both)
  use_here(tab, mud, "Quarry")
  tab.click("Rooms")
  tab.type("Material of Floor", "Wool carpet")
  tab.click("Kit")
  expect tab.is_visible("{mud}: uncovered") and marked(tab) == []
  expect choice_for(tab, mud)
    == ["Q Quarry Your choice It isn't made for this job, so it isn't used."]
  use_the_cheapest(tab, mud)
  expect choice_for(tab, mud) == []
}

test "a choice counts as her work even with the cart empty, and goes with the building" {
  set_time_limit(120s)
  dust = "Dust on Floor in Lobby"
  tab = open_with_suggested_kit(examples.hotel)
  use_here(tab, dust, "Quarry")
  tab.click("Empty the cart")
  is_forgotten = each(false, true)
  if is_forgotten { use_the_cheapest(tab, dust) }
  tab.click("Rooms")
  if each(true, false) {
    tab.click("New")
    tab.click("The example hotel")
  } else {
    helpers.open_file(tab, json.encode(Plan(examples.hotel)).bytes)
  }

  expect tab.is_visible("Replace it") != is_forgotten
  if not is_forgotten { tab.click("Replace it") }
  tab.click("Kit")
  expect choice_for(tab, dust) == []
}

test "two tabs that have dialogs open keep each other's choices" {
  first = open_floor("kit", cart: both)
  second = open_tab("/?step=kit")
  open_job(first, mud)
  open_job(second, "Dust on Floor in Hall")
  first.click("Use here: Quarry")
  second.click("Use here: Daybreak")
  expect marked(first) == ["2 Dust", "1 Mud"] and marked(second) == marked(first)
}
