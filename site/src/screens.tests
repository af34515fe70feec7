// No claim says what a view draws, so these read the screens back for random buildings.
import random { Rng }
import test_tabs { BrowserTab, css }
import ./catalog { Product }
import ./helpers
import ./model { Model, ModelJob, ModelOffer, ModelRoom, ModelSpot, written_out }
import ./surfaces { Dirt, Surface }

with test_tabs

// Each takes about half a second in each test. Raise it for a longer search.
const buildings = 24

fn open_model(step: Str, plan: Model) -> BrowserTab {
  helpers.open_step(step, cart: plan.cart, site: plan.building(), ruled_out: plan.ruled_out)
}

fn jobs(count: Int) -> Text { count.with_noun("job", "jobs") }

fn titled(name: Str, count: Int) -> Text {
  if count > 1 { "{name} × {count}" } else { name }
}

fn money(cents: Int) -> Text { "${(F64(cents) / 100.0).to_fixed(2).with_commas()}" }

fn a_week(kit: [Product], plan: Model) -> Text {
  "{money((plan.weekly_cost(kit) + 5000) / 10_000)} a week"
}

fn left_by(kit: [Product], plan: Model) -> List<ModelJob> {
  plan.jobs().filter(job => job.bottle(kit) is none)
}

fn dirt_given_to(bottle: Product?, work: [ModelJob], cart: [Product]) -> Text {
  work.filter(job => job.bottle(cart) == bottle).map(job => job.dirt.label).join(", ")
}

fn rows_for(work: [ModelJob], cart: [Product]) -> List<Text> {
  if work.is_empty() { return ["Nothing to clean"] }

  var rows = List<Text>()
  for at, bottle in cart {
    dirt = dirt_given_to(bottle, work, cart)
    dose = if bottle.dose_ml == 1000 { "ready to use" } else { "{bottle.dose_ml} ml per liter" }
    if not dirt.is_empty() { rows.push("{at + 1} {dirt} {bottle.title}, {dose}") }
  }

  uncovered = dirt_given_to(none, work, cart)
  if not uncovered.is_empty() {
    rows.push("{uncovered} Uncovered: use nothing from the cart")
  }

  rows
}

fn listed(spots: [ModelSpot]) -> Text {
  var names = spots.map(spot => spot.name)
  last = names.pop() else panic("nothing to list")
  if names.is_empty() { last } else { "{names.join(", ")} and {last}" }
}

fn warnings_for(room: ModelRoom, cart: [Product]) -> List<Text> {
  var warnings = List<Text>()
  for at, bottle in cart {
    harmed = room.spots.filter(spot => model.harms(bottle, spot.surface))
    if harmed.is_empty() { continue }
    others = room.spots.filter(
      spot => not harmed.has(spot) and harmed.any(other => room.touches(spot.name, other.name))
    )
    more = if others.is_empty() { "" } else { ", and off what adjoins: {listed(others)}" }
    warnings.push("{at + 1} Keep {bottle.title} off {listed(harmed)}{more}.")
  }

  used = cart.filter(
    bottle => room.spots.any(spot => room.jobs_on(spot).any(job => job.bottle(cart) == bottle))
  )
  warnings + model.reactions(used)
    .map(((a, b)) => "Never mix {a.title} with {b.title}. Rinse between them.")
}

fn reactions_in(kit: [Product]) -> List<Text> {
  model.reactions(kit).map(((a, b)) => "{a.title} and {b.title} react dangerously.")
}

fn check_cards(tab: BrowserTab, plan: Model) {
  expect tab.texts(css(".room-card h3")) == plan.rooms.map(room => titled(room.name, room.count))
  for at, room in plan.rooms {
    card = ".room-card:nth-of-type({at + 1})"
    expect tab.texts(css("{card} .spot strong")) == room.spots.map(spot => spot.name)
    for place, spot in room.spots {
      expect tab.texts(css("{card} .line:nth-of-type({place + 1}) li"))
        == rows_for(room.jobs_on(spot), plan.cart)
    }

    expect tab.texts(css("{card} .warnings li")) == warnings_for(room, plan.cart)
  }

  left = left_by(plan.cart, plan)
  expect tab.texts(css(".uncovered-jobs li")) == left.map(job => {
    why = if job.bottle(plan.offered()) is none {
      " Nothing on offer can do it safely."
    } else {
      ""
    }

    "{titled(job.room, job.count)}: {job.dirt.label} on {job.spot}{why}"
  })

  expect left.is_empty() or tab.is_visible("{jobs(written_out(left).size)} uncovered")
  expect tab.texts(css(".reaction-list li")) == reactions_in(plan.cart)
}

test "the cards agree with the model" {
  set_time_limit(120s)
  var rng = random.new(each(0..buildings))
  plan = model.random_model(edit rng)
  check_cards(open_model("cards", plan), plan)
}

fn only_for(bottle: Product, kit: [Product], plan: Model) -> Int {
  written_out(left_by(kit.filter(other => other != bottle), plan)).size
    - written_out(left_by(kit, plan)).size
}

fn is_using_choice(job: ModelJob, plan: Model) -> Bool {
  job.chosen is not none and job.bottle(plan.cart) == job.chosen
}

// A job's label on the board says which bottle it has, and whether that's her choice.
fn label_on_board(job: ModelJob, plan: Model) -> Text {
  given = job.bottle(plan.cart)?.title else "uncovered"
  mark = if is_using_choice(job, plan) { ", your choice" } else { "" }
  "{job.dirt.label} on {job.spot} in {job.room}: {given}{mark}"
}

fn check_cart_and_board(tab: BrowserTab, plan: Model) {
  work = plan.jobs()
  total = written_out(work).size
  covered = total - written_out(left_by(plan.cart, plan)).size
  expect tab.texts(css("h1"))
    == ["{plan.cart.size.with_noun("bottle", "bottles")}, {covered} of {jobs(total)} covered"]

  var loaded = List<Text>()
  for at, bottle in plan.cart {
    given = written_out(work).count(job => job.bottle(plan.cart) == bottle)
    spare = if only_for(bottle, plan.cart, plan) == 0 { " Spare" } else { "" }
    loaded.push("{at + 1} {bottle.title} {jobs(given)}{spare}")
  }

  expect tab.texts(css(".loaded li")) == loaded
  expect tab.texts(css(".cart-panel .weekly")) == [a_week(plan.cart, plan)]
  expect tab.texts(css(".cart-panel .reaction")) == reactions_in(plan.cart)
  expect tab.texts(css(".board h3")) == plan.rooms.map(room => titled(room.name, room.count))
  expect tab.texts(css(".task")) == work.map(job => match job.bottle(plan.cart) {
    some(bottle) => "{(plan.cart.find(bottle) else panic("not on the cart")) + 1} {job.dirt.label}"
    none => Text(job.dirt.label)
  })

  for at, room in plan.rooms {
    for place, spot in room.spots.filter(spot => not spot.dirt.is_empty()) {
      line = ".board article:nth-of-type({at + 1}) .line:nth-of-type({place + 1})"
      expect tab.texts(css("{line} .task:has(.chosen)"))
          .map(text => Text(text.cut(' ').1 else text))
        == room.jobs_on(spot)
          .filter(job => is_using_choice(job, plan))
          .map(job => Text(job.dirt.label))
    }
  }

  expect tab.texts(css(".task[data-state=impossible]"))
    == left_by(plan.offered(), plan).map(job => Text(job.dirt.label))
}

// Returns the helpful products, in order.
fn check_ranking(tab: BrowserTab, plan: Model) -> List<Product> {
  left = written_out(left_by(plan.cart, plan))
  helpful = plan.offered()
    .filter(product => left.any(job => job.allows(product)))
    .sorted_by(product => (-left.count(job => job.allows(product)), model.cost(product)))
  if helpful.size > 6 { tab.click("Show {helpful.size - 6} more") }
  expect tab.texts(css(".candidate .title")) == helpful.map(product => Text(product.title))
  expect tab.texts(css(".candidate .gain"))
    == helpful.map(product => "+{jobs(left.count(job => job.allows(product)))}")
  expect tab.texts(css(".candidate .barred"))
    == helpful
      .map(product => left.count(job => job.is_shifted_by(product) and not job.allows(product)))
      .filter(count => count > 0)
      .map(count => "Unsafe for {count} more")
  if helpful.size > 6 { tab.click("Show fewer") }

  others = plan.offered().filter(product => not plan.cart.has(product) and not helpful.has(product))
  harmful = others.count(product => left.any(job => job.is_shifted_by(product)))
  groups = [
    ("Would do damage", harmful),
    ("Nothing left for them to clean", others.size - harmful),
    ("Ruled out", plan.ruled_out.size),
  ]
  expect tab.texts(css("summary"))
    == groups.filter(((_, count)) => count > 0).map(((title, count)) => "{title} ({count})")
  helpful
}

test "the cart, the board and the ranking agree with the model, before and after a pick" {
  set_time_limit(120s)
  var rng = random.new(each(0..buildings))
  var plan = model.random_model(edit rng)
  tab = open_model("kit", plan)
  check_cart_and_board(tab, plan)
  best = check_ranking(tab, plan).first() else return

  tab.click("Pick {best.title}")
  plan.cart.push(best)
  check_cart_and_board(tab, plan)
  _ = check_ranking(tab, plan)
}

test "each kit in the dialog does all that can be done, needs every bottle, and is the one loaded" {
  set_time_limit(120s)
  var rng = random.new(each(0..buildings))
  var plan = model.random_model(edit rng)
  impossible = left_by(plan.offered(), plan)
  tab = open_model("kit", plan)
  tab.click("Suggest a kit")
  var kits = List<List<Product>>()
  for at in 1..=tab.count(css("dialog article")) {
    option = "dialog article:nth-of-type({at})"
    kit = tab.texts(css("{option} li strong")).map(
      title => plan.offered().first_where(product => product.title == title)
        else panic("{title} isn't on offer")
    )
    expect left_by(kit, plan) == impossible
    expect kit.all(bottle => only_for(bottle, kit, plan) > 0)
    expect tab.texts(css("{option} li small"))
      == kit.map(bottle => "needed for {jobs(only_for(bottle, kit, plan))}")
    expect tab.texts(css("{option} .reaction")) == reactions_in(kit)
    expect tab.texts(css("{option} .weekly")) == [a_week(kit, plan)]
    kits.push(kit)
  }

  titles = tab.texts(css("dialog h3")).map(heading => Text(heading.cut(':').0))
  expect plan.right_offers()
    .has(List.filled_by(kits.size, at => ModelOffer { title: titles[at], kit: kits[at] }))
  expect tab.is_visible("Every kit that covers as much has bottles that react.")
    == plan.ways_to_finish([]).all(kit => not model.reactions(kit).is_empty())

  fewest = kits[titles.find("Fewest possible") else panic("it's always offered")]
  expect kits.all(kit => fewest.size <= kit.size)
  expect not model.can_be_done_with(
    fewest.size - 1,
    plan.jobs().filter(job => not impossible.has(job)),
    plan.offered(),
  )

  loaded = rng.below(kits.size)
  tab.click(css("dialog article:nth-of-type({loaded + 1}) button"))
  plan.cart = kits[loaded]
  check_cart_and_board(tab, plan)
}

test "the order agrees with buying a bottle at a time, until there's enough" {
  set_time_limit(120s)
  var rng = random.new(each(0..buildings))
  plan = model.random_model(edit rng)
  if plan.cart.is_empty() { return }
  tab = open_model("order", plan)
  weeks = 1 + rng.below(52)
  helpers.enter(tab, "Weeks", "{weeks}")

  var rows = List<Text>(), total = 0
  for bottle in plan.cart {
    tenths = rng.below(60)
    helpers.enter(tab, "On the shelf: {bottle.title}", "{tenths / 10}.{tenths % 10}")
    microliters = (plan.weekly_mixes(plan.cart).get(bottle) else 0) * weeks * bottle.dose_ml
    var bought = 0
    while (bought * 1000 + tenths * 100) * bottle.size_ml < microliters { bought += 1 }
    ml = ((microliters + 999) / 1000).with_commas()
    rows.push(
      "{bottle.title}, {ml} ml, {bought.with_noun("bottle")}, {money(bought * bottle.cents)}"
    )
    total += bought * bottle.cents
  }

  expect helpers.order_in(tab) == rows + ["Total: {money(total)}"]
  left = written_out(left_by(plan.cart, plan)).size
  expect tab.is_visible("This order leaves out {jobs(left)}.") == (left > 0)
}

fn figures_shown(plan: Model) -> List<Text> {
  tab = open_model("kit", plan)
  on_kit = tab.texts(css(".cart-panel, .candidate"))
  tab.click("Order")
  on_kit + tab.texts(css("main"))
}

test "a room that stands for several gives the same totals, ranking, cost and order as its copies" {
  set_time_limit(120s)
  var rng = random.new(each(0..buildings / 4))
  plan = model.random_model(edit rng)
  rooms = plan.rooms.flat_map(room => List.filled(Size(room.count), ModelRoom { ..room, count: 1 }))
  expect figures_shown(plan) == figures_shown(Model { ..plan, rooms })
}

test "a job's dialog calls a product safe, or says that it does damage, as the model does" {
  set_time_limit(120s)
  var rng = random.new(each(0..buildings / 2))
  plan = model.random_model(edit rng)
  tab = open_model("kit", plan)
  for job in plan.jobs().sorted_by(job => -job.at_risk.size)[..3] {
    tab.click(label_on_board(job, plan))
    expect tab.texts(css(".safe strong"))
      == Product.all
        .filter(product => job.allows(product))
        .sorted_by(model.cost)
        .map(product => Text(product.title))
    expect tab.texts(css(".unsafe strong"))
      == Product.all
        .filter(product => job.is_shifted_by(product) and not job.allows(product))
        .map(product => Text(product.title))
    tab.click("Close")
  }
}

test "after bottles are chosen and forgotten, the dialog, the board and the cards agree with the model" {
  set_time_limit(120s)
  var rng = random.new(each(0..buildings / 2))
  var plan = model.random_model(edit rng)
  tab = open_model("kit", plan)
  for job in rng.sample(plan.jobs(), 5) {
    tab.click(label_on_board(job, plan))
    usable = plan.cart.filter(bottle => job.allows(bottle)).sorted_by(model.cost)
    expect tab.texts(css("dialog li:has([aria-label^='Use here']) strong"))
      == usable.map(bottle => Text(bottle.title))
    expect tab.texts(css("dialog li:has(.choice) strong"))
      == Product.all.filter(product => job.chosen == product).map(product => Text(product.title))
    expect tab.is_visible("Use the cheapest") == (job.chosen is not none)

    edit room = plan.rooms[plan.rooms.find_where(it => it.name == job.room) else panic("no room")]
    edit spot = room.spots[room.spots.find_where(it => it.name == job.spot) else panic("no spot")]
    if job.chosen is not none and rng.chance(0.4) {
      tab.click("Use the cheapest")
      _ = spot.chosen.swap_remove(job.dirt)
    } else if rng.choice(usable) is some(bottle) {
      tab.click("Use here: {bottle.title}")
      spot.chosen[job.dirt] = bottle
    } else {
      tab.click("Close")
    }
  }

  check_cart_and_board(tab, plan)
  tab.click("Cards")
  check_cards(tab, plan)
}

fn toggle_dirt(tab: BrowserTab, edit room: ModelRoom, row: Int, edit rng: Rng) {
  edit spot = room.spots[row]
  shown = Dirt.all.filter(dirt => spot.dirt.has(dirt))
  if not shown.is_empty() and rng.chance(0.5) {
    removed = shown[rng.below(shown.size)]
    helpers.remove_chip(tab, "Dirt on {spot.name}", removed.label)
    spot.dirt.retain(dirt => dirt != removed)
    _ = spot.figures.swap_remove(removed)
    _ = spot.chosen.swap_remove(removed)
  } else if rng.choice(Dirt.all.filter(dirt => not shown.has(dirt))) is some(dirt) {
    helpers.add_chip(tab, "Dirt on {spot.name}", dirt.label)
    spot.dirt.push(dirt)
  }
}

fn toggle_mark(tab: BrowserTab, edit room: ModelRoom, row: Int, edit rng: Rng) {
  name = copy room.spots[row].name
  others = room.spots.map(spot => spot.name).filter(other => other != name)
  other = rng.choice(others) else return
  if room.touches(name, other) {
    helpers.remove_chip(tab, "What adjoins {name}", other)
    room.touching.retain(pair => pair != (name, other) and pair != (other, name))
  } else {
    helpers.add_chip(tab, "What adjoins {name}", other)
    room.touching.push((name, other))
  }
}

fn edit_at_random(tab: BrowserTab, edit room: ModelRoom, new_name: Str, edit rng: Rng) {
  surface = Surface.all[rng.below(Surface.all.size)]
  if room.spots.size < 2 or rng.chance(0.2) {
    helpers.add_surface(tab, surface.label)
    helpers.enter(tab, "Name of {surface.usual_name}", new_name)
    room.spots.push(ModelSpot { name: new_name, surface, dirt: [] })
    return
  }

  row = rng.below(room.spots.size)
  name = copy room.spots[row].name
  match rng.below(7) {
    0 => {
      tab.click("Remove the surface {name}")
      room.spots.remove(row)
      room.touching.retain(((a, b)) => a != name and b != name)
    }
    1 => {
      tab.type("Material of {name}", surface.label)
      room.spots[row].surface = surface
    }
    2 => {
      helpers.enter(tab, "Name of {name}", new_name)
      room.spots[row].name = new_name
      for edit pair in room.touching {
        if pair.0 == name { pair.0 = new_name }
        if pair.1 == name { pair.1 = new_name }
      }
    }
    3 => toggle_dirt(tab, edit room, row, edit rng)
    else => toggle_mark(tab, edit room, row, edit rng)
  }
}

// A mark that an edit lost would put a harmful bottle on a card, with every proof still true.
test "after a room is edited and reloaded, its marks and the cards agree with the model" {
  set_time_limit(120s)
  var rng = random.new(each(0..buildings / 2))
  var plan = model.random_model(edit rng)
  tab = open_model("rooms", plan)
  edit room = plan.rooms[0]
  for step in 0..10 {
    edit_at_random(tab, edit room, "Step {step}", edit rng)
    expect helpers.chips(tab) == room.spots.flat_map(
      spot => Dirt.all.filter(dirt => spot.dirt.has(dirt)).map(dirt => Text(dirt.label))
        + room.spots.map(other => other.name).filter(other => room.touches(spot.name, other))
    )
  }

  tab.reload()
  tab.click("Cards")
  check_cards(tab, plan)
}
