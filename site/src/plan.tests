import ./examples
import ./names

test "a bottle is on the cart once, and not at all while it's ruled out" {
  var plan = Plan(examples.hotel)
  plan.load_cart([:fizz, :suds, :fizz, :quarry])
  plan.rule_out(:suds)
  plan.pick(:suds)
  expect plan.cart == [:fizz, :quarry] and not plan.offered().has(:suds)

  plan.allow(:suds)
  plan.pick(:suds)
  expect plan.cart == [:fizz, :quarry, :suds]
}

test "a plan reads back as it was saved" {
  var plan = Plan(examples.school)
  plan.pick(:fizz)
  plan.rule_out(:white_flag)
  expect json.try_decode<Plan>(json.encode(plan)) == plan
}

test "a saved plan that breaks the rules isn't loaded" {
  expect json.try_decode<Plan>(`{"site": {"name": ""}, "cart": ["fizz"]}`) is not none
  for text in [
    `{"site": {"name": ""}, "cart": ["fizz", "fizz"]}`,
    `{"site": {"name": ""}, "cart": ["fizz"], "ruled_out": ["fizz"]}`,
    `{"site": {"name": "", "rooms": [{"id": 1, "name": "A"}, {"id": 1, "name": "B"}]}}`,
  ] {
    expect json.try_decode<Plan>(text) is none
  }
}

test "whatever can be saved to a file opens again" (
  cart: List<Product>,
  ruled_out: List<Product>,
  name: Text,
) {
  var plan = Plan(examples.school)
  plan.load_cart(cart)
  for product in ruled_out { plan.rule_out(product) }
  _ = plan.site.rename_room(1, name)
  opened = read_plan_file(json.encode(plan))
  if names.shows_nothing(name) { plan.site.rooms[0].name = "New room" }
  expect opened == plan
}

const file_with_figures = """
  \{"site": \{"name": "Annex", "rooms": [\{"id": 1, "name": "Hall", "count": 40, "spots": [
    \{"id": 1, "name": "Floor", "surface": "tile", "dirt": ["mud"],
      "uses": [["mud", \{"ml": 700, "times": 6}]]}]}]},
    "weeks": 13, "shelf": [["quarry", 8.5]]}
  """

test "a file with a bad figure is refused whole" {
  expect read_plan_file(file_with_figures) is not none
  (good, too_much) = each(("40", "1000"), ("700", "10001"), ("6", "22"), ("13", "53"))
  for bad in ["0", "-1", "2.5", "null", `""`, too_much] {
    expect read_plan_file(file_with_figures.replace(good, bad)) is none
  }
}

test "a file with a bad figure for the shelf is refused whole" {
  expect read_plan_file(file_with_figures.replace("8.5", each("-1", "0.25", "1000", "null")))
    is none
}

// They'd come back if that dirt were added.
test "a file with figures for dirt that isn't there is refused" {
  expect read_plan_file(file_with_figures.replace(`["mud"]`, `["dust"]`)) is none
}

const file_with_choice = """
  \{"site": \{"name": "Annex", "rooms": [\{"id": 1, "name": "Hall", "spots": [
    \{"id": 1, "name": "Floor", "surface": "tile", "dirt": ["mud"],
      "choices": [["mud", "quarry"]]}]}]}}
  """

test "a file keeps its choices, even of a bottle that's off the cart, and an older one has none" {
  plan = read_plan_file(file_with_choice) else panic("refused")
  expect plan.site.rooms[0].spots[0].choices.get(:mud) == :quarry
  expect read_plan_file(json.encode(plan)) == plan

  older = read_plan_file(file_with_figures) else panic("refused")
  expect older.site.rooms[0].spots[0].choices.is_empty()
}

test "a file is refused if a choice is for dirt that isn't there, or names no one product" {
  (good, bad) = each(
    (`["mud"]`, `["dust"]`),
    ("quarry", "withdrawn_product"),
    (`"quarry"]`, `"quarry"], ["mud", "daybreak"]`),
  )
  expect read_plan_file(file_with_choice.replace(good, bad)) is none
}
