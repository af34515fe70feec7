import ./examples

test "a bottle is on the cart once, and not at all while it's ruled out" {
  var plan = Plan(examples.hotel)
  plan.load_cart([:fizz, :suds, :fizz, :quarry])
  plan.rule_out(:suds)
  plan.pick(:suds)
  expect plan.cart == [:fizz, :quarry] and not plan.offered().has(:suds)

  plan.allow(:suds)
  plan.pick(:suds)
  expect plan.cart == [:fizz, :quarry, :suds]
}

test "a plan reads back as it was saved" {
  var plan = Plan(examples.school)
  plan.pick(:fizz)
  plan.rule_out(:white_flag)
  expect json.try_decode<Plan>(json.encode(plan)) == plan
}

test "a saved plan that breaks the rules isn't loaded" {
  expect json.try_decode<Plan>(`{"site": {"name": ""}, "cart": ["fizz"]}`) is not none
  for text in [
    `{"site": {"name": ""}, "cart": ["fizz", "fizz"]}`,
    `{"site": {"name": ""}, "cart": ["fizz"], "ruled_out": ["fizz"]}`,
    `{"site": {"name": "", "rooms": [{"id": 1, "name": "A"}, {"id": 1, "name": "B"}]}}`,
  ] {
    expect json.try_decode<Plan>(text) is none
  }
}

test "whatever can be saved to a file opens again" (
  cart: List<Product>,
  ruled_out: List<Product>,
  name: Text,
) {
  var plan = Plan(examples.school)
  plan.load_cart(cart)
  for product in ruled_out { plan.rule_out(product) }
  _ = plan.site.rename_room(1, name)
  opened = read_plan_file(json.encode(plan))
  if name.is_blank() { plan.site.rooms[0].name = "New room" }
  expect opened == plan
}
