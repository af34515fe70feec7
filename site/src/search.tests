import ./cheapest { cheapest_like }
import ./model
import ./pricing { Demand }

// These go on to the cheapest kit of that size. With no mix in use, that goes by cost per liter.
fn best_kit(needs: [Need]) -> List<Product> {
  require needs.all(need => not need.is_empty())

  cheapest_like(smallest_kit(needs), needs, :allowed, [], Demand([]))
}

fn best_kit_without_reaction(needs: [Need], allowed: [Product]) -> List<Product>? {
  smallest = try smallest_kit_without_reaction(needs, allowed)
  cheapest_like(smallest, limited_to(allowed, needs), :barred, [], Demand([]))
}

test "it finds two bottles where taking the most useful first would need three" {
  // Daybreak meets four of the six needs, but then Quarry and Fizz are both still wanted.
  needs: List<Need> = [
    [:daybreak, :quarry], [:daybreak, :quarry, :suds], [:quarry, :saddler],
    [:daybreak, :fizz], [:daybreak, :fizz, :suds], [:fizz, :beeline],
  ]
  expect Set.of(best_kit(needs)) == Set.of([Product.quarry, :fizz])
}

test "one dear bottle beats two cheap ones, and cost settles a tie" {
  expect best_kit([[:daybreak, :old_master], [:suds, :old_master]]) == [:old_master]
  expect best_kit([[:old_master, :suds, :odd_job]]) == [:suds]
  expect best_kit([]) == []
}

// Each number's bits pick from the first eight products, so that the needs overlap.
test "it agrees with trying every kit" (masks: List<u8>) {
  needs = masks.filter(mask => mask != 0).map(products_in)
  kits = List.filled_by(256, mask => products_in(u8(mask)))
  best = kits
    .filter(kit => needs.all(need => need.any(product => kit.has(product))))
    .map(size_and_cost)
    .min()
  expect size_and_cost(best_kit(needs)) == best
}

test "a kit with no reaction may be larger, or there may be none" {
  needs: List<Need> = [[:lemon_drop], [:white_flag, :suds], [:white_flag, :quarry]]
  expect best_kit_without_reaction(needs, Product.all).map(kit => Set.of(kit))
    == Set.of([Product.lemon_drop, :suds, :quarry])
  expect best_kit_without_reaction(needs, [:lemon_drop, :white_flag, :suds]) is none
  expect best_kit_without_reaction([], []) == some([])
}

// One of each kind that reacts, and one that doesn't.
const lively: List<Product> = [
  :white_flag, :lemon_drop, :scale_hammer, :fizz, :skylark, :quick_dry, :long_haul, :saddler,
]

test "the best kit with no reaction agrees with trying every kit" (masks: List<u8>, banned: u8) {
  needs = masks.filter(mask => mask != 0).map(mask => chosen_by(mask, lively))
  best = List
    .filled_by(256, mask => chosen_by(u8(mask) & ~banned, lively))
    .filter(kit => needs.all(need => need.any(product => kit.has(product))))
    .filter(kit => model.reactions(kit).is_empty())
    .map(size_and_cost)
    .min()
  expect best_kit_without_reaction(needs, chosen_by(~banned, lively)).map(kit => size_and_cost(kit))
    == best
}

fn products_in(mask: u8) -> List<Product> { chosen_by(mask, Product.all[..8]) }

fn chosen_by(mask: u8, eight: [Product]) -> List<Product> {
  List.filled_by(8, at => at).filter(at => (mask >> at) & 1 == 1).map(at => eight[at])
}

fn size_and_cost(kit: [Product]) -> (Int, Int) {
  (kit.size, kit.sum(product => product.mills_per_liter()))
}
