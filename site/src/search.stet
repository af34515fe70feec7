// Finds the smallest kit, exactly, by branch and bound. Always taking the bottle that does the most
// jobs would be simpler, but it often ends with one too many.
import ./catalog { Product }
import ./mixing { is_compatible }

// The products that could do some job. A kit meets the need by having any one of them.
pub type Need = List<Product>

pub spec fn meets(kit: [Product], needs: [Need]) -> Bool {
  every need in needs {
    any product in need { kit.has(product) }
  }
}

pub spec fn cost(kit: [Product]) -> Int { kit.sum(bottle => bottle.mills_per_liter()) }

// Fewer bottles is better, and then a lower cost once diluted. This doesn't go through `weight`,
// which is only how the search keeps score.
pub spec fn is_as_good(kit: [Product], other: [Product]) -> Bool {
  kit.size < other.size or (kit.size == other.size and cost(kit) <= cost(other))
}

// A bottle weighs more than all the costs together, so the lightest kit has the fewest bottles,
// and cost only settles ties.
pub const bottle_weight = 10_000_000

pub fn weight(product: Product) -> Int {
  claim bottle_weight < result <= bottle_weight + 50_000

  bottle_weight + product.mills_per_liter()
}

// No kit that meets these needs weighs less than this.
spec fn is_floor(needs: [Need], floor: Int) -> Bool {
  every kit: List<Product> {
    if meets(kit, needs) { kit.sum(weight) >= floor }
  }
}

// The same, for just the kits that have this product.
spec fn is_floor_with(product: Product, needs: [Need], floor: Int) -> Bool {
  every kit: List<Product> {
    if kit.has(product) and meets(kit, needs) { kit.sum(weight) >= floor }
  }
}

// If a product is no help with some of the needs, the rest of the kit has to meet those.
proof fn add_to_floor(product: Product, needs: [Need], others: [Need], floor: Int) {
  require every need in others { needs.has(need) and not need.has(product) }
  require is_floor(others, floor)
  claim is_floor_with(product, needs, floor + weight(product))

  prove every kit: List<Product> {
    if kit.has(product) and meets(kit, needs) { kit.sum(weight) >= floor + weight(product) }
  } by {
    if kit.find(product) is some(at) and meets(kit, needs) { prove meets(kit.without(at), others) }
  }
}

// Needs that have no product in common take a bottle each.
fn lower_bound(needs: [Need]) -> Int {
  proved require every need in needs { not need.is_empty() }
  claim result >= 0 and is_floor(needs, result)

  first = needs.first() else return 0
  lightest = first.min_by(weight) else return 0
  unrelated = needs[1..].filter(need => not first.any(product => need.has(product)))
  rest = lower_bound(unrelated)
  prove every product in first { is_floor_with(product, needs, rest + weight(product)) } by {
    add_to_floor(product, needs, unrelated, rest)
  }

  // The whole catalog meets every need, so this can't overflow.
  prove meets(Product.all, unrelated) and rest <= Product.all.sum(weight)
  rest + weight(lightest)
}

// The lightest kit that meets the needs, or none if they can't be met for less than the budget.
fn lightest_under(needs: [Need], budget: Int) -> List<Product>? {
  proved require every need in needs { not need.is_empty() }
  claim match result {
    some(kit) => meets(kit, needs) and kit.sum(weight) < budget and is_floor(needs, kit.sum(weight))
    none => is_floor(needs, budget)
  }

  claim if result is some(kit) {
    every bottle in kit {
      any need in needs { need.has(bottle) }
    }
  }

  if lower_bound(needs) >= budget { return none }
  first = needs.first() else return some([])

  var best: List<Product>? = none, limit = budget
  for at, product in first {
    invariant limit <= budget
    invariant match best {
      some(kit) => meets(kit, needs) and kit.sum(weight) == limit and limit < budget
      none => limit == budget
    }

    invariant if best is some(kit) {
      every bottle in kit {
        any need in needs { need.has(bottle) }
      }
    }

    invariant every tried in first[..at] { is_floor_with(tried, needs, limit) }

    unmet = needs.filter(need => not need.has(product))
    if lightest_under(unmet, limit - weight(product)) is some(rest) {
      proof partial_sums_fit(rest)
      limit = rest.sum(weight) + weight(product)
      best = rest + [product]
    }

    proof add_to_floor(product, needs, unmet, limit - weight(product))
  }

  best
}

// Leaves out each need that's met whenever a narrower one is, and puts the narrowest first. That
// turns hundreds of jobs into a few dozen needs, and makes the search branch as little as it can.
fn narrowest(needs: [Need]) -> List<Need> {
  claim every need in result { needs.has(need) }
  claim every need in needs {
    any narrow in result { narrow.all(product => need.has(product)) }
  }

  var kept = List<Need>()
  for need in needs.sorted_by(need => need.size) {
    if not kept.any(narrow => narrow.all(product => need.has(product))) { kept.push(need) }
  }

  kept
}

pub fn smallest_kit(needs: [Need]) -> List<Product> {
  proved require every need in needs { not need.is_empty() }
  claim meets(result, needs) and result.size <= Product.all.size
  claim every bottle in result {
    any need in needs { need.has(bottle) }
  }

  claim every kit: List<Product> {
    if meets(kit, needs) { result.sum(weight) <= kit.sum(weight) }
  }

  claim every kit: List<Product> {
    if meets(kit, needs) { result.size <= kit.size }
  }

  claim every kit: List<Product> {
    if meets(kit, needs) { is_as_good(result, kit) }
  }

  found = lightest_under(narrowest(needs), Product.all.sum(weight) + 1)
    else panic("the whole catalog meets every need")

  // The kit is no bigger than the catalog, so its costs add up to less than one bottle's weight.
  proof weight_bounds(found)
  prove found.size <= Product.all.size
  prove every kit: List<Product> { kit.sum(weight) == kit.size * bottle_weight + cost(kit) } by {
    weight_bounds(kit)
  }

  found
}

// Whether the kit meets the needs, with just the allowed products and no pair that reacts.
pub spec fn meets_safely(kit: [Product], needs: [Need], allowed: [Product]) -> Bool {
  meets(kit, needs) and kit.all(bottle => allowed.has(bottle)) and is_compatible(kit)
}

// Whether it's the best of the kits that meet the needs safely, or none if there aren't any.
spec fn is_best_safe_kit(found: List<Product>?, needs: [Need], allowed: [Product]) -> Bool {
  (if found is some(best) { meets_safely(best, needs, allowed) }) and every kit: List<Product> {
    if meets_safely(kit, needs, allowed) { found is some(best) and is_as_good(best, kit) }
  }
}

// Finds the smallest kit, and if that has a pair, looks again without one side or the other. Few
// kinds of ingredient react, so it never has to look many times.
pub fn smallest_compatible_kit(needs: [Need], allowed: [Product]) -> List<Product>? {
  claim is_best_safe_kit(result, needs, allowed)
  claim if result is some(kit) { kit.size <= Product.all.size }
  claim terminates
  decreases allowed.size

  left = limited_to(allowed, needs)
  if left.any(need => need.is_empty()) { return none }
  smallest = smallest_kit(left)
  (suspect, partner) = mixing.clashes(smallest).first() else return smallest

  // A kit with no pair either lacks this bottle, or lacks all that react with it.
  without_suspect = allowed.filter(product => product != suspect)
  without_partners = allowed.filter(product => not product.reacts_with(suspect))
  prove allowed.has(suspect) and allowed.has(partner) and partner.reacts_with(suspect)
  prove every kit: List<Product> {
    meets_safely(kit, needs, allowed)
      == (meets_safely(kit, left, without_suspect) or meets_safely(kit, left, without_partners))
  }

  better_of(
    smallest_compatible_kit(left, without_suspect),
    smallest_compatible_kit(left, without_partners),
  )
}

// The same needs, for a kit that may only have these products.
fn limited_to(allowed: [Product], needs: [Need]) -> List<Need> {
  claim every need in result { need.all(product => allowed.has(product)) }
  claim every kit: List<Product> {
    if kit.all(bottle => allowed.has(bottle)) { meets(kit, result) == meets(kit, needs) }
  }

  narrowest(needs.map(need => need.filter(product => allowed.has(product))))
}

fn better_of(take first: List<Product>?, take second: List<Product>?) -> List<Product>? {
  proved require if first is some(kit) { kit.size <= Product.all.size }
  proved require if second is some(kit) { kit.size <= Product.all.size }
  claim result == first or result == second
  claim if first is some(kit) { result is some(best) and is_as_good(best, kit) }
  claim if second is some(kit) { result is some(best) and is_as_good(best, kit) }

  one = first else return second
  other = second else return one
  proof weight_bounds(one)
  proof weight_bounds(other)
  if (other.size, other.sum(weight)) < (one.size, one.sum(weight)) { other } else { one }
}

proof fn weight_bounds(kit: [Product]) {
  claim kit.size * bottle_weight <= kit.sum(weight) <= kit.size * (bottle_weight + 50_000)
  claim kit.sum(weight) == kit.size * bottle_weight + cost(kit)
}

proof fn partial_sums_fit(kit: [Product]) {
  claim every size in 0..=kit.size { 0 <= kit[..size].sum(weight) <= kit.sum(weight) }
}
