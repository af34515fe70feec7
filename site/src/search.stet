// Finds a smallest kit, exactly, by branch and bound. Always taking the bottle that does the most
// jobs would be simpler, but it often ends with one too many.
import ./catalog { Product }
import ./mixing { has_no_reaction }

// The products that could do some job. A kit meets the need by having any one of them.
pub type Need = List<Product>

pub spec fn meets(kit: [Product], needs: [Need]) -> Bool {
  every need in needs {
    any product in need { kit.has(product) }
  }
}

// No kit that meets these needs has fewer bottles than this.
spec fn is_floor(needs: [Need], floor: Int) -> Bool {
  every kit: List<Product> {
    if meets(kit, needs) { kit.size >= floor }
  }
}

// The same, for just the kits that have this product.
spec fn is_floor_with(product: Product, needs: [Need], floor: Int) -> Bool {
  every kit: List<Product> {
    if kit.has(product) and meets(kit, needs) { kit.size >= floor }
  }
}

// If a product is no help with some of the needs, the rest of the kit has to meet those.
proof fn add_to_floor(product: Product, needs: [Need], others: [Need], floor: Int) {
  require every need in others { needs.has(need) and not need.has(product) }
  require is_floor(others, floor)
  claim is_floor_with(product, needs, floor + 1)

  prove every kit: List<Product> {
    if kit.has(product) and meets(kit, needs) { kit.size >= floor + 1 }
  } by {
    if kit.find(product) is some(at) and meets(kit, needs) { prove meets(kit.without(at), others) }
  }
}

// Needs that have no product in common take a bottle each.
pub fn lower_bound(needs: [Need]) -> Int {
  proved require every need in needs { not need.is_empty() }
  claim 0 <= result <= needs.size and is_floor(needs, result)
  claim needs.is_empty() or result > 0

  first = needs.first() else return 0
  unrelated = needs[1..].filter(need => not first.any(product => need.has(product)))
  rest = lower_bound(unrelated)
  prove every product in first { is_floor_with(product, needs, rest + 1) } by {
    add_to_floor(product, needs, unrelated, rest)
  }

  rest + 1
}

// The smallest kit that meets the needs, or none if they can't be met by fewer bottles than the
// budget.
fn smallest_under(needs: [Need], budget: Int) -> List<Product>? {
  proved require every need in needs { not need.is_empty() }
  claim match result {
    some(kit) => meets(kit, needs) and kit.size < budget and is_floor(needs, kit.size)
    none => is_floor(needs, budget)
  }

  claim if result is some(kit) {
    every bottle in kit {
      any need in needs { need.has(bottle) }
    }
  }

  if lower_bound(needs) >= budget { return none }
  first = needs.first() else return some([])

  var best: List<Product>? = none, limit = budget
  for at, product in first {
    invariant limit <= budget
    invariant match best {
      some(kit) => meets(kit, needs) and kit.size == limit and limit < budget
      none => limit == budget
    }

    invariant if best is some(kit) {
      every bottle in kit {
        any need in needs { need.has(bottle) }
      }
    }

    invariant every tried in first[..at] { is_floor_with(tried, needs, limit) }

    unmet = needs.filter(need => not need.has(product))
    if smallest_under(unmet, limit - 1) is some(rest) {
      limit = rest.size + 1
      best = rest + [product]
    }

    proof add_to_floor(product, needs, unmet, limit - 1)
  }

  best
}

// Leaves out each need that's met whenever a narrower one is, and puts the narrowest first. That
// turns hundreds of jobs into a few dozen needs, and makes the search branch as little as it can.
pub fn narrowest(needs: [Need]) -> List<Need> {
  claim every need in result { needs.has(need) }
  claim every need in needs {
    any narrow in result { narrow.all(product => need.has(product)) }
  }

  var kept = List<Need>()
  for need in needs.sorted_by(need => need.size) {
    if not kept.any(narrow => narrow.all(product => need.has(product))) { kept.push(need) }
  }

  kept
}

pub fn smallest_kit(needs: [Need]) -> List<Product> {
  proved require every need in needs { not need.is_empty() }
  claim meets(result, needs) and result.size <= Product.all.size
  claim every bottle in result {
    any need in needs { need.has(bottle) }
  }

  claim is_floor(needs, result.size)

  narrow = narrowest(needs)
  prove meets(Product.all, narrow)
  smallest_under(narrow, Product.all.size + 1) else panic("the whole catalog meets every need")
}

// Whether the kit meets the needs, with just the allowed products and no reaction.
pub spec fn meets_without_reaction(kit: [Product], needs: [Need], allowed: [Product]) -> Bool {
  meets(kit, needs) and kit.all(bottle => allowed.has(bottle)) and has_no_reaction(kit)
}

// Whether it's a smallest of the kits that meet the needs with no reaction, or none if there aren't
// any.
spec fn is_smallest_kit_without_reaction(
  found: List<Product>?,
  needs: [Need],
  allowed: [Product],
) -> Bool {
  (if found is some(best) { meets_without_reaction(best, needs, allowed) })
    and every kit: List<Product> {
      if meets_without_reaction(kit, needs, allowed) {
        found is some(best) and best.size <= kit.size
      }
    }
}

// Finds the smallest kit, and if that has a reaction, looks again without one side or the other.
// Few kinds of ingredient react, so it never has to look many times.
pub fn smallest_kit_without_reaction(needs: [Need], allowed: [Product]) -> List<Product>? {
  claim is_smallest_kit_without_reaction(result, needs, allowed)
  claim terminates
  decreases allowed.size

  left = limited_to(allowed, needs)
  if left.any(need => need.is_empty()) { return none }
  smallest = smallest_kit(left)
  (suspect, partner) = mixing.reactions(smallest).first() else return smallest

  // A kit with no reaction either lacks this bottle, or lacks all that react with it.
  without_suspect = allowed.filter(product => product != suspect)
  without_partners = allowed.filter(product => not product.reacts_with(suspect))
  prove allowed.has(suspect) and allowed.has(partner) and partner.reacts_with(suspect)
  prove every kit: List<Product> {
    meets_without_reaction(kit, needs, allowed)
      == (meets_without_reaction(kit, left, without_suspect)
        or meets_without_reaction(kit, left, without_partners))
  }

  smaller_of(
    smallest_kit_without_reaction(left, without_suspect),
    smallest_kit_without_reaction(left, without_partners),
  )
}

// The same needs, for a kit that may only have these products.
pub fn limited_to(allowed: [Product], needs: [Need]) -> List<Need> {
  claim every need in result { need.all(product => allowed.has(product)) }
  claim every kit: List<Product> {
    if kit.all(bottle => allowed.has(bottle)) { meets(kit, result) == meets(kit, needs) }
  }

  narrowest(needs.map(need => need.filter(product => allowed.has(product))))
}

fn smaller_of(take first: List<Product>?, take second: List<Product>?) -> List<Product>? {
  claim result == first or result == second
  claim if first is some(kit) { result is some(best) and best.size <= kit.size }
  claim if second is some(kit) { result is some(best) and best.size <= kit.size }

  one = first else return second
  other = second else return one
  if other.size < one.size { other } else { one }
}
