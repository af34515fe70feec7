// Chooses among the smallest kits, by what they cost to run. A bottle's cost depends on which
// others are there, and one more may even raise it, so every smallest kit is listed and priced.
import ./catalog { Product }
import ./mixing { is_compatible }
import ./search { Need, meets }
import ./usage { Demand }

pub spec fn liter_costs(kit: [Product]) -> Int { kit.sum(bottle => bottle.mills_per_liter()) }

// The weekly cost is that of the whole cart. Costs per liter only settle a tie.
pub spec fn is_as_cheap(
  added: [Product],
  other: [Product],
  picks: [Product],
  demand: Demand,
) -> Bool {
  demand.cost(picks + added) < demand.cost(picks + other)
    or (demand.cost(picks + added) == demand.cost(picks + other)
      and liter_costs(added) <= liter_costs(other))
}

pub type Pairs = allowed | barred

pub spec fn will_do(kit: [Product], needs: [Need], pairs: Pairs) -> Bool {
  meets(kit, needs) and (pairs == :allowed or is_compatible(kit))
}

// The cheapest of the kits that are as small as this one.
pub fn cheapest_like(
  smallest: [Product],
  needs: [Need],
  pairs: Pairs,
  picks: [Product],
  demand: Demand,
) -> List<Product> {
  proved require will_do(smallest, needs, pairs)
  proved require every kit: List<Product> {
    if will_do(kit, needs, pairs) { smallest.size <= kit.size }
  }

  claim will_do(result, needs, pairs) and result.size == smallest.size and is_from(result, needs)
  claim every kit: List<Product> {
    if will_do(kit, needs, pairs) and kit.size == smallest.size {
      is_as_cheap(result, kit, picks, demand)
    }
  }

  kits = kits_within(smallest.size, search.narrowest(needs), pairs)
  kits.min_by(kit => (demand.price(picks + kit), kit.sum(bottle => bottle.mills_per_liter())))
    else panic("the smallest kit is among them")
}

spec fn is_from(kit: [Product], needs: [Need]) -> Bool {
  every bottle in kit {
    any need in needs { need.has(bottle) }
  }
}

spec fn is_part(part: [Product], kit: [Product]) -> Bool {
  part.all(bottle => kit.has(bottle)) and liter_costs(part) <= liter_costs(kit)
}

// Every kit of at most this size that will do, apart from some that have a spare bottle.
fn kits_within(size: Int, needs: [Need], pairs: Pairs) -> List<List<Product>> {
  claim every kit in result {
    will_do(kit, needs, pairs) and kit.size <= size and is_from(kit, needs)
  }

  claim every kit: List<Product> {
    if will_do(kit, needs, pairs) and kit.size <= size {
      any found in result { is_part(found, kit) }
    }
  }

  if needs.any(need => need.is_empty()) or search.lower_bound(needs) > size { return [] }
  first = needs.first() else return [[]]

  var kits = List<List<Product>>()
  for at, product in first {
    // The kits that have an earlier product are already listed.
    left = left_by(product, needs, first[..at], pairs)
    kits.append(kits_within(size - 1, left, pairs).map(rest => rest + [product]))
  }

  kits
}

// What the rest of a kit has to meet, if it has this product and none of those that are passed.
fn left_by(product: Product, needs: [Need], passed: [Product], pairs: Pairs) -> List<Need> {
  search.narrowest(
    needs
      .filter(need => not need.has(product))
      .map(
        need => need.filter(
          other => not passed.has(other) and (pairs == :allowed or not other.reacts_with(product))
        )
      )
  )
}
