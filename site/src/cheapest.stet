// Chooses among the smallest kits, by what they cost to run. A bottle's cost depends on which
// others are there, and one more may even raise it, so every smallest kit is listed first.
import ./catalog { Product }
import ./mixing { is_compatible }
import ./search { Need, meets }
import ./usage { Demand }

pub spec fn liter_costs(kit: [Product]) -> Int { kit.sum(bottle => bottle.mills_per_liter()) }

// The weekly cost is that of the whole cart. Costs per liter only settle a tie.
pub spec fn is_as_cheap(
  added: [Product],
  other: [Product],
  picks: [Product],
  demand: Demand,
) -> Bool {
  demand.cost(picks + added) < demand.cost(picks + other)
    or (demand.cost(picks + added) == demand.cost(picks + other)
      and liter_costs(added) <= liter_costs(other))
}

pub type Pairs = allowed | barred

pub spec fn will_do(kit: [Product], needs: [Need], pairs: Pairs) -> Bool {
  meets(kit, needs) and (pairs == :allowed or is_compatible(kit))
}

// The cheapest of the kits that are as small as this one.
pub fn cheapest_like(
  smallest: [Product],
  needs: [Need],
  pairs: Pairs,
  picks: [Product],
  demand: Demand,
) -> List<Product> {
  proved require will_do(smallest, needs, pairs)
  proved require every kit: List<Product> {
    if will_do(kit, needs, pairs) { smallest.size <= kit.size }
  }

  claim will_do(result, needs, pairs) and result.size == smallest.size and is_from(result, needs)
  claim every kit: List<Product> {
    if will_do(kit, needs, pairs) and kit.size == smallest.size {
      is_as_cheap(result, kit, picks, demand)
    }
  }

  kits = kits_within(smallest.size, search.narrowest(needs), pairs)
  cheapest_of(kits, kits.first() else panic("the smallest kit is among them"), picks, demand)
}

// The cheapest of these kits and the best so far. There may be tens of thousands, so they're split
// into groups by the bottles that they have, and most groups are never priced kit by kit.
fn cheapest_of(
  kits: [List<Product>],
  best: List<Product>,
  picks: [Product],
  demand: Demand,
) -> List<Product> {
  claim result == best or kits.has(result)
  claim is_as_cheap(result, best, picks, demand)
  claim every kit in kits { is_as_cheap(result, kit, picks, demand) }
  decreases kits.size

  in_some = Product.all.filter(product => kits.any(kit => kit.has(product)))
  in_all = in_some.filter(product => kits.all(kit => kit.has(product)))

  // A bottle is used least when it has the most rivals, so no kit here costs less than this.
  prices = demand.prices(picks + in_some)
  floor = Product.all.sum(bottle => if picks.has(bottle) or in_all.has(bottle) {
    prices[Int(bottle)]
  } else {
    0
  })

  if floor > demand.price(picks + best) { return best }

  // Any bottle would split them, but the costliest raises the floor soonest.
  match in_some.filter(bottle => not in_all.has(bottle)).max_by(bottle => prices[Int(bottle)]) {
    some(bottle) => {
      better = cheapest_of(kits.filter(kit => kit.has(bottle)), best, picks, demand)
      cheapest_of(kits.filter(kit => not kit.has(bottle)), better, picks, demand)
    }
    none =>
      ([best] + kits).min_by(kit => score(kit, picks, demand)) else panic("the list has the best")
  }
}

fn score(kit: [Product], picks: [Product], demand: Demand) -> (i128, i128) {
  claim result.0 == demand.cost(picks + kit) and result.1 == liter_costs(kit)

  (demand.price(picks + kit), kit.sum(bottle => i128(bottle.mills_per_liter())))
}

spec fn is_from(kit: [Product], needs: [Need]) -> Bool {
  every bottle in kit {
    any need in needs { need.has(bottle) }
  }
}

spec fn is_part(part: [Product], kit: [Product]) -> Bool {
  part.all(bottle => kit.has(bottle)) and liter_costs(part) <= liter_costs(kit)
}

// Every kit of at most this size that will do, apart from some that have a spare bottle.
fn kits_within(size: Int, needs: [Need], pairs: Pairs) -> List<List<Product>> {
  claim every kit in result {
    will_do(kit, needs, pairs) and kit.size <= size and is_from(kit, needs)
  }

  claim every kit: List<Product> {
    if will_do(kit, needs, pairs) and kit.size <= size {
      any found in result { is_part(found, kit) }
    }
  }

  if needs.any(need => need.is_empty()) or search.lower_bound(needs) > size { return [] }
  first = needs.first() else return [[]]

  var kits = List<List<Product>>()
  for at, product in first {
    // The kits that have an earlier product are already listed.
    left = left_by(product, needs, first[..at], pairs)
    kits.append(kits_within(size - 1, left, pairs).map(rest => rest + [product]))
  }

  kits
}

// What the rest of a kit has to meet, if it has this product and none of those that are passed.
fn left_by(product: Product, needs: [Need], passed: [Product], pairs: Pairs) -> List<Need> {
  search.narrowest(
    needs
      .filter(need => not need.has(product))
      .map(
        need => need.filter(
          other => not passed.has(other) and (pairs == :allowed or not other.reacts_with(product))
        )
      )
  )
}
