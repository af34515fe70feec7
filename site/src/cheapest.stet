// Chooses among the smallest kits, by what they cost to run. A bottle's cost depends on which
// others are there, and one more may even raise it, so every smallest kit is listed first.
import ./catalog { Product }
import ./mixing { has_no_reaction }
import ./pricing { Demand }
import ./search { Need, meets }

pub spec fn liter_costs(kit: [Product]) -> Int { kit.sum(bottle => bottle.mills_per_liter()) }

pub fn together(picks: [Product], added: [Product]) -> List<Product> {
  claim every product: Product {
    result.has(product) == (picks.has(product) or added.has(product))
  }

  Product.all.filter(product => picks.has(product) or added.has(product))
}

// The weekly cost is that of the whole cart. Costs per liter only settle a tie.
pub spec fn is_as_cheap(
  added: [Product],
  other: [Product],
  picks: [Product],
  demand: Demand,
) -> Bool {
  demand.cost(together(picks, added)) < demand.cost(together(picks, other))
    or (demand.cost(together(picks, added)) == demand.cost(together(picks, other))
      and liter_costs(added) <= liter_costs(other))
}

// Whether they're the same kit, in any order.
pub spec fn is_like(kit: [Product], other: [Product]) -> Bool {
  kit.size == other.size
    and liter_costs(kit) == liter_costs(other)
    and every product: Product { kit.has(product) == other.has(product) }
}

pub proof fn like_costs_the_same(
  kit: [Product],
  other: [Product],
  picks: [Product],
  demand: Demand,
) {
  require is_like(kit, other)
  claim demand.cost(together(picks, kit)) == demand.cost(together(picks, other))

  pricing.order_is_ignored(demand, together(picks, kit), together(picks, other))
}

pub type ReactionRule = allowed | barred

pub spec fn will_do(kit: [Product], needs: [Need], reactions: ReactionRule) -> Bool {
  meets(kit, needs) and (reactions == :allowed or has_no_reaction(kit))
}

// The cheapest of the kits that are as small as this one.
pub fn cheapest_like(
  smallest: [Product],
  needs: [Need],
  reactions: ReactionRule,
  picks: [Product],
  demand: Demand,
) -> List<Product> {
  proved require will_do(smallest, needs, reactions)
  proved require every kit: List<Product> {
    if will_do(kit, needs, reactions) and is_from(kit, needs) { smallest.size <= kit.size }
  }

  claim will_do(result, needs, reactions)
    and result.size == smallest.size
    and is_from(result, needs)
  claim every kit: List<Product> {
    if will_do(kit, needs, reactions) and kit.size == smallest.size {
      is_as_cheap(result, kit, picks, demand)
    }
  }

  kits = kits_within(smallest.size, search.narrowest(needs), reactions)
  prove every kit in kits { will_do(kit, needs, reactions) and is_from(kit, needs) }
  best = cheapest_of(kits, kits.first() else panic("the smallest kit is among them"), picks, demand)
  prove every kit: List<Product> {
    if will_do(kit, needs, reactions) and kit.size == smallest.size {
      is_as_cheap(best, kit, picks, demand)
    }
  } by {
    prove is_matched(kit, kits)
    if kits.first_where(found => is_like(found, kit)) is some(found) {
      like_costs_the_same(found, kit, picks, demand)
    }
  }

  best
}

// The cheapest of these kits and the best so far. There may be tens of thousands, so they're split
// into groups by the bottles that they have, and most groups are never priced kit by kit.
fn cheapest_of(
  kits: [List<Product>],
  best: [Product],
  picks: [Product],
  demand: Demand,
) -> List<Product> {
  claim result == best or kits.has(result)
  claim is_as_cheap(result, best, picks, demand)
  claim every kit in kits { is_as_cheap(result, kit, picks, demand) }
  claim terminates
  decreases kits.size

  (in_all, in_some) = spread_of(kits)
  floor = least_cost(in_all, in_some, picks, demand)
  prove every kit in kits { floor <= demand.cost(together(picks, kit)) }
  if floor > demand.price(together(picks, best)) { return copy best }

  // Any bottle would split them, but the costliest raises the floor soonest.
  prices = demand.prices(together(picks, in_some))
  match in_some.filter(bottle => not in_all.has(bottle)).max_by(bottle => prices[Int(bottle)]) {
    some(bottle) => {
      (having, lacking) = split_by(bottle, kits)
      prove every kit in kits { having.has(kit) or lacking.has(kit) }
      cheapest_of(lacking, cheapest_of(having, best, picks, demand), picks, demand)
    }
    none => price_each(kits, best, picks, demand)
  }
}

fn price_each(
  kits: [List<Product>],
  best: [Product],
  picks: [Product],
  demand: Demand,
) -> List<Product> {
  claim result == best or kits.has(result)
  claim is_as_cheap(result, best, picks, demand)
  claim every kit in kits { is_as_cheap(result, kit, picks, demand) }

  rival = kits.min_by(kit => score(kit, picks, demand)) else return best
  if score(rival, picks, demand) < score(best, picks, demand) { rival } else { best }
}

// The products that are in all of the kits, and those that are in any.
fn spread_of(kits: [List<Product>]) -> (List<Product>, List<Product>) {
  claim every product: Product {
    result.0.has(product) == every kit in kits { kit.has(product) }
  }

  claim every product: Product {
    result.1.has(product) == any kit in kits { kit.has(product) }
  }

  (
    Product.all.filter(product => kits.all(kit => kit.has(product))),
    Product.all.filter(product => kits.any(kit => kit.has(product))),
  )
}

// A bottle is used least when it has the most rivals, so no kit between these two costs less.
fn least_cost(in_all: [Product], in_some: [Product], picks: [Product], demand: Demand) -> i128 {
  claim every kit: List<Product> {
    if in_all.all(bottle => kit.has(bottle)) and kit.all(bottle => in_some.has(bottle)) {
      result <= demand.cost(together(picks, kit))
    }
  } by {
    pricing.rivals_lower_the_cost(
      demand,
      together(picks, in_all),
      together(picks, kit),
      together(picks, in_some),
    )
  }

  demand.price_of(together(picks, in_all), together(picks, in_some))
}

fn split_by(bottle: Product, kits: [List<Product>]) -> (List<List<Product>>, List<List<Product>>) {
  proved require kits.any(kit => kit.has(bottle)) and kits.any(kit => not kit.has(bottle))
  claim result.0.size < kits.size and result.1.size < kits.size
  claim every kit: List<Product> { kits.has(kit) == (result.0.has(kit) or result.1.has(kit)) }

  (kits.filter(kit => kit.has(bottle)), kits.filter(kit => not kit.has(bottle)))
}

fn score(kit: [Product], picks: [Product], demand: Demand) -> (i128, i128) {
  claim result.0 == demand.cost(together(picks, kit)) and result.1 == liter_costs(kit)

  (demand.price(together(picks, kit)), kit.sum(bottle => i128(bottle.mills_per_liter())))
}

pub spec fn is_from(kit: [Product], needs: [Need]) -> Bool {
  every bottle in kit {
    any need in needs { need.has(bottle) }
  }
}

// Whether the list has this kit, or a smaller one.
spec fn is_matched(kit: [Product], kits: [List<Product>]) -> Bool {
  any found in kits { found.size < kit.size or is_like(found, kit) }
}

// Every kit of at most this size that will do, apart from some that have a spare bottle.
fn kits_within(size: Size, needs: [Need], reactions: ReactionRule) -> List<List<Product>> {
  claim every kit in result {
    will_do(kit, needs, reactions) and kit.size <= size and is_from(kit, needs)
  }

  claim every kit: List<Product> {
    if will_do(kit, needs, reactions) and kit.size <= size { is_matched(kit, result) }
  }

  claim terminates
  decreases size

  if needs.any(need => need.is_empty()) or search.lower_bound(needs) > size { return [] }
  first = needs.first() else return [[]]

  var kits = List<List<Product>>()
  for at, product in first {
    invariant every kit: List<Product> {
      if will_do(kit, needs, reactions)
          and kit.size <= size
          and first[..at].any(tried => kit.has(tried)) {
        is_matched(kit, kits)
      }
    }

    // The kits that have an earlier product are already listed.
    left = left_by(product, needs, first[..at], reactions)
    rests = kits_within(size - 1, left, reactions)
    more = rests.map(rest => rest + [product])
    prove every kit: List<Product> {
      if will_do(kit, needs, reactions)
          and kit.size <= size
          and kit.has(product)
          and not first[..at].any(tried => kit.has(tried)) {
        is_matched(kit, more)
      }
    } by {
      if kit.find(product) is some(place) { match_grows(kit, place, rests) }
    }

    kits.append(more)
  }

  kits
}

proof fn match_grows(kit: [Product], at: Size, rests: [List<Product>]) {
  require at < kit.size and is_matched(kit.without(at), rests)
  claim is_matched(kit, rests.map(rest => rest + [kit[at]]))

  if rests.first_where(rest => rest.size < kit.size - 1 or is_like(rest, kit.without(at)))
      is some(rest) {
    prove rest.size < kit.size - 1 or is_like(rest + [kit[at]], kit)
  }
}

// What the rest of a kit has to meet, if it has this product and none of those that are passed.
fn left_by(
  product: Product,
  needs: [Need],
  passed: [Product],
  reactions: ReactionRule,
) -> List<Need> {
  claim every rest: List<Product> {
    if will_do(rest, result, reactions) and is_from(rest, result) {
      will_do(rest + [product], needs, reactions) and is_from(rest, needs)
    }
  }

  claim every kit: List<Product> {
    if will_do(kit, needs, reactions)
        and kit.has(product)
        and not passed.any(other => kit.has(other)) {
      meets(kit, result)
    }
  }

  claim every need in result { not need.has(product) }

  unmet = needs.filter(need => not need.has(product))
  left = unmet.map(need => partners_of(product, need, passed, reactions))
  prove every kit: List<Product> {
    if will_do(kit, needs, reactions)
        and kit.has(product)
        and not passed.any(other => kit.has(other)) {
      meets(kit, left)
    }
  }

  prove every rest: List<Product> {
    if will_do(rest, left, reactions) and is_from(rest, left) {
      will_do(rest + [product], needs, reactions)
    }
  } by {
    prove meets(rest, unmet)
    prove meets(rest + [product], needs)
    if reactions == :barred { mixing.still_has_no_reaction(rest, product) }
  }

  search.narrowest(left)
}

fn partners_of(product: Product, need: Need, passed: [Product], reactions: ReactionRule) -> Need {
  claim every other: Product {
    result.has(other)
      == (need.has(other)
        and not passed.has(other)
        and (reactions == :allowed or not other.reacts_with(product)))
  }

  need.filter(
    other => not passed.has(other) and (reactions == :allowed or not other.reacts_with(product))
  )
}
