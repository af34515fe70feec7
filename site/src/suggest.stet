// Suggests a kit, either from nothing or from the bottles that have been picked.
import ./catalog { Product }
import ./cheapest { cheapest_like, is_as_cheap, is_like, liter_costs }
import ./jobs { Job, can_do, covers }
import ./mixing { has_no_reaction, has_no_reaction_with }
import ./pricing { Demand }
import ./search { Need, meets }

// Whether the kit does every job that something on offer could do.
pub spec fn is_complete(kit: [Product], offered: [Product], work: [Job]) -> Bool {
  every job in work {
    if covers(offered, job) { covers(kit, job) }
  }
}

// Whether no bottle could be removed without losing a job.
pub spec fn has_no_spare(kit: [Product], work: [Job]) -> Bool {
  every at in 0..kit.size {
    any job in work { covers(kit, job) and not covers(kit.without(at), job) }
  }
}

// Whether it's on offer, covers all that can be covered, and has no reaction.
pub spec fn is_complete_without_reaction(kit: [Product], offered: [Product], work: [Job]) -> Bool {
  kit.all(bottle => offered.has(bottle))
    and is_complete(kit, offered, work)
    and has_no_reaction(kit)
}

// The bottles in the kit that she hasn't picked.
spec fn additions(kit: [Product], picks: [Product]) -> [Product] {
  kit.filter(bottle => not picks.has(bottle))
}

spec fn adds_no_reaction(added: [Product], picks: [Product]) -> Bool {
  has_no_reaction(added) and has_no_reaction_with(added, picks)
}

// It's better to add fewer bottles, then to add no reaction, and then to spend less.
spec fn is_preferred(added: [Product], other: [Product], picks: [Product], demand: Demand) -> Bool {
  if added.size != other.size {
    added.size < other.size
  } else if adds_no_reaction(added, picks) != adds_no_reaction(other, picks) {
    adds_no_reaction(added, picks)
  } else {
    is_as_cheap(added, other, picks, demand)
  }
}

// Adds as few bottles as will do, and then drops any of the picks that aren't needed.
pub fn suggest(picks: [Product], offered: [Product], work: [Job], demand: Demand) -> List<Product> {
  claim every bottle in result { picks.has(bottle) or offered.has(bottle) }
  claim is_complete(result, offered, work)
  claim every job in work {
    if covers(picks, job) { covers(result, job) }
  }

  claim has_no_spare(result, work)

  // With no picks, this says that no complete kit is smaller.
  claim every extra: List<Product> {
    if extra.all(bottle => offered.has(bottle))
        and is_complete(extra, offered, jobs.uncovered(picks, work)) {
      result.size <= picks.size + extra.size
    }
  }

  // It builds on the picks, and no other way to finish them is better. With no picks, this says
  // that it's the best of the smallest kits.
  claim every extra: List<Product> {
    if extra.all(bottle => offered.has(bottle))
        and is_complete(extra, offered, jobs.uncovered(picks, work)) {
      is_preferred(additions(result, picks), extra, picks, demand)
    }
  }

  // There's always an answer.
  claim terminates
  claim never panics except ["deep recursion"]

  left = jobs.uncovered(picks, work)
  added = fewest_for(left, offered, picks, demand)
  proof only_added_are_new(picks, added)
  spec all_added = added
  kit = without_spares(picks + added, work)

  // What's left of the added bottles still finishes the cart, so none of them was put back.
  prove is_complete(additions(kit, picks), offered, left)
  proof like_is_preferred(additions(kit, picks), all_added, picks, demand)
  kit
}

pub spec fn costs_least(kit: [Product], offered: [Product], work: [Job], demand: Demand) -> Bool {
  every rival: List<Product> {
    if rival.all(bottle => offered.has(bottle))
        and is_complete(rival, offered, work)
        and rival.size <= kit.size
        and (has_no_reaction(rival) or not has_no_reaction(kit)) {
      demand.cost(kit) <= demand.cost(rival)
    }
  }
}

pub proof fn fresh_kit_costs_least(offered: [Product], work: [Job], demand: Demand) {
  spec fresh = suggest([], offered, work, demand)
  claim costs_least(fresh, offered, work, demand)

  prove identical(additions(fresh, []), fresh[..])
  prove every kit: List<Product> {
    demand.cost(cheapest.together([], kit)) == demand.cost(kit)
  } by {
    pricing.order_is_ignored(demand, kit, cheapest.together([], kit))
  }
}

// The best complete kit in which nothing reacts, however large, or none if there isn't one.
pub fn kit_without_reaction(offered: [Product], work: [Job], demand: Demand) -> List<Product>? {
  claim if result is some(best) { is_complete_without_reaction(best, offered, work) }
  claim every kit: List<Product> {
    if is_complete_without_reaction(kit, offered, work) {
      result is some(best) and is_preferred(best, kit, [], demand)
    }
  }

  claim if result is some(best) { has_no_spare(best, work) }
  claim terminates
  claim never panics except ["deep recursion"]

  needs = needs_of(work, offered)
  smallest = try search.smallest_kit_without_reaction(needs, offered)
  found = cheapest_like(smallest, needs, :barred, [], demand)
  prove every kit: List<Product> {
    if is_complete_without_reaction(kit, offered, work) {
      found.size <= kit.size and is_preferred(found, kit, [], demand)
    }
  }

  best = in_catalog_order(found)
  proof like_is_preferred(best, found, [], demand)

  // Without one of its bottles it would still have no reaction, so it can't still be complete.
  prove every at in 0..best.size { not is_complete(best.without(at), offered, work) } by {
    prove best.without(at).all(bottle => best.has(bottle))
    prove has_no_reaction(best.without(at))
  }

  best
}

// Whether a complete cart has no reaction, though every smaller kit that's complete has one.
pub fn is_smallest_without_reaction(cart: [Product], offered: [Product], work: [Job]) -> Bool {
  claim if cart.all(bottle => offered.has(bottle)) and is_complete(cart, offered, work) {
    result
      == (has_no_reaction(cart) and every kit: List<Product> {
        if is_complete_without_reaction(kit, offered, work) { cart.size <= kit.size }
      })
  }

  mixing.reactions(cart).is_empty()
    and search.smallest_kit_without_reaction(needs_of(work, offered), offered)?.size == cart.size
}

// The best bottles to add to the picks for these jobs alone, in the catalog's order.
fn fewest_for(work: [Job], offered: [Product], picks: [Product], demand: Demand) -> List<Product> {
  claim result.all(bottle => offered.has(bottle)) and is_complete(result, offered, work)
  claim every kit: List<Product> {
    if kit.all(bottle => offered.has(bottle)) and is_complete(kit, offered, work) {
      is_preferred(result, kit, picks, demand)
    }
  }

  found = preferred_for(needs_of(work, offered), offered, picks, demand)
  added = in_catalog_order(found)
  proof like_is_preferred(added, found, picks, demand)
  added
}

fn preferred_for(
  needs: [Need],
  offered: [Product],
  picks: [Product],
  demand: Demand,
) -> List<Product> {
  proved require every need in needs {
    not need.is_empty() and need.all(product => offered.has(product))
  }

  claim result.all(bottle => offered.has(bottle)) and meets(result, needs)
  claim every kit: List<Product> {
    if kit.all(bottle => offered.has(bottle)) and meets(kit, needs) {
      is_preferred(result, kit, picks, demand)
    }
  }

  smallest = search.smallest_kit(needs)
  allowed = mixing.not_reacting_with(picks, offered)
  prove every kit: List<Product> {
    (kit.all(bottle => offered.has(bottle)) and meets(kit, needs) and adds_no_reaction(kit, picks))
      == search.meets_without_reaction(kit, needs, allowed)
  }

  if search.smallest_kit_without_reaction(needs, allowed) is some(unreactive)
      and unreactive.size == smallest.size {
    cheapest_like(unreactive, search.limited_to(allowed, needs), :barred, picks, demand)
  } else {
    cheapest_like(smallest, needs, :allowed, picks, demand)
  }
}

fn in_catalog_order(kit: [Product]) -> List<Product> {
  claim is_like(result, kit)

  kit.sorted_by(bottle => Int(bottle))
}

proof fn only_added_are_new(picks: [Product], added: [Product]) {
  claim is_part(additions(picks + added, picks), added)
}

proof fn like_is_preferred(kit: [Product], like: [Product], picks: [Product], demand: Demand) {
  require is_like(kit, like)
  claim every other: List<Product> {
    if is_preferred(like, other, picks, demand) { is_preferred(kit, other, picks, demand) }
  }

  cheapest.like_costs_the_same(kit, like, picks, demand)
  prove adds_no_reaction(kit, picks) == adds_no_reaction(like, picks)
}

// A job that nothing on offer can do isn't a need. It stays uncovered.
fn needs_of(work: [Job], offered: [Product]) -> List<Need> {
  claim every need in result {
    not need.is_empty() and need.all(product => offered.has(product))
  }

  claim every kit: List<Product> {
    if kit.all(bottle => offered.has(bottle)) {
      meets(kit, result) == is_complete(kit, offered, work)
    }
  }

  work
    .map(job => offered.filter(product => can_do(product, job)))
    .filter(need => not need.is_empty())
}

// What taking out some bottles, or none, can lead to.
spec fn is_part(part: [Product], kit: [Product]) -> Bool {
  part.size < kit.size or is_like(part, kit)
}

// Two bottles may each be spare only because of the other, so they go one at a time.
fn without_spares(take kit: List<Product>, work: [Job]) -> List<Product> {
  claim result.size <= kit.size and result.all(bottle => kit.has(bottle))
  claim every job in work { covers(result, job) == covers(kit, job) }
  claim every at in 0..result.size { not is_spare(result, at, work) }
  claim every picks: List<Product> { is_part(additions(result, picks), additions(kit, picks)) }

  var kept = copy kit
  while dearest_spare(kept, work) is some(at) { kept.remove(at) }
  kept
}

fn dearest_spare(kit: [Product], work: [Job]) -> Size? {
  claim if result is some(at) { at < kit.size and is_spare(kit, at, work) }
  claim if result is none {
    every at in 0..kit.size { not is_spare(kit, at, work) }
  }

  List
    .filled_by(kit.size, at => Size(at))
    .filter(at => is_spare(kit, at, work))
    .max_by(at => kit[at].mills_per_liter())
}

fn is_spare(kit: [Product], at: Size, work: [Job]) -> Bool {
  require at < kit.size

  others = kit[..at] + kit[at + 1..]
  work.all(job => not can_do(kit[at], job) or covers(others, job))
}
