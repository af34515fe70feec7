// Suggests a kit, either from nothing or from the bottles that have been picked.
import ./catalog { Product }
import ./jobs { Job, can_do, covers }
import ./search { Need, is_as_good, meets }

// Whether the kit does every job that something on offer could do.
spec fn is_complete(kit: [Product], offered: [Product], work: [Job]) -> Bool {
  every job in work {
    if covers(offered, job) { covers(kit, job) }
  }
}

// The bottles in the kit that she hasn't picked.
spec fn additions(kit: [Product], picks: [Product]) -> [Product] {
  kit.filter(bottle => not picks.has(bottle))
}

// Adds as few bottles as will do, and then drops any of the picks that aren't needed.
pub fn suggest(picks: [Product], offered: [Product], work: [Job]) -> List<Product> {
  claim every bottle in result { picks.has(bottle) or offered.has(bottle) }
  claim is_complete(result, offered, work)
  claim every job in work {
    if covers(picks, job) { covers(result, job) }
  }

  // No bottle could be removed without losing a job.
  claim every at in 0..result.size {
    any job in work { covers(result, job) and not covers(result.without(at), job) }
  }

  // With no picks, this says that no complete kit is smaller.
  claim every extra: List<Product> {
    if extra.all(bottle => offered.has(bottle))
        and is_complete(extra, offered, jobs.uncovered(picks, work)) {
      result.size <= picks.size + extra.size
    }
  }

  // It builds on the picks: no way to finish them adds fewer bottles, or as many for less. With no
  // picks, this says that it's the cheapest of the smallest kits.
  claim every extra: List<Product> {
    if extra.all(bottle => offered.has(bottle))
        and is_complete(extra, offered, jobs.uncovered(picks, work)) {
      is_as_good(additions(result, picks), extra)
    }
  }

  // There's always an answer.
  claim terminates
  claim never panics except ["deep recursion"]

  added = fewest_for(jobs.uncovered(picks, work), offered)
  proof only_added_are_new(picks, added)
  without_spares(picks + added, work)
}

// The best kit for these jobs alone, in the catalog's order.
fn fewest_for(work: [Job], offered: [Product]) -> List<Product> {
  claim result.all(bottle => offered.has(bottle)) and is_complete(result, offered, work)
  claim every kit: List<Product> {
    if kit.all(bottle => offered.has(bottle)) and is_complete(kit, offered, work) {
      is_as_good(result, kit)
    }
  }

  search.smallest_kit(needs_of(work, offered)).sorted_by(bottle => Int(bottle))
}

proof fn only_added_are_new(picks: [Product], added: [Product]) {
  claim is_as_good(additions(picks + added, picks), added)
}

// A job that nothing on offer can do isn't a need. It stays uncovered.
fn needs_of(work: [Job], offered: [Product]) -> List<Need> {
  claim every need in result {
    not need.is_empty() and need.all(product => offered.has(product))
  }

  claim every kit: List<Product> {
    if kit.all(bottle => offered.has(bottle)) {
      meets(kit, result) == is_complete(kit, offered, work)
    }
  }

  work
    .map(job => offered.filter(product => can_do(product, job)))
    .filter(need => not need.is_empty())
}

// Two bottles may each be spare only because of the other, so they go one at a time.
fn without_spares(take kit: List<Product>, work: [Job]) -> List<Product> {
  claim result.size <= kit.size and result.all(bottle => kit.has(bottle))
  claim every job in work { covers(result, job) == covers(kit, job) }
  claim every at in 0..result.size { not is_spare(result, at, work) }
  claim every picks: List<Product> { is_as_good(additions(result, picks), additions(kit, picks)) }

  var kept = copy kit
  while dearest_spare(kept, work) is some(at) { kept.remove(at) }
  kept
}

fn dearest_spare(kit: [Product], work: [Job]) -> Size? {
  claim if result is some(at) { at < kit.size and is_spare(kit, at, work) }
  claim if result is none {
    every at in 0..kit.size { not is_spare(kit, at, work) }
  }

  List
    .filled_by(kit.size, at => Size(at))
    .filter(at => is_spare(kit, at, work))
    .max_by(at => kit[at].mills_per_liter())
}

fn is_spare(kit: [Product], at: Size, work: [Job]) -> Bool {
  require at < kit.size

  others = kit[..at] + kit[at + 1..]
  work.all(job => not can_do(kit[at], job) or covers(others, job))
}
