// Sorts the products on offer by what each would add to the cart.
import ./catalog { Product }
import ./jobs { Job, can_do }

// `gain` counts the uncovered jobs that it could do. `barred` counts those whose dirt it would
// shift, but where it would do damage.
pub data Candidate { key product: Product, gain: Size, barred: Size }

pub data Ranking {
  helpful: List<Candidate>,
  harmful: List<Candidate>,   // It's barred from every uncovered job that it would clean.
  needless: List<Candidate>,  // It wouldn't clean anything that's still uncovered.
}

spec fn may_come_before(a: Candidate, b: Candidate) -> Bool {
  a.gain > b.gain
    or (a.gain == b.gain and a.product.mills_per_liter() <= b.product.mills_per_liter())
}

spec fn times_listed(product: Product, candidates: [Candidate]) -> Int {
  candidates.count(it => it.product == product)
}

pub fn rank(cart: [Product], offered: [Product], work: [Job]) -> Ranking {
  // The helpful products are just those that could do an uncovered job, and they're in order.
  spec open = jobs.uncovered(cart, work)
  claim every it in result.helpful {
    offered.has(it.product) and it.gain > 0 and it == candidate(it.product, open)
  }

  claim every product in offered {
    if not cart.has(product) and candidate(product, open).gain > 0 {
      result.helpful.has(candidate(product, open))
    }
  }

  claim every at in 1..result.helpful.size {
    may_come_before(result.helpful[at - 1], result.helpful[at])
  }

  // The others are set aside for the right reason.
  claim every it in result.harmful {
    it.gain == 0 and it.barred > 0 and it == candidate(it.product, open)
  }

  claim every it in result.needless {
    it.gain == 0 and it.barred == 0 and it == candidate(it.product, open)
  }

  // Whatever is offered once, and isn't on the cart, is listed once. Nothing else is listed.
  claim every product: Product {
    times_listed(product, result.helpful)
        + times_listed(product, result.harmful)
        + times_listed(product, result.needless)
      == if cart.has(product) { 0 } else { offered.count_of(product) }
  }

  left = jobs.uncovered(cart, work)
  candidates =
    offered.filter(product => not cart.has(product)).map(product => candidate(product, left))
  prove every product: Product {
    times_listed(product, candidates)
      == if cart.has(product) { 0 } else { offered.count_of(product) }
  }

  grouped(candidates)
}

fn grouped(candidates: [Candidate]) -> Ranking {
  claim every product: Product {
    times_listed(product, result.helpful)
        + times_listed(product, result.harmful)
        + times_listed(product, result.needless)
      == times_listed(product, candidates)
  }

  Ranking {
    helpful: candidates
      .filter(it => it.gain > 0)
      .sorted_by(it => (-it.gain, it.product.mills_per_liter())),
    harmful: candidates.filter(it => it.gain == 0 and it.barred > 0),
    needless: candidates.filter(it => it.gain == 0 and it.barred == 0),
  }
}

fn candidate(product: Product, left: [Job]) -> Candidate {
  claim result.product == product
  claim result.gain == left.sum(job => if can_do(product, job) { Int(job.count) } else { 0 })
  claim result.barred == left.sum(job => if is_barred(product, job) { Int(job.count) } else { 0 })

  Candidate {
    product,
    gain: Size(jobs.tally_where(left, job => can_do(product, job))),
    barred: Size(jobs.tally_where(left, job => jobs.objection(product, job) is not none)),
  }
}

spec fn is_barred(product: Product, job: Job) -> Bool {
  product.cleans(job.dirt, job.surface) and not can_do(product, job)
}
