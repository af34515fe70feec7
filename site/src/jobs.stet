// A job is one kind of dirt on one spot. This file says which products may do it.
import ./building { Building, Room, Spot }
import ./catalog { Harm, Product }
import ./figures { RoomCount }
import ./surfaces { Dirt, Surface }

// `beside` has the surfaces of the spots that adjoin this one, and `count` is how many like rooms
// have the job. `choice` is the bottle that she chose for it, which may no longer be able to do it.
pub data Job {
  dirt: Dirt,
  surface: Surface,
  beside: List<Surface>,
  count: RoomCount = 1,
  choice: Product? = none,
}

pub fn job_at(room: Room, spot: Spot, dirt: Dirt) -> Job {
  Job {
    dirt,
    surface: spot.surface,
    beside: room.neighbors(spot).map(other => other.surface),
    count: room.count,
    choice: spot.choices.get(dirt),
  }
}

// A list has a job once for all of its like rooms, so jobs are counted by these, and not by `size`.
pub fn tally(jobs: [Job]) -> Int { jobs.sum(job => Int(job.count)) }

pub fn tally_where(jobs: [Job], is_counted: pure fn(Job) -> Bool) -> Int {
  jobs.sum(job => if is_counted(job) { Int(job.count) } else { 0 })
}

// How many jobs there are of these kinds. Every total, and every count in the ranking, is one.
pub spec fn tally_of(kinds: [Job], jobs: [Job]) -> Int {
  jobs.sum(job => if is_among(kinds, job) { Int(job.count) } else { 0 })
}

spec fn is_among(kinds: [Job], job: Job) -> Bool { kinds.has(Job { ..job, count: 1 }) }

spec fn kinds_on(kinds: [Job], room: Room, spot: Spot) -> Int {
  spot.dirt_in_order().count(dirt => is_among(kinds, job_at(room, spot, dirt)))
}

pub spec fn tally_in(kinds: [Job], room: Room) -> Int {
  room.spots.sum(spot => room.count * kinds_on(kinds, room, spot))
}

pub proof fn tally_scales(room: Room, one: Room, kinds: [Job]) {
  require identical(one.spots, room.spots) and one.count == 1
  claim tally_in(kinds, room) == room.count * tally_in(kinds, one)

  sum_scaled(
    room.spots,
    room.count,
    spot => one.count * kinds_on(kinds, one, spot),
    spot => room.count * kinds_on(kinds, room, spot),
  )
}

spec fn is_job_on(room: Room, spot: Spot, job: Job) -> Bool {
  spot.dirt.has(job.dirt) and job == job_at(room, spot, job.dirt)
}

pub fn jobs_on(room: Room, spot: Spot) -> List<Job> {
  claim result.size == spot.dirt.size
  claim every job: Job { result.count_of(job) == Int(is_job_on(room, spot, job)) }
  claim every kinds: List<Job> {
    tally_of(kinds, result) == room.count * kinds_on(kinds, room, spot)
  }

  work = spot.dirt_in_order().map(dirt => job_at(room, spot, dirt))
  prove every kinds: List<Job> {
    tally_of(kinds, work) == room.count * kinds_on(kinds, room, spot)
  } by {
    equal_counts_multiply(kinds, work, room.count)
    prove work.count(job => is_among(kinds, job)) == kinds_on(kinds, room, spot)
  }

  work
}

proof fn equal_counts_multiply(kinds: [Job], jobs: [Job], count: RoomCount) {
  require every job in jobs { job.count == count }
  claim tally_of(kinds, jobs) == count * jobs.count(job => is_among(kinds, job))

  if jobs.size > 0 { equal_counts_multiply(kinds, jobs[1..], count) }
}

spec fn times_in(room: Room, job: Job) -> Int {
  room.spots.count(spot => is_job_on(room, spot, job))
}

pub fn jobs_in(room: Room) -> List<Job> {
  claim result.size == room.spots.sum(spot => spot.dirt.size)
  claim every job: Job { result.count_of(job) == times_in(room, job) }
  claim every kinds: List<Job> { tally_of(kinds, result) == tally_in(kinds, room) }

  room.spots.flat_map(spot => jobs_on(room, spot))
}

pub fn all_jobs(site: Building) -> List<Job> {
  // No job is left out, and none is made up.
  claim every room in site.rooms {
    every spot in room.spots {
      every dirt in spot.dirt { result.has(job_at(room, spot, dirt)) }
    }
  }

  claim every job in result {
    any room in site.rooms {
      any spot in room.spots {
        spot.dirt.has(job.dirt) and job == job_at(room, spot, job.dirt)
      }
    }
  }

  // Equal jobs on two spots, or in two copies of a room, each count.
  claim result.size == site.rooms.sum(room => room.spots.sum(spot => spot.dirt.size))
  claim every job: Job {
    result.count_of(job) == site.rooms.sum(room => times_in(room, job))
  }

  // A job counts once for each of its like rooms.
  claim every kinds: List<Job> {
    tally_of(kinds, result) == site.rooms.sum(room => tally_in(kinds, room))
  }

  site.rooms.flat_map(jobs_in)
}

pub fn can_do(product: Product, job: Job) -> Bool {
  product.cleans(job.dirt, job.surface)
    and not product.harms(job.surface)
    and not job.beside.any(surface => product.harms(surface))
}

// Why a product that would shift a job's dirt still mustn't be used for it.
pub data Objection { harm: Harm, is_beside: Bool }

pub fn objection(product: Product, job: Job) -> Objection? {
  claim (result is not none) == (product.cleans(job.dirt, job.surface) and not can_do(product, job))

  // The reason is true, and only blames a neighbor if the spot itself would come to no harm.
  claim if result is some(reason) {
    product.harm_to(reason.harm.surface) == reason.harm
      and reason.is_beside == not product.harms(job.surface)
      and if reason.is_beside {
        job.beside.has(reason.harm.surface)
      } else {
        reason.harm.surface == job.surface
      }
  }

  if not product.cleans(job.dirt, job.surface) { return none }
  if product.harm_to(job.surface) is some(harm) { return Objection { harm, is_beside: false } }
  for surface in job.beside {
    if product.harm_to(surface) is some(harm) { return Objection { harm, is_beside: true } }
  }

  none
}

// The products that could do one of these jobs, if it weren't for what's beside it.
pub fn barred_by_neighbors(products: [Product], jobs: [Job]) -> List<Product> {
  claim every product: Product {
    result.has(product)
      == (products.has(product) and any job in jobs {
        not can_do(product, job) and can_do(product, Job { ..job, beside: [] })
      })
  }

  products.filter(product => jobs.any(job => objection(product, job)?.is_beside == true))
}

pub fn covers(kit: [Product], job: Job) -> Bool { kit.any(bottle => can_do(bottle, job)) }

// Her choice, if it's in the kit. The room may have been edited since, and a choice is never used
// where it wouldn't work or would do harm.
pub fn usable_choice(kit: [Product], job: Job) -> Product? {
  claim every bottle: Product {
    (result == bottle) == (job.choice == bottle and kit.has(bottle) and can_do(bottle, job))
  }

  bottle = try job.choice
  if kit.has(bottle) and can_do(bottle, job) { bottle } else { none }
}

// Her choice, or else the bottle in the kit that does the job for least, once it's diluted.
pub fn bottle_for(kit: [Product], job: Job) -> Product? {
  claim (result is not none) == covers(kit, job)
  claim if result is some(bottle) { kit.has(bottle) and can_do(bottle, job) }
  claim if usable_choice(kit, job) is some(chosen) {
    result == chosen
  } else if result is some(bottle) {
    every other in kit {
      if can_do(other, job) { bottle.mills_per_liter() <= other.mills_per_liter() }
    }
  }

  if usable_choice(kit, job) is some(chosen) { return chosen }
  kit.filter(bottle => can_do(bottle, job)).min_by(bottle => bottle.mills_per_liter())
}

pub fn uncovered(kit: [Product], jobs: [Job]) -> List<Job> {
  claim every job: Job { result.has(job) == (jobs.has(job) and not covers(kit, job)) }
  claim result.size + jobs.count(job => covers(kit, job)) == jobs.size
  claim every job in result { result.count_of(job) == jobs.count_of(job) }

  jobs.filter(job => not covers(kit, job))
}

// How many jobs would be lost if this bottle were taken out of the kit.
pub fn jobs_only_for(bottle: Product, kit: [Product], jobs: [Job]) -> Int {
  claim if kit.has(bottle) {
    result == jobs.sum(job => if is_only_for(bottle, kit, job) { Int(job.count) } else { 0 })
  }

  others = kit.filter(other => other != bottle)
  tally_where(jobs, job => can_do(bottle, job) and not covers(others, job))
}

spec fn is_only_for(bottle: Product, kit: [Product], job: Job) -> Bool {
  covers(kit, job) and every other in kit {
    if can_do(other, job) { other == bottle }
  }
}
