import random
import ./examples
import ./jobs
import ./model { ModelOffer }

test "each of the 255 mixes of the typical rooms is offered a kit with no pair" {
  set_time_limit(120s)
  for mix in 1..256 {
    var work = List<Job>()
    for at, room in examples.rooms {
      if (mix >> at) & 1 == 1 { work.append(jobs.jobs_in(room)) }
    }

    expect offers_for([], Product.all, work).any(offer => model.bad_pairs(offer.kit).is_empty())
  }
}

test "the offers agree with the model, in each way that they can come out" {
  set_time_limit(120s)
  var seen = Set<List<Aim>>()
  for seed in 0..600 {
    var rng = random.new(seed)
    plan = model.random_model(edit rng)
    found = offers_for(plan.cart, plan.offered(), jobs.all_jobs(plan.building()))
    expect plan.right_offers()
      .has(found.map(offer => ModelOffer { title: offer.aim.title, kit: offer.kit }))
    seen.add(found.map(offer => offer.aim))
  }

  expect seen.size == 4
}
