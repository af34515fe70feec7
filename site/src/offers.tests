import random
import ./building { Building }
import ./examples
import ./jobs
import ./model { ModelOffer }

fn offers_for_site(site: Building, cart: [Product], offered: [Product]) -> List<Offer> {
  offers_for(cart, offered, jobs.all_jobs(site), Demand(site.rooms))
}

test "each of the 255 mixes of the typical rooms is offered a kit with no reaction" {
  set_time_limit(120s)
  for mix in 1..256 {
    var site = copy examples.empty_building
    for at, room in examples.rooms {
      if (mix >> at) & 1 == 1 { _ = site.add_room(room) }
    }

    expect offers_for_site(site, [], Product.all)
      .any(offer => model.reactions(offer.kit).is_empty())
  }
}

test "the offers agree with the model, in each way that they can come out" {
  set_time_limit(120s)
  var seen = Set<List<Aim>>()
  for seed in 0..600 {
    var rng = random.new(seed)
    plan = model.random_model(edit rng)
    found = offers_for_site(plan.building(), plan.cart, plan.offered())
    expect plan.right_offers()
      .has(found.map(offer => ModelOffer { title: offer.aim.title, kit: offer.kit }))
    seen.add(found.map(offer => offer.aim))
  }

  expect seen.size == 4
}
