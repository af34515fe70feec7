// The kits that "Suggest a kit" offers.
import ./catalog { Product }
import ./jobs { Job }
import ./mixing { has_no_reaction }
import ./pricing { Demand }
import ./suggest {
  costs_least, fresh_kit_costs_least, has_no_spare, is_complete, is_complete_without_reaction,
  kit_without_reaction, suggest,
}

pub table Aim | title: Str {
  finish      | "Finish my cart"
  fewest      | "Fewest possible"
  no_reaction | "Nothing that reacts"
}

pub data Offer { key aim: Aim, kit: List<Product> }

pub fn offers_for(cart: [Product], offered: [Product], work: [Job], demand: Demand) -> List<Offer> {
  claim every offer in result {
    offer.kit.all(bottle => offered.has(bottle) or cart.has(bottle))
      and is_complete(offer.kit, offered, work)
      and has_no_spare(offer.kit, work)
  }

  // She's never left to choose among kits that react, if there's one that doesn't.
  claim every kit: List<Product> {
    if is_complete_without_reaction(kit, offered, work) {
      any offer in result { has_no_reaction(offer.kit) }
    }
  }

  // Each offer is what its title says.
  claim every offer in result {
    match offer.aim {
      :finish => offer.kit == suggest(cart, offered, work, demand)
      :fewest => have_same_bottles(offer.kit, suggest([], offered, work, demand))
      :no_reaction => kit_without_reaction(offered, work, demand) is some(kit)
        and have_same_bottles(offer.kit, kit)
    }
  }

  claim any offer in result { offer.aim == :fewest }
  claim (any offer in result { offer.aim == :no_reaction })
    == (not has_no_reaction(suggest([], offered, work, demand))
      and kit_without_reaction(offered, work, demand) is not none)
  claim any offer in result { offer.kit == suggest(cart, offered, work, demand) }

  fewest = suggest([], offered, work, demand)
  var offers: List<Offer> = [Offer { aim: :fewest, kit: fewest }]
  if not mixing.reactions(fewest).is_empty()
      and kit_without_reaction(offered, work, demand) is some(kit) {
    offers.push(Offer { aim: :no_reaction, kit })
  }

  // If finishing the cart comes to one of those, the picks keep their places in it.
  finished = suggest(cart, offered, work, demand)
  match offers.find_where(offer => have_same_bottles(offer.kit, finished)) {
    some(at) => offers[at].kit = finished
    none => offers.insert(0, Offer { aim: :finish, kit: finished })
  }

  offers
}

// No kit as small as "Fewest possible", and as free of reactions, covers as much for less a week.
pub proof fn fewest_costs_least(
  offer: Offer,
  cart: [Product],
  offered: [Product],
  work: [Job],
  demand: Demand,
) {
  require offers_for(cart, offered, work, demand).has(offer) and offer.aim == :fewest
  claim costs_least(offer.kit, offered, work, demand)

  spec fewest = suggest([], offered, work, demand)
  prove have_same_bottles(offer.kit, fewest)
  prove has_no_reaction(fewest) == has_no_reaction(offer.kit)
  pricing.order_is_ignored(demand, offer.kit, fewest)
  fresh_kit_costs_least(offered, work, demand)
}

fn have_same_bottles(kit: [Product], other: [Product]) -> Bool {
  claim result
    == (kit.size == other.size
      and every product: Product { kit.has(product) == other.has(product) })

  kit.size == other.size
    and kit.all(bottle => other.has(bottle))
    and other.all(bottle => kit.has(bottle))
}
