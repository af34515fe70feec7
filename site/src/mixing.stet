// Which bottles in a kit react with each other. A *reaction* is a pair of bottles that must never
// be mixed. That's one of the page's two dangers. The other is a bottle that harms a surface, which
// jobs.stet deals with, and the word "safe" is only used of that.
import ./catalog { Product, label_of }
import ./chemistry

// This goes back to the ingredients, and looks at them both ways round.
spec fn would_react(first: Product, second: Product) -> Bool {
  any ours in label_of(first).agents {
    any theirs in label_of(second).agents {
      chemistry.reacts(ours, theirs) or chemistry.reacts(theirs, ours)
    }
  }
}

claim every product: Product { not would_react(product, product) }

pub spec fn has_no_reaction_with(kit: [Product], others: [Product]) -> Bool {
  every bottle in kit {
    every other in others { not would_react(bottle, other) }
  }
}

// Whether no two of its bottles react.
pub spec fn has_no_reaction(kit: [Product]) -> Bool { has_no_reaction_with(kit, kit) }

pub proof fn still_has_no_reaction(kit: [Product], product: Product) {
  require has_no_reaction(kit) and not kit.any(bottle => bottle.reacts_with(product))
  claim has_no_reaction(kit + [product])
}

// The products that react with nothing in the kit.
pub fn not_reacting_with(kit: [Product], products: [Product]) -> List<Product> {
  claim every product: Product {
    result.has(product)
      == (products.has(product) and every bottle in kit { not would_react(product, bottle) })
  }

  products.filter(product => not kit.any(bottle => product.reacts_with(bottle)))
}

// The pairs of bottles that must never be mixed.
pub fn reactions(kit: [Product]) -> List<(Product, Product)> {
  claim result.is_empty() == has_no_reaction(kit)
  claim every later in 0..kit.size {
    every earlier in 0..later {
      if would_react(kit[earlier], kit[later]) { result.has((kit[earlier], kit[later])) }
    }
  }

  claim every (first, second) in result {
    kit.has(first) and kit.has(second) and would_react(first, second)
  }

  var found = List<(Product, Product)>()
  for at, first in kit {
    for later in at + 1..kit.size {
      invariant every done in 0..at { has_reactions_of(done, kit, found) }
      invariant has_reactions_of(at, kit[..later], found)

      if first.reacts_with(kit[later]) { found.push((first, kit[later])) }
    }
  }

  found
}

spec fn has_reactions_of(at: Int, kit: [Product], found: [(Product, Product)]) -> Bool {
  every later in 0..kit.size {
    if 0 <= at < later and kit[at].reacts_with(kit[later]) { found.has((kit[at], kit[later])) }
  }
}
