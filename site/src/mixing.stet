// Which bottles in a kit react with each other.
import ./catalog { Product, label_of }
import ./chemistry

// This goes back to the ingredients, and looks at them both ways round.
spec fn is_dangerous_mix(first: Product, second: Product) -> Bool {
  any ours in label_of(first).agents {
    any theirs in label_of(second).agents {
      chemistry.reacts(ours, theirs) or chemistry.reacts(theirs, ours)
    }
  }
}

claim every product: Product { not is_dangerous_mix(product, product) }

pub spec fn is_safe_beside(kit: [Product], others: [Product]) -> Bool {
  every bottle in kit {
    every other in others { not is_dangerous_mix(bottle, other) }
  }
}

// Whether no two of its bottles react.
pub spec fn is_compatible(kit: [Product]) -> Bool { is_safe_beside(kit, kit) }

pub proof fn stays_compatible(kit: [Product], product: Product) {
  require is_compatible(kit) and not kit.any(bottle => bottle.reacts_with(product))
  claim is_compatible(kit + [product])
}

// The products that react with nothing in the kit.
pub fn safe_beside(kit: [Product], products: [Product]) -> List<Product> {
  claim every product: Product {
    result.has(product)
      == (products.has(product) and every bottle in kit { not is_dangerous_mix(product, bottle) })
  }

  products.filter(product => not kit.any(bottle => product.reacts_with(bottle)))
}

// The pairs of bottles that must never be mixed.
pub fn clashes(kit: [Product]) -> List<(Product, Product)> {
  claim result.is_empty() == is_compatible(kit)
  claim every later in 0..kit.size {
    every earlier in 0..later {
      if is_dangerous_mix(kit[earlier], kit[later]) { result.has((kit[earlier], kit[later])) }
    }
  }

  claim every (first, second) in result {
    kit.has(first) and kit.has(second) and is_dangerous_mix(first, second)
  }

  var pairs = List<(Product, Product)>()
  for at, first in kit {
    for later in at + 1..kit.size {
      invariant every done in 0..at { has_clashes_of(done, kit, pairs) }
      invariant has_clashes_of(at, kit[..later], pairs)

      if first.reacts_with(kit[later]) { pairs.push((first, kit[later])) }
    }
  }

  pairs
}

spec fn has_clashes_of(at: Int, kit: [Product], pairs: [(Product, Product)]) -> Bool {
  every later in 0..kit.size {
    if 0 <= at < later and kit[at].reacts_with(kit[later]) { pairs.has((kit[at], kit[later])) }
  }
}
