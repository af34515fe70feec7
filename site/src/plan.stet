// All that's saved: the building, the cart, the products that have been ruled out, and the figures
// for the order.
import json { Json }
import ./building { Building }
import ./catalog { Product }
import ./figures { Stock, Weeks }

// A bottle's number is its place on the cart, counting from 1.
pub type Plan {
  pub site: Building,
  pub readonly cart: List<Product> = [],
  pub readonly ruled_out: Set<Product> = Set(),
  pub readonly shelf: Map<Product, Stock> = Map(),
  pub weeks: Weeks = 4,
} where site.is_well_formed()
  // allow(slow-guard): a list that's longer than the catalog soon repeats, which ends the test.
  claim every later in 0..@cart.size {
    every earlier in 0..later { @cart[earlier] != @cart[later] }
  }
  claim every bottle in @cart { not @ruled_out.has(bottle) }

pub Plan is Json

pub fn Plan.new(site: Building) -> Plan { Plan { site } }

spec fn has_same_figures(now: Plan, was: Plan) -> Bool {
  identical(now.shelf, was.shelf) and now.weeks == was.weeks
}

// Reads a plan that was saved, in the browser or in a file.
pub fn read_plan(text: Str) -> Plan? {
  claim if result is some(plan) { plan.site.has_distinct_names() }
  claim if result is some(plan) { plan.site.is_all_named() }
  claim match json.try_decode<Plan>(text) {
    some(saved) => result is some(plan)
      and plan.cart == saved.cart
      and plan.ruled_out == saved.ruled_out
      and has_same_figures(plan, saved)
      and building.is_renaming_of(plan.site, saved.site)
      and if saved.site.has_distinct_names() and saved.site.is_all_named() { plan == saved }
    none => result is none
  }

  var plan = try json.try_decode<Plan>(text)
  plan.site.mend_names()
  plan
}

// A file may have been edited by hand, and to skip a misspelled field could lose a mark or a job.
pub fn read_plan_file(text: Str) -> Plan? {
  claim result is none or result == read_plan(text)

  _ = json.decode_strict<Plan>(text) catch _ { return none }
  read_plan(text)
}

pub fn Plan.offered(self) -> List<Product> {
  claim every product: Product { result.has(product) != @ruled_out.has(product) }
  claim result.all_distinct(product => product)

  Product.all.filter(product => not @ruled_out.has(product))
}

pub fn Plan.pick(edit self, product: Product) {
  claim @cart.has(product) != @ruled_out.has(product)

  // The other bottles keep their places, and so their numbers.
  claim @cart == old @cart or @cart == old @cart + [product]
  claim identical(@site, old @site) and identical(@ruled_out, old @ruled_out)
  claim has_same_figures(self, old self)

  if not @cart.has(product) and not @ruled_out.has(product) { @cart.push(product) }
}

pub fn Plan.put_back(edit self, bottle: Product) {
  claim every other: Product {
    @cart.has(other) == (other != bottle and old @cart.has(other))
  }

  claim @cart == old @cart.filter(other => other != bottle)
  claim identical(@site, old @site) and identical(@ruled_out, old @ruled_out)
  claim has_same_figures(self, old self)

  if @cart.find(bottle) is some(at) { @cart.remove(at) }
}

pub fn Plan.load_cart(edit self, kit: [Product]) {
  claim every product: Product {
    @cart.has(product) == (kit.has(product) and not @ruled_out.has(product))
  }

  // So a suggestion's bottles have the same numbers on the cart as they had in the dialog.
  claim if kit.all_distinct(bottle => bottle) and kit.all(bottle => not @ruled_out.has(bottle)) {
    @cart == kit
  }

  claim identical(@site, old @site) and identical(@ruled_out, old @ruled_out)
  claim has_same_figures(self, old self)

  @cart.clear()
  for bottle in kit { @pick(bottle) }
}

pub fn Plan.rule_out(edit self, product: Product) {
  claim every other: Product {
    @ruled_out.has(other) == (other == product or old @ruled_out.has(other))
  }

  claim @cart == old @cart.filter(other => other != product) and identical(@site, old @site)
  claim has_same_figures(self, old self)

  @put_back(product)
  @ruled_out.add(product)
}

pub fn Plan.allow(edit self, product: Product) {
  claim every other: Product {
    @ruled_out.has(other) == (other != product and old @ruled_out.has(other))
  }

  claim @cart == old @cart and identical(@site, old @site)
  claim has_same_figures(self, old self)

  @ruled_out.swap_remove(product)
}

pub fn Plan.stock_of(self, product: Product) -> Stock { @shelf.get(product) else 0.0 }

pub fn Plan.set_stock(edit self, product: Product, stock: Stock) {
  claim identical(self, Plan { ..old self, shelf: @shelf })
  claim every other: Product {
    @stock_of(other) == if other == product { stock } else { old @stock_of(other) }
  }

  // A figure that's changed back leaves no trace, so it doesn't count as her work.
  if stock == 0.0 { _ = @shelf.swap_remove(product) } else { @shelf[product] = stock }
}
