// What to buy. Amounts of product are in microliters, which is what a ml of mix takes at a dose of
// a ml a liter, so no need is rounded before the bottles are counted.
import fields
import ./catalog { Product }
import ./figures { Stock }
import ./plan { Plan }
import ./pricing { Demand }
import ./usage { weekly_mix }

pub data OrderLine { key product: Product, needed_ml: Int, stock: Stock, bottles: Int, cents: Int }
pub data Order { lines: List<OrderLine>, cents: Int }

pub OrderLine is fields.Fields

// The undiluted product that the cards call for, over all the weeks.
pub spec fn need_for(plan: Plan, product: Product) -> Int {
  weekly_mix(plan.site.rooms, plan.cart, product) * product.dose_ml * plan.weeks
}

// What these bottles and the shelf hold together.
pub spec fn supply(plan: Plan, product: Product, bottles: Int) -> Int {
  (10 * bottles + plan.stock_of(product).units) * product.size_ml * 100
}

spec fn is_right(line: OrderLine, plan: Plan) -> Bool {
  (line.needed_ml - 1) * 1000 < need_for(plan, line.product) <= line.needed_ml * 1000
    and line.stock == plan.stock_of(line.product)
    and line.bottles >= 0
    and line.cents == line.bottles * line.product.cents
}

pub fn order_for(plan: Plan) -> Order {
  // She never runs short, and would with one bottle fewer of anything that's ordered.
  claim every line in result.lines {
    supply(plan, line.product, line.bottles) >= need_for(plan, line.product)
  }

  claim every line in result.lines {
    line.bottles == 0 or supply(plan, line.product, line.bottles - 1) < need_for(plan, line.product)
  }

  claim result.lines.map(line => line.product) == plan.cart
  claim every line in result.lines { is_right(line, plan) }
  claim result.cents == result.lines.sum(line => line.cents)

  mixes = Demand(plan.site.rooms).mixes(plan.cart)
  lines = plan.cart.map(
    product => line_for(
      product,
      mixes[Int(product)] * product.dose_ml * plan.weeks,
      plan.stock_of(product),
    )
  )
  Order { cents: lines.sum(line => line.cents), lines }
}

fn line_for(product: Product, need: Int, stock: Stock) -> OrderLine {
  lacking = need - stock.units * product.size_ml * 100
  bottles = if lacking > 0 { lacking.ceil_div(product.size_ml * 1000) } else { 0 }
  OrderLine {
    product,
    needed_ml: need.ceil_div(1000),
    stock,
    bottles,
    cents: bottles * product.cents,
  }
}
