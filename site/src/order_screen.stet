// The last step: how many of each bottle to buy.
import extra/data_table { column }
import ./bottle { Bottle, number_in }
import ./catalog { Product }
import ./figure_field { FigureField }
import ./figures { Stock, accept_stock, accept_weeks }
import ./order { order_for }
import ./print_heading { PrintHeading }
import ./store
import ./wording { bottle_count, dollars, job_count }

pub view OrderScreen() {
  if store.cart.is_empty() {
    <div class="empty">
      <h1>"The cart is empty"</h1>
      <p>"Pick some bottles on the Kit step, and this will say how many of each to order."</p>
      <a class="button primary" href="?step=kit">"Load the cart"</a>
    </div>
  } else {
    <PrintHeading
      title="Order for {store.site.name}"
      about="The fewest whole bottles that, with the shelf, meet what the cards call for."
    />
    <label class="weeks">
      "Weeks"
      <FigureField
        figure="{store.whole_plan.weeks}"
        accept={accept_weeks}
        on.enter={store.change(it => it.weeks = value)}
      />
    </label>
    <OrderTable/>
    if store.uncovered_total > 0 {
      <p class="alert warning left-out">
        "This order leaves out {job_count(store.uncovered_total)}."
      </p>
    }
  }
}

view OrderTable() {
  live to_buy = order_for(store.whole_plan)
  live columns = [
    column("product", "Product", sortable: false, cell_class: "card-top"),
    column("needed_ml", "Needed, undiluted", sortable: false),
    column("stock", "On the shelf", sortable: false),
    column("bottles", "To order", sortable: false),
    column("cents", "Price", sortable: false),
  ]
  live table = data_table.table(
    @to_buy.lines,
    line => line.product.name,
    @columns,
    data_table.Query { page_size: Product.all.size },
  )

  <data_table.Table table={@table} label="Bottles to order" class="order">
    view cell(line, field) {
      match field {
        "product" => <Title product={line.product}/>
        "needed_ml" => <span class="needed">"{line.needed_ml.with_commas()} ml"</span>
        "stock" => <OnTheShelf product={line.product} stock={line.stock}/>
        "bottles" => <strong class="to-order">{bottle_count(line.bottles)}</strong>
        else => <span class="price">{dollars(line.cents)}</span>
      }
    }
  </data_table.Table>
  <p class="total">"Total: {dollars(@to_buy.cents)}"</p>
}

view Title(product: Product) {
  <div class="product">
    <Bottle product={product} number={number_in(store.cart, product)}/>
    <strong>{product.title}</strong>
    <small class="muted">{wording.kind_size_and_price(product)}</small>
  </div>
}

view OnTheShelf(product: Product, stock: Stock) {
  <label class="stock">
    <FigureField
      inputmode="decimal"
      aria-label="On the shelf: {product.title}"
      figure={stock.text().without_trailing_zeros()}
      accept={accept_stock}
      on.enter={store.change(it => it.set_stock(product, value))}
    />
    <span class="unit">
      if stock == 1.0 { "bottle" } else { "bottles" }
    </span>
  </label>
}
