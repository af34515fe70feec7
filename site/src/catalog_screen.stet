// The whole catalog as a table, to filter by what a product cleans and what it's safe beside.
import fields
import extra/data_table { column }
import ./bottle { Bottle }
import ./catalog { Product, label_of }
import ./jobs
import ./product_dialog
import ./store
import ./surfaces { Dirt, Surface }
import ./wording

data Entry {
  product: Product,
  title: Text,
  kind: Text,
  cleans: Text,
  agents: Text,
  cents: Int,
  mills: Int,
  safe_jobs: Int,
}

Entry is fields.Fields

fn entry_for(product: Product) -> Entry {
  label = label_of(product)
  Entry {
    product,
    title: product.title,
    kind: product.kind,
    cleans: label.lifts.map(dirt => dirt.label).join(", "),
    agents: label.agents.map(agent => agent.label).join(", "),
    cents: product.cents,
    mills: product.mills_per_liter(),
    safe_jobs: jobs.tally_where(store.work, job => jobs.can_do(product, job)),
  }
}

pub view CatalogScreen() {
  var query = data_table.Query { page_size: Product.all.size }

  // The filters are kept in the query, so that the table's "Clear filters" reaches them.
  live dirt = Dirt.from_name(@query.filter_value("dirt"))
  live surface = Surface.from_name(@query.filter_value("surface"))
  live entries = catalog.matching(@dirt, @surface).map(entry_for)
  live columns = [
    column("title", "Product", cell_class: "card-top", also_shows: ["kind"]),
    column("cleans", "Cleans", sortable: false, cell_class: "wrap"),
    column("agents", "Contains"),
    column("cents", "Price", searchable: false),
    column("mills", "Per liter", searchable: false),
    column("safe_jobs", "Jobs here", searchable: false),
    column("offered", "On offer", has_data: false),
  ]
  live table = data_table.table(
    @entries,
    entry => entry.product.name,
    @columns,
    @query,
    default_sort: "title",
    own_filters: ["dirt", "surface"],
    on.query: @query = value,
  )

  <hgroup>
    <h1>"The catalog"</h1>
    <p>
      "Every product here is made up. Untick one that you can't get, and it won't be ranked or suggested."
    </p>
  </hgroup>
  <div class="row filters">
    <data_table.Search table={@table} label="Search the catalog"/>
    <select
      aria-label="Cleans"
      value={@query.filter_value("dirt")}
      on.change={@query = @query.with_filter_value("dirt", value)}
    >
      <option value="">"For any dirt"</option>
      for each in Dirt.all { <option value={each.name}>"Cleans: {each.label}"</option> }
    </select>
    <select
      aria-label="Safe beside"
      value={@query.filter_value("surface")}
      on.change={@query = @query.with_filter_value("surface", value)}
    >
      <option value="">"Beside any surface"</option>
      for each in Surface.all {
        <option value={each.name}>"Safe beside: {each.label}"</option>
      }
    </select>
  </div>
  <data_table.Table table={@table} label="Products">
    view cell(entry, field) {
      match field {
        "title" => <Title product={entry.product}/>
        "cents" => "{wording.dollars(entry.cents)}"
        "mills" => "{wording.liter_cost(entry.product)}"
        "offered" => <OnOffer product={entry.product}/>
        else => "{@table.cell_text(entry, field)}"
      }
    }
  </data_table.Table>
}

view Title(product: Product) {
  <button
    class="plain product"
    aria-label="About {product.title}"
    on.click={product_dialog.show(product)}
  >
    <Bottle product={product}/>
    <strong>{product.title}</strong>
    <small class="muted">{wording.kind_and_size(product)}</small>
  </button>
}

view OnOffer(product: Product) {
  <input
    type="checkbox"
    aria-label="{product.title} is on offer"
    checked={not store.ruled_out.has(product)}
    on.change={store.change(it => if checked { it.allow(product) } else { it.rule_out(product) })}
  />
}
