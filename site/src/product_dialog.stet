// A product's label, and what it would mean for this building. Any screen can open it.
import unicode
import widgets/dialog
import ./bottle { Bottle }
import ./catalog { Product, label_of }
import ./jobs
import ./store
import ./surfaces { Surface }
import ./swatch { Swatch }
import ./wording { job_count }

var shown: Product? = none

pub fn show(product: Product) { @shown = product }

fn close() { @shown = none }

pub view ProductDialog() {
  product = @shown else return

  <dialog.Dialog aria-label={product.title} on.close={close()}>
    <div class="front">
      <Bottle product={product}/>
      <div>
        <h2>{product.title}</h2>
        <p>{wording.kind_size_and_price(product)}</p>
        <p>
          "{wording.dose(product)}, so " <strong>"{wording.liter_cost(product)} a liter"</strong>
        </p>
      </div>
    </div>
    <Back product={product}/>
    <footer><Buttons product={product}/></footer>
  </dialog.Dialog>
}

view Back(product: Product) {
  label = label_of(product)
  safe = jobs.tally_where(store.work, job => jobs.can_do(product, job))
  barred = jobs.tally_where(store.work, job => jobs.objection(product, job) is not none)

  <dl>
    <dt>"Cleans"</dt>
    <dd>{label.lifts.map(dirt => dirt.label).join(", ")}</dd>
    <dt>"Made for"</dt>
    <dd>{label.made_for.map(family => family.label).join(", ")}</dd>
    <dt>"Damages"</dt>
    <dd><Damages product={product}/></dd>
    <dt>"Here"</dt>
    <dd>
      "It can do {safe.with_commas()} of {job_count(store.job_total)}."
      if barred > 0 {
        " It would clean {barred.with_commas()} more, but do damage."
      }
    </dd>
  </dl>
}

view Damages(product: Product) {
  agents = label_of(product).agents.map(agent => unicode.lower(agent.label))

  if agents.is_empty() {
    "Nothing. It has no harsh ingredients."
  } else {
    "It contains {wording.listing(agents)}."
  }
  <ul>
    for surface in Surface.all {
      harm = product.harm_to(surface) else continue
      <li><Swatch surface={surface}/>"{harm.damage.name} {unicode.lower(surface.label)}"</li>
    }
  </ul>
}

view Buttons(product: Product) {
  <button class="ghost" autofocus on.click={close()}>"Close"</button>
  if store.ruled_out.has(product) {
    <button on.click={store.change(it => it.allow(product))}>"Put it on offer again"</button>
  } else {
    <button
      on.click={
        store.change(it => it.rule_out(product))
        close()
      }
    >
      "Rule it out"
    </button>
    if store.cart.has(product) {
      <button
        on.click={
          store.change(it => it.put_back(product))
          close()
        }
      >
        "Put it back"
      </button>
    } else {
      <button
        class="primary"
        on.click={
          store.change(it => it.pick(product))
          close()
        }
      >
        "Pick it"
      </button>
    }
  }
}
