// The cart, how much of the building it covers, and what each bottle is doing there.
import icons { Icon }
import ./bottle { Number }
import ./cart_drawing { CartDrawing }
import ./catalog { Product }
import ./jobs
import ./reactions { Reactions }
import ./store
import ./suggest
import ./wording { bottle_count, job_count }

live covered = store.job_total - store.uncovered_total
live coverable = store.uncovered_total - store.impossible_total
live jobs_by_bottle = store.work.group_by(job => jobs.bottle_for(store.cart, job))

pub view CartPanel(children: view()) {
  <section class="cart-panel" aria-label="Your cart">
    <CartDrawing kit={store.cart}/>
    <div class="summary">
      <header>
        <hgroup role="status">
          <h1>
            "{bottle_count(store.cart.size)}, {@covered.with_commas()} of {job_count(store.job_total)} covered"
          </h1>
          <p class="weekly">{wording.weekly(store.demand.cents(store.cart))}</p>
          <p class="verdict">{verdict()}</p>
        </hgroup>
        <div class="row">children()</div>
      </header>
      <CoverageBar/>
      <ul class="loaded" tabindex="-1">
        for product in store.cart { <LoadedBottle product={product}/> }
      </ul>
      <Reactions kit={store.cart}/>
    </div>
  </section>
}

fn verdict() -> Text {
  fewest = store.smallest_kit.size
  progress = if @coverable > 0 {
    "{job_count(@coverable)} to go. The smallest kit has {bottle_count(fewest)} in all."
  } else if store.cart.size <= fewest {
    "No smaller kit covers as much."
  } else if suggest.is_smallest_without_reaction(store.cart, store.offered, store.work) {
    "Any smaller kit that covers as much has bottles that react."
  } else {
    "That covers all that can be covered, but {bottle_count(fewest)} would do."
  }

  if store.impossible.is_empty() { return progress }
  "{progress} Nothing on offer can safely do {job_count(store.impossible_total)}."
}

// There's a stretch for each bottle, as long as the number of jobs that it's been given.
view CoverageBar() {
  <div class="coverage" aria-hidden="true">
    for product in store.cart {
      <span
        style.flex-grow={jobs_given_to(product)}
        style.background-color={bottle.color(product)}
      ></span>
    }
    <span style.flex-grow={@coverable}></span>
    <span class="impossible" style.flex-grow={store.impossible_total}></span>
  </div>
}

fn jobs_given_to(product: Product) -> Int {
  @jobs_by_bottle.get(product).map(given => jobs.tally(given)) else 0
}

view LoadedBottle(product: Product) {
  <li>
    <Number product={product} kit={store.cart}/>
    <strong>{product.title}</strong>
    <small class="muted">{job_count(jobs_given_to(product))}</small>
    if jobs.jobs_only_for(product, store.cart, store.work) == 0 {
      <span
        class="badge warning"
        tabindex="0"
        data-tip="You could put this one back without losing a job."
      >
        "Spare"
      </span>
    }
    <button
      class="ghost icon small"
      aria-label="Put back {product.title}"
      on.click={store.change(it => it.put_back(product))}
    >
      <Icon name={icons.x}/>
    </button>
  </li>
}
