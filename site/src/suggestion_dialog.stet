// Offers the smallest kit. Beside it may be the best way to finish the one that's on the cart, and
// a larger kit in which nothing reacts.
import widgets/dialog
import ./bottle { Number }
import ./cart_drawing { CartDrawing }
import ./catalog { Product }
import ./jobs
import ./mixing
import ./offers { offers_for }
import ./reactions { Reactions }
import ./store
import ./wording { bottle_count, job_count }

pub view SuggestionDialog(on.close) {
  live suggested = offers_for(store.cart, store.offered, store.work, store.demand)
  live covered = store.job_total - store.impossible_total

  fn load(kit: [Product]) {
    store.change(it => it.load_cart(kit))
    on.close()
  }

  <dialog.Dialog class="suggestions" aria-label="Suggested kit" on.close={on.close()}>
    <hgroup>
      <h2>"Suggested kit"</h2>
      <p>
        "It covers {@covered.with_commas()} of {job_count(store.job_total)}, "
        "which is all that can be done safely. Take out any bottle, and a job is lost."
      </p>
    </hgroup>
    <div class="options">
      for offer in @suggested {
        <Suggestion title={offer.aim.title} kit={offer.kit} on.load={load(copy offer.kit)}/>
      }
    </div>
    if @suggested.all(offer => not mixing.reactions(offer.kit).is_empty()) {
      <p class="unavoidable">"Every kit that covers as much has bottles that react."</p>
    }
    <footer><button class="ghost" on.click={on.close()}>"Keep my cart as it is"</button></footer>
  </dialog.Dialog>
}

view Suggestion(title: Str, kit: [Product], on.load) {
  dropped = store.cart.filter(bottle => not kit.has(bottle)).map(bottle => Text(bottle.title))

  <article>
    <div class="scene"><CartDrawing kit={kit}/></div>
    <h3>"{title}: {bottle_count(kit.size)}"</h3>
    <div class="weekly">{wording.weekly(store.demand.cents(kit))}</div>
    <ul>
      for product in kit {
        <li>
          <Number product={product} kit={kit}/>
          <strong>{product.title}</strong>
          <small class="muted">
            "needed for {job_count(jobs.jobs_only_for(product, kit, store.work))}"
          </small>
        </li>
      }
    </ul>
    <Reactions kit={kit}/>
    <p class="muted">
      "{wording.one_of_each(kit)}."
      if not dropped.is_empty() { " Puts back {wording.listing(dropped)}." }
    </p>
    <button class="primary" aria-label="Load this kit: {title}" on.click={on.load()}>
      "Load this kit"
    </button>
  </article>
}
