// One job: the products that could do it, which of them she's chosen, and why the others that would
// clean it mustn't.
import icons { Icon }
import widgets/dialog
import ./bottle { Bottle }
import ./catalog { Product }
import ./jobs { Job }
import ./store
import ./surfaces { Dirt }
import ./wording

pub data Place { room_id: Int, spot_id: Int, dirt: Dirt }

pub view JobDialog(place: Place, on.close) {
  live is_listed = store.site.room(place.room_id)?.spot(place.spot_id)?.dirt.has(place.dirt) == true

  // Another tab may remove the job, and then give its ids to something else.
  task close_when_gone {
    run while not @is_listed

    on.close()
  }

  fn choose(choice: Product?) {
    dirt = place.dirt  // The change can't read a parameter itself, as `store.change` explains.
    store.change_spot(place.room_id, place.spot_id, it => it.set_choice(dirt, choice))
    on.close()
  }

  room = store.site.room(place.room_id) else return
  spot = room.spot(place.spot_id) else return
  job = jobs.job_at(room, spot, place.dirt)

  <dialog.Dialog aria-label="Job" on.close={on.close()}>
    <hgroup>
      <h2>"{job.dirt.label} on {spot.name}"</h2>
      <p>"{room.name} · {wording.setting(room, spot)}"</p>
    </hgroup>
    <SafeProducts job={job} on.pick={on.close()} on.choose={choose(value)}/>
    <UnsafeProducts job={job}/>
    <UnsuitedChoice job={job}/>
    <footer>
      if job.choice is not none {
        <button on.click={choose(none)}>"Use the cheapest"</button>
      }
      <button autofocus on.click={on.close()}>"Close"</button>
    </footer>
  </dialog.Dialog>
}

view SafeProducts(job: Job, on.pick, on.choose: Product) {
  safe = Product.all
    .filter(product => jobs.can_do(product, job))
    .sorted_by(product => product.mills_per_liter())

  <h3>"Safe to use"</h3>
  if safe.is_empty() {
    <p class="alert warning">
      "Nothing in the catalog can do this safely, so it stays on the uncovered list."
    </p>
  }
  <ul class="safe">
    for product in safe {
      <li>
        <Bottle product={product}/>
        <div>
          <Title product={product} job={job}/>
          <small class="muted">"{wording.liter_cost(product)} a liter"</small>
        </div>
        if store.cart.has(product) {
          <span class="on-cart">
            <span class="badge success">"On the cart"</span>
            <button aria-label="Use here: {product.title}" on.click={on.choose(product)}>
              "Use here"
            </button>
          </span>
        } else if store.ruled_out.has(product) {
          <span class="badge">"Ruled out"</span>
        } else {
          <button
            aria-label="Pick {product.title} for this job"
            on.click={
              store.change(it => it.pick(product))
              on.pick()
            }
          >
            "Pick"
          </button>
        }
      </li>
    }
  </ul>
}

view UnsafeProducts(job: Job) {
  if Product.all.all(product => jobs.objection(product, job) is none) { return }

  <h3>"Would clean it, but do damage"</h3>
  <ul class="unsafe">
    for product in Product.all {
      objection = jobs.objection(product, job) else continue
      <li>
        <Bottle product={product}/>
        <div><Title product={product} job={job}/><small>{wording.objection(objection)}</small></div>
      </li>
    }
  </ul>
}

// A choice outlasts a change of material, so it may be in neither of those lists.
view UnsuitedChoice(job: Job) {
  product = job.choice else return

  if product.cleans(job.dirt, job.surface) { return }

  <h3>"Wouldn't clean it"</h3>
  <ul class="unsuited">
    <li>
      <Bottle product={product}/>
      <div>
        <Title product={product} job={job}/>
        <small>"It isn't made for this job, so it isn't used."</small>
      </div>
    </li>
  </ul>
}

view Title(product: Product, job: Job) {
  <span class="title">
    <strong>{product.title}</strong>
    if job.choice == product {
      <span class="badge primary choice"><Icon name={icons.pin}/>"Your choice"</span>
    }
  </span>
}
