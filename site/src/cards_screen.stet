// The third step: the kit, whatever it leaves uncovered, and a card for each room.
import icons { Icon }
import ./bottle { Bottle, number_in }
import ./cards
import ./catalog { Product }
import ./jobs
import ./mixing
import ./print_heading { PrintHeading }
import ./room_card { RoomCard }
import ./store
import ./wording { bottle_count, job_count }

pub view CardsScreen() {
  <PrintHeading title={store.site.name} about="What to use where. Doses are topped up with water."/>
  <div class="overview">
    <KitList/>
    <div class="cautions">
      <UncoveredList/>
      <ReactionList/>
    </div>
  </div>
  <section class="room-cards" aria-label="Room cards">
    for room in store.site.rooms { <RoomCard room={room} kit={store.cart}/> }
  </section>
}

view KitList() {
  <section class="panel">
    if store.cart.is_empty() {
      <div class="empty">
        <h2>"The cart is empty"</h2>
        <p>"Pick some bottles, and these cards will say where each one goes."</p>
        <a class="button" href="?step=kit">"Load the cart"</a>
      </div>
    } else {
      <h2>"The kit: {bottle_count(store.cart.size)}, {wording.one_of_each(store.cart)}"</h2>
      <ol class="kit">
        for product in store.cart { <KitItem product={product}/> }
      </ol>
    }
  </section>
}

view KitItem(product: Product) {
  <li>
    <Bottle product={product} number={number_in(store.cart, product)}/>
    <div>
      <strong>{product.title}</strong>
      <small>{wording.kind_size_and_price(product)}</small>
      <small class="muted">"{wording.dose(product)} · {wording.liter_cost(product)} a liter"</small>
    </div>
  </li>
}

view UncoveredList() {
  <section class="panel" class.alarming={not store.uncovered.is_empty()}>
    if store.work.is_empty() {
      <h2>"No jobs are listed yet"</h2>
    } else if store.uncovered.is_empty() {
      <h2><Icon name={icons.circle_check}/>"Every job is covered"</h2>
    } else {
      <h2><Icon name={icons.triangle_alert}/>"{job_count(store.uncovered_total)} uncovered"</h2>
    }
    <ul class="uncovered-jobs">
      for room in store.site.rooms {
        for line in cards.lines_for(room, store.cart) key line.spot.id {
          for dirt in line.dirt_for(none) {
            <li>
              "{wording.room_title(room)}: {dirt.label} on {line.spot.name}"
              if store.impossible.has(jobs.job_at(room, line.spot, dirt)) {
                <small class="muted">"Nothing on offer can do it safely."</small>
              }
            </li>
          }
        }
      }
    </ul>
  </section>
}

view ReactionList() {
  reactions = mixing.reactions(store.cart)

  <section class="panel" class.alarming={not reactions.is_empty()}>
    <h2><Icon name={icons.flask_conical_off}/>"Never mix bottles"</h2>
    <ul class="reaction-list">
      for at, (first, second) in reactions key at { <li>{wording.reaction(first, second)}</li> }
    </ul>
    <p class="muted">"Rinse a surface before you use a second product on it."</p>
  </section>
}
