// The card for one room's door: what to use where, and what to keep away.
import icons { Icon }
import unicode
import ./bottle { Bottle, Number, number_in }
import ./building { Room }
import ./cards { Line }
import ./catalog { Product }
import ./mixing
import ./surfaces { Dirt }
import ./swatch { Swatch }
import ./wording

pub view RoomCard(room: Room, kit: [Product]) {
  live lines = cards.lines_for(room, kit)
  live used = cards.bottles_used(@lines, kit)

  <article class="room-card">
    <header>
      <h3>{wording.room_title(room)}</h3>
      <div class="bring">
        for product in @used {
          <Bottle product={product} number={number_in(kit, product)}/>
        }
      </div>
    </header>
    if @lines.is_empty() {
      <p class="line muted">"No surfaces are listed for this room."</p>
    }
    for line in @lines key line.spot.id { <Instructions room={room} line={line} kit={kit}/> }
    <Warnings room={room} kit={kit} used={@used}/>
  </article>
}

view Instructions(room: Room, line: Line, kit: [Product]) {
  uncovered = line.dirt_for(none)

  <div class="line">
    <Swatch surface={line.spot.surface}/>
    <div class="spot">
      <strong>{line.spot.name}</strong>
      <small class="muted">{wording.setting(room, line.spot)}</small>
    </div>
    <ul>
      if line.tasks.is_empty() { <li class="muted">"Nothing to clean"</li> }
      for product in cards.bottles_used([line], kit) {
        <li>
          <Number product={product} kit={kit}/>
          <div>
            {dirt_list(line.dirt_for(product))}
            <small class="muted">"{product.title}, {unicode.lower(wording.dose(product))}"</small>
          </div>
        </li>
      }
      if not uncovered.is_empty() {
        <li class="uncovered">
          <Icon name={icons.triangle_alert}/>
          <div>{dirt_list(uncovered)}<small>"Uncovered: use nothing from the cart"</small></div>
        </li>
      }
    </ul>
  </div>
}

fn dirt_list(dirt: [Dirt]) -> Text { dirt.map(each => each.label).join(", ") }

// The whole cart is wheeled in, so this covers the bottles that the room doesn't call for, too.
view Warnings(room: Room, kit: [Product], used: [Product]) {
  <ul class="warnings">
    for product in kit {
      spots = cards.off_limits(product, room)
      if spots.is_empty() { continue }
      neighbors = cards.too_close(product, room)
      <li>
        <Number product={product} kit={kit}/>
        <span>
          "Keep " <strong>{product.title}</strong> " off {wording.listing(spots)}"
          if not neighbors.is_empty() { ", and off what adjoins: {wording.listing(neighbors)}" }
          "."
        </span>
      </li>
    }
    for at, (first, second) in mixing.reactions(used) key at {
      <li>
        <Icon name={icons.flask_conical_off}/>
        "Never mix {first.title} with {second.title}. Rinse between them."
      </li>
    }
  </ul>
}
