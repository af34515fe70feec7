// How prices, doses and harms are put into words.
import unicode
import ./building { Room, Spot }
import ./catalog { Product }
import ./jobs { Objection }
import ./surfaces { Surface }

pub fn dollars(cents: Int) -> Text { "${(cents / 100).with_commas()}.{(cents % 100).zero_pad(2)}" }

pub fn weekly(cents: Int) -> Text { "{dollars(cents)} a week" }

// A concentrate costs a few cents a liter, so under a dollar the tenths of a cent are shown.
pub fn liter_cost(product: Product) -> Text {
  mills = product.mills_per_liter()
  if mills < 1000 { "{mills / 10}.{mills % 10}¢" } else { dollars((mills + 5) / 10) }
}

pub fn dose(product: Product) -> Text {
  if product.is_ready_to_use() { "Ready to use" } else { "{product.dose_ml} ml per liter" }
}

fn volume(ml: Int) -> Text {
  if ml % catalog.liter_ml == 0 { "{ml / catalog.liter_ml} L" } else { "{ml} ml" }
}

// As in "Stone soap, 1 L".
pub fn kind_and_size(product: Product) -> Text { "{product.kind}, {volume(product.size_ml)}" }

// As in "Stone soap, 1 L for $15.00".
pub fn kind_size_and_price(product: Product) -> Text {
  "{kind_and_size(product)} for {dollars(product.cents)}"
}

pub fn one_of_each(kit: [Product]) -> Text {
  "{dollars(kit.sum(bottle => bottle.cents))} for one of each"
}

// As in "Washroom × 40", for a room that stands for forty.
pub fn room_title(room: Room) -> Text {
  if room.count == 1 { room.name } else { "{room.name} × {room.count}" }
}

// As in "Chrome, beside marble and glass".
pub fn setting(room: Room, spot: Spot) -> Text {
  nearby =
    room.neighbors(spot).map(other => other.surface).filter(surface => surface != spot.surface)
  beside =
    Surface.all.filter(surface => nearby.has(surface)).map(surface => unicode.lower(surface.label))
  if beside.is_empty() {
    spot.surface.label
  } else {
    "{spot.surface.label}, beside {listing(beside)}"
  }
}

// As in "Its mild acid etches the marble beside it."
pub fn objection(what: Objection) -> Text {
  (agent, surface) = (unicode.lower(what.harm.agent.label), unicode.lower(what.harm.surface.label))
  "Its {agent} {what.harm.damage.name} the {surface}{if what.is_beside { " beside it" } else { "" }}."
}

pub fn reaction(first: Product, second: Product) -> Text {
  "{first.title} and {second.title} react dangerously."
}

pub fn listing(items: [Text]) -> Text {
  if items.size < 2 { return items.join("") }
  "{items[..items.size - 1].join(", ")} and {items[items.size - 1]}"
}

pub fn job_count(count: Int) -> Text { count.with_noun("job", "jobs") }

pub fn bottle_count(count: Int) -> Text { count.with_noun("bottle", "bottles") }

expect dollars(123_405) == "$1,234.05"
expect [Product.daybreak, :scale_hammer, :soft_tide].map(liter_cost) == ["3.6¢", "70.0¢", "$1.90"]
expect [Product.suds, :odd_job].map(dose) == ["15 ml per liter", "Ready to use"]
expect volume(5000) == "5 L" and volume(750) == "750 ml"
expect listing(["a"]) == "a" and listing(["a", "b", "c"]) == "a, b and c"
