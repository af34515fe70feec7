// How prices, doses and harms are put into words.
import unicode
import ./catalog { Harm, Product }

pub fn dollars(cents: Int) -> Text { "${(cents / 100).with_commas()}.{(cents % 100).zero_pad(2)}" }

// A concentrate costs a few cents a liter, so under a dollar the tenths of a cent are shown.
pub fn liter_cost(product: Product) -> Text {
  mills = product.mills_per_liter()
  if mills < 1000 { "{mills / 10}.{mills % 10}¢" } else { dollars((mills + 5) / 10) }
}

pub fn dose(product: Product) -> Text {
  if product.is_ready_to_use() { "Ready to use" } else { "{product.dose_ml} ml per liter" }
}

pub fn volume(ml: Int) -> Text {
  if ml % catalog.liter_ml == 0 { "{ml / catalog.liter_ml} L" } else { "{ml} ml" }
}

// As in "mild acid etches marble".
pub fn harm(what: Harm) -> Text {
  unicode.lower("{what.agent.label} {what.damage.name} {what.surface.label}")
}

pub fn job_count(count: Int) -> Text { count.with_noun("job", "jobs") }

pub fn bottle_count(count: Int) -> Text { count.with_noun("bottle", "bottles") }

expect dollars(123_405) == "$1,234.05"
expect [Product.daybreak, :scale_hammer, :soft_tide].map(liter_cost) == ["3.6¢", "70.0¢", "$1.90"]
expect [Product.suds, :odd_job].map(dose) == ["15 ml per liter", "Ready to use"]
expect volume(5000) == "5 L" and volume(750) == "750 ml"
