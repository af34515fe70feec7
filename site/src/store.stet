// The page's state. The plan is saved in the browser, and everything else is worked out from it.
import storage
import ./examples
import ./jobs
import ./plan { Plan }
import ./suggest { suggest }

live saved = storage.slot("plan", Plan(examples.hotel))

pub live site = @saved.value.site
pub live cart = @saved.value.cart
pub live ruled_out = @saved.value.ruled_out
pub live offered = @saved.value.offered()

pub live work = jobs.all_jobs(@site)
pub live impossible = jobs.uncovered(@offered, @work)
pub live smallest_kit = suggest([], @offered, @work)

pub fn change(make_change: pure fn(edit Plan)) { @saved.change(make_change) }
