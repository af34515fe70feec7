// The page's state. The plan is saved in the browser, and everything else is worked out from it.
import storage
import ./building { Room, Spot }
import ./examples
import ./jobs
import ./plan { Plan }
import ./suggest { suggest }

live saved = storage.slot("plan", Plan(examples.hotel))

pub live site = @saved.value.site
pub live cart = @saved.value.cart
pub live ruled_out = @saved.value.ruled_out
pub live offered = @saved.value.offered()

pub live work = jobs.all_jobs(@site)
pub live uncovered = jobs.uncovered(@cart, @work)
pub live impossible = jobs.uncovered(@offered, @work)
pub live smallest_kit = suggest([], @offered, @work)

pub fn change<R: Owned>(make_change: pure fn(edit Plan) -> R) -> R { @saved.change(make_change) }

// Another tab may have removed the room, and then there's nothing to change.
pub fn change_room(id: Int, make_change: pure fn(edit Room)) {
  change(it => if edit it.site.room(id) is some(room) { make_change(edit room) })
}

pub fn change_spot(room_id: Int, id: Int, make_change: pure fn(edit Spot)) {
  change_room(room_id, room => if edit room.spot(id) is some(spot) { make_change(edit spot) })
}
