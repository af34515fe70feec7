// The page's state. The plan is saved in the browser, and everything else is worked out from it.
import storage
import extra/undo
import ./building { Room, Spot }
import ./examples
import ./figures { Use }
import ./jobs
import ./plan { Plan, read_plan }
import ./pricing { Demand }
import ./suggest { suggest }
import ./surfaces { Dirt }

const key = "plan"

var history = undo.History<Plan>.new(max_steps: 200)

// Earlier versions saved the plan here. It's read until there's one in `saved`, and never written.
live saved_earlier = storage.slot(key, Plan(examples.hotel), from_text: read_plan)

// Undoing past another tab's change would erase it, so the history starts again there.
live saved = storage.slot(
  key,
  @saved_earlier.value,
  from_text: read_plan,
  area: :unsent,  // Anywhere else, a crash can undo a minute of changes.
  on.outside_change: @history.clear(),
)

pub live is_unreadable =
  @saved.is_unreadable or (@saved.found is none and @saved_earlier.is_unreadable)

// What's in the browser's storage, whether or not it can be read.
pub fn saved_text() -> Text? { Storage.get(:unsent, key) else Storage.get(:local, key) }

pub live can_undo = @history.can_undo()
pub live can_redo = @history.can_redo()

pub live whole_plan = @saved.value
pub live site = @saved.value.site
pub live cart = @saved.value.cart
pub live ruled_out = @saved.value.ruled_out
pub live offered = @saved.value.offered()

pub live work = jobs.all_jobs(@site)
pub live demand = Demand(@site.rooms)
pub live uncovered = jobs.uncovered(@cart, @work)
pub live impossible = jobs.uncovered(@offered, @work)
pub live smallest_kit = suggest([], @offered, @work, @demand)

pub live job_total = jobs.tally(@work)
pub live uncovered_total = jobs.tally(@uncovered)
pub live impossible_total = jobs.tally(@impossible)

// These aren't among Plan's own rules, since a plan that was saved without them has to be read.
tested claim @site.has_distinct_names()
tested claim @site.is_all_named()

// Every edit goes through here, and is one step to undo if it changes anything. `make_change` has
// to be pure, and in a view's `fn`, a parameter is live state that a pure function can't read. So
// such a caller first gives the value a name, as in `id = spot.id`. A handler in markup needn't.
pub fn change<R: Owned>(make_change: pure fn(edit Plan) -> R) -> R {
  (before, answer) = @saved.change(it => (copy it, make_change(edit it)))
  if before != @saved.value { @history.record(before) }
  answer
}

pub fn go_back() {
  var restored = copy @saved.value
  if @history.undo(edit restored) { @saved.set(restored) }
}

pub fn go_forward() {
  var restored = copy @saved.value
  if @history.redo(edit restored) { @saved.set(restored) }
}

// Another tab may have removed the room, and then there's nothing to change.
pub fn change_room(id: Int, make_change: pure fn(edit Room)) {
  change(it => if edit it.site.room(id) is some(room) { make_change(edit room) })
}

// These two return false if the name is taken.
pub fn rename_room(id: Int, name: Str) -> Bool { change(it => it.site.rename_room(id, name)) }

pub fn rename_spot(room_id: Int, id: Int, name: Str) -> Bool {
  change(it => if edit it.site.room(room_id) is some(room) {
    room.rename_spot(id, name)
  } else {
    true
  })
}

pub fn change_spot(room_id: Int, id: Int, make_change: pure fn(edit Spot)) {
  change_room(room_id, room => if edit room.spot(id) is some(spot) { make_change(edit spot) })
}

pub fn change_use(room_id: Int, spot_id: Int, dirt: Dirt, make_change: pure fn(edit Use)) {
  change_spot(room_id, spot_id, spot => {
    var given = spot.use_for(dirt)
    make_change(edit given)
    spot.set_use(dirt, given)
  })
}
