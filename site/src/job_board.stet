// Every job in the building, and the bottle that it's been given.
import icons { Icon }
import ./bottle { Number }
import ./building { Room, Spot }
import ./cards { Task }
import ./catalog { Product }
import ./job_dialog { JobDialog, Place }
import ./jobs { Job }
import ./store
import ./swatch { Swatch }
import ./wording

// `preview` is the product under the pointer, whose effect on the uncovered jobs is shown.
pub view JobBoard(preview: Product?) {
  var opened: Place? = none

  <section aria-label="Jobs">
    <hgroup>
      <h2>"Every job"</h2>
      <p>
        if preview is some(product) {
          "What {product.title} would cover, and where it's unsafe."
        } else {
          "Choose one to see what can do it, and what mustn't."
        }
      </p>
    </hgroup>
    <div class="board">
      for room in store.site.rooms if not jobs.jobs_in(room).is_empty() {
        <RoomJobs room={room} preview={preview} on.open={@opened = value}/>
      }
    </div>
    if @opened is some(place) { <JobDialog place={place} on.close={@opened = none}/> }
  </section>
}

view RoomJobs(room: Room, preview: Product?, on.open: Place) {
  live lines = cards.lines_for(room, store.cart)

  <article>
    <h3>{wording.room_title(room)}</h3>
    for line in @lines if not line.tasks.is_empty() key line.spot.id {
      <div class="line">
        <Swatch surface={line.spot.surface}/>
        <div class="spot">
          {line.spot.name}
          <small class="muted">{wording.setting(room, line.spot)}</small>
        </div>
        <div class="tasks">
          for task in line.tasks {
            <TaskChip
              room={room}
              spot={line.spot}
              task={task}
              preview={preview}
              on.click={on.open(Place { room_id: room.id, spot_id: line.spot.id, dirt: task.dirt })}
            />
          }
        </div>
      </div>
    }
  </article>
}

type State = covered | open | impossible | would_cover | would_harm

fn state_of(task: Task, job: Job, preview: Product?) -> State {
  if task.bottle is not none { return :covered }
  if preview is some(product) {
    if jobs.can_do(product, job) { return :would_cover }
    if jobs.objection(product, job) is not none { return :would_harm }
  }

  if store.impossible.has(job) { :impossible } else { :open }
}

view TaskChip(room: Room, spot: Spot, task: Task, preview: Product?, on.click) {
  job = jobs.job_at(room, spot, task.dirt)
  state = state_of(task, job, preview)
  is_chosen = jobs.usable_choice(store.cart, job) is not none
  given = "{task.bottle?.title else "uncovered"}{if is_chosen { ", your choice" } else { "" }}"

  <button
    class="plain task"
    data-state={state.name}
    style.--bottle={task.bottle.map(bottle.color)}
    aria-label="{task.dirt.label} on {spot.name} in {room.name}: {given}"
    data-tip={if is_chosen { some("Your choice") } else { none }}
    on.click={on.click()}
  >
    match state {
      :covered => if task.bottle is some(product) { <Number product={product} kit={store.cart}/> }
      :open => <Icon name={icons.circle_dashed}/>
      :impossible => <Icon name={icons.triangle_alert}/>
      :would_cover => <Icon name={icons.circle_plus}/>
      :would_harm => <Icon name={icons.ban}/>
    }
    {task.dirt.label}
    if is_chosen { <span class="chosen"><Icon name={icons.pin}/></span> }
  </button>
}
