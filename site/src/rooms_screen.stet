// The first step: the list of rooms, beside the one that's being described.
import icons { Icon }
import extra/sortable { Sortable }
import widgets/menus
import ./building { Room }
import ./building_files { BuildingFiles }
import ./examples
import ./jobs
import ./name_field { NameField }
import ./room_editor { RoomEditor }
import ./store
import ./swatch { Swatch }
import ./wording

var opened_id = 0

live open_room: Room? = store.site.room(@opened_id) else store.site.rooms.first()

// On a phone, or far down a long list, the room that's opened would be out of sight.
fn open(id: Int) {
  @opened_id = id
  Window.scroll_into_view("room-heading")
}

fn add_room(model: Room) { open(store.change(it => it.site.add_room(model))) }

pub view RoomsScreen() {
  <div class="rooms">
    <aside aria-label="Building">
      <NameField
        class="building-name"
        aria-label="Building's name"
        name={store.site.name}
        on.rename={store.change(it => it.site.name = copy value)}
      />
      if not store.site.rooms.is_empty() { <RoomList/> }
      <AddRoomMenu/>
      <BuildingFiles/>
    </aside>
    if @open_room is some(room) {
      <RoomEditor key={room.id} room={room} on.duplicate={add_room(room)}/>
    } else {
      <FirstRoom/>
    }
  </div>
}

view FirstRoom() {
  <section class="panel">
    <hgroup>
      <h2>"No rooms yet"</h2>
      <p>"Start from a typical one and change what's different, or add an empty one."</p>
    </hgroup>
    <div class="starters">
      for model in examples.rooms key model.name {
        <button
          class="plain starter"
          aria-label="Start with {model.name}"
          on.click={add_room(model)}
        >
          <strong>{model.name}</strong>
          <Samples room={model}/>
        </button>
      }
    </div>
  </section>
}

view Samples(room: Room) {
  <span class="samples">
    for spot in room.spots { <Swatch surface={spot.surface}/> }
  </span>
}

view RoomList() {
  <Sortable
    items={store.site.rooms}
    id={room => room.id}
    name={room => room.name}
    label="Rooms"
    on.move={store.change(it => value.apply(edit it.site.rooms, room => room.id))}
  >
    view row(room) { <RoomButton room={room}/> }
  </Sortable>
}

view RoomButton(room: Room) {
  <button
    class="plain room"
    aria-label="Open {room.name}"
    aria-current={if @open_room?.id == room.id { "true" }}
    on.click={open(room.id)}
  >
    <strong>{wording.room_title(room)}</strong>
    <small class="muted">{wording.job_count(jobs.tally(jobs.jobs_in(room)))}</small>
    <Samples room={room}/>
  </button>
}

view AddRoomMenu() {
  <menus.Menu>
    view label() { <Icon name={icons.plus}/>"Add a room" }
    <menus.MenuItem on.click={add_room(examples.empty_room)}>"An empty room"</menus.MenuItem>
    for model in examples.rooms key model.name {
      <menus.MenuItem on.click={add_room(model)}>{model.name}</menus.MenuItem>
    }
  </menus.Menu>
}
