import icons { Icon }
import widgets/menus
import widgets/toasts
import ./building { Room }
import ./figure_field { FigureField }
import ./figures { accept_count }
import ./name_field { NameField }
import ./spot_editor { SpotEditor }
import ./store
import ./surfaces { Surface }
import ./swatch { Swatch }

pub view RoomEditor(room: Room, on.duplicate) {
  fn rename(name: Str) {
    if not store.rename_room(room.id, name) {
      toasts.show("Another room is already called “{name}”.", kind: :error)
    }
  }

  <section class="panel" aria-label="Room">
    <header id="room-heading">
      <NameField
        class="room-name"
        aria-label="Room's name"
        name={room.name}
        on.rename={rename(value)}
      />
      <button class="ghost" on.click={on.duplicate()}>
        <Icon name={icons.copy_icon}/>"Duplicate"
      </button>
      <button class="ghost" on.click={store.change(it => it.site.remove_room(room.id))}>
        <Icon name={icons.trash_2}/>"Remove room"
      </button>
    </header>
    <div class="figures">
      <label>
        "Rooms like this"
        <FigureField
          figure="{room.count}"
          accept={accept_count}
          on.enter={store.change_room(room.id, it => it.count = value)}
        />
      </label>
      if room.spots.any(spot => not spot.dirt.is_empty()) {
        <small class="muted">
          "The ml of mix and the times a week are starting guesses. Open “Weekly use” to set your own."
        </small>
      }
    </div>
    if room.spots.is_empty() {
      <p class="empty">
        "Add each surface that gets cleaned here, and any that a splash could reach."
      </p>
    }
    <ul class="spots" tabindex="-1">
      for spot in room.spots { <SpotEditor room={room} spot={spot}/> }
    </ul>
    <AddSurfaceMenu room_id={room.id}/>
  </section>
}

view AddSurfaceMenu(room_id: Int) {
  fn add(surface: Surface) {
    store.change_room(room_id, it => _ = it.add_spot(surface.usual_name, surface))
  }

  <menus.Menu>
    view label() { <Icon name={icons.plus}/>"Add a surface" }
    for surface in Surface.all {
      <menus.MenuItem on.click={add(surface)}>
        <Swatch surface={surface}/>{surface.label}
      </menus.MenuItem>
    }
  </menus.Menu>
}
