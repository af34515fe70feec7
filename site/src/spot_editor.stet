// One row of a room: what a spot is made of, what gets on it, and what it adjoins.
import icons { Icon }
import unicode
import widgets/combobox { Option }
import widgets/toasts
import ./building { Room, Spot }
import ./jobs
import ./name_field { NameField }
import ./picker { Picker }
import ./store
import ./surfaces { Dirt, Surface }
import ./swatch { Swatch }
import ./use_editor { UseEditor }
import ./wording

pub view SpotEditor(room: Room, spot: Spot) {
  fn rename(name: Str) {
    if not store.rename_spot(room.id, spot.id, name) {
      toasts.show("Another surface in this room is already called “{name}”.", kind: :error)
    }
  }

  fn set_dirt(chosen: [Option]) {
    dirt = Set.of(chosen.filter_map(option => Dirt.from_name(option.value)))
    store.change_spot(room.id, spot.id, it => it.set_dirt(dirt))
  }

  fn set_neighbors(chosen: [Option]) {
    ids = Set.of(chosen.filter_map(option => option.value.to_int()))
    id = spot.id  // The change can't read a parameter itself, as `store.change` explains.
    store.change_room(room.id, it => it.set_neighbors(id, ids))
  }

  <li>
    <Swatch surface={spot.surface}/>
    <div class="what">
      <NameField aria-label="Name of {spot.name}" name={spot.name} on.rename={rename(value)}/>
      <select
        aria-label="Material of {spot.name}"
        value={spot.surface}
        on.change={store.change_spot(room.id, spot.id, it => it.surface = value)}
      >
        for surface in Surface.all { <option value={surface.name}>{surface.label}</option> }
      </select>
    </div>
    <Picker
      caption="Usual dirt"
      label="Dirt on {spot.name}"
      chosen={spot.dirt_in_order().map(dirt_option)}
      options={Dirt.all.map(dirt_option)}
      on.change={set_dirt(value)}
    />
    <Picker
      caption="Adjoins"
      label="What adjoins {spot.name}"
      chosen={room.neighbors(spot).map(spot_option)}
      options={room.spots.filter(other => other.id != spot.id).map(spot_option)}
      on.change={set_neighbors(value)}
    />
    <button
      class="ghost icon"
      aria-label="Remove the surface {spot.name}"
      on.click={store.change_room(room.id, it => it.remove_spot(spot.id))}
    >
      <Icon name={icons.trash_2}/>
    </button>
    if not spot.dirt.is_empty() { <UseEditor room_id={room.id} spot={spot}/> }
    <Notes room={room} spot={spot}/>
  </li>
}

// What follows from the row, so that the cost of a mark is seen where it's made.
view Notes(room: Room, spot: Spot) {
  live work = jobs.jobs_on(room, spot)
  live barred = jobs.barred_by_neighbors(store.offered, @work)
  live impossible = jobs.uncovered(store.offered, @work).map(job => unicode.lower(job.dirt.label))

  <div class="notes">
    if not @barred.is_empty() {
      <small class="muted">
        <Icon name={icons.shield_check}/>
        "Kept off, to protect what adjoins it: {wording.listing(@barred.map(product => product.title))}."
      </small>
    }
    if not @impossible.is_empty() {
      <small class="impossible">
        <Icon name={icons.triangle_alert}/>
        "Nothing on offer can safely remove the {wording.listing(@impossible)}."
      </small>
    }
  </div>
}

fn dirt_option(dirt: Dirt) -> Option { Option { value: dirt.name, label: dirt.label } }

fn spot_option(spot: Spot) -> Option { Option { value: "{spot.id}", label: spot.name } }
