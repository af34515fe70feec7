// One row of a room: what a spot is made of, what gets on it, and what it adjoins.
import browser
import icons { Icon }
import router
import text_search
import unicode
import widgets/combobox { MultiSelect, Option }
import widgets/toasts
import ./building { Room, Spot }
import ./jobs
import ./name_field { NameField }
import ./names { as_read, is_blank }
import ./store
import ./surfaces { Dirt, Surface }
import ./swatch { Swatch }
import ./use_editor { UseEditor }
import ./wording

pub view SpotEditor(room: Room, spot: Spot) {
  fn rename(name: Str) {
    if not store.rename_spot(room.id, spot.id, name) {
      toasts.show("Another surface in this room is already called “{name}”.", kind: :error)
    }
  }

  fn set_dirt(chosen: [Option]) {
    dirt = Set.of(chosen.filter_map(option => Dirt.from_name(option.value)))
    store.change_spot(room.id, spot.id, it => it.set_dirt(dirt))
  }

  fn set_neighbors(chosen: [Option]) {
    ids = Set.of(chosen.filter_map(option => option.value.to_int()))
    id = spot.id
    store.change_room(room.id, it => it.set_neighbors(id, ids))
  }

  <li>
    <Swatch surface={spot.surface}/>
    <div class="what">
      <NameField aria-label="Name of {spot.name}" name={spot.name} on.rename={rename(value)}/>
      <select
        aria-label="Material of {spot.name}"
        value={spot.surface}
        on.change={store.change_spot(room.id, spot.id, it => it.surface = value)}
      >
        for surface in Surface.all { <option value={surface.name}>{surface.label}</option> }
      </select>
    </div>
    <Picker
      caption="Usual dirt"
      label="Dirt on {spot.name}"
      chosen={spot.dirt_in_order().map(dirt_option)}
      options={Dirt.all.map(dirt_option)}
      on.change={set_dirt(value)}
    />
    <Picker
      caption="Adjoins"
      label="What adjoins {spot.name}"
      chosen={room.neighbors(spot).map(spot_option)}
      options={room.spots.filter(other => other.id != spot.id).map(spot_option)}
      on.change={set_neighbors(value)}
    />
    <button
      class="ghost icon"
      aria-label="Remove the surface {spot.name}"
      on.click={store.change_room(room.id, it => it.remove_spot(spot.id))}
    >
      <Icon name={icons.trash_2}/>
    </button>
    if not spot.dirt.is_empty() { <UseEditor room_id={room.id} spot={spot}/> }
    <Notes room={room} spot={spot}/>
  </li>
}

// What follows from the row, so that the cost of a mark is seen where it's made.
view Notes(room: Room, spot: Spot) {
  live work = jobs.jobs_on(room, spot)
  live barred = jobs.barred_by_neighbors(store.offered, @work)
  live impossible = jobs.uncovered(store.offered, @work).map(job => unicode.lower(job.dirt.label))

  <div class="notes">
    if not @barred.is_empty() {
      <small class="muted">
        <Icon name={icons.shield_check}/>
        "Kept off, to protect what adjoins it: {wording.listing(@barred.map(product => product.title))}."
      </small>
    }
    if not @impossible.is_empty() {
      <small class="impossible">
        <Icon name={icons.triangle_alert}/>
        "Nothing on offer can safely remove the {wording.listing(@impossible)}."
      </small>
    }
  </div>
}

fn dirt_option(dirt: Dirt) -> Option { Option { value: dirt.name, label: dirt.label } }

fn spot_option(spot: Spot) -> Option { Option { value: "{spot.id}", label: spot.name } }

view Picker(
  caption: Str,
  label: Str,
  chosen: [Option],
  options: [Option],
  on.change: List<Option>,
) {
  var typed = ""

  // MultiSelect keeps its own text, so it's cleared by drawing a new one.
  var times_cleared = 0

  // Back, a reload or a change in another tab takes the field away without a blur. She may not be
  // looking then, so that notice stays until it's dismissed.
  task guard_typed {
    run while not is_blank(@typed)

    on_exit(() => say_not_added(@typed, duration: 0s))
    await router.ask_before_leaving("Leave without adding what you're typing?")
  }

  fn say_not_added(text: Str, duration: Duration = 5s) {
    if is_blank(text) { return }
    toasts.show(
      "“{unicode.trim(text)}” wasn't added to “{caption}”.",
      kind: :error,
      duration: duration,
    )
  }

  fn settle() {
    if @typed.is_empty() { return }

    // A look at another window is a blur too, but the focus stays here, and she'd miss a notice.
    if document.active_element?.get_attribute("aria-label") == label { return }

    text = replace(edit @typed, "")
    @times_cleared += 1
    match options.first_where(option => as_read(option.label) == as_read(text)) {
      some(named) => if not chosen.has(named) { on.change(chosen + [named]) }
      none => say_not_added(text)
    }
  }

  <div class="picker">
    <small class="muted">{caption}</small>
    <MultiSelect
      key={@times_cleared}
      aria-label={label}
      placeholder="Add…"
      no_options="There's nothing more to add."
      chosen={chosen}
      options={options.filter(option => text_search.contains(option.label, @typed))}
      on.search={@typed = value}
      on.change={on.change(value)}
      on.blur={settle()}
    />
  </div>
}
