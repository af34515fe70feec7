// Starting on another building, and keeping one in a file.
import browser
import icons { Icon }
import json
import uploads
import widgets/dialog
import widgets/menus
import widgets/toasts
import ./building { Building }
import ./examples
import ./plan { Plan, read_plan_file }
import ./store

pub live is_example = store.site == examples.hotel or store.site == examples.school

live is_untouched = [examples.hotel, examples.school, examples.empty_building].any(
  site => store.whole_plan == Plan(site)
)

// Undo doesn't outlast a reload, so this asks before it replaces anything that's someone's own.
fn replace_plan(next: Plan) {
  if not @is_untouched {
    is_agreed = await dialog.confirm(
      "Replace {store.site.name}?",
      detail: "This page holds one building at a time, with its figures, your choices, its cart and the products that you've ruled out. "
        + "To keep these, save them to a file first.",
      accept: "Replace it",
      is_destructive: true,
    )
    if not is_agreed { return }
  }

  store.change(it => it = copy next)
}

pub action start_on(site: Building) {
  skip if running

  await replace_plan(Plan(site))
}

action open_file(file: File) {
  queue if running

  text = await Files.read_text(file)
  opened = read_plan_file(text else "") else {
    toasts.show("That file isn't a building that was saved from this page.", kind: :error)
    return
  }

  @from_file = opened
}

var from_file: Plan? = none

// `open_file` can't ask for itself. A question that comes from the file field's handler is declined
// at once, with a notice that the page has changed.
task load_from_file {
  run while @from_file is not none
  restart on @from_file

  if @from_file is some(opened) { await replace_plan(copy opened) }
  @from_file = none
}

fn save_file() {
  Files.download(File([json.encode(store.whole_plan)], "{store.site.name}.json"))
}

pub view UnreadableNotice() {
  fn download() {
    text = store.saved_text() else return
    Files.download(File([text], "Unreadable building.json"))
  }

  if store.is_unreadable {
    <div class="alert warning unreadable" role="alert">
      <p>
        "The building that was last saved in this browser can't be read, so it isn't the one shown. "
        "To keep a copy, download it before you change anything."
      </p>
      <button on.click={download()}>"Download it"</button>
    </div>
  }
}

pub view BuildingFiles() {
  <div class="files">
    <menus.Menu class="ghost small">
      view label() { <Icon name={icons.building_2}/>"New" }
      <menus.MenuItem on.click={start_on(examples.empty_building)}>
        "An empty building"
      </menus.MenuItem>
      <menus.MenuItem on.click={start_on(examples.hotel)}>"The example hotel"</menus.MenuItem>
      <menus.MenuItem on.click={start_on(examples.school)}>"The example school"</menus.MenuItem>
    </menus.Menu>
    <uploads.FileButton
      class="ghost small"
      accept=".json"
      multiple={false}
      on.files={for file in value { open_file(file) }}
    >
      <Icon name={icons.folder_open}/>"Open"
    </uploads.FileButton>
    <button class="ghost small" data-tip="Save a copy to a file" on.click={save_file()}>
      <Icon name={icons.download}/>"Save"
    </button>
  </div>
}
