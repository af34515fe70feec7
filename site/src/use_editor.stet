// How much mix each of a spot's jobs takes. It's folded to one line, so a room is easy to scan.
import unicode
import ./building { Spot }
import ./figure_field { FigureField, refuse }
import ./figures { Ml, Times, Use, read_whole }
import ./store
import ./surfaces { Dirt }

pub view UseEditor(room_id: Int, spot: Spot) {
  <details class="uses">
    <summary>
      <span>
        "Weekly use: "
        for at, dirt in spot.dirt_in_order() key dirt {
          if at > 0 { ", " }
          <span class="brief">{in_brief(dirt, spot.use_for(dirt))}</span>
        }
      </span>
    </summary>
    for dirt in spot.dirt_in_order() { <JobUse room_id={room_id} spot={spot} dirt={dirt}/> }
  </details>
}

fn in_brief(dirt: Dirt, given: Use) -> Text {
  "{unicode.lower(dirt.label)} {given.times} × {given.ml.with_commas()} ml"
}

view JobUse(room_id: Int, spot: Spot, dirt: Dirt) {
  fn set_ml(typed: Str) {
    job = dirt
    if read_whole(typed) is some(number) and Ml.of(number) is some(ml) {
      store.change_spot(room_id, spot.id, it => it.set_use(job, Use { ..it.use_for(job), ml }))
    } else {
      refuse("The ml of mix each time must be a whole number from 1 to 10,000.")
    }
  }

  fn set_times(typed: Str) {
    job = dirt
    if read_whole(typed) is some(number) and Times.of(number) is some(times) {
      store.change_spot(room_id, spot.id, it => it.set_use(job, Use { ..it.use_for(job), times }))
    } else {
      refuse("The times a week must be a whole number from 1 to 21.")
    }
  }

  <div class="job-use">
    <strong>{dirt.label}</strong>
    <label>
      <FigureField
        aria-label="{dirt.label} on {spot.name}: ml each time"
        figure={spot.use_for(dirt).ml.with_commas()}
        on.enter={set_ml(value)}
      />
      "ml each time"
    </label>
    <label>
      <FigureField
        class="times"
        aria-label="{dirt.label} on {spot.name}: times a week"
        figure="{spot.use_for(dirt).times}"
        on.enter={set_times(value)}
      />
      "times a week"
    </label>
  </div>
}
