// How much mix each of a spot's jobs takes. It's folded to one line, so a room is easy to scan.
import unicode
import ./building { Spot }
import ./figure_field { FigureField }
import ./figures { Use, accept_ml, accept_times }
import ./store
import ./surfaces { Dirt }

pub view UseEditor(room_id: Int, spot: Spot) {
  <details class="uses">
    <summary>
      <span>
        "Weekly use: "
        for at, dirt in spot.dirt_in_order() key dirt {
          if at > 0 { ", " }
          <span class="brief">{in_brief(dirt, spot.use_for(dirt))}</span>
        }
      </span>
    </summary>
    for dirt in spot.dirt_in_order() { <JobUse room_id={room_id} spot={spot} dirt={dirt}/> }
  </details>
}

fn in_brief(dirt: Dirt, given: Use) -> Text {
  "{unicode.lower(dirt.label)} {given.times} × {given.ml.with_commas()} ml"
}

view JobUse(room_id: Int, spot: Spot, dirt: Dirt) {
  <div class="job-use">
    <strong>{dirt.label}</strong>
    <label>
      <FigureField
        aria-label="{dirt.label} on {spot.name}: ml each time"
        figure={spot.use_for(dirt).ml.with_commas()}
        accept={accept_ml}
        on.enter={store.change_use(room_id, spot.id, dirt, it => it.ml = value)}
      />
      "ml each time"
    </label>
    <label>
      <FigureField
        class="times"
        aria-label="{dirt.label} on {spot.name}: times a week"
        figure="{spot.use_for(dirt).times}"
        accept={accept_times}
        on.enter={store.change_use(room_id, spot.id, dirt, it => it.times = value)}
      />
      "times a week"
    </label>
  </div>
}
