import widgets/toasts
import ./draft_field { DraftField }

// A figure that's edited where it's shown. Unless `on.enter` stores what was typed, the old one
// comes back.
pub view FigureField(figure: Str, on.enter: Text, ...DraftField) {
  <DraftField
    class="figure-field"
    inputmode="numeric"
    noun="figure"
    text={figure}
    on.enter={on.enter(value)}
    ...
  />
}

pub fn refuse(notice: Str) { toasts.show(notice, kind: :error) }
