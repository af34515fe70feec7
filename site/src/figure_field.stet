import router
import widgets/toasts

// A figure that's edited where it's shown. Unless `on.enter` stores what was typed, the old one
// comes back.
pub view FigureField(figure: Str, on.enter: Text, ...input) {
  var draft: Text? = none

  // Back and a reload take the field away without a change or a blur.
  task guard_draft {
    run while @draft is some(draft) and draft != figure

    await router.ask_before_leaving("Leave without keeping the figure that you're typing?")
  }

  fn keep_draft() { on.enter(@draft.take() else return) }

  <input
    class="figure-field"
    inputmode="numeric"
    autocomplete="off"
    value={@draft else figure}
    on.input={@draft = value}
    on.change={keep_draft()}
    on.blur={keep_draft()}
    ...
  />
}

pub fn refuse(notice: Str) { toasts.show(notice, kind: :error) }
