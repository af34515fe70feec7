import widgets/toasts
import ./draft_field { DraftField }
import ./figures { Refusal }

// A figure that's edited where it's shown. If `accept` refuses what's typed, a notice says why, and
// the old figure comes back.
pub view FigureField<T: Copy + Owned>(
  figure: Str,
  accept: fn(Str) -> T fails Refusal,
  on.enter: T,
  ...DraftField,
) {
  fn enter(typed: Str) {
    accepted = accept(typed) catch refusal {
      toasts.show(refusal.notice, kind: :error)
      return
    }

    on.enter(accepted)
  }

  <DraftField
    class="figure-field"
    inputmode="numeric"
    noun="figure"
    text={figure}
    on.enter={enter(value)}
    ...
  />
}
