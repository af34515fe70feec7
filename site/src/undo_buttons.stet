import icons { Icon }
import widgets/shortcuts { Command }
import ./store

type Move = back | forward

const commands: List<Command<Move>> = [
  Command { id: :back, label: "Undo", keys: "mod+z" },
  Command { id: :forward, label: "Redo", keys: "mod+shift+z" },
]

var listener = shortcuts.Listener()

pub fn press(key: KeyEvent) {
  move = @listener.press(key, commands) else return
  match move {
    :back => store.go_back()
    :forward => store.go_forward()
  }
}

pub view UndoButtons() {
  <button
    class="ghost icon"
    aria-label="Undo"
    data-tip="Undo"
    disabled={not store.can_undo}
    on.click={store.go_back()}
  >
    <Icon name={icons.undo_2}/>
  </button>
  <button
    class="ghost icon"
    aria-label="Redo"
    data-tip="Redo"
    disabled={not store.can_redo}
    on.click={store.go_forward()}
  >
    <Icon name={icons.redo_2}/>
  </button>
}
