import router
import unicode
import ./names

// A name that's edited where it's shown. If it's left blank, the old one comes back.
pub view NameField(name: Str, on.rename: Text, ...input) {
  var draft: Text? = none

  // Back and a reload take the field away without a change or a blur.
  task guard_draft {
    run while @draft is some(draft) and draft != name

    await router.ask_before_leaving("Leave without keeping the name that you're typing?")
  }

  fn keep_draft() {
    typed = @draft.take() else return
    if not names.is_blank(typed) { on.rename(unicode.trim(typed)) }
  }

  <input
    class="name-field"
    maxlength="60"
    autocomplete="off"
    value={@draft else name}
    on.input={@draft = value}
    on.change={keep_draft()}
    on.blur={keep_draft()}
    ...
  />
}
