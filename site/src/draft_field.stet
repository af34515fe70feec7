import router

// A field for something that's edited where it's shown. What's typed is only a draft until Enter is
// pressed or the field is left. Then it goes to `on.enter`, and the field shows `text` again, so a
// draft that isn't stored gives way to the old text. `noun` says what it holds, such as "name".
pub view DraftField(text: Str, noun: Str, on.enter: Text, ...input) {
  var draft: Text? = none

  // Back and a reload take the field away without a change or a blur.
  task guard_draft {
    run while @draft is some(draft) and draft != text

    await router.ask_before_leaving("Leave without keeping the {noun} that you're typing?")
  }

  fn enter_draft() { on.enter(@draft.take() else return) }

  <input
    autocomplete="off"
    value={@draft else text}
    on.input={@draft = value}
    on.change={enter_draft()}
    on.blur={enter_draft()}
    ...
  />
}
