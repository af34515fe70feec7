// The field behind "Usual dirt" and "Adjoins". Text that's left in one looks much like a mark that
// was made, and a mark that's missing can send an acid beside marble. So nothing that's typed here
// is dropped without her being told. When she leaves the field:
//
// - the whole name of an option is added, unless it's already there;
// - blank text is just cleared;
// - any other text is cleared, with a notice that quotes it.
import browser
import router
import text_search
import unicode
import widgets/combobox { MultiSelect, Option }
import widgets/toasts
import ./names { as_read, shows_nothing }

// `caption` is shown above the field. `label` is its name for a screen reader, and has to be unique
// on the page, since that's how it knows whether it has the focus.
pub view Picker(
  caption: Str,
  label: Str,
  chosen: [Option],
  options: [Option],
  on.change: List<Option>,
) {
  // What's in the field that hasn't been added yet.
  var typed = ""

  // MultiSelect keeps its own text, so it's cleared by drawing a new one.
  var times_cleared = 0

  // Back, a reload or a change in another tab takes the field away without a blur. She may not be
  // looking then, so that notice stays until it's dismissed.
  task guard_typed {
    run while not shows_nothing(@typed)

    on_exit(() => say_not_added(@typed, duration: 0s))
    await router.ask_before_leaving("Leave without adding what you're typing?")
  }

  fn say_not_added(text: Str, duration: Duration = 5s) {
    if shows_nothing(text) { return }
    toasts.show(
      "“{unicode.trim(text)}” wasn't added to “{caption}”.",
      kind: :error,
      duration: duration,
    )
  }

  fn add_or_clear_typed() {
    if @typed.is_empty() { return }

    // A look at another window is a blur too, but the focus stays here, and she'd miss a notice.
    if document.active_element?.get_attribute("aria-label") == label { return }

    // Emptying `typed` stops `guard_typed`, which then has nothing to give notice of.
    text = replace(edit @typed, "")
    @times_cleared += 1
    match options.first_where(option => as_read(option.label) == as_read(text)) {
      some(named) => if not chosen.has(named) { on.change(chosen + [named]) }
      none => say_not_added(text)
    }
  }

  <div class="picker">
    <small class="muted">{caption}</small>
    <MultiSelect
      key={@times_cleared}
      aria-label={label}
      placeholder="Add…"
      no_options="There's nothing more to add."
      chosen={chosen}
      options={options.filter(option => text_search.contains(option.label, @typed))}
      on.search={@typed = value}
      on.change={on.change(value)}
      on.blur={add_or_clear_typed()}
    />
  </div>
}
