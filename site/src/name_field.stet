import unicode

// A name that's edited where it's shown. If it's left blank, the old one comes back.
pub view NameField(name: Str, on.rename: Text, ...input) {
  <input
    class="name-field"
    maxlength="60"
    autocomplete="off"
    value={name}
    on.change={
      typed = unicode.trim(value)
      if not typed.is_empty() { on.rename(typed) }
    }
    ...
  />
}
