import unicode
import ./draft_field { DraftField }
import ./names

// A name that's edited where it's shown. If it's left blank, the old one comes back.
pub view NameField(name: Str, on.rename: Text, ...DraftField) {
  <DraftField
    class="name-field"
    maxlength="60"
    noun="name"
    text={name}
    on.enter={if not names.shows_nothing(value) { on.rename(unicode.trim(value)) }}
    ...
  />
}
