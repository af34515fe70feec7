// A card knows a room or a surface only by its name, so no two may read alike.
import unicode

// Two names read alike if they differ only in their capitals or their spacing.
pub fn as_read(name: Str) -> Text { unicode.name_key(name.words().list().join(" ")) }

pub fn are_distinct(names: [Text]) -> Bool {
  claim result == names.all_distinct(name => as_read(name))

  Set.of(names.map(name => as_read(name))).size == names.size
}

expect as_read(" Café  FLOOR") == as_read("cafe\u{301} floor")
expect as_read("Room 1 2") != as_read("Room 12")
