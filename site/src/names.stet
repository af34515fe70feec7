// A card knows a room or a surface only by its name, so each needs one, and no two may read alike.
//
// A name that's taken is numbered in one of two ways. Something that's added on the page is one
// more of its kind, so it counts on, from "Room 101" to "Room 102". A repeat in a file or a saved
// plan gets parentheses, as in "Room 101 (2)", since there "Room 102" would be some other room.
import unicode

// The blank Braille pattern is drawn as a space, though Unicode doesn't count it as one.
fn is_space(letter: Char) -> Bool { letter.is_space() or letter == '\u{2800}' }

// The last range has the marks that stand for a note or a picture in copied text.
fn is_invisible(letter: Char) -> Bool {
  unicode.is_default_ignorable(letter)
    or letter is '\u{0}'..='\u{1f}' | '\u{7f}'..='\u{9f}' | '\u{fff9}'..='\u{fffc}'
}

// Two names read alike if they differ only in their capitals, their spacing, or characters that
// don't show.
pub fn as_read(name: Str) -> Text {
  var seen = ""
  for letter in name.chars {
    if is_space(letter) {
      seen.push(' ')
    } else if not is_invisible(letter) {
      seen.push_char(letter)
    }
  }

  unicode.name_key(seen.words().list().join(" "))
}

// Whether a name is blank. The built-in `is_blank` isn't enough, since it lets an invisible one
// through.
pub fn shows_nothing(name: Str) -> Bool {
  name.chars.all(letter => is_space(letter) or is_invisible(letter))
}

pub fn all_read_differently(names: [Text]) -> Bool {
  claim result == names.all_distinct(name => as_read(name))

  Set.of(names.map(name => as_read(name))).size == names.size
}

pub fn is_taken(name: Str, names: [Text]) -> Bool {
  claim result == any other in names { as_read(other) == as_read(name) }

  wanted = as_read(name)
  names.any(other => as_read(other) == wanted)
}

// After "Office" come "Office 2" and "Office 3", and after "Suite 009" comes "Suite 010".
pub fn free_by_counting_on(wanted: Str, taken: [Text]) -> Text {
  claim not is_taken(result, taken)

  series = series_of(wanted)
  keys = Set.of(taken.map(other => as_read(other)))
  var name: Text = wanted, number = series.number
  while keys.has(as_read(name)) {
    number += 1
    name = "{series.prefix}{number.zero_pad(series.width)}"
  }

  name
}

// The copies of a name have this prefix, and count on from this number.
data Series { prefix: Text, number: Int = 1, width: Int = 1 }

const most_digits_counted_on = 9

fn series_of(name: Str) -> Series {
  (prefix, word) = unicode.split_suffix_where(unicode.trim(name), letter => not letter.is_space())
  if word.size <= most_digits_counted_on and word.parse_digits(10) is some(number) {
    return Series { prefix, number, width: word.size }
  }

  Series { prefix: "{name} " }
}

// Renames the repeats, and then gives each blank its usual name. The blanks come last so that they
// never take a name from something that had one.
pub fn mended_by_parentheses(names: [Text], usual: [Text]) -> List<Text> {
  require usual.size == names.size and usual.all(name => not shows_nothing(name))
  claim result.size == names.size and all_read_differently(result)
  claim every name in result { not shows_nothing(name) }
  claim every at, name in names {
    shows_nothing(name) or is_taken(name, names[..at]) or result[at] == name
  }

  claim if all_read_differently(names) and names.all(name => not shows_nothing(name)) {
    result == names
  }

  keys = names.map(name => as_read(name))
  told_apart = renamed_by_parentheses(names, names, at => keys[..at].has(keys[at]))
  if not names.any(name => shows_nothing(name)) { return told_apart }
  renamed_by_parentheses(told_apart, usual, at => shows_nothing(names[at]))
}

// Replaces some of the names, in order, each with a free form of the one that's wanted in its
// place.
fn renamed_by_parentheses(
  names: [Text],
  wanted: [Text],
  is_renamed: pure fn(Size) -> Bool,
) -> List<Text> {
  require wanted.size == names.size
  claim result.size == names.size
  claim every at, name in names {
    if is_renamed(at) {
      is_alone(at, result) and (shows_nothing(wanted[at]) or not shows_nothing(result[at]))
    } else {
      result[at] == name
    }
  }

  var renamed: List<Text> = names, taken = Set.of(names.map(name => as_read(name)))
  for at in 0..names.size {
    invariant renamed.size == names.size and renamed.all(name => taken.has(as_read(name)))
    invariant every place, name in renamed {
      if place < at and is_renamed(place) {
        is_alone(place, renamed) and (shows_nothing(wanted[place]) or not shows_nothing(name))
      } else {
        name == names[place]
      }
    }

    if not is_renamed(at) { continue }
    renamed[at] = free_by_parentheses(wanted[at], taken)
    taken.add(as_read(renamed[at]))
  }

  renamed
}

// Whether no other name in the list reads like this one.
spec fn is_alone(at: Size, names: [Text]) -> Bool {
  at < names.size
    and every place, other in names { place == at or as_read(other) != as_read(names[at]) }
}

// After "Floor" come "Floor (2)" and "Floor (3)". `taken` has the other names as they're read.
fn free_by_parentheses(wanted: Str, taken: Set<Text>) -> Text {
  claim not taken.has(as_read(result))
  claim shows_nothing(wanted) or not shows_nothing(result)

  var name: Text = wanted, number = 1
  while taken.has(as_read(name)) {
    number += 1
    name = "{wanted} ({number})"
  }

  name
}

expect as_read(" Café  FLOOR") == as_read("cafe\u{301} floor")
expect as_read("Room 1 2") != as_read("Room 12")
