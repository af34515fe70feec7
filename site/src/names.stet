// A card knows a room or a surface only by its name, so each needs one, and no two may read alike.
import unicode

// The blank Braille pattern is drawn as a space, though Unicode doesn't count it as one.
fn is_space(letter: Char) -> Bool { letter.is_space() or letter == '\u{2800}' }

// The last range has the marks that stand for a note or a picture in copied text.
fn is_invisible(letter: Char) -> Bool {
  unicode.is_default_ignorable(letter)
    or letter is '\u{0}'..='\u{1f}' | '\u{7f}'..='\u{9f}' | '\u{fff9}'..='\u{fffc}'
}

// Two names read alike if they differ only in their capitals, their spacing, or characters that
// don't show.
pub fn as_read(name: Str) -> Text {
  var seen = ""
  for letter in name.chars {
    if is_space(letter) {
      seen.push(' ')
    } else if not is_invisible(letter) {
      seen.push_char(letter)
    }
  }

  unicode.name_key(seen.words().list().join(" "))
}

// Whether there's nothing in it to see.
pub fn is_blank(name: Str) -> Bool {
  name.chars.all(letter => is_space(letter) or is_invisible(letter))
}

pub fn are_distinct(names: [Text]) -> Bool {
  claim result == names.all_distinct(name => as_read(name))

  Set.of(names.map(name => as_read(name))).size == names.size
}

pub fn is_taken(name: Str, names: [Text]) -> Bool {
  claim result == any other in names { as_read(other) == as_read(name) }

  wanted = as_read(name)
  names.any(other => as_read(other) == wanted)
}

// After "Office" come "Office 2" and "Office 3", and after "Suite 009" comes "Suite 010".
pub fn unused(wanted: Str, taken: [Text]) -> Text {
  claim not is_taken(result, taken)

  series = series_of(wanted)
  keys = Set.of(taken.map(other => as_read(other)))
  var name: Text = wanted, number = series.number
  while keys.has(as_read(name)) {
    number += 1
    name = "{series.prefix}{number.zero_pad(series.width)}"
  }

  name
}

// The copies of a name have this prefix, and count on from this number.
data Series { prefix: Text, number: Int = 1, width: Int = 1 }

const most_digits_counted_on = 9

fn series_of(name: Str) -> Series {
  (prefix, word) = unicode.split_suffix_where(unicode.trim(name), letter => not letter.is_space())
  if word.size <= most_digits_counted_on and word.parse_digits(10) is some(number) {
    return Series { prefix, number, width: word.size }
  }

  Series { prefix: "{name} " }
}

// Numbers the repeats, and then gives each blank its usual name. The blanks come last so that they
// never take a name from something that had one.
pub fn mended(names: [Text], usual: [Text]) -> List<Text> {
  require usual.size == names.size and usual.all(name => not is_blank(name))
  claim result.size == names.size and are_distinct(result)
  claim every name in result { not is_blank(name) }
  claim every at, name in names {
    is_blank(name) or is_taken(name, names[..at]) or result[at] == name
  }

  claim if are_distinct(names) and names.all(name => not is_blank(name)) { result == names }

  var told = told_apart(names)
  if not names.any(name => is_blank(name)) { return told }

  var taken = Set.of(told.map(name => as_read(name)))
  for at, name in names {
    invariant told.size == names.size and told.all_distinct(own => as_read(own))
    invariant told.all(own => taken.has(as_read(own)))
    invariant every place, own in told {
      not is_blank(own) or (place >= at and is_blank(names[place]))
    }

    if not is_blank(name) { continue }
    told[at] = if taken.has(as_read(usual[at])) {
      numbered(usual[at], taken)
    } else {
      copy usual[at]
    }

    taken.add(as_read(told[at]))
  }

  told
}

// A second "Room 101" becomes "Room 101 (2)", since "Room 102" would be some other room.
fn told_apart(names: [Text]) -> List<Text> {
  claim result.size == names.size and are_distinct(result)
  claim every at, name in names { is_taken(name, names[..at]) or result[at] == name }
  claim every at, name in names { is_blank(name) or not is_blank(result[at]) }
  claim if are_distinct(names) { result == names }

  keys = names.map(name => as_read(name))
  var told = List<Text>(), taken = Set.of(keys)
  for at, name in names {
    invariant told.size == at and told.all_distinct(own => as_read(own))
    invariant keys.all(key => taken.has(key)) and told.all(own => taken.has(as_read(own)))
    invariant every done, own in told {
      if keys[..done].has(keys[done]) { not keys.has(as_read(own)) } else { own == names[done] }
    }

    own = if keys[..at].has(keys[at]) { numbered(name, taken) } else { copy name }
    taken.add(as_read(own))
    told.push(own)
  }

  told
}

fn numbered(name: Str, taken: Set<Text>) -> Text {
  claim not taken.has(as_read(result)) and not is_blank(result)

  var number = 2
  while taken.has(as_read("{name} ({number})")) { number += 1 }
  "{name} ({number})"
}

expect as_read(" Café  FLOOR") == as_read("cafe\u{301} floor")
expect as_read("Room 1 2") != as_read("Room 12")
