fn as_marble(names: [Text]) -> List<Text> {
  mended_by_parentheses(names, names.map(_ => Text("Vanity")))
}

test "a blank is numbered if its usual name is taken, and the others are named as without it" {
  expect as_marble(["", "Taps"]) == ["Vanity", "Taps"]
  expect as_marble(["", " ", ""]) == ["Vanity", "Vanity (2)", "Vanity (3)"]
  expect as_marble(["", "vanity", "Vanity (2)"]) == ["Vanity (3)", "vanity", "Vanity (2)"]
  expect as_marble(["", "Vanity", "Vanity"]) == ["Vanity (3)", "Vanity", "Vanity (2)"]
}

fn copy_of(name: Str, others: [Text] = []) -> Text {
  free_by_counting_on(name, [Text(name)] + others)
}

test "a copy takes the next higher number that's free, at the same width" {
  expect copy_of("Room 101", others: ["room  102", "Room 104"]) == "Room 103"
  expect copy_of("Suite 009", others: ["Suite 10"]) == "Suite 010"
  expect copy_of("Room 0") == "Room 1" and copy_of("Room 99") == "Room 100"
  expect copy_of("Floor 2 room 07") == "Floor 2 room 08"
  expect copy_of("101") == "102"
  expect copy_of("Room 101 ") == "Room 102" and copy_of("Room\u{a0}101") == "Room\u{a0}102"
  expect copy_of("Bay 999999999") == "Bay 1000000000"
}

test "a name that doesn't end in a word of one to nine digits is numbered from 2" {
  expect copy_of("Office", others: ["Office 2"]) == "Office 3"
  expect copy_of("Wing 1234567890") == "Wing 1234567890 2"
  expect copy_of("Wing 1234567890 2", others: ["Wing 1234567890"]) == "Wing 1234567890 3"
  for name in ["Room101", "Room 10b", "Room -1", "Room 1.5", "Room 101 (2)", "1234567890"] {
    expect copy_of(name) == "{name} 2"
  }
}

test "a copy keeps its whole name, but for a last word of one to nine digits" {
  start = each("", "Wing ", "Wing\u{a0}", "Wing 7 ", "Wing")
  digits = each("0", "1", "9").repeat(each(1..25))
  is_counted_on = digits.size <= 9 and start != "Wing"
  copied = copy_of("{start}{digits}")
  if is_counted_on {
    expect copied.strip_prefix(start)?.to_int() == digits.to_int().map(number => number + 1)
  } else {
    expect copied == "{start}{digits} 2"
  }
}

test "a name that's free is kept" {
  expect free_by_counting_on("Room 101", ["Room 102"]) == "Room 101"
}

fn having(property: Str) -> List<Char> {
  ranges = unicode.property_ranges(property) else panic("no such property")
  var found = List<Char>()
  for pair in ranges.chunks(2) {
    for code in pair[0]..=pair[1] { found.push(Char(code)) }
  }

  found
}

// Besides those that Unicode lists, there's the blank Braille pattern, the control characters, and
// the marks that stand for a note or a picture in copied text.
fn spaces() -> List<Char> { having("White_Space") + ['\u{2800}'] }

fn invisibles() -> List<Char> {
  having("Default_Ignorable_Code_Point")
    + ['\u{0}', '\u{1f}', '\u{7f}', '\u{9f}', '\u{fff9}', '\u{fffa}', '\u{fffb}', '\u{fffc}']
}

test "every kind of space counts as a space, and every invisible character as nothing" {
  for space in spaces() {
    expect is_taken("{space}Bar{space}{space}top{space}", ["Bar top"])
    expect not is_taken("Bar{space}top", ["Bartop"])
  }

  for nothing in invisibles() {
    expect is_taken("{nothing} Cafe{nothing}\u{301} {nothing} b{nothing}ar", ["Café bar"])
    expect not is_taken("Bar{nothing}top", ["Bar top"])
  }
}

test "a name with nothing to see is given its usual one" {
  for unseen in spaces() + invisibles() { expect as_marble(["{unseen}"]) == ["Vanity"] }
}

test "names that a reader could tell apart, or that are in different alphabets, stay different" {
  expect all_read_differently([
    "Taps", "T\u{430}ps", "\u{3a4}aps", "Táps", "Ta ps", "Ta-ps", "Taps.", "Taps 2", "Taps²",
    "Taps 🚰", "水栓",
  ])
}
