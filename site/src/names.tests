fn as_marble(names: [Text]) -> List<Text> { mended(names, names.map(_ => Text("Vanity"))) }

test "a blank is numbered if its usual name is taken, and the others are named as without it" {
  expect as_marble(["", "Taps"]) == ["Vanity", "Taps"]
  expect as_marble(["", " ", ""]) == ["Vanity", "Vanity (2)", "Vanity (3)"]
  expect as_marble(["", "vanity", "Vanity (2)"]) == ["Vanity (3)", "vanity", "Vanity (2)"]
  expect as_marble(["", "Vanity", "Vanity"]) == ["Vanity (3)", "Vanity", "Vanity (2)"]
}

fn copy_of(name: Str, others: [Text] = []) -> Text { unused(name, [Text(name)] + others) }

test "a copy takes the next higher number that's free, at the same width" {
  expect copy_of("Room 101", others: ["room  102", "Room 104"]) == "Room 103"
  expect copy_of("Suite 009", others: ["Suite 10"]) == "Suite 010"
  expect copy_of("Room 0") == "Room 1" and copy_of("Room 99") == "Room 100"
  expect copy_of("Floor 2 room 07") == "Floor 2 room 08"
  expect copy_of("101") == "102"
  expect copy_of("Room 101 ") == "Room 102" and copy_of("Room\u{a0}101") == "Room\u{a0}102"
  expect copy_of("Bay 999999999") == "Bay 1000000000"
}

test "a name that doesn't end in a word of one to nine digits is numbered from 2" {
  expect copy_of("Office", others: ["Office 2"]) == "Office 3"
  expect copy_of("Bay 1234567890") == "Bay 2"
  for name in ["Room101", "Room 10b", "Room -1", "Room 1.5", "Room 101 (2)", "1234567890"] {
    expect copy_of(name) == "{name} 2"
  }
}

test "a name that's free is kept" { expect unused("Room 101", ["Room 102"]) == "Room 101" }
