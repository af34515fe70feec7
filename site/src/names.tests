fn as_marble(names: [Text]) -> List<Text> { mended(names, names.map(_ => Text("Vanity"))) }

test "a blank is numbered if its usual name is taken, and the others are named as without it" {
  expect as_marble(["", "Taps"]) == ["Vanity", "Taps"]
  expect as_marble(["", " ", ""]) == ["Vanity", "Vanity (2)", "Vanity (3)"]
  expect as_marble(["", "vanity", "Vanity (2)"]) == ["Vanity (3)", "vanity", "Vanity (2)"]
  expect as_marble(["", "Vanity", "Vanity"]) == ["Vanity (3)", "Vanity", "Vanity (2)"]
}
