import ./examples

const bathroom = examples.hotel.rooms[0]

test "the descaler goes to the toilet, and the taps beside the marble are left uncovered" {
  lines = lines_for(bathroom, [:lemon_drop, :daybreak])
  expect lines.map(line => line.dirt_for(:lemon_drop)) == [[], [], [], [:limescale], []]
  expect lines.map(line => line.dirt_for(:daybreak))
    == [[:fingerprints], [], [:fingerprints], [], []]
  expect lines.map(line => line.dirt_for(none))
    == [[:limescale], [:soap_scum], [], [:germs], [:mold]]
}

test "a bottle that the room doesn't call for isn't listed, but is warned about" {
  kit = [Product.blast_furnace, :daybreak]
  expect bottles_used(lines_for(bathroom, kit), kit) == [:daybreak]
  expect kit.map(bottle => off_limits(bottle, bathroom)) == [["Vanity"], []]
}

test "a neighbor is named once, even with no dirt, and its own neighbors aren't" {
  room = Room {
    id: 1,
    name: "Spa",
    spots: [
      Spot { id: 1, name: "Mirror", surface: :glass },
      Spot { id: 2, name: "Vanity", surface: :marble, adjoins: Set.of([4, 3, 1]) },
      Spot { id: 3, name: "Floor", surface: :terrazzo },
      Spot { id: 4, name: "Taps", surface: :chrome, adjoins: Set.of([3]) },
      Spot { id: 5, name: "Basin", surface: :porcelain, adjoins: Set.of([4]) },
    ],
  }

  expect off_limits(:lemon_drop, room) == ["Vanity", "Floor"]
  expect too_close(:lemon_drop, room) == ["Mirror", "Taps"]
}
