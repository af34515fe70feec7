import ./examples

const bathroom = examples.hotel.rooms[0]

test "the descaler goes to the toilet, and the taps beside the marble are left uncovered" {
  lines = lines_for(bathroom, [:lemon_drop, :daybreak])
  expect lines.map(line => line.dirt_for(:lemon_drop)) == [[], [], [], [:limescale], []]
  expect lines.map(line => line.dirt_for(:daybreak))
    == [[:fingerprints], [], [:fingerprints], [], []]
  expect lines.map(line => line.dirt_for(none))
    == [[:limescale], [:soap_scum], [], [:germs], [:mold]]
}

test "a bottle that the room doesn't call for isn't listed, but is warned about" {
  kit = [Product.blast_furnace, :daybreak]
  expect bottles_used(lines_for(bathroom, kit), kit) == [:daybreak]
  expect kit.map(bottle => off_limits(bottle, bathroom)) == [["Vanity"], []]
}

test "each pair that clashes is listed once" {
  expect clashes([:lemon_drop, :daybreak, :white_flag, :skylark])
    == [(:lemon_drop, :white_flag), (:white_flag, :skylark)]
}
