fn washroom() -> Room {
  var room = Room { id: 1, name: "Washroom" }
  for surface in [Surface.chrome, :marble, :glass] { _ = room.add_spot(surface.label, surface) }
  room.set_neighbors(2, Set.of([1, 3]))
  room
}

fn neighbor_ids(room: Room) -> List<List<Int>> {
  room.spots.map(spot => room.neighbors(spot).map(other => other.id))
}

test "adjoining goes both ways, and isn't passed along" {
  expect neighbor_ids(washroom()) == [[2], [1, 3], [2]]
}

test "a mark can be taken off from the other side" {
  var room = washroom()
  room.set_neighbors(1, Set())
  expect neighbor_ids(room) == [[], [3], [2]]
}

test "a new spot doesn't inherit the neighbors of one that was removed" {
  var room = washroom()
  room.remove_spot(1)
  expect room.add_spot("Floor", :tile) == 1
  expect neighbor_ids(room) == [[3], [2], []]
}

test "copies of a room are numbered" {
  var site = Building { name: "Annex" }
  for _ in 0..2 { _ = site.add_room(washroom()) }
  _ = site.add_room(copy site.rooms[1])
  expect site.rooms.map(room => room.name) == ["Washroom", "Washroom 2", "Washroom 3"]
  expect site.is_well_formed()
}

test "repeated ids and marks that lead nowhere aren't well formed" {
  expect not Building { name: "", rooms: [washroom(), washroom()] }.is_well_formed()
  for spot in [
    Spot { id: 1, name: "", surface: :tile },
    Spot { id: 4, name: "", surface: :tile, adjoins: Set.of([4]) },
    Spot { id: 4, name: "", surface: :tile, adjoins: Set.of([9]) },
  ] {
    var room = washroom()
    room.spots.push(spot)
    expect not Building { name: "", rooms: [room] }.is_well_formed()
  }
}

test "rooms and spots are found by id, and not by position" {
  var room = washroom()
  room.remove_spot(1)
  site = Building { name: "Annex", rooms: [Room { id: 7, name: "Attic" }, room] }
  expect [1, 7, 2].map(id => site.room(id)?.id) == [some(1), some(7), none]
  expect [1, 2, 3].map(id => room.spot(id)?.surface) == [none, some(:marble), some(:glass)]
}

test "a choice lasts until it's replaced or forgotten, or its dirt is removed" {
  plain = Spot { id: 1, name: "Floor", surface: :tile, dirt: Set.of([Dirt.dust, :mud]) }
  var spot = copy plain
  spot.set_choice(:dust, :night_watch)
  spot.set_choice(:mud, :daybreak)
  spot.set_choice(:mud, :quarry)
  spot.set_choice(:gum, :cold_snap)
  expect spot.choices.map((dirt, bottle) => (dirt, bottle))
    == [(:dust, :night_watch), (:mud, :quarry)]

  spot.set_dirt(Set.of([Dirt.mud]))
  spot.set_dirt(plain.dirt)
  expect spot.choices.map((dirt, bottle) => (dirt, bottle)) == [(:mud, :quarry)]
  spot.set_choice(:mud, none)
  expect spot == plain
}
