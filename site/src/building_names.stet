// What a building, its rooms and their spots are called: the rule that each has a name of its own,
// renaming, and mending the names of one that's loaded. names.stet says when two names read alike.
part of building

pub const new_building_name = "New building"
pub const new_room_name = "New room"

// No card could be taken for another room's, nor a row for another surface's.
pub fn Building.has_distinct_names(self) -> Bool {
  claim result
    == (@rooms.all_distinct(room => as_read(room.name))
      and every room in @rooms { room.has_distinct_names() })

  names.all_read_differently(@rooms.map(room => room.name))
    and @rooms.all(room => room.has_distinct_names())
}

fn Room.has_distinct_names(self) -> Bool {
  claim result == @spots.all_distinct(spot => as_read(spot.name))

  names.all_read_differently(@spots.map(spot => spot.name))
}

// Whatever a card mentions, it has something to call it by.
pub fn Building.is_all_named(self) -> Bool {
  claim result
    == (not shows_nothing(@name)
      and every room in @rooms { not shows_nothing(room.name) and room.is_all_named() })

  not shows_nothing(@name)
    and @rooms.all(room => not shows_nothing(room.name) and room.is_all_named())
}

fn Room.is_all_named(self) -> Bool { @spots.all(spot => not shows_nothing(spot.name)) }

// Returns false, and changes nothing, if another room's name reads the same.
pub fn Building.rename_room(edit self, id: Int, name: Str) -> Bool {
  claim result == every room in old @rooms { room.id == id or as_read(room.name) != as_read(name) }
  claim @name == old @name
    and identical(@rooms, old @rooms.map(room => if result and room.id == id {
      Room { ..room, name }
    } else {
      room
    }))

  claim if old @is_well_formed() and old @has_distinct_names() { @has_distinct_names() }

  if names.is_taken(name, @rooms.filter(room => room.id != id).map(room => room.name)) {
    return false
  }

  for edit room in @rooms {
    if room.id == id { room.name = name }
  }

  true
}

// Returns false, and changes nothing, if another spot's name reads the same.
pub fn Room.rename_spot(edit self, id: Int, name: Str) -> Bool {
  claim result == every spot in old @spots { spot.id == id or as_read(spot.name) != as_read(name) }
  claim @id == old @id
    and @name == old @name
    and @count == old @count
    and identical(@spots, old @spots.map(spot => if result and spot.id == id {
      Spot { ..spot, name }
    } else {
      spot
    }))

  claim if has_sound_ids(old self) and old @has_distinct_names() { @has_distinct_names() }

  if names.is_taken(name, @spots.filter(spot => spot.id != id).map(spot => spot.name)) {
    return false
  }

  for edit spot in @spots {
    if spot.id == id { spot.name = name }
  }

  true
}

// For a building that comes from a file or from the browser's storage, where names may be blank or
// may repeat.
pub fn Building.mend_names(edit self) {
  claim @has_distinct_names()
  claim @is_all_named()
  claim if old @has_distinct_names() and old @is_all_named() { identical(self, old self) }
  claim is_renaming_of(self, old self)

  if shows_nothing(@name) { @name = new_building_name }
  told =
    names.mended_by_parentheses(@rooms.map(room => room.name), @rooms.map(_ => Text(new_room_name)))
  for at, edit room in @rooms {
    room.name = told[at]
    room.mend_names()
  }
}

fn Room.mend_names(edit self) {
  claim @has_distinct_names()
  claim @is_all_named()
  claim if old @has_distinct_names() and old @is_all_named() { identical(self, old self) }
  claim @id == old @id and @name == old @name and @count == old @count
  claim differ_only_in_names(@spots, old @spots)

  told = names.mended_by_parentheses(
    @spots.map(spot => spot.name),
    @spots.map(spot => Text(spot.surface.usual_name)),
  )
  for at, edit spot in @spots { spot.name = told[at] }
}

// Whether all that differs is what the rooms and the spots are called, and the building too if its
// name was blank.
pub spec fn is_renaming_of(now: Building, was: Building) -> Bool {
  now.name == (if shows_nothing(was.name) { new_building_name } else { was.name })
    and now.rooms.size == was.rooms.size
    and every at, room in now.rooms {
      room.id == was.rooms[at].id
        and room.count == was.rooms[at].count
        and differ_only_in_names(room.spots, was.rooms[at].spots)
    }
}

spec fn differ_only_in_names(now: [Spot], was: [Spot]) -> Bool {
  now.size == was.size
    and every at, spot in now { identical(spot, Spot { ..was[at], name: spot.name }) }
}
