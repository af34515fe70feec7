// A building, as its supervisor describes it: rooms, the spots in each that need cleaning, and
// which of those adjoin. What they're called is in building_names.stet.
import json { Json }
import ./catalog { Product }
import ./figures { RoomCount, Use, starting_use }
import ./names { as_read, shows_nothing }
import ./surfaces { Dirt, Surface }

part building_names

// One thing to clean, such as the taps. `adjoins` has the ids of other spots in the same room.
// `uses` has the figures that she's changed from their starting values, and `choices` has the
// bottles that she's chosen for its jobs.
pub data Spot {
  key id: Int,
  name: Text,
  surface: Surface,
  dirt: Set<Dirt> = Set(),
  adjoins: Set<Int> = Set(),
  uses: Map<Dirt, Use> = Map(),
  choices: Map<Dirt, Product> = Map(),
} where uses.all((each, _) => dirt.has(each)) and choices.all((each, _) => dirt.has(each))

// `count` is how many like rooms it stands for.
pub data Room { key id: Int, name: Text, spots: List<Spot> = [], count: RoomCount = 1 }

pub data Building { name: Text, rooms: List<Room> = [] }

pub Spot is Json
pub Room is Json
pub Building is Json

// A mark on either spot is enough, so a file that only has one of the two is still safe.
pub fn are_adjoining(a: Spot, b: Spot) -> Bool { a.adjoins.has(b.id) or b.adjoins.has(a.id) }

pub fn Room.neighbors(self, spot: Spot) -> List<Spot> {
  // The editor writes this list back, so a neighbor that was left out would lose its mark.
  claim every other: Spot {
    result.has(other)
      == (@spots.has(other) and (spot.adjoins.has(other.id) or other.adjoins.has(spot.id)))
  }

  @spots.filter(other => are_adjoining(spot, other))
}

// The spot's dirt, in the same order wherever it's shown.
pub fn Spot.dirt_in_order(self) -> List<Dirt> {
  claim every dirt: Dirt { result.has(dirt) == @dirt.has(dirt) }
  claim result.all_distinct(dirt => dirt) and result.size == @dirt.size

  in_order = Dirt.all.filter(dirt => @dirt.has(dirt))
  proof pigeonhole(in_order, dirt => dirt, @dirt.keys())
  proof pigeonhole(@dirt.keys(), dirt => dirt, in_order)
  in_order
}

pub fn Spot.use_for(self, dirt: Dirt) -> Use { @uses.get(dirt) else starting_use(dirt) }

// Another tab may have removed the dirt, and then there's nothing to change.
pub fn Spot.set_use(edit self, dirt: Dirt, given: Use) {
  claim identical(self, Spot { ..old self, uses: @uses })
  claim every each: Dirt {
    @use_for(each) == if each == dirt and @dirt.has(dirt) { given } else { old @use_for(each) }
  }

  // A figure that's changed back leaves no trace, so it doesn't count as her work.
  if given == starting_use(dirt) {
    _ = @uses.swap_remove(dirt)
  } else if @dirt.has(dirt) {
    @uses[dirt] = given
  }
}

// With none, the job goes back to the cheapest. Here too, the dirt may have gone.
pub fn Spot.set_choice(edit self, dirt: Dirt, choice: Product?) {
  claim identical(self, Spot { ..old self, choices: @choices })
  claim every each: Dirt {
    @choices.get(each)
      == if each == dirt and @dirt.has(dirt) { choice } else { old @choices.get(each) }
  }

  match choice {
    some(bottle) => if @dirt.has(dirt) { @choices[dirt] = bottle }
    none => _ = @choices.swap_remove(dirt)
  }
}

pub fn Spot.set_dirt(edit self, dirt: Set<Dirt>) {
  claim identical(self, Spot { ..old self, dirt, uses: @uses, choices: @choices })

  // Dirt that stays keeps its figures and its choice, and any that's added starts afresh.
  claim every each in dirt {
    @use_for(each) == if old @dirt.has(each) { old @use_for(each) } else { starting_use(each) }
  }

  claim every each in dirt {
    @choices.get(each) == if old @dirt.has(each) { old @choices.get(each) } else { none }
  }

  @uses.retain((each, _) => dirt.has(each))
  @choices.retain((each, _) => dirt.has(each))
  @dirt = dirt
}

fn unused_id(used: [Int]) -> Int {
  claim not used.has(result)

  var id = 1
  while used.has(id) { id += 1 }
  id
}

// Whether it's the same spot, apart from its marks.
spec fn is_same_spot(now: Spot, was: Spot) -> Bool {
  now.id == was.id
    and now.name == was.name
    and now.surface == was.surface
    and now.dirt == was.dirt
    and identical(now.uses, was.uses)
    and identical(now.choices, was.choices)
}

// Returns the new spot's id.
pub fn Room.add_spot(edit self, name: Str, surface: Surface) -> Int {
  claim every spot in old @spots { spot.id != result }
  claim @id == old @id and @name == old @name and @count == old @count
  claim @spots.size == old @spots.size + 1 and identical(@spots[..old @spots.size], old @spots)
  claim @spots.last() is some(added)
    and added.id == result
    and added.surface == surface
    and added.dirt.is_empty()
    and added.adjoins.is_empty()
  claim if has_sound_ids(old self) {
    has_sound_ids(self) and every spot in @spots { not spot.adjoins.has(result) }
  }

  claim if old @has_distinct_names() { @has_distinct_names() }

  id = unused_id(@spots.map(spot => spot.id))
  @spots.push(Spot {
    id,
    name: names.free_by_counting_on(name, @spots.map(spot => spot.name)),
    surface,
  })

  prove every spot in old @spots { as_read(spot.name) != as_read(@spots[@spots.size - 1].name) }
  id
}

// The marks on its neighbors go too, or the next spot to be given its id would inherit them.
pub fn Room.remove_spot(edit self, id: Int) {
  claim every spot in @spots { spot.id != id and not spot.adjoins.has(id) }
  claim if has_sound_ids(old self) { has_sound_ids(self) }
  claim @id == old @id and @name == old @name and @count == old @count

  // Every other spot stays, and so does every mark between them.
  spec others = old @spots.filter(spot => spot.id != id)
  claim @spots.size == others.size and every at, spot in @spots {
    is_same_spot(spot, others[at]) and every mark: Int {
      if mark != id { spot.adjoins.has(mark) == others[at].adjoins.has(mark) }
    }
  }

  @spots.retain(spot => spot.id != id)
  for edit spot in @spots { spot.adjoins.swap_remove(id) }
}

// Makes `others` the spots that adjoin this one.
pub fn Room.set_neighbors(edit self, id: Int, others: Set<Int>) {
  claim @id == old @id and @name == old @name and @count == old @count
  claim @spots.map(spot => spot.id) == old @spots.map(spot => spot.id)
  claim every at, spot in @spots { is_same_spot(spot, old @spots[at]) }
  claim every spot in @spots {
    every other in @spots {
      if spot.id == id and other.id != id { are_adjoining(spot, other) == others.has(other.id) }
    }
  }

  claim if has_sound_ids(old self) and others.all(mark => old @spots.any(spot => spot.id == mark)) {
    has_sound_ids(self)
  }

  // No other pair is touched.
  claim every i, spot in @spots {
    every j, other in @spots {
      if spot.id != id and other.id != id {
        are_adjoining(spot, other) == old are_adjoining(@spots[i], @spots[j])
      }
    }
  }

  @spots = @spots.map(spot => {
    var adjoins = if spot.id == id { copy others } else { copy spot.adjoins }
    adjoins.swap_remove(id)
    Spot { ..spot, adjoins }
  })
}

pub fn Building.room(self, id: Int) -> edit Room? { @rooms.first_where(room => room.id == id) }

pub fn Room.spot(self, id: Int) -> edit Spot? { @spots.first_where(spot => spot.id == id) }

// An edit finds its room and its spot by these two, so it can't land on another, or be dropped.
pub proof fn found_by_id(site: Building, room: Room, id: Int) {
  claim match site.room(id) {
    some(found) => found.id == id and site.rooms.has(found)
    none => every other in site.rooms { other.id != id }
  }

  claim match room.spot(id) {
    some(found) => found.id == id and room.spots.has(found)
    none => every other in room.spots { other.id != id }
  }
}

// Adds a copy of the room under a name that no other has, so that two cards can't be confused.
// Returns its id.
pub fn Building.add_room(edit self, model: Room) -> Int {
  claim every room in old @rooms { room.id != result }
  claim @name == old @name
  claim @rooms.size == old @rooms.size + 1 and identical(@rooms[..old @rooms.size], old @rooms)

  // The copy has all of the model's spots and marks, and its count.
  claim @rooms.last() is some(added)
    and added.id == result
    and identical(added.spots, model.spots)
    and added.count == model.count
    and every room in old @rooms { room.name != added.name }
  claim if old @has_distinct_names() and model.has_distinct_names() { @has_distinct_names() }

  id = unused_id(@rooms.map(room => room.id))
  @rooms.push(Room {
    ..model,
    id,
    name: names.free_by_counting_on(model.name, @rooms.map(room => room.name)),
  })

  prove every room in old @rooms { as_read(room.name) != as_read(@rooms[@rooms.size - 1].name) }
  id
}

pub fn Building.remove_room(edit self, id: Int) {
  claim @name == old @name and identical(@rooms, old @rooms.filter(room => room.id != id))

  @rooms.retain(room => room.id != id)
}

// A mark names a spot by its id, so it must lead to exactly one other spot.
spec fn has_sound_ids(room: Room) -> Bool {
  room.spots.all_distinct(spot => spot.id) and every spot in room.spots {
    every mark in spot.adjoins {
      mark != spot.id and any other in room.spots { other.id == mark }
    }
  }
}

// The functions here keep this true, but a file may have been written by hand.
pub fn Building.is_well_formed(self) -> Bool {
  claim result
    == (@rooms.all_distinct(room => room.id) and every room in @rooms { has_sound_ids(room) })

  all_ids_differ(@rooms.map(room => room.id)) and @rooms.all(room => {
    ids = room.spots.map(spot => spot.id)
    all_ids_differ(ids)
      and room.spots.all(spot => spot.adjoins.all(id => id != spot.id and ids.has(id)))
  })
}

fn all_ids_differ(ids: [Int]) -> Bool {
  claim result == ids.all_distinct(id => id)

  Set.of(ids).size == ids.size
}
