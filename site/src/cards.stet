// What to use where. The job board and the printed cards both draw these, so the promises about
// harm and about uncovered jobs are stated here, against the room as it was described.
import ./building { Room, Spot, are_adjoining }
import ./catalog { Product, label_of }
import ./chemistry
import ./jobs
import ./surfaces { Dirt, Surface }

// One job on a spot. It's uncovered if there's no bottle.
pub data Task { key dirt: Dirt, bottle: Product? }
pub data Line { spot: Spot, tasks: List<Task> }

// These two go back to the ingredients and the marks, and use none of the code that they check.
spec fn is_harmless(bottle: Product, surface: Surface) -> Bool {
  every agent in label_of(bottle).agents { chemistry.damage(agent, surface) is none }
}

spec fn may_use(bottle: Product, dirt: Dirt, spot: Spot, room: Room) -> Bool {
  label_of(bottle).lifts.has(dirt)
    and label_of(bottle).made_for.has(spot.surface.family)
    and is_harmless(bottle, spot.surface)
    and every other in room.spots {
      if spot.adjoins.has(other.id) or other.adjoins.has(spot.id) {
        is_harmless(bottle, other.surface)
      }
    }
}

spec fn is_well_assigned(task: Task, spot: Spot, room: Room, kit: [Product]) -> Bool {
  match task.bottle {
    some(bottle) => kit.has(bottle)
      and may_use(bottle, task.dirt, spot, room)
      and if spot.choices.get(task.dirt) is some(chosen)
          and kit.has(chosen)
          and may_use(chosen, task.dirt, spot, room) {
            bottle == chosen
          } else {
            every other in kit {
              if may_use(other, task.dirt, spot, room) {
                bottle.mills_per_liter() <= other.mills_per_liter()
              }
            }
          }
    none => every bottle in kit { not may_use(bottle, task.dirt, spot, room) }
  }
}

spec fn is_right(line: Line, room: Room, kit: [Product]) -> Bool {
  (every dirt: Dirt {
    line.spot.dirt.has(dirt) == line.tasks.any(task => task.dirt == dirt)
  })
    and line.tasks.all_distinct(task => task.dirt)
    and every task in line.tasks { is_well_assigned(task, line.spot, room, kit) }
}

pub fn lines_for(room: Room, kit: [Product]) -> List<Line> {
  claim result.map(line => line.spot) == room.spots
  claim every line in result { is_right(line, room, kit) }

  room.spots.map(spot => line_for(room, spot, kit))
}

fn line_for(room: Room, spot: Spot, kit: [Product]) -> Line {
  claim result.spot == spot and is_right(result, room, kit)

  Line { spot, tasks: spot.dirt_in_order().map(dirt => task_for(room, spot, dirt, kit)) }
}

fn task_for(room: Room, spot: Spot, dirt: Dirt, kit: [Product]) -> Task {
  claim result.dirt == dirt and is_well_assigned(result, spot, room, kit)

  job = jobs.job_at(room, spot, dirt)
  prove every bottle in kit {
    jobs.can_do(bottle, job) == may_use(bottle, dirt, spot, room)
  } by {
    rules_agree(bottle, dirt, spot, room)
  }

  Task { dirt, bottle: jobs.bottle_for(kit, job) }
}

proof fn rules_agree(bottle: Product, dirt: Dirt, spot: Spot, room: Room) {
  claim jobs.can_do(bottle, jobs.job_at(room, spot, dirt)) == may_use(bottle, dirt, spot, room)

  prove every surface: Surface { bottle.harms(surface) != is_harmless(bottle, surface) }
}

// The dirt on this spot that a bottle is for, or with none, the dirt that's uncovered.
pub fn Line.dirt_for(self, bottle: Product?) -> List<Dirt> {
  claim every dirt: Dirt { result.has(dirt) == @tasks.has(Task { dirt, bottle }) }
  claim result.size == @tasks.count(task => task.bottle == bottle)

  @tasks.filter(task => task.bottle == bottle).map(task => task.dirt)
}

// The bottles that these lines call for, in the kit's order.
pub fn bottles_used(lines: [Line], kit: [Product]) -> List<Product> {
  claim every bottle: Product {
    result.has(bottle)
      == (kit.has(bottle) and any line in lines {
        any task in line.tasks { task.bottle == bottle }
      })
  }

  claim every bottle in result { result.count_of(bottle) <= kit.count_of(bottle) }

  kit.filter(bottle => lines.any(line => line.tasks.any(task => task.bottle == bottle)))
}

// A card draws each line as a row for every bottle in `bottles_used`, with its `dirt_for`, and then
// a row of uncovered dirt. This is the brief's promise about those rows.
pub proof fn card_is_safe_and_complete(room: Room, kit: [Product], at: Size, dirt: Dirt) {
  require at < room.spots.size

  spec spot = room.spots[at]
  spec line = lines_for(room, kit)[at]
  spec rows = bottles_used([line], kit)

  // No row sends a bottle where it would do harm, or makes up a job.
  claim every bottle in rows {
    if line.dirt_for(bottle).has(dirt) { spot.dirt.has(dirt) and may_use(bottle, dirt, spot, room) }
  }

  // A job is in a bottle's row or the uncovered one, and never in two.
  claim spot.dirt.has(dirt)
    == (line.dirt_for(none).has(dirt) or any bottle in rows { line.dirt_for(bottle).has(dirt) })
  claim every first: Product? {
    every second: Product? {
      if line.dirt_for(first).has(dirt) and line.dirt_for(second).has(dirt) { first == second }
    }
  }

  // It's only uncovered if nothing on the cart may be used for it.
  claim line.dirt_for(none).has(dirt)
    == (spot.dirt.has(dirt) and every bottle in kit { not may_use(bottle, dirt, spot, room) })

  prove line.spot == spot and is_right(line, room, kit)
  if line.tasks.first_where(task => task.dirt == dirt) is some(task) {
    prove line.dirt_for(task.bottle).has(dirt)
    if task.bottle is some(bottle) { prove rows.has(bottle) }
  }
}

// A card gives a job to her choice, if that's in the kit and can do it, and otherwise to the
// cheapest in the kit that can.
pub spec fn is_given(room: Room, spot: Spot, dirt: Dirt, kit: [Product], bottle: Product) -> Bool {
  if spot.choices.get(dirt) is some(chosen)
      and kit.has(chosen)
      and jobs.can_do(chosen, jobs.job_at(room, spot, dirt)) {
    return bottle == chosen
  }

  kit.has(bottle) and jobs.can_do(bottle, jobs.job_at(room, spot, dirt)) and every other in kit {
    if jobs.can_do(other, jobs.job_at(room, spot, dirt)) {
      bottle.mills_per_liter() <= other.mills_per_liter()
    }
  }
}

// So the weekly cost and the order count just the jobs that the cards give to each bottle.
pub proof fn rows_have_what_is_given(
  room: Room,
  kit: [Product],
  at: Size,
  dirt: Dirt,
  bottle: Product,
) {
  require at < room.spots.size

  spec spot = room.spots[at]
  spec line = lines_for(room, kit)[at]
  claim line.dirt_for(bottle).has(dirt)
    == (spot.dirt.has(dirt) and is_given(room, spot, dirt, kit, bottle))

  catalog.costs_differ()
  prove line.spot == spot and is_right(line, room, kit)
  prove every other: Product {
    jobs.can_do(other, jobs.job_at(room, spot, dirt)) == may_use(other, dirt, spot, room)
  } by {
    rules_agree(other, dirt, spot, room)
  }

  if line.tasks.first_where(task => task.dirt == dirt) is some(task) {
    prove is_well_assigned(task, spot, room, kit)
    prove (task.bottle == bottle) == is_given(room, spot, dirt, kit, bottle)
  }
}

// Whether it's the same room, apart from its choices.
spec fn differ_only_in_choices(now: Room, was: Room) -> Bool {
  now.spots.size == was.spots.size and every at, spot in now.spots {
    identical(spot, Spot { ..was.spots[at], choices: spot.choices })
  }
}

// Whatever she chooses, the same jobs are uncovered, and only a job whose own choice has changed
// can change its bottle.
pub proof fn choices_change_no_other_job(
  now: Room,
  was: Room,
  kit: [Product],
  at: Size,
  dirt: Dirt,
) {
  require differ_only_in_choices(now, was) and at < now.spots.size

  spec line = lines_for(now, kit)[at]
  spec earlier = lines_for(was, kit)[at]
  claim line.dirt_for(none).has(dirt) == earlier.dirt_for(none).has(dirt)
  claim if now.spots[at].choices.get(dirt) == was.spots[at].choices.get(dirt) {
    every bottle: Product {
      line.dirt_for(bottle).has(dirt) == earlier.dirt_for(bottle).has(dirt)
    }
  }

  prove every bottle: Product {
    may_use(bottle, dirt, now.spots[at], now) == may_use(bottle, dirt, was.spots[at], was)
  }

  card_is_safe_and_complete(now, kit, at, dirt)
  card_is_safe_and_complete(was, kit, at, dirt)
  prove every bottle: Product {
    jobs.can_do(bottle, jobs.job_at(now, now.spots[at], dirt))
      == jobs.can_do(bottle, jobs.job_at(was, was.spots[at], dirt))
  } by {
    // In either room, what a bottle can do comes down to `may_use`, which reads no choice.
    rules_agree(bottle, dirt, now.spots[at], now)
    rules_agree(bottle, dirt, was.spots[at], was)
  }

  if now.spots[at].choices.get(dirt) == was.spots[at].choices.get(dirt) {
    prove every bottle: Product {
      line.dirt_for(bottle).has(dirt) == earlier.dirt_for(bottle).has(dirt)
    } by {
      rows_have_what_is_given(now, kit, at, dirt, bottle)
      rows_have_what_is_given(was, kit, at, dirt, bottle)
    }
  }
}

// The names of the spots in the room that a bottle would harm.
pub fn off_limits(bottle: Product, room: Room) -> List<Text> {
  claim every spot in room.spots {
    if not is_harmless(bottle, spot.surface) { result.has(spot.name) }
  }

  claim every name in result {
    any spot in room.spots { spot.name == name and not is_harmless(bottle, spot.surface) }
  }

  // It has as many names as there are such spots.
  claim result.size == room.spots.count(spot => not is_harmless(bottle, spot.surface))

  room.spots.filter(spot => bottle.harms(spot.surface)).map(spot => spot.name)
}

// Whether the bottle would do this spot no harm, but would harm one that adjoins it.
spec fn is_too_close(bottle: Product, spot: Spot, room: Room) -> Bool {
  is_harmless(bottle, spot.surface) and any other in room.spots {
    (spot.adjoins.has(other.id) or other.adjoins.has(spot.id))
      and not is_harmless(bottle, other.surface)
  }
}

// The names of the other spots to keep it off, since they adjoin one that it would harm.
pub fn too_close(bottle: Product, room: Room) -> List<Text> {
  claim result == room.spots.filter(spot => is_too_close(bottle, spot, room)).map(spot => spot.name)

  harmed = room.spots.filter(spot => bottle.harms(spot.surface))
  room.spots
    .filter(
      spot => not bottle.harms(spot.surface) and harmed.any(other => are_adjoining(spot, other))
    )
    .map(spot => spot.name)
}

// A card never sends a bottle to a spot and also says to keep it off. And wherever the bottle
// is barred from dirt that it would shift, the card says to keep it off.
pub proof fn warnings_agree_with_rows(bottle: Product, dirt: Dirt, room: Room, at: Size) {
  require at < room.spots.size and room.spots.all_distinct(spot => spot.name)

  spec spot = room.spots[at]
  spec is_named = off_limits(bottle, room).has(spot.name) or too_close(bottle, room).has(spot.name)
  claim may_use(bottle, dirt, spot, room) == (bottle.cleans(dirt, spot.surface) and not is_named)
}
