// How much of each bottle's mix a building takes in a week, and what that costs. Costs are in
// millionths of a dollar, which is what a ml comes to at a mill a liter, so none is rounded.
//
// These are definitions, which never run. The code that matches them is in pricing.stet.
import ./building { Room, Spot }
import ./cards { is_given }
import ./catalog { Product }
import ./surfaces { Dirt }

// A job's weekly mix, over all the like rooms.
pub spec fn job_mix(room: Room, spot: Spot, dirt: Dirt) -> Int {
  room.count * spot.use_for(dirt).weekly_ml()
}

// Jobs on one spot that get the same bottle are done together, so only the largest counts.
pub spec fn mix_on(room: Room, spot: Spot, kit: [Product], bottle: Product) -> Int {
  claim result == 0 or any dirt: Dirt {
    spot.dirt.has(dirt)
      and is_given(room, spot, dirt, kit, bottle)
      and job_mix(room, spot, dirt) == result
  }

  claim every dirt: Dirt {
    if spot.dirt.has(dirt) and is_given(room, spot, dirt, kit, bottle) {
      job_mix(room, spot, dirt) <= result
    }
  }

  Dirt.all
      .filter(dirt => spot.dirt.has(dirt) and is_given(room, spot, dirt, kit, bottle))
      .map(dirt => job_mix(room, spot, dirt))
      .max()
    else 0
}

pub spec fn mix_in(room: Room, kit: [Product], bottle: Product) -> Int {
  room.spots.sum(spot => mix_on(room, spot, kit, bottle))
}

pub spec fn weekly_mix(rooms: [Room], kit: [Product], bottle: Product) -> Int {
  rooms.sum(room => mix_in(room, kit, bottle))
}

pub spec fn weekly_cost(rooms: [Room], kit: [Product]) -> Int {
  Product.all.sum(bottle => bottle.mills_per_liter() * weekly_mix(rooms, kit, bottle))
}

pub proof fn mix_scales(room: Room, one: Room, kit: [Product], bottle: Product) {
  require identical(one.spots, room.spots) and one.count == 1
  claim mix_in(room, kit, bottle) == room.count * mix_in(one, kit, bottle)

  prove every spot in room.spots {
    mix_on(room, spot, kit, bottle) == room.count * mix_on(one, spot, kit, bottle)
  } by {
    prove every dirt: Dirt {
      is_given(room, spot, dirt, kit, bottle) == is_given(one, spot, dirt, kit, bottle)
    }

    prove every dirt: Dirt {
      job_mix(room, spot, dirt) == room.count * job_mix(one, spot, dirt)
    }
  }

  sum_scaled(
    room.spots,
    room.count,
    spot => mix_on(one, spot, kit, bottle),
    spot => mix_on(room, spot, kit, bottle),
  )
}

// She never pays for a bottle that no card shows, and none that's shown is left out.
pub proof fn counts_just_the_bottles_shown(rooms: [Room], kit: [Product], bottle: Product) {
  claim weekly_mix(rooms, kit, bottle) >= 0
  claim (weekly_mix(rooms, kit, bottle) > 0) == any room in rooms { is_on_card(room, kit, bottle) }

  prove every room in rooms {
    mix_in(room, kit, bottle) >= 0
      and (mix_in(room, kit, bottle) > 0) == is_on_card(room, kit, bottle)
  } by {
    room_counts_its_card(room, kit, bottle)
  }
}

spec fn is_on_card(room: Room, kit: [Product], bottle: Product) -> Bool {
  cards.bottles_used(cards.lines_for(room, kit), kit).has(bottle)
}

proof fn room_counts_its_card(room: Room, kit: [Product], bottle: Product) {
  claim mix_in(room, kit, bottle) >= 0
  claim (mix_in(room, kit, bottle) > 0) == is_on_card(room, kit, bottle)

  spec lines = cards.lines_for(room, kit)
  prove every at in 0..room.spots.size {
    (mix_on(room, room.spots[at], kit, bottle) > 0)
      == (kit.has(bottle) and any task in lines[at].tasks { task.bottle == bottle })
  } by {
    prove every dirt: Dirt {
      lines[at].dirt_for(bottle).has(dirt)
        == (room.spots[at].dirt.has(dirt) and is_given(room, room.spots[at], dirt, kit, bottle))
    } by {
      cards.rows_have_what_is_given(room, kit, at, dirt, bottle)
    }
  }
}
