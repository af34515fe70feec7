// A room that stands for forty gives the same answers as forty copies of it. This file has only
// the proof.
import ./building { Building, Room }
import ./catalog { Product }
import ./jobs { Job, all_jobs, tally_in, tally_of }
import ./usage { mix_in, weekly_cost, weekly_mix }

spec fn is_one_of(one: Room, room: Room) -> Bool {
  identical(one.spots, room.spots) and one.count == 1
}

// Whether the long list has that many single copies, in place of the short one's room.
spec fn is_written_out(long: [Room], short: [Room], at: Size) -> Bool {
  at < short.size
    and long.size == short.size - 1 + short[at].count
    and identical(long[..at], short[..at])
    and identical(long[at + short[at].count..], short[at + 1..])
    and every one in long[at..at + short[at].count] { is_one_of(one, short[at]) }
}

proof fn sums_agree(long: [Room], short: [Room], at: Size, amount: fn(Room) -> Int) {
  require is_written_out(long, short, at)
  require every one in long[at..at + short[at].count] {
    amount(short[at]) == short[at].count * amount(one)
  }

  claim long.sum(amount) == short.sum(amount)

  spec end = at + short[at].count
  prove every one in long[at..end] { amount(one) == amount(long[at]) }
  prove long[at..end].sum(amount) == amount(short[at])
  prove long.sum(amount)
    == long[..at].sum(amount) + long[at..end].sum(amount) + long[end..].sum(amount)
  prove short.sum(amount)
    == short[..at].sum(amount) + amount(short[at]) + short[at + 1..].sum(amount)
}

// An order knows the rooms only by these mixes.
pub proof fn copies_use_as_much(long: [Room], short: [Room], at: Size, kit: [Product]) {
  require is_written_out(long, short, at)
  claim every bottle: Product {
    weekly_mix(long, kit, bottle) == weekly_mix(short, kit, bottle)
  }

  claim weekly_cost(long, kit) == weekly_cost(short, kit)

  prove every bottle: Product {
    weekly_mix(long, kit, bottle) == weekly_mix(short, kit, bottle)
  } by {
    prove every one in long[at..at + short[at].count] {
      mix_in(short[at], kit, bottle) == short[at].count * mix_in(one, kit, bottle)
    } by {
      usage.mix_scales(short[at], one, kit, bottle)
    }

    sums_agree(long, short, at, room => mix_in(room, kit, bottle))
  }
}

pub proof fn copies_count_as_much(long: Building, short: Building, at: Size, kinds: List<Job>) {
  require is_written_out(long.rooms, short.rooms, at)
  claim tally_of(kinds, all_jobs(long)) == tally_of(kinds, all_jobs(short))

  spec room = short.rooms[at]
  prove every one in long.rooms[at..at + room.count] {
    tally_in(kinds, room) == room.count * tally_in(kinds, one)
  } by {
    jobs.tally_scales(room, one, kinds)
  }

  sums_agree(long.rooms, short.rooms, at, each => tally_in(kinds, each))
}
