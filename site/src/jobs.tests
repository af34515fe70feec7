const taps = Job { dirt: :limescale, surface: :chrome, beside: [] }
const taps_by_marble = Job { ..taps, beside: [:glass, :marble] }

test "marble beside the taps rules out every acid" {
  expect Product.all.filter(product => can_do(product, taps))
    == [:lemon_drop, :rinse_cycle, :soft_tide, :red_herring]
  expect Product.all.filter(product => can_do(product, taps_by_marble)) == [:soft_tide]
}

test "an objection says whether the harm is to the spot or beside it" {
  expect objection(:lemon_drop, taps_by_marble) == Objection {
    harm: Harm { agent: :mild_acid, damage: :etches, surface: :marble },
    is_beside: true,
  }

  expect objection(:scale_hammer, taps_by_marble) == Objection {
    harm: Harm { agent: :strong_acid, damage: :corrodes, surface: :chrome },
    is_beside: false,
  }

  expect objection(:white_flag, taps_by_marble) is none
}

test "a job gets the cheapest bottle that's safe" {
  kit = [Product.soft_tide, :lemon_drop, :daybreak]
  expect bottle_for(kit, taps) == :lemon_drop
  expect bottle_for(kit, taps_by_marble) == :soft_tide
  expect bottle_for(kit[1..], taps_by_marble) is none
  expect kit.map(bottle => jobs_only_for(bottle, kit, [taps, taps_by_marble])) == [1, 0, 0]
}

test "a job gets her choice, but only if that's in the kit and can do it safely" {
  kit = [Product.soft_tide, :lemon_drop, :daybreak]
  expect bottle_for(kit, Job { ..taps, choice: :soft_tide }) == :soft_tide
  expect bottle_for(kit, Job { ..taps, choice: :red_herring }) == :lemon_drop
  expect bottle_for(kit, Job { ..taps, choice: :daybreak }) == :lemon_drop
  expect bottle_for(kit, Job { ..taps_by_marble, choice: :lemon_drop }) == :soft_tide
  expect bottle_for(kit[1..], Job { ..taps_by_marble, choice: :lemon_drop }) is none
}

test "a spot with no dirt has no jobs, and is still protected" {
  room = Room {
    id: 1,
    name: "Washroom",
    spots: [
      Spot { id: 1, name: "Taps", surface: :chrome, dirt: Set.of([Dirt.germs, :limescale]) },
      Spot { id: 2, name: "Vanity", surface: :marble, adjoins: Set.of([1]) },
    ],
  }

  expect jobs_in(room) == [
    Job { ..taps, beside: [:marble] },
    Job { dirt: :germs, surface: :chrome, beside: [:marble] },
  ]
}

test "equal jobs count separately, on two spots and in two copies of a room" {
  spot = Spot { id: 1, name: "Taps", surface: :chrome, dirt: Set.of([Dirt.limescale]) }
  room = Room { id: 1, name: "Washroom", spots: [spot, Spot { ..spot, id: 2 }] }
  work = all_jobs(Building { name: "Annex", rooms: [room, Room { ..room, id: 2 }] })
  expect work == [taps, taps, taps, taps] and uncovered([:daybreak], work) == work
  expect jobs_only_for(:soft_tide, [:daybreak, :soft_tide], work) == 4
}
