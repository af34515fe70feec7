import ./examples
import ./surfaces { Dirt, Surface }

const taps = Job { dirt: :limescale, surface: :chrome, beside: [] }
const taps_by_marble = Job { ..taps, beside: [:marble] }
const mirror = Job { dirt: :fingerprints, surface: :glass, beside: [] }
const brass_by_marble = Job { dirt: :tarnish, surface: :brass, beside: [:marble] }

// With no mix in use, every kit has the same weekly cost.
fn on_a_tie(picks: [Product], offered: [Product], work: [Job]) -> List<Product> {
  suggest(picks, offered, work, Demand([]))
}

test "one bottle does the taps and the mirror, until there's marble beside the taps" {
  expect on_a_tie([], Product.all, [taps, mirror]) == [:rinse_cycle]
  expect on_a_tie([], Product.all, [taps_by_marble, mirror]) == [:daybreak, :soft_tide]
}

test "a job that nothing can do safely doesn't stop the others" {
  expect on_a_tie([], Product.all, [brass_by_marble, mirror]) == [:daybreak]
  expect on_a_tie([], [], [mirror]) == []
  expect on_a_tie([], Product.all, []) == []
}

test "a pick is kept, unless what's added makes it needless" {
  expect on_a_tie([:skylark, :lemon_drop], Product.all, [taps, taps_by_marble, mirror])
    == [:skylark, :soft_tide]
}

test "picks that do every job are left as they are, though one bottle would do" {
  expect on_a_tie([:soft_tide, :odd_job], Product.all, [taps, mirror]) == [:soft_tide, :odd_job]
}

test "of two picks that do the same job, the cheaper one stays" {
  expect on_a_tie([:odd_job, :suds, :skylark, :suds], Product.all, [mirror]) == [:suds]
}

const basin = [
  Job { dirt: :limescale, surface: :porcelain, beside: [] },
  Job { dirt: :drinks, surface: :porcelain, beside: [] },
]

test "a dearer kit with no reaction beats one as small that has one" {
  expect on_a_tie([], Product.all, basin) == [:suds, :lemon_drop]
  expect on_a_tie([], [:lemon_drop, :white_flag, :fizz], basin) == [:lemon_drop, :white_flag]
}

test "what's added avoids the picks, even one that's then put back" {
  expect on_a_tie([:white_flag], Product.all, basin) == [:white_flag, :soft_tide]
  expect on_a_tie([:white_flag], Product.all, [taps]) == [:soft_tide]
}

test "a reaction among the picks doesn't excuse another" {
  expect on_a_tie([:white_flag, :skylark], Product.all, [mirror] + basin)
    == [:white_flag, :skylark, :soft_tide]
}

test "no bottle is added just to avoid a reaction" {
  expect on_a_tie([:white_flag], Product.all, [taps, mirror]) == [:rinse_cycle]
}

// Lemon Drop reacts with both picks, and Odd Job, which is dearer, with one.
test "two reactions count the same as one" {
  scum = Job { dirt: :soap_scum, surface: :porcelain, beside: [] }
  expect on_a_tie([:white_flag, :fizz], [:odd_job, :lemon_drop], [scum]) == [:lemon_drop]
}

test "the example buildings are well formed, and their kits are short" {
  for (site, size) in [(examples.hotel, 6), (examples.school, 9)] {
    expect site.is_well_formed()
    expect on_a_tie([], Product.all, jobs.all_jobs(site)).size == size
  }
}

test "every dirt on every surface, beside every other surface, is still solved" {
  work = Dirt.all.flat_map(dirt => Surface.all.flat_map(surface => Surface.all.map(other => Job {
    dirt,
    surface,
    beside: [other],
  })))

  kit = on_a_tie([], Product.all, work)
  expect jobs.uncovered(kit, work) == jobs.uncovered(Product.all, work)
}
