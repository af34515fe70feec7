test "a cheap spray costs more than a dear concentrate, once that's diluted" {
  // $18 makes 500 liters, and $3.90 makes three quarters of one.
  expect Product.daybreak.mills_per_liter() == 36
  expect Product.odd_job.mills_per_liter() == 5200
  expect Product.long_haul.mills_per_liter() == 53  // It's 52.8.
}

test "rounding never makes two different costs look the same" {
  for a in Product.all {
    for b in Product.all {
      is_cheaper = a.cents * a.dose_ml * b.size_ml < b.cents * b.dose_ml * a.size_ml
      expect is_cheaper == (a.mills_per_liter() < b.mills_per_liter())
    }
  }
}

test "an acid descaler cleans chrome, and etches marble" {
  expect Product.lemon_drop.cleans(:limescale, :chrome)
  expect not Product.lemon_drop.harms(:chrome)
  expect Product.lemon_drop.harm_to(:marble)
    == Harm { agent: :mild_acid, damage: :etches, surface: :marble }
}

test "a product's second ingredient counts too" {
  expect Product.brass_band.harm_to(:grout)
    == Harm { agent: :oil, damage: :stains, surface: :grout }
}

test "a product only cleans the surfaces that it's made for" {
  expect Product.deep_pile.cleans(:mud, :carpet)
  expect not Product.deep_pile.cleans(:mud, :tile)
  expect not Product.deep_pile.cleans(:gum, :carpet)
}

test "bleach mustn't meet acid or ammonia, and no bottle reacts with itself" {
  expect Product.white_flag.reacts_with(:lemon_drop) and Product.skylark.reacts_with(:spore_war)
  expect not Product.white_flag.reacts_with(:daybreak)
  expect Product.all.all(product => not product.reacts_with(product))
}

test "every product is of some use" {
  for product in Product.all {
    expect Surface.all.any(
      surface => not product.harms(surface) and Dirt.all.any(dirt => product.cleans(dirt, surface))
    )
  }
}

fn containing(agent: Agent) -> List<Product> {
  Product.all.filter(product => label_of(product).agents.has(agent))
}

// An ingredient that fell off a label would make its bottle look safe, and no proof would mind.
test containing {
  :mild_acid   => [:lemon_drop, :rinse_cycle, :red_herring]
  :strong_acid => [:scale_hammer]
  :alkali      => [:long_haul, :spore_war, :short_order, :blast_furnace]
  :bleach      => [:white_flag, :spore_war]
  :peroxide    => [:fizz]
  :ammonia     => [:skylark]
  :alcohol     => [:odd_job, :quick_dry, :spot_check]
  :solvent     => [:blast_furnace, :orange_peel]
  :abrasive    => [:elbow_grease, :brass_band]
  :oil         => [:brass_band, :mirror_finish, :beeline]
}

// So a new product can't pass for harmless because its ingredients were forgotten.
test "only these have no harsh ingredient" {
  expect Product.all.filter(product => label_of(product).agents.is_empty()) == [
    :daybreak, :suds, :pixel_mist, :soft_tide, :quarry, :old_master, :night_watch, :slow_soak,
    :cold_snap, :heartwood, :deep_pile, :saddler, :clean_slate,
  ]
}
