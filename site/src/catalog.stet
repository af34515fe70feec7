// The products on offer. All of them are made up.
import json { Json }
import ./chemistry { Agent, Damage }
import ./surfaces { Dirt, Family, Surface }

pub const liter_ml = 1000

// The dose is how much of the product goes into a liter of mix, so a whole liter means no water.
pub table Product | title: Str      | kind: Str              | cents: Int | size_ml: Int | dose_ml: Int {
  daybreak        | "Daybreak"      | "Neutral cleaner"      | 1800       | 5000         | 10
  long_haul       | "Long Haul"     | "Floor concentrate"    | 2200       | 5000         | 12
  odd_job         | "Odd Job"       | "Multi-surface spray"  | 390        | 750          | 1000
  suds            | "Suds & Co"     | "Mild detergent"       | 600        | 1000         | 15
  skylark         | "Skylark"       | "Glass cleaner"        | 900        | 1000         | 50
  pixel_mist      | "Pixel Mist"    | "Screen cleaner"       | 650        | 500          | 1000
  lemon_drop      | "Lemon Drop"    | "Citric descaler"      | 800        | 1000         | 40
  scale_hammer    | "Scale Hammer"  | "Acid descaler"        | 700        | 1000         | 100
  rinse_cycle     | "Rinse Cycle"   | "Washroom cleaner"     | 3400       | 5000         | 50
  soft_tide       | "Soft Tide"     | "Acid-free descaler"   | 1900       | 1000         | 100
  quarry          | "Quarry"        | "Stone soap"           | 1500       | 1000         | 20
  old_master      | "Old Master"    | "Stone poultice"       | 1600       | 500          | 1000
  white_flag      | "White Flag"    | "Chlorine bleach"      | 900        | 5000         | 25
  night_watch     | "Night Watch"   | "Neutral disinfectant" | 3800       | 5000         | 25
  fizz            | "Fizz"          | "Peroxide cleaner"     | 1400       | 1000         | 60
  quick_dry       | "Quick Dry"     | "Alcohol sanitizer"    | 540        | 750          | 1000
  spore_war       | "Spore War"     | "Mold remover"         | 570        | 750          | 1000
  short_order     | "Short Order"   | "Kitchen degreaser"    | 2600       | 5000         | 40
  blast_furnace   | "Blast Furnace" | "Oven cleaner"         | 690        | 750          | 1000
  elbow_grease    | "Elbow Grease"  | "Scouring cream"       | 280        | 500          | 1000
  slow_soak       | "Slow Soak"     | "Enzyme degreaser"     | 2100       | 1000         | 50
  orange_peel     | "Orange Peel"   | "Citrus solvent"       | 1200       | 1000         | 250
  cold_snap       | "Cold Snap"     | "Gum freezer"          | 850        | 500          | 1000
  brass_band      | "Brass Band"    | "Metal polish"         | 750        | 500          | 1000
  mirror_finish   | "Mirror Finish" | "Steel conditioner"    | 810        | 750          | 1000
  red_herring     | "Red Herring"   | "Rust remover"         | 1100       | 1000         | 200
  heartwood       | "Heartwood"     | "Wood soap"            | 1000       | 1000         | 25
  beeline         | "Beeline"       | "Furniture polish"     | 620        | 500          | 1000
  deep_pile       | "Deep Pile"     | "Carpet shampoo"       | 3200       | 5000         | 30
  spot_check      | "Spot Check"    | "Fabric spotter"       | 660        | 750          | 1000
  saddler         | "Saddler"       | "Leather cleaner"      | 950        | 500          | 1000
  clean_slate     | "Clean Slate"   | "Scuff remover"        | 1300       | 1000         | 100
}

pub Product is Json

// What it says on the back of a bottle.
pub data Label { lifts: List<Dirt>, made_for: List<Family>, agents: List<Agent> }

const hard: List<Family> = [:metal, :glass, :ceramic, :stone, :wood, :plastic, :paint]
const floors: List<Family> = [:ceramic, :stone, :plastic]
const washroom: List<Family> = [:metal, :glass, :ceramic, :plastic]
const kitchen: List<Family> = [:metal, :glass, :ceramic, :stone, :plastic, :paint]

fn label(lifts: [Dirt], made_for: [Family], agents: [Agent] = []) -> Label {
  Label { lifts, made_for, agents }
}

pub table label_of(product: Product) -> Label {
  :daybreak      => label([:dust, :fingerprints, :mud], hard)
  :long_haul     => label([:dust, :mud, :scuffs, :grease], floors, agents: [:alkali])
  :odd_job       => label([:dust, :fingerprints, :mud, :drinks, :grease, :soap_scum], hard, agents: [:alcohol])
  :suds          => label([:fingerprints, :drinks, :grease], hard + [:leather])
  :skylark       => label([:dust, :fingerprints, :grease], [:glass, :metal], agents: [:ammonia])
  :pixel_mist    => label([:dust, :fingerprints, :germs], [:glass, :plastic])
  :lemon_drop    => label([:limescale, :soap_scum, :tarnish], washroom, agents: [:mild_acid])
  :scale_hammer  => label([:limescale, :rust, :germs], washroom, agents: [:strong_acid])
  :rinse_cycle   => label([:fingerprints, :limescale, :soap_scum, :mold, :germs], washroom, agents: [:mild_acid])
  :soft_tide     => label([:limescale, :soap_scum], washroom + [:stone])
  :quarry        => label([:dust, :mud, :scuffs, :drinks, :soap_scum], [:stone, :ceramic])
  :old_master    => label([:drinks, :grease, :rust], [:stone])
  :white_flag    => label([:drinks, :mold, :germs], washroom + [:paint], agents: [:bleach])
  :night_watch   => label([:dust, :fingerprints, :germs], hard)
  :fizz          => label([:drinks, :mold, :germs], kitchen + [:fabric], agents: [:peroxide])
  :quick_dry     => label([:fingerprints, :grease, :germs], hard, agents: [:alcohol])
  :spore_war     => label([:soap_scum, :mold, :germs], [:ceramic, :plastic, :paint], agents: [:bleach, :alkali])
  :short_order   => label([:fingerprints, :drinks, :grease, :burnt_food, :germs], kitchen, agents: [:alkali])
  :blast_furnace => label([:grease, :burnt_food], [:metal, :glass, :ceramic], agents: [:alkali, :solvent])
  :elbow_grease  => label([:scuffs, :burnt_food, :limescale, :soap_scum, :rust, :tarnish], [:metal, :ceramic], agents: [:abrasive])
  :slow_soak     => label([:grease, :burnt_food], kitchen + [:fabric])
  :orange_peel   => label([:scuffs, :grease, :gum], hard + [:fabric], agents: [:solvent])
  :cold_snap     => label([:gum], floors + [:wood, :fabric, :leather])
  :brass_band    => label([:fingerprints, :tarnish], [:metal], agents: [:abrasive, :oil])
  :mirror_finish => label([:dust, :fingerprints, :grease, :tarnish], [:metal], agents: [:oil])
  :red_herring   => label([:limescale, :rust], washroom + [:fabric], agents: [:mild_acid])
  :heartwood     => label([:dust, :fingerprints, :mud, :scuffs, :drinks], [:wood])
  :beeline       => label([:dust, :fingerprints, :scuffs], [:wood, :leather], agents: [:oil])
  :deep_pile     => label([:dust, :mud, :drinks], [:fabric])
  :spot_check    => label([:mud, :drinks, :grease, :gum], [:fabric], agents: [:alcohol])
  :saddler       => label([:dust, :mud, :scuffs, :drinks, :grease, :mold], [:leather])
  :clean_slate   => label([:fingerprints, :mud, :scuffs], floors + [:paint, :wood])
}

// Whether it would shift this dirt from this surface, whatever else it might do there.
pub fn Product.cleans(self, dirt: Dirt, surface: Surface) -> Bool {
  back = label_of(self)
  back.lifts.has(dirt) and back.made_for.has(surface.family)
}

pub data Harm { agent: Agent, damage: Damage, surface: Surface }

// The first of its ingredients that would damage the surface, and how.
pub fn Product.harm_to(self, surface: Surface) -> Harm? {
  claim (result is none)
    == every agent in label_of(self).agents { chemistry.damage(agent, surface) is none }
  claim if result is some(harm) {
    harm.surface == surface
      and label_of(self).agents.has(harm.agent)
      and chemistry.damage(harm.agent, surface) == harm.damage
  }

  for agent in label_of(self).agents {
    if chemistry.damage(agent, surface) is some(damage) { return Harm { agent, damage, surface } }
  }

  none
}

pub fn Product.harms(self, surface: Surface) -> Bool {
  claim result
    == any agent in label_of(self).agents { chemistry.damage(agent, surface) is not none }

  @harm_to(surface) is not none
}

pub fn Product.reacts_with(self, other: Product) -> Bool {
  claim result == any ours in label_of(self).agents {
    any agent in label_of(other).agents { chemistry.reacts(ours, agent) }
  }

  theirs = label_of(other).agents
  label_of(self).agents.any(ours => theirs.any(agent => chemistry.reacts(ours, agent)))
}

pub fn Product.is_ready_to_use(self) -> Bool { @dose_ml == liter_ml }

// No product costs more than $50 a liter once it's diluted. Any round figure above the dearest
// would do, since it's only here to prove that adding up a kit's weekly cost can't overflow.
pub const most_mills_per_liter = 50_000

// The cost of a liter once it's diluted, to the nearest mill, which is a tenth of a cent.
pub fn Product.mills_per_liter(self) -> Int {
  claim 2 * (result * @size_ml - 10 * @cents * @dose_ml).abs() <= @size_ml
  claim 0 < result <= most_mills_per_liter

  (10 * @cents * @dose_ml + @size_ml / 2) / @size_ml
}

// So a job's bottle, and with it a kit's weekly cost, doesn't depend on the order of the cart.
pub proof fn costs_differ() {
  claim every first: Product {
    every second: Product {
      first == second or first.mills_per_liter() != second.mills_per_liter()
    }
  }
}

// The products that lift this dirt and wouldn't harm this surface. With none, any will do.
pub fn matching(dirt: Dirt?, beside: Surface?) -> List<Product> {
  claim every product: Product { result.has(product) == is_match(product, dirt, beside) }

  narrowed(Product.all, dirt, beside)
}

fn narrowed(products: [Product], dirt: Dirt?, beside: Surface?) -> List<Product> {
  claim every product: Product {
    result.has(product) == (products.has(product) and is_match(product, dirt, beside))
  }

  products
    .filter(product => dirt.map(wanted => label_of(product).lifts.has(wanted)) else true)
    .filter(product => beside.map(surface => not product.harms(surface)) else true)
}

spec fn is_match(product: Product, dirt: Dirt?, beside: Surface?) -> Bool {
  (if dirt is some(wanted) { label_of(product).lifts.has(wanted) })
    and (if beside is some(surface) { not product.harms(surface) })
}
