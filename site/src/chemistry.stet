// What the harsh ingredients do to surfaces, and to each other.
import ./surfaces { Surface }

pub table Agent | label: Str {
  mild_acid     | "Mild acid"
  strong_acid   | "Strong acid"
  alkali        | "Alkali"
  bleach        | "Bleach"
  peroxide      | "Peroxide"
  ammonia       | "Ammonia"
  alcohol       | "Alcohol"
  solvent       | "Solvent"
  abrasive      | "Abrasive"
  oil           | "Oil"
}

// Each case's name is the verb for it, as in "etches marble".
pub type Damage =
  | etches
  | corrodes
  | erodes
  | dulls
  | strips
  | discolors
  | clouds
  | softens
  | scratches
  | stains

// What an agent does to a surface, or none if it's safe there.
pub table damage(agent: Agent, surface: Surface) -> Damage? {
  :mild_acid or :strong_acid | :marble or :terrazzo                     => :etches
  :mild_acid                 | :brass                                   => :discolors
  :mild_acid                 | _                                        => none
  :strong_acid               | :porcelain or :tile or :glass or :vinyl  => none
  :strong_acid               | :chrome or :steel or :brass or :aluminum => :corrodes
  :strong_acid               | :granite or :screen                      => :etches
  :strong_acid               | :grout                                   => :erodes
  :strong_acid               | _                                        => :discolors
  :alkali or :ammonia        | :aluminum or :brass                      => :corrodes
  :alkali or :ammonia        | :marble or :terrazzo                     => :dulls
  :alkali or :ammonia        | :wood or :screen                         => :strips
  :alkali or :ammonia        | :linoleum or :carpet or :leather         => :discolors
  :alkali                    | :paint                                   => :strips
  :ammonia                   | :acrylic                                 => :clouds
  :bleach                    | :steel or :brass or :aluminum            => :corrodes
  :bleach                    | :marble or :terrazzo or :granite         => :dulls
  :bleach                    | :rubber                                  => :softens
  :bleach                    | :screen                                  => :strips
  :bleach                    | :linoleum or :upholstery                 => :discolors
  :bleach or :peroxide       | :wood or :carpet or :leather             => :discolors
  :peroxide                  | :brass                                   => :corrodes
  :alcohol or :solvent       | :acrylic                                 => :clouds
  :alcohol or :solvent       | :wood or :screen or :leather             => :strips
  :solvent                   | :vinyl or :linoleum or :rubber or :paint => :softens
  :abrasive                  | :steel or :brass or :porcelain or :tile or :grout or :rubber => none
  :abrasive                  | _                                        => :scratches
  :oil                       | :marble or :terrazzo or :grout or :carpet or :upholstery => :stains
  :oil                       | :rubber                                  => :softens
  _                          | _                                        => none
}

// The same facts a second time, by surface, and listing what's safe. In `damage` the first row that
// matches wins and the last one allows anything, so a row that's moved or left out could make a
// harmful agent look safe. Here, nothing is safe until it's named.
table withstands(surface: Surface) -> List<Agent> {
  :chrome     => [:mild_acid, :alkali, :bleach, :peroxide, :ammonia, :alcohol, :solvent, :oil]
  :steel      => [:mild_acid, :alkali, :peroxide, :ammonia, :alcohol, :solvent, :abrasive, :oil]
  :brass      => [:alcohol, :solvent, :abrasive, :oil]
  :aluminum   => [:mild_acid, :peroxide, :alcohol, :solvent, :oil]
  :glass      => [:mild_acid, :strong_acid, :alkali, :bleach, :peroxide, :ammonia, :alcohol, :solvent, :oil]
  :screen     => [:mild_acid, :peroxide, :oil]
  :porcelain  => [:mild_acid, :strong_acid, :alkali, :bleach, :peroxide, :ammonia, :alcohol, :solvent, :abrasive, :oil]
  :tile       => [:mild_acid, :strong_acid, :alkali, :bleach, :peroxide, :ammonia, :alcohol, :solvent, :abrasive, :oil]
  :grout      => [:mild_acid, :alkali, :bleach, :peroxide, :ammonia, :alcohol, :solvent, :abrasive]
  :marble     => [:peroxide, :alcohol, :solvent]
  :granite    => [:mild_acid, :alkali, :peroxide, :ammonia, :alcohol, :solvent, :oil]
  :terrazzo   => [:peroxide, :alcohol, :solvent]
  :wood       => [:mild_acid, :oil]
  :laminate   => [:mild_acid, :alkali, :bleach, :peroxide, :ammonia, :alcohol, :solvent, :oil]
  :acrylic    => [:mild_acid, :alkali, :bleach, :peroxide, :oil]
  :vinyl      => [:mild_acid, :strong_acid, :alkali, :bleach, :peroxide, :ammonia, :alcohol, :oil]
  :linoleum   => [:mild_acid, :peroxide, :alcohol, :oil]
  :rubber     => [:mild_acid, :alkali, :peroxide, :ammonia, :alcohol, :abrasive]
  :paint      => [:mild_acid, :bleach, :peroxide, :ammonia, :alcohol, :oil]
  :carpet     => [:mild_acid, :alcohol, :solvent]
  :upholstery => [:mild_acid, :alkali, :peroxide, :ammonia, :alcohol, :solvent]
  :leather    => [:mild_acid, :oil]
}

claim every agent: Agent {
  every surface: Surface {
    (damage(agent, surface) is none) == withstands(surface).has(agent)
  }
}

// What a milder agent harms, so does its stronger kin.
claim every (mild, strong) in [
  (Agent.mild_acid, Agent.strong_acid),
  (:peroxide, :bleach),
  (:alcohol, :solvent),
] {
  every surface: Surface {
    if damage(mild, surface) is not none { damage(strong, surface) is not none }
  }
}

// No acid is ever thought safe on stone that's made of lime, nor bleach on cloth.
claim every acid in [Agent.mild_acid, :strong_acid] {
  damage(acid, :marble) is not none and damage(acid, :terrazzo) is not none
}

claim every surface: Surface {
  if surface.family == :fabric { damage(:bleach, surface) is not none }
}

// Whether mixing the two gives off a poisonous gas, or reacts violently.
pub table reacts(first: Agent, second: Agent) -> Bool {
  :bleach                    | :mild_acid or :strong_acid or :ammonia or :alcohol or :peroxide => true
  :mild_acid or :strong_acid or :ammonia or :alcohol or :peroxide | :bleach => true
  :peroxide                  | :mild_acid or :strong_acid => true
  :mild_acid or :strong_acid | :peroxide                  => true
  :strong_acid               | :alkali or :ammonia        => true
  :alkali or :ammonia        | :strong_acid               => true
  _                          | _                          => false
}

claim every first: Agent {
  every second: Agent { reacts(first, second) == reacts(second, first) }
}

// Bleach gives off chlorine with an acid, and chloramine with ammonia.
claim every agent in [Agent.mild_acid, :strong_acid, :ammonia] { reacts(:bleach, agent) }
