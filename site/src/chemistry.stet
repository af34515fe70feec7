// What the harsh ingredients do to surfaces, and to each other.
import ./surfaces { Surface }

pub table Agent | label: Str {
  mild_acid     | "Mild acid"
  strong_acid   | "Strong acid"
  alkali        | "Alkali"
  bleach        | "Bleach"
  peroxide      | "Peroxide"
  ammonia       | "Ammonia"
  alcohol       | "Alcohol"
  solvent       | "Solvent"
  abrasive      | "Abrasive"
  oil           | "Oil"
}

// Each case's name is the verb for it, as in "etches marble".
pub type Damage =
  | etches
  | corrodes
  | erodes
  | dulls
  | strips
  | discolors
  | clouds
  | softens
  | scratches
  | stains

// What an agent does to a surface, or none if it's safe there.
pub table damage(agent: Agent, surface: Surface) -> Damage? {
  :mild_acid or :strong_acid | :marble or :terrazzo                     => :etches
  :mild_acid                 | :brass                                   => :discolors
  :mild_acid                 | _                                        => none
  :strong_acid               | :porcelain or :tile or :glass or :vinyl  => none
  :strong_acid               | :chrome or :steel or :brass or :aluminum => :corrodes
  :strong_acid               | :granite or :screen                      => :etches
  :strong_acid               | :grout                                   => :erodes
  :strong_acid               | _                                        => :discolors
  :alkali or :ammonia        | :aluminum or :brass                      => :corrodes
  :alkali or :ammonia        | :marble or :terrazzo                     => :dulls
  :alkali or :ammonia        | :wood or :screen                         => :strips
  :alkali or :ammonia        | :linoleum or :carpet or :leather         => :discolors
  :alkali                    | :paint                                   => :strips
  :ammonia                   | :acrylic                                 => :clouds
  :bleach                    | :steel or :brass or :aluminum            => :corrodes
  :bleach                    | :marble or :terrazzo or :granite         => :dulls
  :bleach                    | :rubber                                  => :softens
  :bleach                    | :screen                                  => :strips
  :bleach                    | :linoleum or :upholstery                 => :discolors
  :bleach or :peroxide       | :wood or :carpet or :leather             => :discolors
  :peroxide                  | :brass                                   => :corrodes
  :alcohol or :solvent       | :acrylic                                 => :clouds
  :alcohol or :solvent       | :wood or :screen or :leather             => :strips
  :solvent                   | :vinyl or :linoleum or :rubber or :paint => :softens
  :abrasive                  | :steel or :brass or :porcelain or :tile or :grout or :rubber => none
  :abrasive                  | _                                        => :scratches
  :oil                       | :marble or :terrazzo or :grout or :carpet or :upholstery => :stains
  :oil                       | :rubber                                  => :softens
  _                          | _                                        => none
}

// No acid is ever thought safe on stone that's made of lime, nor bleach on cloth.
claim every acid in [Agent.mild_acid, :strong_acid] {
  damage(acid, :marble) is not none and damage(acid, :terrazzo) is not none
}

claim every surface: Surface {
  if surface.family == :fabric { damage(:bleach, surface) is not none }
}

// Whether mixing the two gives off a poisonous gas, or reacts violently.
pub table reacts(first: Agent, second: Agent) -> Bool {
  :bleach                    | :mild_acid or :strong_acid or :ammonia or :alcohol or :peroxide => true
  :mild_acid or :strong_acid or :ammonia or :alcohol or :peroxide | :bleach => true
  :peroxide                  | :mild_acid or :strong_acid => true
  :mild_acid or :strong_acid | :peroxide                  => true
  :strong_acid               | :alkali or :ammonia        => true
  :alkali or :ammonia        | :strong_acid               => true
  _                          | _                          => false
}

claim every first: Agent {
  every second: Agent { reacts(first, second) == reacts(second, first) }
}
