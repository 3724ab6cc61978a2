// The textbook analogies, which the other tests share.

import analogy { Situation, Vocabulary }

pub fn water() -> Situation {
  Situation.parse("""
    cause(greater(pressure[beaker], pressure[vial]), flow(beaker, vial, water, pipe))
    greater(diameter[beaker], diameter[vial])
    liquid(water) flat_top(water) clear(beaker)
    """)
}

pub fn heat() -> Situation {
  Situation.parse("""
    greater(temperature[coffee], temperature[ice])
    flow(coffee, ice, heat, bar)
    liquid(coffee) flat_top(coffee)
    """)
}

pub fn solar_system() -> Situation {
  Situation.parse("""
    greater(temperature[sun], temperature[planet])
    cause(and(attracts(sun & planet) & greater(mass[sun], mass[planet])), revolves(planet, sun))
    yellow(sun)
    """)
}

pub fn atom() -> Situation {
  Situation.parse("""
    attracts(electron & nucleus)
    greater(mass[nucleus], mass[electron])
    """)
}

pub const everyday_rules = """
  less(a, b) = greater(b, a)
  higher(a, b) = greater(a, b)
  because(a, b) = cause(b, a)
  conducts(from, to, stuff) = flow(stuff, from, to)
  touch(a & b) = joined(a & b)
  false(a) = not(a)
  reports_to(a, b) = manages(b, a)
  """

pub fn everyday() -> Vocabulary { Vocabulary.parse(everyday_rules) }

// These say the same in different words.
pub const tanks = "cause(greater(pressure[tank], pressure[tub]), flow(water, tank, tub))"
pub const rooms = "less(temperature[room], temperature[oven]) conducts(oven, room, heat)"
pub const rooms_explained = "{rooms} because(warm(room), lit(oven))"
