// The textbook analogies, which the other tests share.

import analogy { Situation }

pub fn water() -> Situation {
  Situation.parse("""
    cause(greater(pressure[beaker], pressure[vial]), flow(beaker, vial, water, pipe))
    greater(diameter[beaker], diameter[vial])
    liquid(water) flat_top(water) clear(beaker)
    """)
}

pub fn heat() -> Situation {
  Situation.parse("""
    greater(temperature[coffee], temperature[ice])
    flow(coffee, ice, heat, bar)
    liquid(coffee) flat_top(coffee)
    """)
}

pub fn solar_system() -> Situation {
  Situation.parse("""
    greater(temperature[sun], temperature[planet])
    cause(and(attracts(sun & planet) & greater(mass[sun], mass[planet])), revolves(planet, sun))
    yellow(sun)
    """)
}

pub fn atom() -> Situation {
  Situation.parse("""
    attracts(electron & nucleus)
    greater(mass[nucleus], mass[electron])
    """)
}
