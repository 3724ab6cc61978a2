// Asks a small case library what a warm room beside a cold one is like.

import analogy { CaseLibrary, Situation }

const tanks = """
  cause(
    and(greater(level[full_tank], level[low_tank]) & joined(full_tank & low_tank)),
    flow(water, full_tank, low_tank))
  cause(flow(water, full_tank, low_tank), rises(level[low_tank]))
  prevents(closed(valve), flow(water, full_tank, low_tank))
  wet(water)
  """

const floor_plan = "joined(kitchen & hall) room(kitchen) room(hall) tiled(kitchen)"

const orbit = "cause(attracts(sun & planet), revolves(planet, sun))"

const rooms = """
  greater(temperature[kitchen], temperature[hall])
  flow(heat, kitchen, hall)
  joined(hall & kitchen) room(kitchen) room(hall)
  """

fn main() {
  var library = CaseLibrary.new()
  library.add("floor plan", Situation.parse(floor_plan))
  library.add("orbit", Situation.parse(orbit))
  library.add("tanks", Situation.parse(tanks))

  for found in library.rank(Situation.parse(rooms), 3) {
    Console.print("{found.name}: {found.mapping}\n")
  }
}
