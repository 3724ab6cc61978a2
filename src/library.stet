// Stored cases, and their ranking against a new one.

import ./mapping { Mapping, describe }
import ./score { ceiling }
import ./search { Effort, Found, search }
import ./situation { Situation }
import ./structure { Sides, Structure }

// A case's structure is worked out once, when it's stored.
type Case { situation: Situation, structure: Structure }
  claim identical(@structure, Structure.of(@situation.nodes))
    and @structure.mirrors(@situation.nodes)

pub type CaseLibrary { cases: Map<Text, Case> }

// A stored case, with its mapping onto the new one.
pub data Match { name: Text, mapping: Mapping }

pub data DuplicateCase { name: Text }

pub DuplicateCase is Shown {
  fn text(self) -> Text { "the library already has a case named {@name}" }
}

pub fn CaseLibrary.new() -> CaseLibrary { CaseLibrary { cases: Map() } }

// Stores a case. To replace one, remove it first.
pub fn CaseLibrary.add(edit self, name: Str, take situation: Situation) fails DuplicateCase {
  if @cases.has(name) { fail DuplicateCase { name } }
  structure = Structure.of(situation.nodes)
  @cases[name] = Case { situation, structure }
}

// Removes a case, and returns whether it was there.
pub fn CaseLibrary.remove(edit self, name: Str) -> Bool {
  if not @cases.has(name) { return false }
  @cases.retain((other, _) => other != name)
  true
}

pub fn CaseLibrary.get(self, name: Str) -> read Situation? { (try @cases.get(name)).situation }

// Returns the cases' names, in the order they were added.
pub fn CaseLibrary.names(self) -> List<Text> { @cases.keys() }

// Returns the `limit` cases that map best onto the target, best first. A tie goes to the case that
// was added first, and a case with no mapping is left out.
pub fn CaseLibrary.rank(
  self,
  target: Situation,
  limit: Size,
  effort: Effort = Effort {},
) -> List<Match> {
  structure = Structure.of(target.nodes)
  var hopes = List.filled_by(@cases.size, position => {
    sides = Sides { base: @cases.value_at(position).structure, target: structure }
    Standing { minus_score: -ceiling(sides), position }
  })

  hopes.sort()
  var leaders = List<(Standing, Found)>()
  for hope in hopes {
    invariant every (standing, found) in leaders {
      0 <= standing.position < @cases.size and found.is_valid(Sides {
        base: @cases.value_at(standing.position).structure,
        target: structure,
      })
    }

    // If this case wouldn't make the list even at its ceiling, nor would those after it.
    if place_among(leaders, hope) >= limit { break }
    sides = Sides { base: @cases.value_at(hope.position).structure, target: structure }
    [best, ..] = search(sides, effort) else continue
    standing = Standing { ..hope, minus_score: -best.score }
    leaders.insert(place_among(leaders, standing), (standing, best))
    leaders.truncate(limit)
  }

  leaders.map(((standing, found)) => {
    case = @cases.value_at(standing.position)
    sides = Sides { base: case.structure, target: structure }
    Match {
      name: @cases.key_at(standing.position),
      mapping: describe(case.situation, target, sides, found),
    }
  })
}

// The lesser of two standings is ranked first.
data Standing is Ordered { minus_score: Int, position: Int }

fn place_among(leaders: [(Standing, Found)], standing: Standing) -> Int {
  leaders.partition_point(leader => leader.0 < standing)
}
