// Stored cases, and their ranking against a new one.

part proofs/library

import ./mapping { Mapping, best_score, describe }
import ./namesakes { favor_namesakes }
import ./reading { Reading, standardized, structure_of }
import ./relation { Relation }
import ./score { ceiling }
import ./search { Effort, Found, search, top_score }
import ./situation { Situation }
import ./structure { Sides, Structure }
import ./vocabulary { Vocabulary }

// A case's structure is worked out when it's stored, and again when the vocabulary is replaced.
type Case { situation: Situation, structure: Structure }

pub type CaseLibrary { cases: Map<Text, Case>, vocabulary: Vocabulary }
  claim every _, case in @cases { case.is_read_with(@vocabulary) }

spec fn Case.is_read_with(self, vocabulary: Vocabulary) -> Bool {
  identical(@structure, structure_of(@situation, vocabulary))
    and @structure.mirrors((standardized(@situation, vocabulary) else @situation).nodes)
}

// A stored case, with its mapping onto the new one.
pub data Match { name: Text, mapping: Mapping }

pub data DuplicateCase { name: Text }

pub DuplicateCase is Shown {
  fn text(self) -> Text { "the library already has a case named {@name}" }
}

pub fn CaseLibrary.new() -> CaseLibrary {
  CaseLibrary { cases: Map(), vocabulary: Vocabulary.new() }
}

// Stores a case. To replace one, remove it first.
pub fn CaseLibrary.add(edit self, name: Str, take situation: Situation) fails DuplicateCase {
  if @cases.has(name) { fail DuplicateCase { name } }
  structure = structure_of(situation, @vocabulary)
  @cases[name] = Case { situation, structure }
}

// Removes a case, and returns whether it was there.
pub fn CaseLibrary.remove(edit self, name: Str) -> Bool {
  if not @cases.has(name) { return false }
  @cases.retain((other, _) => other != name)
  true
}

pub fn CaseLibrary.get(self, name: Str) -> read Situation? { (try @cases.get(name)).situation }

// Returns the cases' names, in the order they were added.
pub fn CaseLibrary.names(self) -> List<Text> { @cases.keys() }

// Replaces the vocabulary that rankings use, for the cases that are stored and those to come.
pub fn CaseLibrary.set_vocabulary(edit self, take vocabulary: Vocabulary) {
  for at in 0..@cases.size {
    // The cases before this one are ready for the new vocabulary.
    invariant @cases.size == old @cases.size
      and every done in 0..at { @cases.value_at(done).is_read_with(vocabulary) }

    edit case = @cases.value_at(at)
    case.structure = structure_of(case.situation, vocabulary)
  }

  @vocabulary = vocabulary
}

// Returns the `limit` cases that map best onto the target, best first. A tie goes to the case that
// was added first, and a case with no mapping is left out.
pub fn CaseLibrary.rank(
  self,
  target: Situation,
  limit: Size,
  effort: Effort = Effort {},
) -> List<Match> {
  claim result.size <= limit

  // Each match is of a stored case, and has the score that `best_mapping` gives it.
  claim every each in result {
    @get(each.name) is some(case)
      and each.mapping.is_between_with(case, target, @vocabulary)
      and if best_score(case, target, effort, @vocabulary) returns score {
        each.mapping.score == score
      }
  }

  claim every j, later in result {
    every i in 0..j { @outranks(result[i], later.name, later.mapping.score) }
  }

  // A case that has a mapping is only left out if the list is full of better ones.
  claim every name, case in @cases {
    if best_score(case.situation, target, effort, @vocabulary) is some(score)
        and not result.any(each => each.name == name) {
      result.size == limit and every each in result { @outranks(each, name, score) }
    }
  }

  reading = Reading.of(target, @vocabulary)
  structure = Structure.of(reading.standard().nodes)
  leaders = @leaders(reading.standard(), structure, limit, effort)
  leaders.map(((standing, found)) => {
    case = @cases.value_at(standing.position)
    sides = Sides { base: case.structure, target: structure }
    Match {
      name: @cases.key_at(standing.position),
      mapping: describe(Reading.of(case.situation, @vocabulary), reading, sides, found),
    }
  })
}

// Returns the names of the target's relations that no stored case has one to pair with, going by
// name, number of arguments and symmetry under the vocabulary. Each is there once, in reading
// order.
pub fn CaseLibrary.unfamiliar(self, target: Situation) -> List<Text> {
  // A symmetric relation is the same at any width, but only facts of one width can be paired.
  var known = Set<(Relation, Size)>()
  for _, case in @cases {
    for node in case.structure.nodes {
      width = node.arguments.size
      if Relation.labeled(node.label, width) is some(standard) { known.put((standard, width)) }
    }
  }

  var names = Set<Text>()
  for id in target.reading_order() {
    node = target.nodes.key_at(id)
    width = node.arguments.size
    relation = Relation.labeled(node.label, width) else continue
    if not known.has((@vocabulary.standard_relation(relation), width)) { names.add(relation.name) }
  }

  names.into_list()
}

// Whether a match has a higher score than another case, or the same one and was added first.
spec fn CaseLibrary.outranks(self, first: Match, name: Text, score: Int) -> Bool {
  (own, other) = (@cases.position(first.name) else -1, @cases.position(name) else -1)
  first.mapping.score > score or (first.mapping.score == score and own < other)
}

fn CaseLibrary.leaders(
  self,
  standard: Situation,
  target: Structure,
  limit: Size,
  effort: Effort,
) -> List<(Standing, Found)> {
  claim result.size <= limit and is_in_order(result)
  claim every (standing, found) in result { @is_right(standing, found, target, effort) }
  claim every position in 0..@cases.size {
    is_placed(result, limit, position, @score_at(position, target, effort))
  }

  hopes = @hopes(target, effort)
  var leaders = List<(Standing, Found)>()
  for at, hope in hopes {
    invariant leaders.size <= limit and is_in_order(leaders)
    invariant every (standing, found) in leaders { @is_right(standing, found, target, effort) }

    invariant every (standing, _) in leaders {
      any i in 0..at { hopes[i].position == standing.position }
    }

    invariant every i in 0..at {
      is_placed(leaders, limit, hopes[i].position, @score_at(hopes[i].position, target, effort))
    }

    // If this case wouldn't make the list even at its ceiling, nor would those after it.
    if place_among(leaders, hope) >= limit {
      prove every i in at..hopes.size {
        is_placed(leaders, limit, hopes[i].position, @score_at(hopes[i].position, target, effort))
      }

      break
    }

    case = @cases.value_at(hope.position)
    sides = Sides { base: case.structure, target }
    found = search(sides, effort)
    prove @score_at(hope.position, target, effort) == found.first()?.score
    standing = Standing { ..hope, minus_score: -(found.first()?.score else continue) }

    // Names change no score, so they're only worth a look if the case makes the list.
    if place_among(leaders, standing) >= limit { continue }
    base = standardized(case.situation, @vocabulary) else case.situation
    enter(edit leaders, limit, standing, favor_namesakes(base, standard, sides, found)[0])
  }

  leaders
}

// Returns each case's standing if it scored its ceiling, best first.
fn CaseLibrary.hopes(self, target: Structure, effort: Effort) -> List<Standing> {
  claim result.all_distinct(hope => hope.position) and result.sorted((a, b) => a < b)
  claim every position in 0..@cases.size {
    any hope in result { hope.position == position }
  }

  claim every hope in result {
    0 <= hope.position < @cases.size
      and if @score_at(hope.position, target, effort) is some(score) { hope.minus_score <= -score }
  }

  var hopes = List.filled_by(@cases.size, position => {
    sides = Sides { base: @cases.value_at(position).structure, target }
    Standing { minus_score: -ceiling(sides), position }
  })

  hopes.sort()
  hopes
}

// Puts a case in its place, and drops the last one if that makes too many.
fn enter(
  edit leaders: List<(Standing, Found)>,
  limit: Size,
  standing: Standing,
  take found: Found,
) {
  proved require leaders.size <= limit and is_in_order(leaders)
  proved require every leader in leaders { leader.0.position != standing.position }
  claim leaders.size <= limit and is_in_order(leaders)
  claim every leader in leaders {
    identical(leader, (standing, found)) or any other in old leaders { identical(leader, other) }
  }

  claim is_placed(leaders, limit, standing.position, -standing.minus_score)
  claim every position: Int {
    every score: Int? {
      if is_placed(old leaders, limit, position, score) {
        is_placed(leaders, limit, position, score)
      }
    }
  }

  leaders.insert(place_among(leaders, standing), (standing, found))
  leaders.truncate(limit)
}

// The lesser of two standings is ranked first.
data Standing is Ordered { minus_score: Int, position: Int }

fn place_among(leaders: [(Standing, Found)], standing: Standing) -> Int {
  leaders.partition_point(leader => leader.0 < standing)
}
