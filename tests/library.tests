import analogy { CaseLibrary, DuplicateCase, Match, Situation, Vocabulary, best_mapping }
import random
import ./helpers/calls { standings }
import ./helpers/classics { everyday, heat, rooms_explained, solar_system, tanks, water }
import ./helpers/samples { random_facts, reordered, retold, situation_of }
import ./helpers/trials { Kind, random_trial }

test "a case that shares structure outranks one that shares things and looks" {
  var library = CaseLibrary.new()
  library.add(
    "cafe",
    Situation.parse("liquid(coffee) flat_top(coffee) flow(coffee, ice, heat, bar)"),
  )
  library.add("chess", Situation.parse("attacks(rook, king)"))
  library.add("tanks", water())

  matches = library.rank(heat(), 9)
  expect standings(matches) == ["tanks 13", "cafe 3"]
  expect matches[0].mapping.conjectures.size == 1
}

test "a name is used once, until its case is removed" {
  var library = CaseLibrary.new()
  for name in ["c", "b", "a"] { library.add(name, water()) }
  expect library.add("c", solar_system()) fails DuplicateCase { name: "c" }
  expect library.get("c") == water() and library.get("d") is none

  expect library.remove("c")
  expect not library.remove("c")
  library.add("c", water())
  expect library.names() == ["b", "a", "c"]
  expect library.rank(heat(), 2).map(each => each.name) == ["b", "a"]
}

test "a ranking is what comparing with every case would give" (seed: u64) {
  var rng = random.new(seed), library = CaseLibrary.new(), expected = List<Match>()
  target = situation_of(random_facts(edit rng))
  for number in 0..rng.below(12) {
    (name, case) = ("case {number}", situation_of(random_facts(edit rng)))
    if best_mapping(case, target) is some(mapping) { expected.push(Match { name, mapping }) }
    library.add(name, case)
  }

  expected.sort_by(each => -each.mapping.score)
  for limit in [0, 1, 3, 99] {
    expect library.rank(target, limit) == expected.first_items(limit)
  }
}

// Cases that are like the target have high ceilings and close scores, and copies tie.
test "a large library that has had cases removed loses no better case" (seed: u64, kind: Kind) {
  set_time_limit(120s)
  var rng = random.new(seed), library = CaseLibrary.new(), expected = List<Match>()
  trial = random_trial(edit rng, kind)
  target = situation_of(trial.target)
  for _ in 0..30 + rng.below(50) {
    name = "case {rng.below(80)}"
    _ = library.remove(name)
    expected.retain(each => each.name != name)

    case = situation_of(match rng.below(5) {
      0 => trial.base
      1 => reordered(edit rng, trial.base).first_items(rng.below(trial.base.size + 1))
      2 => retold(edit rng, trial.target)
      else => random_trial(edit rng, Kind.all[rng.below(Kind.all.size)]).base
    })

    if best_mapping(case, target, trial.effort) is some(mapping) {
      expected.push(Match { name, mapping })
    }

    library.add(name, case)
  }

  expected.sort_by(each => -each.mapping.score)
  for limit in [1, 2 + rng.below(20), 99] {
    expect library.rank(target, limit, trial.effort) == expected.first_items(limit)
  }
}

fn ranking(library: CaseLibrary, limit: Size) -> List<Text> {
  standings(library.rank(Situation.parse(rooms_explained), limit))
}

const sizes = "less(size[mouse], size[cat])"

fn water_and_sizes() -> CaseLibrary {
  var library = CaseLibrary.new()
  library.add("water", Situation.parse(tanks))
  library.add("sizes", Situation.parse(sizes))
  library
}

test "rankings use the library's vocabulary until it's replaced, and cases stay as written" {
  var library = water_and_sizes()
  expect ranking(library, 9) == ["sizes 12"]

  library.set_vocabulary(everyday())
  expect ranking(library, 9) == ["water 13", "sizes 12"] and ranking(library, 1) == ["water 13"]
  expect library.get("sizes").map(case => "{case}") == sizes

  library.set_vocabulary(Vocabulary.new())
  expect ranking(library, 9) == ["sizes 12"]
}

test "a case that's added after the vocabulary is read with it" {
  var library = CaseLibrary.new()
  library.set_vocabulary(everyday())
  library.add("water", Situation.parse(tanks))
  expect ranking(library, 9) == ["water 13"]
}

test "which relations are unfamiliar depends on the vocabulary" {
  var library = water_and_sizes()
  target = Situation.parse(rooms_explained)
  expect library.unfamiliar(target) == ["conducts", "because", "warm", "lit"]
  library.set_vocabulary(everyday())
  expect library.unfamiliar(target) == ["warm", "lit"]
  library.set_vocabulary(Vocabulary.new())
  expect library.unfamiliar(target) == ["conducts", "because", "warm", "lit"]
  expect library.remove("sizes")
  expect library.unfamiliar(target) == ["less", "conducts", "because", "warm", "lit"]
}

test "a relation is only familiar with the same width and symmetry" {
  var library = CaseLibrary.new()
  library.set_vocabulary(everyday())
  library.add("case", Situation.parse("p(m[joined(a & b)], q)"))
  (target, names) = each(
    ("touch(x & y) p(x, n[y])", List<Text>()),
    ("touch(x & y & z)", ["touch"]),
    ("joined(x, y) p(x & y)", ["joined", "p"]),
    ("p(x, y) m(n[q()]) p(x) p()", ["m", "q", "p"]),
  )

  expect library.unfamiliar(Situation.parse(target)) == names
}
