// Renames things to the most confusing names there are, which mustn't change any score.

import analogy { CaseLibrary, Effort, Situation, Term, mappings }
import random { Rng }
import ./helpers/calls { standings }
import ./helpers/model { arguments_of }
import ./helpers/samples { situation_of }
import ./helpers/trials { Kind, random_trial }

const like_notation: List<Text> = ["", " ", "?a", "p(a)", "a, b", "#", `"`, "thing", "measure"]

fn names_in(terms: [Term]) -> List<Text> {
  terms.flat_map(term => {
    own = match term {
      :thing(name) | :unknown_thing(name) => name
      :relation(name, _) | :symmetric(name, _) => name
      :quantity(name, _) | :unknown_quantity(name, _) => name
    }

    [own] + names_in(arguments_of(term))
  })
}

fn with_names(terms: [Term], names: Map<Text, Text>) -> List<Term> {
  terms.map(term => match term {
    :thing(name) => Term.thing(names[name])
    :relation(name, inner) => :relation(name, with_names(inner, names))
    :symmetric(name, inner) => :symmetric(name, with_names(inner, names))
    :quantity(name, inner) => :quantity(name, with_names(inner, names))
    :unknown_thing(_) | :unknown_quantity(_, _) => term
  })
}

// Gives each thing a different name: that of a relation, a measure or another thing, or one that
// looks like notation, or one of the words.
fn confusing_names(edit rng: Rng, facts: [Term], words: [Text]) -> Map<Text, Text> {
  var spare = Set.of(names_in(facts) + like_notation + words).keys()
  rng.shuffle(edit spare)
  Map.of(situation_of(facts).things(), thing => (thing, spare.pop() else panic("no name")))
}

fn named(edit rng: Rng, facts: [Term], names: Map<Text, Text>) -> Situation {
  situation = situation_of(with_names(facts, names))
  if rng.below(2) == 0 { situation } else { Situation.parse("{situation}") }
}

fn renamed(edit rng: Rng, facts: [Term], words: [Text]) -> Situation {
  names = confusing_names(edit rng, facts, words)
  named(edit rng, facts, names)
}

fn scores(base: Situation, target: Situation, effort: Effort) -> List<Int> {
  mappings(base, target, 999, effort).map(each => each.score)
}

test "confusing names change no mapping's score" (seed: u64, kind: Kind, words: [Text; 4]) {
  set_time_limit(120s)
  var rng = random.new(seed)
  trial = random_trial(edit rng, kind)
  (base, target) = (renamed(edit rng, trial.base, words), renamed(edit rng, trial.target, words))
  expect scores(base, target, trial.effort)
    == scores(situation_of(trial.base), situation_of(trial.target), trial.effort)
}

fn summaries(base: Situation, target: Situation, effort: Effort) -> List<(Int, F64, Int)> {
  mappings(base, target, 999, effort)
    .map(each => (each.score, each.coverage, each.conjectures.size))
}

test "renaming both sides alike changes no tie either" (seed: u64, kind: Kind, words: [Text; 4]) {
  set_time_limit(120s)
  var rng = random.new(seed)
  trial = random_trial(edit rng, kind)
  names = confusing_names(edit rng, trial.base + trial.target, words)
  (base, target) = (named(edit rng, trial.base, names), named(edit rng, trial.target, names))
  expect summaries(base, target, trial.effort)
    == summaries(situation_of(trial.base), situation_of(trial.target), trial.effort)
}

fn ranking(library: CaseLibrary, target: Situation, limit: Size, effort: Effort) -> List<Text> {
  standings(library.rank(target, limit, effort))
}

test "confusing names change no ranking" (seed: u64, kind: Kind, words: [Text; 4]) {
  set_time_limit(120s)
  var rng = random.new(seed), plain = CaseLibrary.new(), confusing = CaseLibrary.new()
  trial = random_trial(edit rng, kind)
  for number in 0..6 {
    facts = if number == 3 { trial.base } else { random_trial(edit rng, kind).base }
    plain.add("{number}", situation_of(facts))
    confusing.add("{number}", renamed(edit rng, facts, words))
  }

  limit = 1 + rng.below(6)
  expect ranking(confusing, renamed(edit rng, trial.target, words), limit, trial.effort)
    == ranking(plain, situation_of(trial.target), limit, trial.effort)
}
