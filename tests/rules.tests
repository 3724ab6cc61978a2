// Checks the rules in NOTES.md on random situations, through what a caller can see.

import analogy { Effort, Mapping, Term, best_mapping, mappings }
import random
import ./helpers/calls { counterparts }
import ./helpers/model { key, matched, parts_of, renamings, translated }
import ./helpers/networks { copy_of }
import ./helpers/samples { measures, random_facts, situation_of, teams, things, with_denials }
import ./helpers/trials { Kind, random_trial }

fn sample(seed: u64) -> (List<Term>, List<Term>) {
  var rng = random.new(seed)
  (random_facts(edit rng), random_facts(edit rng))
}

fn all_mappings(base: [Term], target: [Term]) -> List<Mapping> {
  mappings(situation_of(base), situation_of(target), 99)
}

fn are_distinct(keys: [Text]) -> Bool { Set.of(keys).size == keys.size }

test "a mapping is one to one, pairs arguments, and leaves out nothing that fits" (seed: u64) {
  (base, target) = sample(seed)
  found = all_mappings(base, target)
  expect found.map(mapping => -mapping.score).is_sorted()
  expect are_distinct(found.map(mapping => "{mapping}"))
  for mapping in found { expect_rules(base, target, mapping) }
}

test "renaming the things changes no score" (seed: u64, words: [Text; 4]) {
  (base, target) = sample(seed)
  var names = Map.of(measures, name => (name, name))
  for at, thing in things { names[thing] = "{words[at]}{3 - at}" }

  scores = all_mappings(base, target).map(mapping => mapping.score)
  new_base = base.map(fact => translated(fact, names))
  new_target = target.map(fact => translated(fact, names))
  expect all_mappings(new_base, target).map(mapping => mapping.score) == scores
  expect all_mappings(base, new_target).map(mapping => mapping.score) == scores
}

test "the conjectures are the new facts that are built on something paired" (seed: u64) {
  (base, target) = sample(seed)
  for mapping in all_mappings(base, target) { expect_conjectures(base, target, mapping) }
}

test "no conjecture denies what the target states, and no other is lost" (seed: u64) {
  var rng = random.new(seed)
  facts = random_facts(edit rng)
  base = with_denials(edit rng, facts)
  target = match rng.below(3) {
    0 => random_facts(edit rng)
    1 => copy_of(edit rng, facts)
    else => copy_of(edit rng, with_denials(edit rng, facts))
  }

  for mapping in all_mappings(base, target) { expect_conjectures(base, target, mapping) }
}

fn expect_conjectures(base: [Term], target: [Term], mapping: Mapping) {
  (names, known) = (counterparts(mapping), parts_of(target))
  paired = Set.of(mapping.terms.map(pair => key(pair.base)))
  connected = base.filter(fact => parts_of([fact]).any((text, _) => paired.has(text)))
  denials = target.map(fact => key(:relation("not", [fact])))
  proposed = connected.map(fact => key(translated(fact, names)))
  expected = proposed.filter(text => not known.has(text) and not denials.has(text))
  expect mapping.conjectures.map(each => key(each.proposal)).sorted()
    == Set.of(expected).keys().sorted()

  for conjecture in mapping.conjectures {
    parts = parts_of([conjecture.proposal])
    expect key(translated(conjecture.source, names)) == key(conjecture.proposal)
    expect conjecture.support.all(pair => mapping.terms.has(pair) and parts.has(key(pair.target)))
  }
}

fn expect_rules(base: [Term], target: [Term], mapping: Mapping) {
  names = counterparts(mapping)
  expect names.size == mapping.things.size + mapping.measures.size and are_distinct(names.values())
  expect mapping.terms.all(pair => key(translated(pair.base, names)) == key(pair.target))

  paired = parts_of(mapping.terms.map(pair => pair.base))
  listed = mapping.things.map(pair => pair.base) + mapping.terms.map(pair => key(pair.base))
  expect listed.sorted() == paired.keys().sorted()

  // However little the effort, no fact is left out that the paired things and measures make fit.
  fitting = matched(parts_of(base), parts_of(target), names)
  expect listed.sorted() == fitting.keys().sorted()
  expect mapping.score == model.score(paired, names)
  expect_coverage(target, mapping)
  expect_conjectures(base, target, mapping)
}

// Coverage depends only on which parts of the target are matched, and not on what they stand for.
fn expect_coverage(target: [Term], mapping: Mapping) {
  (all, covered) = (parts_of(target), parts_of(mapping.terms.map(pair => pair.target)))
  expect 0.0 < mapping.coverage <= 1.0 and (mapping.coverage == 1.0) == (covered.size == all.size)
  expect mapping.coverage == F64(model.own_score(covered)) / F64(model.own_score(all))
}

fn pairs_in(mapping: Mapping) -> Set<Text> {
  terms = mapping.terms.map(pair => "{key(pair.base)} {key(pair.target)}")
  Set.of(terms + mapping.things.map(pair => "{pair.base} {pair.target}"))
}

test "the rules hold whatever the size and the effort" (seed: u64, kind: Kind) {
  set_time_limit(120s)
  var rng = random.new(seed)
  trial = random_trial(edit rng, kind)
  found = mappings(situation_of(trial.base), situation_of(trial.target), 999, trial.effort)
  expect found.size <= 2 * trial.effort.starts
  expect found.map(mapping => -mapping.score).is_sorted()

  all_pairs = found.map(pairs_in)
  expect all_pairs.all(pairs => all_pairs.count(other => other.has_all(pairs)) == 1)

  // The model is slow, so it checks the best mappings and the worst.
  for mapping in found.first_items(3) + found.last_items(3) {
    expect_rules(trial.base, trial.target, mapping)
  }
}

// What's paired already decides whether two such facts fit. If they do, any order will serve.
test "symmetric facts about things need no backtracks, and don't use up any" (seed: u64) {
  var rng = random.new(seed)
  size = 2 + rng.below(19)
  (base, target) = (situation_of(teams(edit rng, size)), situation_of(teams(edit rng, size)))
  expect mappings(base, target, 99, Effort { backtracks: 1_000_000_000_000 })
    == mappings(base, target, 99, Effort { backtracks: 0 })
}

fn best_possible(base: [Term], target: [Term]) -> Int {
  (from, to) = (parts_of(base), parts_of(target))
  var best = 0
  for of_things in renamings(things) {
    for of_measures in renamings(measures) {
      names = Map.of_pairs(of_things + of_measures)
      best = max(best, model.score(matched(from, to, names), names))
    }
  }

  best
}

// The search is greedy, so this measures it on fixed samples, and doesn't hold for every input.
// Of the first 12,000 seeds it misses 6, by a point or two, each with a symmetric fact whose
// arguments fit in two orders.
test "the search finds the best score that trying every renaming does" {
  set_time_limit(120s)
  var missed = List<Int>()
  for seed in 0..1000 {
    (base, target) = sample(u64(seed))
    score = best_mapping(situation_of(base), situation_of(target))?.score else 0
    if score != best_possible(base, target) { missed.push(seed) }
  }

  expect missed.is_empty()
}
