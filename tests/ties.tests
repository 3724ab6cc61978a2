// Checks the rules for ties against the plain model, on random situations that share names.

import analogy { Mapping, Term, mappings }
import random { Rng }
import ./helpers/calls { counterparts }
import ./helpers/model { key, matched, names_for, own_score, parts_of, translated }
import ./helpers/networks { Network, explained, network }
import ./helpers/samples { reordered, situation_of }
import ./helpers/trials { Kind, Trial, random_trial }
import ./helpers/vocabulary_model { Rule, plain, random_rules, reworded, vocabulary_of }

// Returns the facts with some of their things' names exchanged, and a few replaced by new ones.
fn muddled(edit rng: Rng, facts: [Term]) -> List<Term> {
  var names = names_for(facts)
  chosen = situation_of(facts).things().filter(_ => rng.below(2) == 0)
  var others = chosen.map(name => if rng.below(4) == 0 { "new_{name}" } else { name })
  rng.shuffle(edit others)
  for at, name in chosen { names[name] = others[at] }
  facts.map(fact => translated(fact, names))
}

// Draws two accounts of the same things, of which the target may have some of the names wrong.
fn accounts(edit rng: Rng, kind: Kind) -> Trial {
  var trial = random_trial(edit rng, kind)
  if kind is :copied {
    facts = network(edit rng, Network.all[rng.below(Network.all.size)], 1 + rng.below(20))
    trial.base = explained(edit rng, facts)
    trial.target = reordered(edit rng, facts)
    for _ in 0..rng.below(3) { _ = trial.target.pop() }
  }

  if rng.below(2) == 0 { trial.target = muddled(edit rng, trial.target) }
  trial
}

// Half of the time, the target is put in other words, which have to make no difference.
fn rivals_for(edit rng: Rng, trial: Trial) -> (List<Mapping>, List<Rule>) {
  rules = if rng.below(2) == 0 { random_rules(edit rng, trial.base + trial.target) } else { [] }
  (base, target) = (situation_of(trial.base), situation_of(reworded(edit rng, rules, trial.target)))
  (mappings(base, target, 999, trial.effort, vocabulary_of(rules)), rules)
}

fn namesakes(mapping: Mapping) -> Int { mapping.things.count(pair => pair.base == pair.target) }

test "of two rivals that tie, the one with fewer namesakes is never first" (seed: u64, kind: Kind) {
  set_time_limit(120s)
  var rng = random.new(seed)
  trial = accounts(edit rng, kind)
  (found, _) = rivals_for(edit rng, trial)
  expect found.map(each => (-each.score, -namesakes(each))).is_sorted()
}

// The best mapping for two accounts, and all their terms in the model's one wording.
data Best { mapping: Mapping, base: Map<Text, Term>, target: Map<Text, Term> }

fn best_with_enough_backtracks(seed: u64, kind: Kind) -> Best? {
  var rng = random.new(seed)
  var trial = accounts(edit rng, kind)
  trial.effort.backtracks = 1_000_000
  (found, rules) = rivals_for(edit rng, trial)
  Best {
    mapping: try found.first(),
    base: parts_of(trial.base.map(fact => plain(rules, fact))),
    target: parts_of(trial.target.map(fact => plain(rules, fact))),
  }
}

test "the best mapping has as many namesakes as the shared facts, if they tie" (
  seed: u64,
  kind: Kind,
) {
  set_time_limit(120s)
  best = best_with_enough_backtracks(seed, kind) else return
  shared_terms = matched(best.base, best.target, names_for(best.base.values()))
  if own_score(shared_terms) == best.mapping.score {
    expect namesakes(best.mapping) >= shared_terms.count((_, term) => term is :thing(_))
  }
}

// Returns the terms that these names match, in the base and then in the target.
fn Best.matched_by(self, names: Map<Text, Text>) -> (Set<Text>, Set<Text>) {
  terms = matched(@base, @target, names).values()
  (Set.of(terms.map(key)), Set.of(terms.map(term => key(translated(term, names)))))
}

test "no two things in the best mapping could trade partners for more namesakes" (
  seed: u64,
  kind: Kind,
) {
  set_time_limit(120s)
  best = best_with_enough_backtracks(seed, kind) else return
  names = counterparts(best.mapping)
  expect model.score(matched(best.base, best.target, names), names) == best.mapping.score

  // A trade only gives more namesakes if one of the two gets its own name from the other.
  for first in best.mapping.things {
    second = best.mapping.things.first_where(pair => pair.target == first.base) else continue
    if first == second { continue }
    var traded = copy names
    traded[first.base] = second.target
    traded[second.base] = first.target
    expect best.matched_by(traded) != best.matched_by(names)
  }
}
