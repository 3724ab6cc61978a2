// Checks the rules for ties against the plain model, on random situations that share names.

import analogy { Mapping, Term, mappings }
import random { Rng }
import ./model { parts_of, translated }
import ./networks { Network, explained, network }
import ./rewording { Rule, random_rules, reworded, vocabulary_of }
import ./samples { Kind, Trial, random_trial, reordered, situation_of }

// Returns the facts with some of their things' names exchanged, and a few replaced by new ones.
fn muddled(edit rng: Rng, facts: [Term]) -> List<Term> {
  var names = Map<Text, Text>()
  for _, term in parts_of(facts) {
    if term is :thing(name) | :quantity(name, _) { names[name] = name }
  }

  chosen = situation_of(facts).things().filter(_ => rng.below(2) == 0)
  var others = chosen.map(name => if rng.below(4) == 0 { "new_{name}" } else { name })
  rng.shuffle(edit others)
  for at, name in chosen { names[name] = others[at] }
  facts.map(fact => translated(fact, names))
}

// Draws two accounts of the same things, of which the target may have some of the names wrong.
fn accounts(edit rng: Rng, kind: Kind) -> Trial {
  var trial = random_trial(edit rng, kind)
  if kind is :copied {
    facts = network(edit rng, Network.all[rng.below(Network.all.size)], 1 + rng.below(20))
    trial.base = explained(edit rng, facts)
    trial.target = reordered(edit rng, facts)
    for _ in 0..rng.below(3) { _ = trial.target.pop() }
  }

  if rng.below(2) == 0 { trial.target = muddled(edit rng, trial.target) }
  trial
}

// Half of the time, the target is put in other words, which have to make no difference.
fn rivals_for(edit rng: Rng, trial: Trial) -> (List<Mapping>, List<Rule>) {
  rules = if rng.below(2) == 0 { random_rules(edit rng, trial.base + trial.target) } else { [] }
  (base, target) = (situation_of(trial.base), situation_of(reworded(edit rng, rules, trial.target)))
  (mappings(base, target, 999, trial.effort, vocabulary_of(rules)), rules)
}

fn namesakes(mapping: Mapping) -> Int { mapping.things.count(pair => pair.base == pair.target) }

test "of two rivals that tie, the one with fewer namesakes is never first" (seed: u64, kind: Kind) {
  set_time_limit(120s)
  var rng = random.new(seed)
  trial = accounts(edit rng, kind)
  (found, _) = rivals_for(edit rng, trial)
  expect found.map(each => (-each.score, -namesakes(each))).is_sorted()
}
