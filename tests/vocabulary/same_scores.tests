// Checks that no score depends on how the facts or the rules are worded, with random vocabularies.

import analogy { CaseLibrary, Effort, Mapping, Term, Vocabulary, best_mapping, mappings }
import random { Rng }
import ../helpers/calls { standings }
import ../helpers/classics { everyday }
import ../helpers/model { arguments_of, with_arguments }
import ../helpers/samples { situation_of }
import ../helpers/trials { Kind, random_trial }
import ../helpers/vocabulary_model { Rule, random_rules, reworded, vocabulary_of }

fn all_mappings(base: [Term], target: [Term], effort: Effort, rules: [Rule]) -> List<Mapping> {
  mappings(situation_of(base), situation_of(target), 999, effort, vocabulary_of(rules))
}

fn summary(mapping: Mapping) -> Text {
  names = (mapping.things + mapping.measures).map(pair => "{pair.base}={pair.target}")
  "{mapping.score} {mapping.coverage} {mapping.conjectures.size} {names.sorted()}"
}

// Gives each mention of a symmetric term an order of its own.
fn jumbled(edit rng: Rng, terms: [Term]) -> List<Term> {
  terms.map(term => {
    var inner = jumbled(edit rng, arguments_of(term))
    if term is :symmetric(_, _) { rng.shuffle(edit inner) }
    with_arguments(term, inner)
  })
}

test "rewording the facts changes no score, and nothing that's paired" (seed: u64, kind: Kind) {
  set_time_limit(120s)
  var rng = random.new(seed)
  trial = random_trial(edit rng, kind)
  (base, target) = (jumbled(edit rng, trial.base), jumbled(edit rng, trial.target))
  rules = random_rules(edit rng, base + target)

  // Each fact is stated again at the end, mostly in another wording.
  new_base = reworded(edit rng, rules, base + base)
  new_target = reworded(edit rng, rules, target)
  expect all_mappings(new_base, new_target, trial.effort, rules).map(summary)
    == all_mappings(base, target, trial.effort, rules).map(summary)
}

test "the order of the rules and of their sides changes no answer" (seed: u64, kind: Kind) {
  set_time_limit(120s)
  var rng = random.new(seed)
  trial = random_trial(edit rng, kind)
  rules = random_rules(edit rng, trial.base)
  target = reworded(edit rng, rules, trial.target)
  turned = rules.reversed().map(rule => Rule { left: rule.right, right: rule.left })
  expect all_mappings(trial.base, target, trial.effort, turned)
    == all_mappings(trial.base, target, trial.effort, rules)
}

test "rules about other relations change no answer" (seed: u64, kind: Kind) {
  set_time_limit(120s)
  var rng = random.new(seed)
  trial = random_trial(edit rng, kind)
  base = situation_of(jumbled(edit rng, trial.base))
  target = situation_of(jumbled(edit rng, trial.target))
  other = Vocabulary.parse("link(a, b, c, d) = l(d, c, b, a)\nm0(a) = m1(a)\nt0() = t1()")
  expect mappings(base, target, 999, trial.effort, other)
    == mappings(base, target, 999, trial.effort)
}

test "a ranking is the same in any wording, whenever its cases were added" (seed: u64, kind: Kind) {
  set_time_limit(120s)
  var rng = random.new(seed), library = CaseLibrary.new(), expected = List<(Int, Int)>()
  trial = random_trial(edit rng, kind)
  rules = random_rules(edit rng, trial.base + trial.target)
  library.set_vocabulary(everyday())
  turn = rng.below(6)
  for number in 0..6 {
    facts = if number % 3 == 0 { trial.base } else { random_trial(edit rng, kind).base }
    library.add("{number}", situation_of(reworded(edit rng, rules, facts)))
    if number == turn { library.set_vocabulary(vocabulary_of(rules)) }
    if all_mappings(facts, trial.target, trial.effort, rules) is [best, ..] {
      expected.push((-best.score, number))
    }
  }

  (target, limit) = (situation_of(reworded(edit rng, rules, trial.target)), 1 + rng.below(6))
  ranked = library.rank(target, limit, trial.effort)
  expect standings(ranked)
    == expected.sorted().first_items(limit).map(((score, number)) => "{number} {-score}")

  for found in ranked {
    case = library.get(found.name) else panic("it's stored")
    expect best_mapping(case, target, trial.effort, vocabulary_of(rules)) == found.mapping
  }
}
