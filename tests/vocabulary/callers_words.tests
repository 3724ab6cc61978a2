// Checks the words of each answer against the plain model, with random vocabularies.

import analogy { CaseLibrary, Mapping, Term, mappings }
import random { Rng }
import ../helpers/calls { counterparts }
import ../helpers/model { arguments_of, key, matched, parts_of, translated, with_arguments }
import ../helpers/networks { copy_of }
import ../helpers/samples { random_facts, retold, situation_of, story, with_denials }
import ../helpers/vocabulary_model {
  Rule, are_one_relation, in_reading_order, name_of, outer_wordings, plain, random_rules, reworded,
  sense, vocabulary_of,
}

data Sample { base: List<Term>, target: List<Term>, rules: List<Rule> }

fn sample(edit rng: Rng) -> Sample {
  facts = if rng.below(3) == 0 { story(edit rng, 12) } else { random_facts(edit rng) }
  base = with_denials(edit rng, facts)
  target = match rng.below(4) {
    0 => random_facts(edit rng)
    1 => retold(edit rng, facts)
    2 => copy_of(edit rng, facts)
    else => copy_of(edit rng, with_denials(edit rng, facts))
  }

  // Some facts are given twice, so that a term often has several wordings.
  rules = random_rules(edit rng, base + target)
  Sample {
    base: reworded(edit rng, rules, base + base.first_items(rng.below(9))),
    target: reworded(edit rng, rules, target + target.first_items(rng.below(9))),
    rules,
  }
}

// Returns the first of the terms that has each sense.
fn firsts(rules: [Rule], terms: [Term]) -> Map<Text, Term> {
  var found = Map<Text, Term>()
  for term in terms { _ = found.get_or_insert(sense(rules, term), term) }
  found
}

// Puts a term of the base into the target's words, as README.md says.
fn proposal(given: Sample, mapping: Mapping, names: Map<Text, Text>, term: Term) -> Term {
  meaning = sense(given.rules, term)
  if mapping.terms.first_where(pair => sense(given.rules, pair.base) == meaning) is some(pair) {
    return pair.target
  }

  inner = arguments_of(term).map(argument => proposal(given, mapping, names, argument))
  wordings = outer_wordings(given.rules, with_arguments(translated(term, names), inner))
  for used in in_reading_order(given.target) {
    if wordings.first_where(each => are_one_relation(each, used)) is some(same) { return same }
  }

  wordings[0]
}

fn expect_terms(given: Sample, mapping: Mapping, names: Map<Text, Text>) {
  rules = given.rules
  (from, to) =
    (firsts(rules, in_reading_order(given.base)), firsts(rules, in_reading_order(given.target)))
  for at, pair in mapping.terms {
    expect key(from[sense(rules, pair.base)]) == key(pair.base)
    expect key(to[sense(rules, pair.target)]) == key(pair.target)
    expect sense(rules, translated(pair.base, names)) == sense(rules, pair.target)
    parts = arguments_of(pair.base).map(part => sense(rules, part))
    expect mapping.terms[at..].all(later => not parts.has(sense(rules, later.base)))
  }

  plain_base = parts_of(given.base.map(fact => plain(rules, fact)))
  plain_target = parts_of(given.target.map(fact => plain(rules, fact)))
  paired = matched(plain_base, plain_target, names)
  listed =
    mapping.things.map(pair => pair.base) + mapping.terms.map(pair => sense(rules, pair.base))
  expect listed.sorted() == paired.keys().sorted() and mapping.score == model.score(paired, names)

  covered = parts_of(mapping.terms.map(pair => plain(rules, pair.target)))
  expect mapping.coverage == F64(model.own_score(covered)) / F64(model.own_score(plain_target))
}

fn expect_conjectures(given: Sample, mapping: Mapping, names: Map<Text, Text>) {
  rules = given.rules
  paired = mapping.terms.map(pair => sense(rules, pair.base))
  known = firsts(rules, in_reading_order(given.target))
  denials = given.target.map(fact => sense(rules, :relation("not", [fact])))
  sources = firsts(rules, given.base).values().filter(fact => {
    proposed = sense(rules, translated(fact, names))
    in_reading_order([fact]).any(part => paired.has(sense(rules, part)))
      and not known.has(proposed)
      and not denials.has(proposed)
  })

  expect mapping.conjectures.map(each => key(each.source)).sorted() == sources.map(key).sorted()
  for each in mapping.conjectures {
    expect each.proposal == proposal(given, mapping, names, each.source)
    expect sense(rules, each.proposal) == sense(rules, translated(each.source, names))
    parts = in_reading_order([each.proposal])
    expect each.support.all(pair => mapping.terms.has(pair) and parts.has(pair.target))
  }
}

test "answers keep the caller's words, and offer nothing that's known or denied" (seed: u64) {
  set_time_limit(120s)
  var rng = random.new(seed)
  given = sample(edit rng)
  (base, target) = (situation_of(given.base), situation_of(given.target))
  for mapping in mappings(base, target, 3, vocabulary: vocabulary_of(given.rules)) {
    names = counterparts(mapping)
    expect_terms(given, mapping, names)
    expect_conjectures(given, mapping, names)
  }
}

test "a relation is unfamiliar if no case has any wording of it" (seed: u64) {
  var rng = random.new(seed), library = CaseLibrary.new()
  given = sample(edit rng)
  cases = given.base.first_items(rng.below(6))
  for number, fact in cases { library.add("{number}", situation_of([fact])) }
  library.set_vocabulary(vocabulary_of(given.rules))

  stored = in_reading_order(cases).flat_map(term => outer_wordings(given.rules, term))
  strangers = in_reading_order(given.target).filter(term => {
    not stored.any(each => {
      are_one_relation(each, term) and arguments_of(each).size == arguments_of(term).size
    })
  })

  expect library.unfamiliar(situation_of(given.target))
    == Set.of(strangers.filter_map(name_of)).keys()
}
