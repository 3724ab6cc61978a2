// A slow and plain account of a vocabulary, which applies its rules one at a time.

import analogy { Term, Vocabulary }
import random { Rng }
import ./model { arguments_of, key, with_arguments }

pub data Rule { left: Term, right: Term }

pub fn vocabulary_of(rules: [Rule]) -> Vocabulary {
  Vocabulary.parse(rules.map(rule => "{rule.left} = {rule.right}").join("\n"))
}

// Returns a fact's name, or none for a thing or a quantity.
pub fn name_of(term: Term) -> Text? {
  if term is :relation(name, _) | :symmetric(name, _) { name } else { none }
}

// Whether two facts have the same name, and are both symmetric or have as many arguments.
pub fn are_one_relation(a: Term, b: Term) -> Bool {
  match (a, b) {
    (:symmetric(name, _), :symmetric(other, _)) => name == other
    (:relation(name, own), :relation(other, others)) => name == other and own.size == others.size
    else => false
  }
}

fn applied(from: Term, to: Term, fact: Term) -> Term? {
  if not are_one_relation(from, fact) { return none }
  (names, inner) = (arguments_of(from), arguments_of(fact))
  if fact is :symmetric(_, _) { return with_arguments(to, inner) }
  with_arguments(to, arguments_of(to).map(name => inner[names.find(name) else panic("no name")]))
}

// Returns all that the rules turn a term into, without looking inside its arguments.
pub fn outer_wordings(rules: [Rule], term: Term) -> List<Term> {
  var found: List<Term> = [term], next = 0
  while next < found.size {
    for rule in rules {
      if applied(rule.left, rule.right, found[next]) is some(other) { found.push_unique(other) }
      if applied(rule.right, rule.left, found[next]) is some(other) { found.push_unique(other) }
    }

    next += 1
  }

  found
}

// Whether no relation is equated with itself in another order.
pub fn are_consistent(rules: [Rule]) -> Bool {
  rules.all(
    rule => outer_wordings(rules, rule.left).count(each => name_of(each) == name_of(rule.left)) == 1
  )
}

// Returns the same wording for all the wordings of a term. It isn't the one that the package picks.
pub fn plain(rules: [Rule], term: Term) -> Term {
  inside = with_arguments(term, arguments_of(term).map(argument => plain(rules, argument)))
  outer_wordings(rules, inside).max_by(each => name_of(each) else "") else panic("it has itself")
}

pub fn sense(rules: [Rule], term: Term) -> Text { key(plain(rules, term)) }

pub fn reworded(edit rng: Rng, rules: [Rule], terms: [Term]) -> List<Term> {
  terms.map(term => {
    all = outer_wordings(rules, with_arguments(term, reworded(edit rng, rules, arguments_of(term))))
    all[rng.below(all.size)]
  })
}

// Returns the terms and all that's inside them, in the order that they begin.
pub fn in_reading_order(terms: [Term]) -> List<Term> {
  terms.flat_map(term => [term] + in_reading_order(arguments_of(term)))
}

// Returns a rule between two of these relations, or with a name that's new.
pub fn random_rule(edit rng: Rng, facts: [Term]) -> Rule {
  sample = facts[rng.below(facts.size)]
  width = if sample is :symmetric(_, _) { 2 } else { arguments_of(sample).size }
  var names = List.filled_by(width, at => Term.thing("x{at}"))
  left = with_arguments(sample, names)
  rng.shuffle(edit names)
  known = facts.filter_map(name_of)
  name = if rng.below(4) == 0 {
    known[rng.below(known.size)]
  } else {
    ["a", "o", "z"][rng.below(3)]
  }

  Rule {
    left,
    right: if sample is :symmetric(_, _) {
      :symmetric(name, names)
    } else {
      :relation(name, names)
    },
  }
}

// Returns consistent rules about some of the facts' relations, many of which chain together.
pub fn random_rules(edit rng: Rng, facts: [Term]) -> List<Rule> {
  var known = in_reading_order(facts).filter(term => name_of(term) is not none)
  var rules = List<Rule>()
  if known.is_empty() { return rules }
  for _ in 0..1 + rng.below(8) {
    rule = random_rule(edit rng, known)
    if are_consistent(rules + [rule]) {
      rules.push(rule)
      known.push(rule.right)
    }
  }

  rules
}
