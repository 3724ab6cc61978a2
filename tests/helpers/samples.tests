// Random situations, with so few names that their facts often match and often conflict.

import analogy { Situation, Term }
import random { Rng }
import ./model { parts_of }

pub const things: List<Text> = ["a", "b", "c", "d"]
pub const measures: List<Text> = ["size", "heat"]

pub fn random_facts(edit rng: Rng) -> List<Term> {
  var made = List<Term>(), stated = List<Term>()
  for _ in 0..rng.below(12) {
    fact = random_fact(edit rng, made)
    if rng.below(5) > 0 { stated.push(fact) }
    made.push(fact)
  }

  stated
}

pub fn situation_of(facts: [Term]) -> Situation {
  var situation = Situation.new()
  for fact in facts { situation.add(fact) }
  situation
}

fn random_fact(edit rng: Rng, earlier: [Term]) -> Term {
  kind = rng.below(6)
  arguments = List.filled_by([1, 2, 2, 2, 2, 3][rng.below(6)], _ => {
    thing = Term.thing(things[rng.below(things.size)])
    match kind {
      0 => Term.quantity(measures[rng.below(measures.size)], [thing])
      1 | 2 if not earlier.is_empty() => earlier[rng.below(earlier.size)]
      else => thing
    }
  })

  if rng.below(3) == 0 and arguments.size > 1 { return :symmetric("s", arguments) }
  :relation(if rng.below(4) == 0 { "q" } else { "p" }, arguments)
}

// Returns symmetric facts whose arguments are rings of one kind of link, and a few loose facts.
// Every link looks the same, so pairing these takes guesses, and many of them are wrong.
pub fn tangled_facts(edit rng: Rng) -> List<Term> {
  ends = List.filled_by(5 + rng.below(5), number => Term.thing("t{number}"))
  var facts = List<Term>()
  for _ in 0..1 + rng.below(2) {
    var next = copy ends
    rng.shuffle(edit next)
    var links = List.filled_by(ends.size, at => Term.relation("p", [ends[at], next[at]]))
    rng.shuffle(edit links)
    facts.push(:symmetric("s", links))
  }

  for _ in 0..rng.below(4) {
    about = if rng.below(2) == 0 {
      facts[rng.below(facts.size)]
    } else {
      ends[rng.below(ends.size)]
    }

    facts.push(:relation("q", [about]))
  }

  facts
}

// Returns a symmetric fact about up to a dozen symmetric links, of which some are in twos.
pub fn nested_fact(edit rng: Rng) -> Term {
  ends = List.filled_by(5 + rng.below(8), number => Term.thing("t{number}"))
  var links = List.filled_by(4 + rng.below(9), _ => {
    Term.symmetric("link", List.filled_by(2, _ => ends[rng.below(ends.size)]))
  })

  for _ in 0..rng.below(3) {
    links.insert(0, :symmetric("both", links.split_off(links.size - 2)))
  }

  :symmetric("s", links)
}

// Returns symmetric facts about many things, some of which they share, and a few properties.
pub fn teams(edit rng: Rng, size: Size) -> List<Term> {
  var people = List.filled_by(size + rng.below(2 * size), number => Term.thing("t{number}"))
  List.filled_by(2 + rng.below(8), _ => {
    rng.shuffle(edit people)
    if rng.below(4) == 0 {
      Term.relation("is{rng.below(2)}", people[..1])
    } else {
      Term.symmetric("team", people[..size])
    }
  })
}

// Returns the same facts in another order, with their symmetric arguments in another order too.
pub fn reordered(edit rng: Rng, facts: [Term]) -> List<Term> {
  var mixed = facts.map(fact => match fact {
    :symmetric(name, arguments) => Term.symmetric(name, reordered(edit rng, arguments))
    else => fact
  })

  rng.shuffle(edit mixed)
  mixed
}

// Returns facts of a dozen kinds, of which about a third are about earlier ones.
pub fn story(edit rng: Rng, size: Size) -> List<Term> {
  var facts = List<Term>()
  for _ in 0..size {
    cast = List.filled_by(2, _ => Term.thing("t{rng.below(size / 3 + 1)}"))
    measure = "m{rng.below(3)}"
    facts.push(match rng.below(if facts.is_empty() { 6 } else { 9 }) {
      0 => :relation("greater", cast.map(thing => Term.quantity(measure, [thing])))
      1 => :symmetric("joined", cast)
      2 => :relation("is{rng.below(3)}", cast[..1])
      3..=5 => :relation("does{rng.below(5)}", cast)
      6 => :symmetric("and", List.filled_by(2, _ => facts[rng.below(facts.size)]))
      else => :relation("cause", List.filled_by(2, _ => facts[rng.below(facts.size)]))
    })
  }

  facts
}

// Returns about three quarters of the facts, shuffled among some new ones about the same things.
pub fn retold(edit rng: Rng, facts: [Term]) -> List<Term> {
  kept = facts.filter(_ => rng.below(4) > 0)
  added = story(edit rng, facts.size).first_items(facts.size - kept.size)
  reordered(edit rng, kept + added)
}

// Returns the facts, and others that deny or merely suppose some of their parts.
pub fn with_denials(edit rng: Rng, facts: [Term]) -> List<Term> {
  var all = copy facts
  for _, part in parts_of(facts) {
    denial = Term.relation("not", [part])
    match rng.below(8) {
      0..=2 => all.push(denial)
      3 => all.push(:relation(["not", "never", "hopes"][rng.below(3)], [denial]))
      4 => all.push(:relation("never", [part]))
      5 => all.push(:relation("not", [part, part]))
      else => {}
    }
  }

  all
}
