// Random situations whose facts all look alike, and their copies.

import analogy { Term }
import random { Rng }
import ./model { arguments_of, parts_of, with_arguments }
import ./samples { story }

pub type Network = tree | scattered | rings | regular | teams | measured | one_fact | varied

// Returns about `size` facts, or one fact with a fifth as many links inside it.
pub fn network(edit rng: Rng, kind: Network, size: Size) -> List<Term> {
  is_symmetric = rng.below(2) == 0
  groups: List<List<Int>> = match kind {
    :tree => List.filled_by(size, n => [rng.below(n + 1), n + 1])
    :scattered | :measured => groups_of(edit rng, 2, size)
    :teams => groups_of(edit rng, 3 + rng.below(9), size)
    :rings => rings(edit rng, size)
    :regular => regular(edit rng, size)
    :varied => return story(edit rng, size)
    :one_fact => {
      inner = [Network.tree, :scattered, :rings, :regular][rng.below(4)]
      return [:symmetric("all", network(edit rng, inner, max(size / 5, 2)))]
    }
  }

  groups.map(group => {
    ends = group.map(number => {
      thing = Term.thing("t{number}")
      if kind is :measured { Term.quantity("m{rng.below(2)}", [thing]) } else { thing }
    })

    if is_symmetric or kind is :teams { :symmetric("link", ends) } else { :relation("link", ends) }
  })
}

// These may be crowded together, or so sparse that they fall into many pieces.
fn groups_of(edit rng: Rng, width: Size, count: Size) -> List<List<Int>> {
  crowd = 2 * width + count * width / [20, 6, 3, 1][rng.below(4)] * (1 + rng.below(3))
  List.filled_by(count, _ => {
    var members = Set<Int>()
    while members.size < width { members.add(rng.below(crowd)) }
    members.keys()
  })
}

// Everything in these has the same surroundings, though the rings differ in length.
fn rings(edit rng: Rng, size: Size) -> List<List<Int>> {
  longest = [2, 6, size][rng.below(3)]
  var links = List<List<Int>>()
  while links.size < size {
    (first, length) = (links.size, min(3 + rng.below(longest), size - links.size))
    for n in 0..length { links.push([first + n, first + (n + 1) % length]) }
  }

  links
}

// Everything in these has three links, unless two of them happen to be the same.
fn regular(edit rng: Rng, size: Size) -> List<List<Int>> {
  var ends = List.filled_by(2 * max(size / 3, 1), number => number), links = List<List<Int>>()
  for _ in 0..3 {
    rng.shuffle(edit ends)
    for two in ends.chunks(2) { links.push(copy two) }
  }

  links
}

// Returns the facts with other names for their things, and with all that has no order shuffled.
pub fn copy_of(edit rng: Rng, facts: [Term]) -> List<Term> {
  var copies = facts.map(fact => copied(edit rng, fact))
  rng.shuffle(edit copies)
  copies
}

fn copied(edit rng: Rng, term: Term) -> Term {
  match term {
    :thing(name) => :thing("other_{name}")
    :relation(name, inner) => :relation(name, inner.map(each => copied(edit rng, each)))
    :quantity(name, inner) => :quantity(name, inner.map(each => copied(edit rng, each)))
    :symmetric(name, inner) => :symmetric(name, copy_of(edit rng, inner))
    :unknown_thing(_) | :unknown_quantity(_, _) => term
  }
}

// Returns the facts among explanations in other relations, which are about any of their parts, and
// about new things and quantities too.
pub fn explained(edit rng: Rng, facts: [Term]) -> List<Term> {
  parts = parts_of(facts).values()
  var all = copy facts
  for _ in 0..1 + rng.below(parts.size / 2 + 1) {
    thing = Term.thing("t{rng.below(parts.size)}")
    about = if rng.below(2) == 0 { thing } else { Term.quantity("m{rng.below(4)}", [thing]) }
    both: List<Term> = [parts[rng.below(parts.size)], :relation("busy", [about])]
    all.push(if rng.below(3) == 0 { :symmetric("along", both) } else { :relation("because", both) })
  }

  rng.shuffle(edit all)
  all
}

// Puts a quantity in place of each thing. There may be one measure or many, and a thing may keep to
// one of them or not.
pub fn with_quantities(edit rng: Rng, facts: [Term]) -> List<Term> {
  count = [1, 2, 3, 40][rng.below(4)]
  var own = Map<Text, Int>()
  for _, part in parts_of(facts) {
    if part is :thing(name) and rng.below(8) > 0 { own[name] = rng.below(count) }
  }

  quantified(edit rng, facts, own, count)
}

fn quantified(edit rng: Rng, terms: [Term], own: Map<Text, Int>, count: Int) -> List<Term> {
  terms.map(term => match term {
    :thing(name) => Term.quantity("m{own.get(name) else rng.below(count)}", [term])
    :quantity(_, _) => term
    else => with_arguments(term, quantified(edit rng, arguments_of(term), own, count))
  })
}

pub fn measures_in(facts: [Term]) -> List<Text> {
  var names = Set<Text>()
  for _, part in parts_of(facts) {
    if part is :quantity(name, _) { names.add(name) }
  }

  names.keys()
}

// Gives the chosen measures names that no drawn fact has.
pub fn with_other_measures(terms: [Term], chosen: [Text]) -> List<Term> {
  terms.map(term => {
    inner = with_other_measures(arguments_of(term), chosen)
    match term {
      :quantity(name, _) if chosen.has(name) => Term.quantity("other_{name}", inner)
      else => with_arguments(term, inner)
    }
  })
}

// Returns the facts among further ones in new relations. Those are about any of their parts, and
// about new things and quantities, whose measures may be any that either side has.
pub fn with_further_facts(edit rng: Rng, facts: [Term]) -> List<Term> {
  parts = parts_of(facts).values()
  var all = copy facts
  for _ in 0..1 + rng.below(parts.size / 2 + 1) {
    thing = Term.thing("other_t{rng.below(parts.size)}")
    measure = "{["", "other_"][rng.below(2)]}m{rng.below(4)}"
    news =
      Term.relation("new", [if rng.below(2) == 0 { thing } else { :quantity(measure, [thing]) }])
    both: List<Term> = [parts[rng.below(parts.size)], news]
    all.push([news, :relation("so", both), :symmetric("beside", both)][rng.below(3)])
  }

  rng.shuffle(edit all)
  all
}

// Returns a symmetric fact of quantities, each of one thing or two. They may share few or many of
// their things and measures, or form rings or a network in which each thing has three of them.
pub fn total(edit rng: Rng, size: Size) -> Term {
  crowd = 1 + rng.below(3 * size)
  groups: List<List<Int>> = match rng.below(6) {
    0 => rings(edit rng, size)
    1 => regular(edit rng, size)
    2 => List.filled_by(size, _ => List.filled_by(1 + rng.below(2), _ => rng.below(crowd)))
    3 => List.filled_by(size, n => [n])
    else => List.filled_by(size, _ => [rng.below(crowd)])
  }

  count = [1, 2, 3, 6, 20][rng.below(5)]
  :symmetric("total", groups.map(group => {
    Term.quantity("m{rng.below(count)}", group.map(number => Term.thing("t{number}")))
  }))
}

// Writes out separate rings of links such as `j(a & b)`.
pub fn written_rings(name: Str, count: Size, length: Size) -> Text {
  links = List.filled_by(count * length, n => {
    "j({name}{n} & {name}{n - n % length + (n + 1) % length})"
  })

  links.join(" ")
}
