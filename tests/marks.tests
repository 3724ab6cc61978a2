// Some editors begin each file with a byte-order mark, and joining files spreads those around.

import analogy { Situation, Term, Vocabulary, best_mapping }
import json
import random { Rng }
import ./helpers/calls { best, paired, proposals }
import ./helpers/classics { everyday, everyday_rules, tanks }
import ./helpers/model { arguments_of }
import ./helpers/samples { random_facts, situation_of }

const mark = "\u{feff}"

test "a mark before a fact changes no score" {
  heat = "{mark}greater(temperature[oven], temperature[room])\n{mark}flow(heat, oven, room)"
  mapping = best(tanks, heat)
  expect mapping.score == 13
  expect proposals(mapping)
    == ["cause(greater(temperature[oven], temperature[room]), flow(heat, oven, room))"]
}

test "a fact that's stated after a mark isn't proposed" {
  mapping = best(tanks, mark + tanks)
  expect mapping.score == 31 and mapping.coverage == 1.0 and mapping.conjectures.is_empty()
}

test "a rule after a mark applies" {
  heading = each("", "{mark}# My rules\n")
  vocabulary = Vocabulary.parse("{heading}{mark}less(a, b) = greater(b, a)")
  mapping = best("less(a, b)", "greater(y, x)", vocabulary)
  expect "{mapping}" == "score 1\na -> x\nb -> y"
}

test "a marked rule applies to a marked total, whose measures are renamed" {
  total = "total(cost[a] & cost[b] & mass[c])"
  mapping = best(
    "{total} cause({total}, late(c))",
    "{mark}sum(weight[z] & price[x] & price[y]) new(flo)",
    Vocabulary.parse("{mark}sum(a & b) = total(a & b)"),
  )

  expect mapping.score == 16 and mapping.coverage == 18.0 / 19.0
  expect mapping.counterpart("c") == "z" and paired(mapping.measures) == "cost=price mass=weight"
  expect proposals(mapping) == ["cause(sum(weight[z] & price[x] & price[y]), late(z))"]
}

test "a quoted name keeps its mark, also once it's printed or saved" {
  marked = Situation.parse("\"{mark}p\"(a)")
  saved = json.decode<Situation>(json.encode(marked))
  for base in [marked, Situation.parse("{marked}"), saved] {
    expect base == marked and best_mapping(base, Situation.parse("p(x)")) is none
  }
}

// Returns no marks, or a few, with or without spaces after them.
fn marks(edit rng: Rng) -> Text {
  List.filled_by(rng.below(3), _ => mark + ["", "", " ", "\t"][rng.below(4)]).join("")
}

// Returns what can go between any two tokens.
fn gap(edit rng: Rng) -> Text {
  match rng.below(4) {
    0 => "{marks(edit rng)}# a \"comment\n"
    1 => " "
    else => ""
  }
}

// Writes a term with marks before its facts, at any depth, and before the comments inside it.
fn written(edit rng: Rng, term: Term) -> Text {
  (name, open, separator, close) = match term {
    :relation(name, _) => (name, "(", ",", ")")
    :symmetric(name, _) => (name, "(", "&", ")")
    :quantity(name, _) => (name, "[", ",", "]")
    else => return "{gap(edit rng)}{term}{gap(edit rng)}"
  }

  before = gap(edit rng) + if open == "(" { marks(edit rng) } else { "" }
  shown = if rng.below(4) == 0 { "\"{name}\"" } else { name }
  inner = arguments_of(term).map(argument => written(edit rng, argument)).join(separator)
  "{before}{shown}{gap(edit rng)}{open}{inner}{close}{gap(edit rng)}"
}

test "marks before facts and comments, or at the end, change no situation" (seed: u64) {
  var rng = random.new(seed)
  facts = random_facts(edit rng)
  text = facts.map(fact => written(edit rng, fact)).join(each("", "\r\n", "{mark}\n"))
  expect Situation.parse(text + marks(edit rng)) == situation_of(facts)
}

test "marks before rules and comments, or at the end, change no vocabulary" (seed: u64) {
  var rng = random.new(seed)
  lines = everyday_rules.lines().map(rule => {
    "{gap(edit rng)}{marks(edit rng)}{rule.replace("= ", "= {marks(edit rng)}")}{gap(edit rng)}"
  })

  text = lines.join(each("\n", "\r\n", "\n{mark}\r\n"))
  expect Vocabulary.parse(text + marks(edit rng)) == everyday()
}

test "a name that has marks comes back equal from printing and from JSON" (has_marks: [Bool; 4]) {
  name = has_marks.map(has => if has { mark } else { "p" })[..each(1..=4)].join("")
  inner = Term.relation(name, [:thing(name), :quantity(name, [:thing(name)])])
  situation = situation_of([inner, :symmetric(name, [inner, :thing(name)])])
  expect Situation.parse("{situation}") == situation
  expect json.decode<Situation>(json.encode(situation)) == situation

  vocabulary = Vocabulary.parse("\"{name}\"(a) = \"{name}q\"(a)")
  expect Vocabulary.parse("{vocabulary}") == vocabulary
  expect json.decode<Vocabulary>(json.encode(vocabulary)) == vocabulary
}

// Such names used to be saved without quotes.
test "any other mark is part of a name" {
  expect Situation.parse("p{mark}({mark}a, {mark}, {mark}m[a{mark}b])").facts() == [
    :relation("p{mark}", [
      :thing("{mark}a"),
      :thing(mark),
      :quantity("{mark}m", [:thing("a{mark}b")]),
    ]),
  ]
}
