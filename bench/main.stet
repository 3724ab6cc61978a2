// Times large situations, awkward ones and a large library, without a vocabulary and with one.

import analogy { CaseLibrary, Situation, Term, Vocabulary, best_mapping }
import random { Rng }

// Makes facts with 30 kinds of relation, of which a quarter are causes.
fn story(edit rng: Rng, size: Size) -> List<Text> {
  var facts = List<Text>()
  for at in 0..size {
    fact = if at % 4 == 3 {
      "cause({facts[rng.below(at)]}, {facts[rng.below(at)]})"
    } else {
      "r{rng.below(30)}(t{rng.below(size / 3)}, t{rng.below(size / 3)})"
    }

    facts.push(fact)
  }

  facts
}

// Makes symmetric facts about 11 things each. A thing is in about four of them.
fn teams(edit rng: Rng, size: Size) -> List<Text> {
  var people = List.filled_by(3 * size, number => "t{number}")
  List.filled_by(size, _ => {
    rng.shuffle(edit people)
    "team({people[..11].join(" & ")})"
  })
}

// Makes 1,000 rules, which reword every relation here, each through a chain of 20 or so.
fn thousand_rules() -> Vocabulary {
  ordered = List.filled_by(30, number => "r{number}") + ["cause", "next"]
  forms = ordered.map(name => (name, "a, b", "b, a"))
    + ["joined", "all", "team"].map(name => (Text(name), "a & b", "a & b"))
    + [("p", "a", "a")]

  rules = List.filled_by(1000, number => {
    (name, left, right) = forms[number % forms.size]
    mark = "_".repeat(number / forms.size)
    "{mark}{name}({left}) = _{mark}{name}({right})"
  })

  Vocabulary.parse(rules.join("\n"))
}

// Maps some facts onto the same ones in another order, and then does so with one more fact on each
// side. If those are in other relations, the target is still a copy. If they're in one relation but
// can't be paired, it's none, and gets the full greedy search.
// Last, the copy's things swap their names around, so that many of them try to trade partners.
fn time_mapping(edit rng: Rng, title: Str, take facts: List<Text>, is_one_fact: Bool = false) {
  texts = List.filled_by(2, _ => {
    rng.shuffle(edit facts)
    if is_one_fact { "all({facts.join(" & ")})" } else { facts.join(" ") }
  })

  Console.print("{facts.size} {title}: {timed(texts[0], texts[1])}")
  Console.print("  with further facts: {timed("{texts[0]} early()", "{texts[1]} late()")}")
  Console.print("  not quite a copy: {timed("{texts[0]} odd(a, a)", "{texts[1]} odd(a, b)")}")
  Console.print("  names mixed up: {timed(texts[0], mixed_up(Situation.parse(texts[1])))}")
}

fn mixed_up(situation: Situation) -> Text {
  var rng = random.new(2), others = situation.things()
  rng.shuffle(edit others)
  var names = Map<Text, Text>()
  for at, name in situation.things() { names[name] = others[at] }
  situation.facts().map(fact => "{renamed(fact, names)}").join(" ")
}

// allow(may-not-terminate): a situation's nesting is limited.
fn renamed(term: Term, names: Map<Text, Text>) -> Term {
  match term {
    :thing(name) => :thing(names[name])
    :relation(name, inner) => :relation(name, inner.map(each => renamed(each, names)))
    :symmetric(name, inner) => :symmetric(name, inner.map(each => renamed(each, names)))
    else => panic("these facts have only things and relations")
  }
}

fn timed(base_text: Str, target_text: Str) -> Text {
  (base, target) = (Situation.parse(base_text), Situation.parse(target_text))
  times = [Vocabulary.new(), thousand_rules()].map(vocabulary => {
    start = Clock.monotonic()
    mapping =
      best_mapping(base, target, vocabulary: vocabulary) else panic("the facts match themselves")
    "{(Clock.monotonic() - start).ms()} ms, coverage {mapping.coverage.to_fixed(2)}"
  })

  times.join("; with rules, ")
}

fn time_ranking(edit rng: Rng, cases: Size) {
  var library = CaseLibrary.new()
  for number in 0..cases {
    library.add("{number}", Situation.parse(story(edit rng, 40).join(" ")))
  }

  target = Situation.parse(story(edit rng, 40).join(" "))

  Console.print("best of {cases} cases: {timed_ranking(library, target)}")

  (vocabulary, start) = (thousand_rules(), Clock.monotonic())
  library.set_vocabulary(vocabulary)
  Console.print("  giving them rules: {(Clock.monotonic() - start).ms()} ms")
  Console.print("  with rules: {timed_ranking(library, target)}")
}

fn timed_ranking(library: CaseLibrary, target: Situation) -> Text {
  start = Clock.monotonic()
  matches = library.rank(target, 5)
  "{matches.size} in {(Clock.monotonic() - start).ms()} ms"
}

fn main() {
  var rng = random.new(1)
  for size in [100, 1000, 10_000] {
    time_mapping(edit rng, "varied facts", story(edit rng, size))
  }

  for size in [100, 1000] {
    chain = List.filled_by(size, n => "next(t{n}, t{n + 1})")
    time_mapping(edit rng, "links in a chain", chain)
    time_mapping(edit rng, "spokes on a hub", List.filled_by(size, n => "joined(hub & t{n})"))
    time_mapping(edit rng, "separate facts", List.filled_by(size, n => "p(t{n})"))
    time_mapping(edit rng, "things in one fact", List.filled_by(size, n => "t{n}"), true)
    time_mapping(edit rng, "links in one fact", chain, true)
    time_mapping(edit rng, "overlapping teams", teams(edit rng, size))
  }

  time_ranking(edit rng, 10_000)
}
