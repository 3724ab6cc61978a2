// Symmetric facts of many quantities, which can be paired in very many wrong orders.

import analogy { CaseLibrary, Situation, Term, mappings }
import random { Rng }
import ./helpers/calls { best, paired, standings }
import ./helpers/model { key, own_score, parts_of }
import ./helpers/networks { Network, copy_of, measures_in, network, total, with_other_measures }
import ./helpers/samples { situation_of }

// Lists a quantity of each of the things.
fn each_of(measure: Str, things: Str) -> Text {
  things.words().map(thing => "{measure}[{thing}]").join(" & ")
}

fn bill() -> Text {
  "total({each_of("cost", "a b c d e f g")} & {each_of("mass", "h i j k l m")})"
}

fn order() -> Text {
  "total({each_of("weight", "n o p q r s")} & {each_of("price", "t u v w x y z")}) {heavy_van}"
}

const heavy_van = "high(weight[van])"
const big_things = "high(size[box]) high(size[bag])"

test "a bill is matched with an order, whatever else they say" {
  mapping = best(bill() + each("", big_things), order())
  expect mapping.score == 56 and paired(mapping.measures) == "cost=price mass=weight"
  expect mapping.conjectures.is_empty()
}

test "a bill outranks a box" {
  var library = CaseLibrary.new()
  library.add("box", Situation.parse("high(size[box])"))
  library.add("bill", Situation.parse(bill()))
  expect standings(library.rank(Situation.parse(order()), 9)) == ["bill 56", "box 8"]
}

fn many(measure: Str, count: Size) -> Text {
  List.filled_by(count, n => "{measure}[{measure}{n}]").join(" & ")
}

test "a bill of 59 quantities is matched" {
  base = "total({many("cost", 30)} & {many("mass", 29)}) {big_things}"
  mapping = best(base, "total({many("weight", 29)} & {many("price", 30)}) {heavy_van}")
  expect mapping.score == 240 and paired(mapping.measures) == "cost=price mass=weight"
}

test "totals are matched where a thing has several quantities" {
  mapping = best(
    "total({each_of("cost", "a b c f g h i")} & mass[e] & mass[i] & size[a])",
    "total({each_of("price", "i g c f h")} & bulk[a] & price[a] & weight[e] & weight[i] & price[b])",
  )

  expect mapping.score == 44 and mapping.coverage == 1.0
  expect paired(mapping.measures) == "cost=price mass=weight size=bulk"
  expect mapping.things.all(pair => pair.base == pair.target)
}

// Returns facts that draw the things and measures toward the wrong partners.
fn distractions(edit rng: Rng, fact: Term) -> List<Term> {
  things = situation_of([fact]).things() + ["van"]
  names = measures_in([fact]) + ["size"]
  List.filled_by(rng.below(30), _ => {
    thing = Term.thing(things[rng.below(things.size)])
    quantity = Term.quantity(names[rng.below(names.size)], [thing])
    Term.relation("is{rng.below(2)}", [if rng.below(3) == 0 { thing } else { quantity }])
  })
}

// Checks that a rival pairs a fact with its renamed copy, and that the best scores at least as
// much.
fn expect_matched(edit rng: Rng, fact: Term) {
  renamed = measures_in([fact]).filter(_ => rng.below(4) > 0)
  twin = copy_of(edit rng, with_other_measures([fact], renamed))[0]
  base = situation_of(distractions(edit rng, fact) + [fact])
  target = situation_of(distractions(edit rng, twin) + [twin])
  found = mappings(base, target, 99)
  expect found.any(rival => rival.terms.any(pair => key(pair.base) == key(fact)))
  expect found[0].score >= own_score(parts_of([fact])) - measures_in([fact]).size
}

test "a total of up to 60 quantities is matched, whatever else is said" (seed: u64) {
  set_time_limit(120s)
  var rng = random.new(seed)
  fact = total(edit rng, 2 + rng.below(59))
  expect_matched(edit rng, fact)
}

test "so is a symmetric fact of up to 60 links" (seed: u64) {
  set_time_limit(120s)
  var rng = random.new(seed)
  fact = network(edit rng, Network.one_fact, rng.below(301))[0]
  expect_matched(edit rng, fact)
}

// Each of the 20 claims takes `cost` for another measure, so only one can be paired at a time. It
// scores 8, but its thing is in a deep fact that looks alike on both sides, and can't be paired.
test "a total is matched even if more promising facts take every start" {
  base = List.filled_by(20, n => "claim{n}(cost[a{n}]) f(g(h(i(j(b, b)))), a{n})").join(" ")
  target = List.filled_by(20, n => "claim{n}(m{n}[x{n}]) f(g(h(i(j(u, v)))), x{n})").join(" ")
  mapping =
    best("{base} total({each_of("cost", "a b c")})", "{target} total({each_of("price", "x z w")})")

  expect mapping.score == 16 and paired(mapping.measures) == "cost=price"
}
