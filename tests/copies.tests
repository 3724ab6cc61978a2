// A copy has the same facts, with other names for the things, and in another order. Every copy has
// to be matched whole, so a seed that fails here has found a bug.

import analogy { CaseLibrary, Effort, Situation, Term, best_mapping, mappings }
import random { Rng }
import ./helpers/calls { best, names, proposals }
import ./helpers/model { own_score, parts_of }
import ./helpers/networks {
  Network, copy_of, explained, measures_in, network, with_further_facts, with_other_measures,
  with_quantities, written_rings,
}
import ./helpers/samples { nested_fact, reordered, situation_of, story }
import ./helpers/vocabulary_model { Rule, plain, random_rules, reworded, vocabulary_of }

const org_chart = """
  manages(a, b) manages(a, c) manages(c, d) manages(d, e) manages(b, f) manages(a, g) manages(f, h)
  manages(g, i) manages(e, j)
  """

const copied_chart = """
  manages(s, r) manages(u, y) manages(y, q) manages(s, t) manages(v, w) manages(t, v) manages(w, x)
  manages(s, u) manages(r, z)
  """

test "an org chart is matched with its copy" {
  mapping = best(org_chart, copied_chart)
  expect mapping.score == 9 and mapping.coverage == 1.0
  expect names(mapping) == "a=s b=u c=t d=v e=w f=y g=r h=q i=z j=x"
}

test "an explanation is carried over to the right person in a copy" {
  mapping = best("{org_chart} cause(manages(b, f), busy(b))", copied_chart)
  expect mapping.score == 9
  expect proposals(mapping) == ["cause(manages(u, y), busy(u))"]
}

test "the very same network outranks one that lacks a pipe" {
  whole = """
    joined(a & b) joined(a & c) joined(b & c) joined(c & d) joined(c & e) joined(c & f)
    joined(d & e) joined(f & g)
    """

  target = Situation.parse("""
    joined(r & q) joined(q & u) joined(r & v) joined(s & t) joined(t & r) joined(w & v)
    joined(u & r) joined(r & s)
    """)

  var library = CaseLibrary.new()
  library.add("whole", Situation.parse(whole))
  library.add("less", Situation.parse(whole.replace("joined(a & c)", "")))
  first = library.rank(target, each(1, 2))[0]
  expect first.name == "whole" and first.mapping.score == 8 and first.mapping.coverage == 1.0
}

test "overlapping teams are matched with their copy" {
  base = "team(a & e & f & i) team(c & f & b & e) team(a & b & h & i)"
  target = "team(t & q & u & r) team(r & t & s & w) team(v & u & s & w)"
  mapping = best(base, target)
  expect mapping.score == 3 and mapping.coverage == 1.0
}

// What may be true of a copy, besides its things' names and its order.
data Liberties {
  has_quantities: Bool = false,
  renames_measures: Bool = false,
  is_explained: Bool = false,
  says_more: Bool = false,
  is_reworded: Bool = false,
}

// Draws a network and a copy that takes these liberties, and checks that every call matches it all.
fn expect_whole(edit rng: Rng, kind: Network, size: Size, liberties: Liberties) {
  drawn = network(edit rng, kind, size)
  facts = if liberties.has_quantities { with_quantities(edit rng, drawn) } else { drawn }
  renamed = if liberties.renames_measures { some_or_all(edit rng, measures_in(facts)) } else { [] }
  copied = copy_of(edit rng, with_other_measures(facts, renamed))
  told = if liberties.says_more { with_further_facts(edit rng, copied) } else { copied }

  rules = if liberties.is_reworded { random_rules(edit rng, facts) } else { [] }
  base = situation_of(if liberties.is_explained { explained(edit rng, facts) } else { facts })
  (target, vocabulary) = (situation_of(reworded(edit rng, rules, told)), vocabulary_of(rules))

  whole = best_mapping(base, target, vocabulary: vocabulary) else panic("no mapping")
  expect whole.score == full_score(rules, facts) - renamed.size
  expect whole.coverage == F64(full_score(rules, copied)) / F64(full_score(rules, told))
  expect mappings(base, target, 3, vocabulary: vocabulary)[0] == whole

  // The case with one fact less can only come first if that fact is inside another, or repeated.
  var library = CaseLibrary.new()
  library.set_vocabulary(vocabulary)
  library.add("less", situation_of(facts[1..]))
  library.add("whole", base)
  first = library.rank(target, 1)[0].mapping
  expect first.score == whole.score and first.coverage == whole.coverage

  expect library.remove("less")
  expect library.rank(target, 1)[0].mapping == whole
}

fn some_or_all(edit rng: Rng, measures: [Text]) -> List<Text> {
  takes_all = rng.below(2) == 0
  measures.filter(_ => takes_all or rng.below(2) == 0)
}

// The score of pairing the facts with themselves, where all the wordings of a term count as one.
fn full_score(rules: [Rule], facts: [Term]) -> Int {
  own_score(parts_of(facts.map(fact => plain(rules, fact))))
}

test "a copy is matched whole" (seed: u64, kind: Network, is_explained: Bool) {
  set_time_limit(120s)
  var rng = random.new(seed)
  expect_whole(edit rng, kind, 1 + rng.below(60), Liberties { is_explained })
}

test "a copy of 300 facts, or of 60 links in one fact, is matched whole" {
  set_time_limit(120s)
  var rng = random.new(u64(each(0..4)))
  expect_whole(edit rng, each(Network.all), 300, Liberties { is_explained: each(false, true) })
}

test "a reworded copy is matched whole" (seed: u64, kind: Network) {
  set_time_limit(120s)
  var rng = random.new(seed)
  expect_whole(edit rng, kind, 1 + rng.below(60), Liberties { is_reworded: true })
}

test "a copy is matched whole with other measures, and beside further facts" (
  seed: u64,
  kind: Network,
  liberties: Liberties,
) {
  set_time_limit(120s)
  var rng = random.new(seed)
  expect_whole(edit rng, kind, 1 + rng.below(60), Liberties { ..liberties, renames_measures: true })
}

test "so is a copy of 300 facts that takes every liberty" {
  set_time_limit(120s)
  var rng = random.new(u64(each(0..2)))
  all = Liberties {
    has_quantities: true,
    renames_measures: true,
    is_explained: true,
    says_more: true,
    is_reworded: true,
  }

  expect_whole(edit rng, each(Network.all), 300, all)
}

fn expect_whole_when_reordered(edit rng: Rng, facts: [Term]) {
  expect best_mapping(situation_of(facts), situation_of(reordered(edit rng, facts)))?.coverage
    == 1.0
}

test "a story that's only reordered is matched whole" {
  set_time_limit(120s)
  var rng = random.new(u64(each(0..200)))
  facts = story(edit rng, 30 + rng.below(71))
  expect_whole_when_reordered(edit rng, facts)
}

test "a nest of symmetric facts that's only reordered is matched whole" {
  set_time_limit(120s)
  var rng = random.new(u64(each(0..200)))
  facts = [nested_fact(edit rng)]
  expect_whole_when_reordered(edit rng, facts)
}

test "a copy with more like facts than starts still has rivals" {
  chain = Situation.parse(List.filled_by(40, n => "next(t{n}, t{n + 1})").join(" "))
  expect mappings(chain, chain, 3).map(rival => rival.score) == [40, 39, 39]
}

// Each short ring is tried on all the long ones first, which makes 7,500 wrong guesses in all.
test "each piece of a copy has its own backtracks" {
  (short, long) = (written_rings("s", 50, 3), written_rings("l", 25, 6))
  expect best("{long} {short}", "{short} {long}", effort: Effort { backtracks: 150 }).coverage
    == 1.0
}

test "pieces that fit aren't tried in every order for the sake of one that can't" {
  (base, target) =
    ("{written_rings("a", 18, 3)} {written_rings("b", 1, 6)}", written_rings("c", 20, 3))
  expect best(base, target, effort: Effort { backtracks: 1_000_000_000_000 }).coverage
    == 58.0 / 60.0
}

// Links each square of a board of 4 by 4, whose edges wrap around, to those that are a step away.
fn board(name: Str, steps: [(Int, Int)]) -> Text {
  links = List.filled_by(16, n => {
    steps.map(((x, y)) => "j({name}{n} & {name}{(n + x) % 4 + (n / 4 + y) % 4 * 4})").join(" ")
  })

  links.join(" ")
}

// On both boards a square has six neighbors, and any two squares have two in common. So one guess
// can't tell them apart, and it takes a second to show that the first was wrong.
test "a wrong guess is taken back even after others were built on it" {
  rook = board("r", [(1, 0), (2, 0), (0, 1), (0, 2)])
  slanted = board("s", [(1, 0), (0, 1), (1, 1)])
  expect best("{rook} {slanted}", "{slanted} {rook}").coverage == 1.0
}

fn slopes(measure: Str, prefix: Str) -> List<Text> {
  List.filled_by(100, n => {
    "greater({measure}[{prefix}{3 * (n + 1) / 4}], {measure}[{prefix}{n + 1}])"
  })
}

test "a tree is matched with its copy in another measure" {
  why = "cause(greater(pressure[a0], pressure[a1]), flow(water, a0, a1))"
  base = "{slopes("pressure", "a").join(" ")} {why}"
  further = each("", "new(flo)")
  target = slopes("temperature", "b").reversed().join(" ") + further
  mapping = best(base, target)
  expect mapping.score == 1347 and (mapping.coverage == 1.0) == further.is_empty()
  expect proposals(mapping)
    == ["cause(greater(temperature[b0], temperature[b1]), flow(?water, b0, b1))"]
}

fn cells(row: Str, value: Str) -> List<Text> {
  List.filled_by(300, n => {
    (r, c) = (1 + n / 10, 1 + n % 10)
    "col{c}({row}{r}, {value}{r / c % 3})"
  })
}

test "a table is matched with its copy beside further facts" {
  (further, own) =
    each(("new(flo)", 301.0), ("new(line1) because(new(line1), col1(line1, w1))", 311.0))

  base = cells("row", "v").join(" ")
  target = cells("line", "w").reversed().join(" ") + further
  mapping = best(base, target)
  expect mapping.score == 300 and mapping.coverage == 300.0 / own
}

// Either measure could stand for either, and that mustn't make one piece of all the rings.
test "pieces that only share a renamed measure each have their own backtracks" {
  (short, long) = (written_rings("s", 20, 3), written_rings("l", 10, 6))
  base = in_measure("cost", "{long} {short}") + in_measure("mass", "{long} {short}")
  target = in_measure("price", "{short} {long}") + in_measure("weight", "{short} {long}")
  expect best(base, target, effort: Effort { backtracks: 100 }).coverage == 1.0
}

// Turns `j(a & b)` into `j(cost[cost_a] & cost[cost_b])`.
fn in_measure(measure: Str, links: Str) -> Text {
  links
    .replace("(", "({measure}[{measure}_")
    .replace(" & ", "] & {measure}[{measure}_")
    .replace(")", "])")
}
