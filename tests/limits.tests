// The limits that README.md lists. If one of these answers improves, take its line off that list.

import analogy { CaseLibrary, Effort, Situation, Vocabulary }
import ./helpers/calls { best, mapped, names, proposals, rivals, shown, standings }
import ./helpers/networks { written_rings }

test "a case that denies a fact ties with one that states it" {
  var library = CaseLibrary.new()
  library.add("denied", Situation.parse("not(cause(wet(bridge), closed(bridge)))"))
  library.add("stated", Situation.parse("cause(wet(bridge), closed(bridge))"))
  ranked = library.rank(Situation.parse("cause(wet(road), closed(road))"), 9)
  expect standings(ranked) == ["denied 12", "stated 12"]
  expect ranked.all(each => each.mapping.coverage == 1.0 and each.mapping.conjectures.is_empty())
}

test "a conjecture can deny what the target only has inside an `and`" {
  expect proposals(best("not(safe(bridge))", "and(safe(road) & old(road))")) == ["not(safe(road))"]
}

test "one more condition loses the match of the whole explanation" {
  mapping = best(
    "cause(and(hot(pan) & oily(pan) & open(pan)), burns(pan))",
    "cause(and(hot(wok) & oily(wok)), burns(wok))",
  )

  expect mapping.score == 3 and mapping.coverage == 3.0 / 30.0
  expect proposals(mapping) == ["cause(and(hot(wok) & oily(wok) & open(wok)), burns(wok))"]
}

test "two measures can stand for each other" {
  mapping = best("greater(cost[a], mass[a])", "greater(mass[x], cost[x])")
  expect mapping.score == 12 and mapping.coverage == 1.0
  expect names(mapping) == "a=x cost=mass mass=cost"
}

test "a shared name can cost a different rival" {
  expect rivals("joined(pump & tank)", "joined(tank & heater) joined(sink & drain)").map(shown)
    == ["1: pump=heater tank=tank", "1: pump=tank tank=heater"]

  expect rivals("joined(pump & tank)", "joined(Tank & heater) joined(sink & drain)").map(shown)
    == ["1: pump=Tank tank=heater", "1: pump=sink tank=drain"]
}

test "things don't trade partners if their measures would have to" {
  [only] = rivals("cause(equal(size[a] & mass[b]), wins(a))", "equal(width[b] & weight[a])")
    else panic("expected one rival")

  expect only.score == 12 and names(only) == "a=b b=a size=width mass=weight"
  expect proposals(only) == ["cause(equal(width[b] & weight[a]), wins(b))"]
}

test "a symmetric rule misses a group of one" {
  rule = "team(a & b) = crew(a & b)"
  expect mapped("team(ann)", "crew(bo)", Vocabulary.parse(rule)) is none
  expect shown(best("team(ann)", "crew(bo)", Vocabulary.parse("{rule}\nteam(a) = crew(a)")))
    == "1: ann=bo"
}

test "stray punctuation becomes part of a name" {
  stray = each(";", ".")
  expect Situation.parse("p(a){stray}q(b)").facts()
    == [:relation("p", [:thing("a")]), :relation("{stray}q", [:thing("b")])]

  refusal = "{Situation.parse("p(a){stray} q(b)")}" catch e { "{e}" }
  expect refusal == "expected a relation, such as flow(a, b), on line 1, column 5"
  expect "{Vocabulary.parse("less(a, b)=>greater(b, a)")}" == "less(a, b) = >greater(b, a)"
}

test "with a vocabulary, printing and reading back can change a score" {
  base = """
    cause(old(joined(a & c)), weak(joined(c & a)))
    joined(e & c) joined(a & d) joined(c & b) joined(e & a)
    """

  target = """
    cause(old(joined(x & z)), weak(joined(z & x)))
    joined(z & v) joined(y & v) joined(v & x) joined(x & z)
    """

  vocabulary = Vocabulary.parse("because(a, b) = cause(b, a)")
  expect best(base, target, vocabulary).score == 38
  expect best("{Situation.parse(base)}", "{Situation.parse(target)}", vocabulary).score == 37
}

test "a copy of 260 rings of four and 20 of three needs more backtracks than the default" {
  set_time_limit(120s)
  base = "{written_rings("a", 260, 4)} {written_rings("b", 20, 3)}".replace(" &", ",")
  target = "{written_rings("x", 20, 3)} {written_rings("y", 260, 4)}".replace(" &", ",")
  expect best(base, target).score == 1040
  expect best(base, target, effort: Effort { backtracks: 2000 }).score == 1100
}
