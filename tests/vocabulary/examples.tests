// Examples of mapping with a vocabulary.

import analogy { Mapping, Vocabulary }
import ../helpers/calls { best, mapped, names, proposals, rivals }
import ../helpers/classics { everyday, everyday_rules, rooms, rooms_explained, tanks }

fn terms(mapping: Mapping) -> List<Text> {
  mapping.terms.map(pair => "{pair.base} = {pair.target}")
}

test "wordings are paired, and earn the full score" {
  expect mapped(tanks, rooms) is none
  mapping = best(tanks, rooms, everyday())
  expect mapping.score == 13 and mapping.coverage == 1.0
  expect names(mapping) == "tank=oven tub=room water=heat pressure=temperature"
  expect terms(mapping).has("flow(water, tank, tub) = conducts(oven, room, heat)")
  expect proposals(mapping)
    == ["cause(less(temperature[room], temperature[oven]), conducts(oven, room, heat))"]
}

test "a proposal takes the target's wording of a relation that isn't paired" {
  mapping = best(tanks, rooms_explained, everyday())
  expect mapping.score == 13
  expect proposals(mapping)
    == ["because(conducts(oven, room, heat), less(temperature[room], temperature[oven]))"]
}

test "a mapping prints as README.md shows" {
  expect "{best(tanks, rooms_explained, everyday())}" == """
    score 13
    tank -> oven
    tub -> room
    water -> heat
    pressure -> temperature
    conjecture: because(conducts(oven, room, heat), less(temperature[room], temperature[oven]))
    """
}

test "two wordings count once, and the first is shown" {
  mapping = best(
    "higher(a, b) less(b, a) cause(less(b, a), wins(a))",
    "less(y, x) greater(x, y)",
    everyday(),
  )
  expect mapping.score == 1 and mapping.coverage == 1.0
  expect terms(mapping) == ["higher(a, b) = less(y, x)"]
  expect proposals(mapping) == ["cause(less(y, x), wins(x))"]
  expect "{mapping.conjectures[0].source}" == "cause(less(b, a), wins(a))"
}

test "a paired fact is shown whole, even if its parts were first written another way" {
  expect terms(best("less(b, a) p(higher(a, b))", "greater(x, y) p(less(y, x))", everyday()))
    == ["less(b, a) = greater(x, y)", "p(higher(a, b)) = p(less(y, x))"]
}

test "a source is the first wording that's stated whole, and its proposal follows that one" {
  base = "hopes(z, cause(p(a), q(a))) because(q(a), p(a)) cause(p(a), q(a))"
  mapping = best(base, "p(x)", everyday())
  expect proposals(mapping) == ["hopes(?z, cause(p(x), q(x)))", "because(q(x), p(x))"]
  expect "{mapping.conjectures[1].source}" == "because(q(a), p(a))"
}

test "what the target states isn't denied in any wording" {
  base = "false(greater(a, b)) not(touch(a & b)) feeds(a, b) cause(feeds(a, b), not(greater(a, b)))"
  mapping = best(base, "less(y, x) joined(y & x) feeds(x, y)", everyday())
  expect mapping.score == 3 and proposals(mapping) == ["cause(feeds(x, y), not(less(y, x)))"]
}

test "a rule about `not` with two arguments makes no denial" {
  mapping = mapped("never(p(a))", "p(x)", Vocabulary.parse("never(a, b) = not(a, b)"))
  expect mapping.map(proposals) == ["never(p(x))"]
}

test "a reworded copy is matched whole" {
  mapping = best(
    """
      manages(a, b) manages(a, c) manages(c, d) manages(d, e) manages(b, f) manages(a, g)
      manages(f, h) manages(g, i) manages(e, j)
      """,
    """
      reports_to(r, s) manages(u, y) reports_to(q, y) manages(s, t) reports_to(w, v) manages(t, v)
      reports_to(x, w) manages(s, u) reports_to(z, r)
      """,
    everyday(),
  )

  expect mapping.score == 9 and mapping.coverage == 1.0
  expect names(mapping) == "a=s b=u c=t d=v e=w f=y g=r h=q i=z j=x"
}

test "a rule covers only its own kind of relation" {
  expect best("touch(a & b & c)", "joined(x & y & z)", everyday()).score == 1
  expect mapped("touch(a, b)", "joined(x & y)", everyday()) is none
  expect mapped("less(a, b, c)", "greater(x, y, z)", everyday()) is none

  mapping = best("p(less[a, b])", "p(greater[x, y])", everyday())
  expect mapping.score == 8 and names(mapping) == "a=x b=y less=greater"
}

test "a rule that repeats what's known changes no answer" {
  repeated = Vocabulary.parse("{everyday_rules}\nless(a, b) = higher(b, a)")
  expect mapped(tanks, rooms_explained, repeated) == best(tanks, rooms_explained, everyday())
}

test "rivals are found in any wording, and are listed in the base's own order" {
  expect rivals("less(b, a)", "higher(x, y) less(w, z)", everyday()).map(names)
    == ["b=y a=x", "b=w a=z"]
}

test "the deepest fact that's allowed is matched in another wording" {
  inner = "not(".repeat(254) + "a" + ")".repeat(254)
  reworded = inner.replace("a", "x").replace("not", "false")
  expect proposals(best("q({inner})", reworded, everyday())) == ["q({reworded})"]
}
