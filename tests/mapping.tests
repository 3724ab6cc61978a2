import analogy { Effort, Situation, best_mapping, mappings }
import ./helpers/calls { best, rivals, shown }
import ./helpers/classics { atom, heat, solar_system, water }

test "water stands for heat, though it looks more like coffee" {
  mapping = best_mapping(water(), heat()) else panic("no mapping")
  expect mapping.score == 13 and mapping.coverage == 14.0 / 16.0
  expect mapping.counterpart("water") == "heat" and mapping.counterpart("heat") is none
  expect mapping.measures.map(pair => "{pair.base} {pair.target}") == ["pressure temperature"]
  expect mapping.terms.map(pair => "{pair.base} {pair.target}") == [
    "pressure[beaker] temperature[coffee]",
    "pressure[vial] temperature[ice]",
    "greater(pressure[beaker], pressure[vial]) greater(temperature[coffee], temperature[ice])",
    "flow(beaker, vial, water, pipe) flow(coffee, ice, heat, bar)",
  ]
}

test "rival readings follow the best one" {
  found = mappings(water(), heat(), 9)
  expect found.map(mapping => mapping.score) == [13, 13, 2]
  expect found[1].measures[0].base == "diameter" and found[2].counterpart("water") == "coffee"

  limit = each(0, 1, 2)
  expect mappings(water(), heat(), limit) == found[..limit]
}

test "the sun stands for the nucleus" {
  mapping = best_mapping(solar_system(), atom()) else panic("no mapping")
  expect "{mapping}".starts_with("score 14\nsun -> nucleus\nplanet -> electron\nmass -> mass")
  expect mapping.coverage == 1.0
}

test "nothing maps to or from an empty situation" {
  expect best_mapping(water(), Situation.new()) is none
  expect best_mapping(Situation.new(), water()) is none
}

// `s(x & x)` makes x look like the partner for c. That guess is wrong, so the mapping that's grown
// from `q` gives up on `s`, and scores 1. The target is a copy, whose mapping is added afterward.
test "a mapping that gave up on a fact is dropped when a later one has that fact too" {
  (base, target) = ("q(a) s(b & c & c)", "s(x & x) s(x & w & w) q(y)")
  expect rivals(base, target, effort: Effort { backtracks: 0 }).map(shown) == ["2: a=y b=x c=w"]
}

test "no rival is part of another, where rings can be paired in many ways" {
  base = """
    s(p(c, f) & p(a, b) & p(d, d) & p(f, c) & p(e, a) & p(b, e))
    s(p(d, a) & p(c, c) & p(e, b) & p(f, d) & p(a, f) & p(b, e))
    """

  target = """
    s(p(b, e) & p(c, c) & p(e, b) & p(d, a) & p(a, f) & p(f, d))
    s(p(c, f) & p(a, b) & p(f, c) & p(b, e) & p(d, d) & p(e, a))
    """

  found = rivals(base, target, effort: Effort { starts: 64, backtracks: 1 })
  expect found.size > 1
  for rival in found {
    expect found.count(other => rival.terms.all(pair => other.terms.has(pair))) == 1
  }
}

// Once the rivals are paired, none of the 18! orders of the other players can fit.
test "teams that can't be paired aren't tried in every order" {
  (reds, blues) = (players("red", 18), players("blue", 18))
  base = Situation.parse("known(rivals(ann, bob)) team(ann & bob & {reds})")
  target = Situation.parse("known(rivals(x, y)) team(x & v & {reds}) team(y & w & {blues})")
  expect best_mapping(base, target, Effort { backtracks: 1_000_000_000_000 })?.score == 8
}

fn players(team: Str, count: Size) -> Text {
  List.filled_by(count, number => "{team}{number}").join(" & ")
}

test "a symmetric fact about symmetric facts is paired, whatever their order" {
  base = """
    cause(
      chain(bond(a & b) & bond(b & c) & bond(c & d) & bond(d & e) & bond(e & f) & bond(f & g)
        & bond(g & h) & bond(h & i) & bond(i & j)),
      burns(a))
    """

  target = """
    cause(
      chain(bond(t & u) & bond(y & x) & bond(r & q) & bond(v & w) & bond(z & y) & bond(s & r)
        & bond(x & w) & bond(u & v) & bond(s & t)),
      burns(q))
    """

  mapping = best(base, target)
  expect mapping.terms.last()?.base == Situation.parse(base).facts()[0]
  expect mapping.counterpart("j") == "z"
}

test "a target that's matched whole is covered, even by another measure" {
  base = "greater(pressure[tank], pressure[tub])"
  target = "greater(temperature[oven], temperature[room])"
  expect best(base, target).coverage == 1.0
}
