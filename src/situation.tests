import json

test "a fact is kept once, however often it's given" {
  situation = Situation.parse("p(a, b) touch(a & b) p(a, b) touch(b & a) p(b, a)")
  expect "{situation}" == "p(a, b)\ntouch(a & b)\np(b, a)"
  expect situation.things() == ["a", "b"]
}

test "a fact inside another is shared, but isn't stated" {
  situation = Situation.parse("not(p(a)) cause(p(a), q(a))")
  expect situation.nodes.size == 5
  expect "{situation}" == "not(p(a))\ncause(p(a), q(a))"
}

test "a thing, a measure and a relation can have the same name" {
  expect "{Situation.parse("heat(heat, heat[heat], heat())")}" == "heat(heat, heat[heat], heat())"
}

test "situations are equal only if their facts are" {
  expect Situation.parse("p(a, b)") == Situation.parse("p(a,b) p(a,b)")
  expect Situation.parse("p(a, b)") != Situation.parse("p(b, a)")
}

test "facts can be added as values" {
  var situation = Situation.new()
  situation.add(:relation("high", [:quantity("pressure", [:thing("big tank")])]))
  situation.add(:symmetric("alone", [:thing("a")]))
  situation.add(:relation("alone", [:thing("a")]))
  expect "{situation}" == "high(pressure[\"big tank\"])\nalone(a)"
}

fn nested(depth: Int) -> Term {
  if depth == 1 { :thing("a") } else { :relation("p", [nested(depth - 1)]) }
}

test "a refused fact leaves nothing behind" {
  var situation = Situation.new()
  expect situation.add(:thing("a")) fails :not_a_relation
  expect situation.add(:relation("p", [:thing("a"), :unknown_thing("b")])) fails :has_unknown("b")
  expect situation.add(nested(257)) fails :too_deep
  expect situation.nodes.is_empty() and situation.things().is_empty()

  situation.add(nested(256))
  expect Situation.parse("{situation}").facts() == [nested(256)]
}

test "symmetric arguments print as they were written, so the text reads back the same" {
  situation = Situation.parse("s(p(a, b) & b)")
  expect "{situation}" == "s(p(a, b) & b)"
  expect Situation.parse("{situation}") == situation

  var odd = Situation.new()
  inner = Term.symmetric("", [:quantity("a", []), :quantity("", [])])
  odd.add(:symmetric("", [inner, :quantity("", [])]))
  expect Situation.parse("{odd}") == odd
}

test "a situation reads back from JSON" (facts: List<Term>) {
  var situation = Situation.new()
  for fact in facts {
    situation.add(fact) catch _ {}
  }

  expect json.decode<Situation>(json.encode(situation)) == situation
}

test "a fact that has a symmetric term in two orders is remembered as it was given" {
  situation = Situation.parse("r(s(a & b), s(b & a)) r(s(b & a), s(a & b)) p(a)")
  expect "{situation}" == "r(s(a & b), s(a & b))\np(a)"
  expect "{situation.given_facts()}" == "[r(s(a & b), s(b & a)), p(a)]"
}
