import ./situation { Situation }
import ./term { Term }
import ./vocabulary { Vocabulary }

const rules = """
  less(a, b) = greater(b, a)
  lower(a, b) = less(a, b)
  flow(stuff, from, to) = conducts(from, to, stuff)
  touch(a & b) = joined(b & a)
  alone(a) = touch(a)
  """

fn standard(text: Str) -> Situation {
  standardized(Situation.parse(text), Vocabulary.parse(rules)) else panic("there are rules")
}

test "rules chain together, and apply at any depth" {
  expect "{standard("not(lower(m[flow(w, a, b)], c))")}" == "not(greater(c, m[conducts(a, b, w)]))"
}

test "a rule covers its own number of arguments, or any width, and no thing or measure" {
  expect "{standard("touch(a & b & c)")}" == "joined(a & b & c)"
  untouched = each("less(a, b, c)", "less(a & b)", "touch(a, b)", "p(less, less[a, b])")
  expect "{standard(untouched)}" == untouched
}

test "a symmetric fact with one argument is a plain one" {
  var situation = Situation.new()
  situation.add(:symmetric("touch", [:thing("a")]))
  expect standardized(situation, Vocabulary.parse(rules)) == Situation.parse("alone(a)")
}

test "wordings get the same nodes, even with a symmetric term in two orders" {
  reworded = each("less(p(touch(b & a)), touch(a & b))", "less(p(joined(b & a)), touch(a & b))")
  expect standard("{reworded} q(a)").nodes.keys()
    == standard("greater(touch(a & b), p(touch(b & a))) q(a)").nodes.keys()
}

fn fact(text: Str) -> Term { Situation.parse(text).facts()[0] }

test "a term is found in any wording, and comes back in its first one" {
  (written, vocabulary) =
    (Situation.parse("p(lower(a, b)) less(a, b) p(less(a, c))"), Vocabulary.parse(rules))
  reading = Reading.of(written, vocabulary)
  id = reading.find(fact("greater(b, a)")) else panic("it's there")
  expect reading.term(id) == fact("lower(a, b)")
  expect reading.statements[id].map(stated => written.term(stated)) == fact("less(a, b)")
  expect reading.states(fact("greater(b, a)")) and not reading.mentions(fact("greater(a, b)"))
  expect reading.mentions(fact("greater(c, a)")) and not reading.states(fact("greater(c, a)"))
}

test "a relation's first wording is the one that begins first, and not the one that ends first" {
  (written, vocabulary) =
    (Situation.parse("less(greater(a, b), c) touch(a & b)"), Vocabulary.parse(rules))
  reading = Reading.of(written, vocabulary)
  expect reading.phrase(fact("greater(x, lower(y, z))")) == fact("less(lower(y, z), x)")
  expect reading.phrase(fact("joined(x & y & z)")) == fact("touch(x & y & z)")
  expect reading.phrase(fact("flow(x, y, z)")) == fact("flow(x, y, z)")
}
