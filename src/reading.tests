import ./situation { Situation }
import ./vocabulary { Vocabulary }

const rules = """
  less(a, b) = greater(b, a)
  lower(a, b) = less(a, b)
  flow(stuff, from, to) = conducts(from, to, stuff)
  touch(a & b) = joined(b & a)
  alone(a) = touch(a)
  """

fn standard(text: Str) -> Situation {
  standardized(Situation.parse(text), Vocabulary.parse(rules)) else panic("there are rules")
}

test "rules chain together, and apply at any depth" {
  expect "{standard("not(lower(m[flow(w, a, b)], c))")}" == "not(greater(c, m[conducts(a, b, w)]))"
}

test "a rule covers its own number of arguments, or any width, and no thing or measure" {
  expect "{standard("touch(a & b & c)")}" == "joined(a & b & c)"
  untouched = each("less(a, b, c)", "less(a & b)", "touch(a, b)", "p(less, less[a, b])")
  expect "{standard(untouched)}" == untouched
}

test "a symmetric fact with one argument is a plain one" {
  var situation = Situation.new()
  situation.add(:symmetric("touch", [:thing("a")]))
  expect standardized(situation, Vocabulary.parse(rules)) == Situation.parse("alone(a)")
}

test "wordings get the same nodes, even with a symmetric term in two orders" {
  reworded = each("less(p(touch(b & a)), touch(a & b))", "less(p(joined(b & a)), touch(a & b))")
  expect standard("{reworded} q(a)").nodes.keys()
    == standard("greater(touch(a & b), p(touch(b & a))) q(a)").nodes.keys()
}
