import ./helpers { id_of, structure_of }

fn vertex(text: Str, term: Str) -> Vertex { structure_of(text).nodes[id_of(text, term)] }

fn shape(fact: Str) -> u64 { vertex(fact, fact).shape }

test "order counts the levels above the things" {
  text = "cause(high(size[a]), rain())"
  orders = ["a", "size", "size[a]", "rain()", "high(size[a])", text].map(t => vertex(text, t).order)
  expect orders == [0, 0, 1, 1, 2, 3]
}

test "a parent is listed once" {
  text = "p(a, a) q(a)"
  expect vertex(text, "a").parents == [id_of(text, "p(a, a)"), id_of(text, "q(a)")]
}

test "a shape ignores things, measures and the order of symmetric arguments" {
  expect shape("high(size[a], b)") == shape("high(heat[x], y)")
  expect shape("and(p(a) & q(a))") == shape("and(q(x) & p(x))")
  expect shape("and(p(a), q(a))") != shape("and(q(x), p(x))")
  expect shape("p(a, b)") != shape(each("q(a, b)", "p(a)", "p(a & b)", "p(a, q(b))"))
}

fn affinity(base: Str, target: Str) -> Affinity {
  var sum = Affinity {}
  sum.add(vertex(base, "a"), vertex(target, "x"))
  sum
}

test "things that play the same parts have the most affinity" {
  base = "p(a, b) q(a)"
  expect affinity(base, "q(x) p(x, y)") == Affinity { shared: 2 }
  expect affinity(base, "q(x) p(x, y)") > affinity(base, "q(x) p(x, y) r(x)")
  expect affinity(base, "q(x) p(x, y) r(x)") > affinity(base, "q(x) p(y, x)")
}
