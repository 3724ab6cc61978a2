import ./helpers { structure_of }
import ./situation { Situation }

// Aligns the last fact of each text, and lists the things and measures that were paired.
fn aligned(base: Str, target: Str, max_backtracks: Size = 1000) -> Text? {
  (left, right) = (structure_of(base), structure_of(target))
  var pairing = Pairing.new(left.nodes.size, right.nodes.size)
  pair = Pair { base: left.nodes.size - 1, target: right.nodes.size - 1 }
  if not align(edit pairing, Sides { base: left, target: right }, pair, max_backtracks) {
    return none
  }

  leaves = pairing.pairs.filter(made => left.nodes[made.base].label.is_leaf())
  (from, to) = (Situation.parse(base), Situation.parse(target))
  leaves.map(made => "{from.name(made.base)}={to.name(made.target)}").sorted().join(" ")
}

test "arguments are paired in order, all the way down" {
  expect aligned("cause(high(size[a]), p(b, a))", "cause(high(heat[x]), p(y, x))")
    == "a=x b=y size=heat"
}

test "unlike terms aren't paired" {
  expect aligned("f(p(a))", each("f(q(x))", "f(p(x, y))", "f(p[x])", "f(x)", "g(p(x))")) is none
  expect aligned("p(a, b)", "p(x & y)") is none
}

test "nothing gets two partners" {
  expect aligned("p(a, a)", "p(x, y)") is none
  expect aligned("p(a, b)", "p(x, x)") is none
  expect aligned("more(size[a], size[b])", "more(heat[x], mass[y])") is none
}

test "the rest of a fact decides the order of symmetric arguments" {
  expect aligned("cause(touch(a & b), flow(a, b))", "cause(touch(x & y), flow(y, x))") == "a=y b=x"
  expect aligned("f(near(a & b), near(a & c))", "f(near(x & y), near(y & z))") == "a=y b=x c=z"
}

test "symmetric quantities prefer partners with the same measure" {
  expect aligned("s(size[a] & heat[b])", "s(heat[x] & size[y])") == "a=y b=x heat=heat size=size"
}

test "a repeated symmetric argument needs a partner that's repeated as often" {
  expect aligned("mix(a & a & b)", "mix(x & y & y)") == "a=y b=x"
  expect aligned("mix(a & a & b & b)", "mix(x & y & y & y)") is none
}

// Returns more arguments for a symmetric fact, which make it too large to have a pattern. So only
// guessing can show whether two such facts match.
fn padding() -> Text { List.filled_by(256, n => " & pad{n}()").join("") }

test "a wrong guess is taken back, as often as the limit allows" {
  // Every link looks the same, and the first guess puts the ring of two on the ring of three.
  base = "all(p(a, b) & p(b, a) & p(c, d) & p(d, e) & p(e, c){padding()})"
  target = "all(p(x, y) & p(y, z) & p(z, x) & p(v, w) & p(w, v){padding()})"
  expect aligned(base, target) == "a=v b=w c=x d=y e=z"
  expect aligned(base, target, max_backtracks: 0) is none
}

test "a pattern spares a smaller fact that wrong guess" {
  base = "all(p(a, b) & p(b, a) & p(c, d) & p(d, e) & p(e, c))"
  target = "all(p(x, y) & p(y, z) & p(z, x) & p(v, w) & p(w, v))"
  expect aligned(base, target, max_backtracks: 0) == "a=v b=w c=x d=y e=z"
}

// `q` is guessed at last, and can't be paired in any of the 20! orders of the rest. Without the
// padding, the patterns show that at once.
test "a hopeless search through many orders ends" {
  same = List.filled_by(20, n => "f(p(t{n}))").join(" & ") + each(padding(), "")
  expect aligned("all({same} & q(a, a))", "all({same} & q(x, y))") is none
}
