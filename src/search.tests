import random
import ./helpers { structure_of }
import ./situation { Situation }

// Lists each mapping that's found, as its score and then its things and measures.
fn searched(base: Str, target: Str, starts: Starts = 16) -> List<Text> {
  (left, right) = (structure_of(base), structure_of(target))
  (from, to) = (Situation.parse(base), Situation.parse(target))
  search(Sides { base: left, target: right }, Effort { starts }).map(found => {
    leaves = found.pairing.pairs.filter(pair => left.nodes[pair.base].label.is_leaf())
    names = leaves.map(pair => "{from.name(pair.base)}={to.name(pair.target)}")
    "{found.score}: {names.sorted().join(" ")}"
  })
}

test "situations with no relation in common have no mapping" {
  expect searched(each("", "p(size[a])"), each("", "q(size[a])")).is_empty()
}

test "facts that agree are merged" {
  expect searched("p(a, b) q(b, c) r(d)", "r(w) q(y, z) p(x, y)") == ["3: a=x b=y c=z d=w"]
}

test "facts that disagree give rival mappings, and one explanation beats many loose facts" {
  base = "red(a) big(a) old(a) near(a, b) cause(push(a, b), move(b))"
  target = "red(y) big(y) old(y) near(y, x) cause(push(x, y), move(y))"
  expect searched(base, target) == ["12: a=x b=y", "4: a=y b=x"]
}

test "the parts of a fact are paired even when the whole can't be" {
  expect searched("cause(p(a), q(a))", "cause(p(x), q(y))") == ["1: a=x", "1: a=y"]
}

test "a tie goes to the mapping that touches an explanation" {
  expect searched("p(a) cause(p(b), q(b))", "p(x)") == ["1: b=x", "1: a=x"]
}

test "any number of starts can be asked for" {
  expect searched("p(a)", "p(x) p(y)", starts: Int.max_value()) == ["1: a=x", "1: a=y"]
}

test "a measure prefers its own name, but not over structure" {
  expect searched("f(g(h(a))) big(mass[a])", "f(g(h(x))) big(heat[x]) big(mass[x])", starts: 1)
    == ["31: a=x mass=mass"]

  expect searched("f(big(mass[a]))", "big(mass[x]) f(big(heat[x]))")[0] == "22: a=x mass=heat"
}

test "a trivial fact beside the seed doesn't block a deep one" {
  base = "f(g(h(a))) near(a, b) cause(p(b), q(b))"
  target = "f(g(h(x))) near(x, y) cause(p(z), q(z))"
  expect searched(base, target, starts: 1)[0] == "34: a=x b=z"
}

test "a shuffled chain or ring of identical links is matched whole" {
  (separator, things) = (each(",", " &"), each(40, 41))
  var links = List.filled_by(40, n => "link(t{n}{separator} t{(n + 1) % things})")
  var rng = random.new(1)
  rng.shuffle(edit links)
  base = links.join(" ")
  rng.shuffle(edit links)
  expect searched(base, links.join(" "))[0].starts_with("40:")
}
