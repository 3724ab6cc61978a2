import analogy { Conjecture, Effort, Situation, best_mapping }
import ./helpers/classics { atom, heat, solar_system, water }

fn conjectures(base: Situation, target: Situation, effort: Effort = Effort {}) -> List<Conjecture> {
  (best_mapping(base, target, effort) else panic("no mapping")).conjectures
}

fn proposals(base: Str, target: Str) -> List<Text> {
  conjectures(Situation.parse(base), Situation.parse(target)).map(each => "{each.proposal}")
}

test "water suggests why heat flows, and not that coffee is clear" {
  [only] = conjectures(water(), heat()) else panic("expected one conjecture")
  expect "{only}"
    == "conjecture: cause(greater(temperature[coffee], temperature[ice]), "
      + "flow(coffee, ice, heat, bar))"

  expect only.source == water().facts()[0]
  expect only.support.map(pair => pair.target) == heat().facts()[..2]
  expect Situation.parse("{only}") fails _
}

test "a conjecture that's accepted is matched the next time" {
  var target = atom()
  [only] = conjectures(solar_system(), target) else panic("expected one conjecture")
  expect "{only}".ends_with(", revolves(electron, nucleus))")
  target.add(only.proposal)
  expect conjectures(solar_system(), target).is_empty()
}

test "what has no counterpart is an unknown, even if the target has one of that name" {
  expect proposals("cause(p(a), q(a, x))", "p(x)") == ["cause(p(x), q(x, ?x))"]
  expect proposals("cause(high(size[a]), more(heat[a], size[b]))", "high(heat[x])")
    == ["cause(high(heat[x]), more(?heat[x], heat[?b]))"]
}

test "a proposal keeps the order in which its source's symmetric arguments were written" {
  expect proposals("p(a) and(q(a) & p(a))", "p(x)") == ["and(q(x) & p(x))"]
}

test "a paired quantity is support, but a thing or a measure isn't" {
  expect proposals("p(size[a], b) q(size[a]) q(size[b]) r(a, b)", "p(heat[x], y)") == ["q(heat[x])"]
}

test "a fact is carried over whole, so that a denial stays a denial" {
  expect proposals("not(cause(p(a), q(a)))", "p(x)") == ["not(cause(p(x), q(x)))"]
}

test "what the target denies isn't proposed" {
  expect proposals("cause(p(a), q(a))", "not(cause(p(x), q(x)))").is_empty()
}

// Returns the best mapping's score and its proposals.
fn outcome(base: Str, target: Str) -> (Int?, List<Text>) {
  (best_mapping(Situation.parse(base), Situation.parse(target))?.score, proposals(base, target))
}

test "what the target states isn't denied, and the other conjectures stay" {
  base = "not(safe(bridge)) old(bridge) cause(old(bridge), rusty(bridge))"
  expect outcome(base, "safe(road) old(road)") == (2, ["cause(old(road), rusty(road))"])
}

test "what the target states isn't denied in another order" {
  expect outcome("not(joined(a & b)) feeds(a, b)", "joined(y & x) feeds(x, y)") == (2, [])
}

test "what the target has only inside another fact can be denied" {
  expect outcome("not(safe(bridge))", "hopes(ann, safe(road))") == (1, ["not(safe(road))"])
}

test "only a whole proposal of `not` with one argument is a denial" {
  base = "not(safe(bridge)) never(safe(bridge)) implies(old(bridge), not(safe(bridge)))"
  expect outcome(base, "safe(road)")
    == (1, ["never(safe(road))", "implies(old(road), not(safe(road)))"])

  other = each("Not(p(a))", "not(p(a), a)", "not(p(a) & p(a))", "not(not(p(a)))")
  expect proposals(other, "p(x)") == [other.replace("a", "x")]
}

test "the best supported conjecture comes first" {
  expect proposals("f(p(a), p(a)) g(p(a), q(a))", "p(x) q(x)") == ["g(p(x), q(x))", "f(p(x), p(x))"]
}

test "a fact that the search gave up on isn't proposed as new" {
  base = Situation.parse("all(p(a, b) & p(b, a) & p(c, d) & p(d, e) & p(e, c))")
  target = Situation.parse("all(p(x, y) & p(y, z) & p(z, x) & p(v, w) & p(w, v))")
  mapping = best_mapping(base, target, Effort { backtracks: 0 }) else panic("no mapping")
  expect mapping.terms.size >= 5 and mapping.conjectures.is_empty()
}

test "the deepest fact that's allowed is matched and carried over" {
  inner = "p(".repeat(254) + "a" + ")".repeat(254)
  expect proposals("q({inner})", inner.replace("a", "x")) == ["q({inner.replace("a", "x")})"]
}
