import analogy { Conjecture, Effort, Situation, best_mapping }
import ./helpers/calls { best, proposals, shown }
import ./helpers/classics { atom, heat, solar_system, water }

fn conjectures(base: Situation, target: Situation) -> List<Conjecture> {
  (best_mapping(base, target) else panic("no mapping")).conjectures
}

test "water suggests why heat flows, and not that coffee is clear" {
  [only] = conjectures(water(), heat()) else panic("expected one conjecture")
  expect "{only}"
    == "conjecture: cause(greater(temperature[coffee], temperature[ice]), "
      + "flow(coffee, ice, heat, bar))"

  expect only.source == water().facts()[0]
  expect only.support.map(pair => pair.target) == heat().facts()[..2]
  expect Situation.parse("{only}") fails _
}

test "a conjecture that's accepted is matched the next time" {
  var target = atom()
  [only] = conjectures(solar_system(), target) else panic("expected one conjecture")
  expect "{only}".ends_with(", revolves(electron, nucleus))")
  target.add(only.proposal)
  expect conjectures(solar_system(), target).is_empty()
}

test "what has no counterpart is an unknown, even if the target has one of that name" {
  expect proposals(best("cause(p(a), q(a, x))", "p(x)")) == ["cause(p(x), q(x, ?x))"]
  expect proposals(best("cause(high(size[a]), more(heat[a], size[b]))", "high(heat[x])"))
    == ["cause(high(heat[x]), more(?heat[x], heat[?b]))"]
}

test "a proposal keeps the order in which its source's symmetric arguments were written" {
  expect proposals(best("p(a) and(q(a) & p(a))", "p(x)")) == ["and(q(x) & p(x))"]
}

test "a paired quantity is support, but a thing or a measure isn't" {
  expect proposals(best("p(size[a], b) q(size[a]) q(size[b]) r(a, b)", "p(heat[x], y)"))
    == ["q(heat[x])"]
}

test "a fact is carried over whole, so that a denial stays a denial" {
  expect proposals(best("not(cause(p(a), q(a)))", "p(x)")) == ["not(cause(p(x), q(x)))"]
}

test "what the target denies isn't proposed" {
  expect proposals(best("cause(p(a), q(a))", "not(cause(p(x), q(x)))")).is_empty()
}

test "what the target states isn't denied, and the other conjectures stay" {
  base = "not(safe(bridge)) old(bridge) cause(old(bridge), rusty(bridge))"
  expect shown(best(base, "safe(road) old(road)")) == "2: bridge=road cause(old(road), rusty(road))"
}

test "what the target states isn't denied in another order" {
  expect shown(best("not(joined(a & b)) feeds(a, b)", "joined(y & x) feeds(x, y)")) == "2: a=x b=y"
}

test "what the target has only inside another fact can be denied" {
  expect shown(best("not(safe(bridge))", "hopes(ann, safe(road))"))
    == "1: bridge=road not(safe(road))"
}

test "only a whole proposal of `not` with one argument is a denial" {
  base = "not(safe(bridge)) never(safe(bridge)) implies(old(bridge), not(safe(bridge)))"
  expect shown(best(base, "safe(road)"))
    == "1: bridge=road never(safe(road)) implies(old(road), not(safe(road)))"

  other = each("Not(p(a))", "not(p(a), a)", "not(p(a) & p(a))", "not(not(p(a)))")
  expect proposals(best(other, "p(x)")) == [other.replace("a", "x")]
}

test "the best supported conjecture comes first" {
  expect proposals(best("f(p(a), p(a)) g(p(a), q(a))", "p(x) q(x)"))
    == ["g(p(x), q(x))", "f(p(x), p(x))"]
}

// The one start goes to the deep fact. The two `f` can't be paired, but they draw the ring of two
// to the ring of three. The padding makes `all` too large for a pattern to rule that guess out, so
// the search gives up on it. Then `t` pairs the rings the right way, which makes `all` fit.
test "a fact that the search gave up on isn't proposed as new" {
  deep = "k(".repeat(20) + ")".repeat(20)
  padding = List.filled_by(256, n => "pad{n}()").join(" & ")
  base = "all(p(a, b) & p(b, a) & p(c, d) & p(d, e) & p(e, c) & {padding})"
  target = "all(p(x, y) & p(y, z) & p(z, x) & p(v, w) & p(w, v) & {padding})"
  mapping = best(
    "{deep} {base} f(g(h, h), a) t(r(a, c))",
    "{deep} {target} f(g(s, u), x) t(r(v, x))",
    effort: Effort { starts: 1, backtracks: 0 },
  )

  expect mapping.conjectures.is_empty()
  expect mapping.terms.map(pair => pair.target).has(Situation.parse(target).facts()[0])
}

test "rings that are matched with no backtracks leave nothing to propose" {
  base = "all(p(a, b) & p(b, a) & p(c, d) & p(d, e) & p(e, c))"
  target = "all(p(x, y) & p(y, z) & p(z, x) & p(v, w) & p(w, v))"
  mapping = best(base, target, effort: Effort { backtracks: 0 })
  expect mapping.terms.size >= 5 and mapping.conjectures.is_empty()
}

test "the deepest fact that's allowed is matched and carried over" {
  inner = "p(".repeat(254) + "a" + ")".repeat(254)
  expect proposals(best("q({inner})", inner.replace("a", "x"))) == ["q({inner.replace("a", "x")})"]
}
