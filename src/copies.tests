import ./helpers { id_of, structure_of }
import ./pairing { Pair }

// Returns how many nodes are paired, if the target is found to be a copy.
fn paired(base: Str, target: Str, max_backtracks: Size = 1000) -> Size? {
  (left, right) = (structure_of(base), structure_of(target))
  find_copy(Sides { base: left, target: right }, max_backtracks)?.pairs.size
}

test "it gives up after it has taken back as many guesses as it may" {
  // The ring of three is tried on both things in the ring of two first.
  base = "p(a, b) p(b, a) p(c, d) p(d, e) p(e, c)"
  target = "p(x, y) p(y, z) p(z, x) p(v, w) p(w, v)"
  expect paired(base, target, max_backtracks: 2) == 10
  expect paired(base, target, max_backtracks: 1) is none
}

test "a quantity that only an explanation mentions is left out" {
  expect paired("cause(big(size[a]), high(size[b], heat[a]))", "big(size[x])") == 4
}

test "a fact with no arguments can be a copy, but an empty situation isn't one" {
  expect paired("cause(rain(), wet(a))", "rain()") == 1
  expect paired(each("", "p(a)"), "") is none
}

test "a measure's name tells things apart" {
  (base, target) = ("s(size[b] & heat[a])", "s(heat[x] & size[y])")
  (left, right) = (structure_of(base), structure_of(target))
  pairing = find_copy(Sides { base: left, target: right }, 0) else panic("no copy")
  expect pairing.has(Pair { base: id_of(base, "a"), target: id_of(target, "x") })
}
