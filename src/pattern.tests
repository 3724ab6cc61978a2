import ./helpers { structure_of }

fn pattern(fact: Str) -> Pattern? { structure_of(fact).nodes.last()?.pattern }

fn whole(fact: Str) -> u64 { pattern(fact)?.whole else panic("no pattern") }

test "only a symmetric fact with two quantities or facts of one shape has a pattern" {
  expect pattern(each("s(a & b)", "s(p(a) & q(a))", "r(p(a), p(b))")) is none
}

test "names and the order of arguments make no difference to a pattern" {
  expect whole("s(cost[a] & cost[b] & mass[a] & j(a & c))")
    == whole("s(j(z & x) & cost[x] & size[y] & size[x])")
}

test "what the arguments share makes a difference" {
  expect whole("s(cost[a] & cost[b] & mass[c])")
    != whole(each("s(cost[a] & cost[b] & cost[c])", "s(cost[a] & cost[b] & mass[a])"))

  expect whole("s(j(a & b) & j(b & c) & j(c & d))") != whole("s(j(a & b) & j(b & c) & j(b & d))")
  expect whole("s(p(a, b) & p(b, c))") != whole("s(p(a, b) & p(c, b))")
}

test "rings are told apart by their lengths" {
  expect whole("s(j(a & b) & j(b & c) & j(c & a) & j(d & e) & j(e & f) & j(f & d))")
    != whole("s(j(a & b) & j(b & c) & j(c & d) & j(d & e) & j(e & f) & j(f & a))")
}

test "arguments that could trade places have the same hash" {
  chain = pattern("s(j(a & b) & j(b & c) & j(c & d))") else panic("no pattern")
  expect chain.arguments[0] == chain.arguments[2] and chain.arguments[0] != chain.arguments[1]
}
