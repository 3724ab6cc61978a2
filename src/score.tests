import ./helpers { structure_of }

fn worth(text: Str) -> Int { full_score(structure_of(text)) }

test "scores worked out by hand" {
  expect worth("") == 0
  expect worth("p(a, b)") == 1
  expect worth("cause(p(a), q(a))") == 4 + 4 + 4
  expect worth("more(size[a], size[b])") == 4 + 4 + 4 + 1
  expect worth("cause(p(a), q(a)) cause(q(a), r(a))") == 4 + 4 + 4 + 9 + 4
}

test "of two structures with as many facts, the deeper is worth more" {
  expect worth("f(g(h(a)))") > worth("f(g(a)) h(a)") > worth("f(a) g(a) h(a)")
}

test "of two structures with the same facts, the connected one is worth more" {
  expect worth("cause(p(a), q(a)) cause(q(a), r(a)) s(a)")
    > worth("cause(p(a), q(a)) cause(s(a), r(a))")
}

test "the ceiling leaves out what the other side has no shape for" {
  (base, target) = (structure_of("cause(p(a), q(a)) p(b)"), structure_of("p(x) r(x)"))
  expect ceiling(Sides { base, target }) == 1
}
