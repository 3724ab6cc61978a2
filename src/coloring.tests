import ./helpers { id_of, structure_of }

// Each node's place in this is its id.
fn whole(text: Str) -> Excerpt {
  nodes = structure_of(text).nodes
  Excerpt.of(nodes, List.filled_by(nodes.size, id => id))
}

fn colored(base: Str, target: Str) -> Coloring? { Coloring.of(whole(base), whole(target)) }

// Returns the base's nodes that a thing of the target could stand for.
fn partners(coloring: Coloring, target: Str, thing: Str) -> List<Place> {
  ids = coloring.partners(id_of(target, thing))
  expect ids.size == coloring.partner_count(id_of(target, thing))
  ids
}

fn ids_of(text: Str, things: Str) -> List<Place> { things.words().map(thing => id_of(text, thing)) }

test "things are told apart by what's far from them" {
  base = "j(a & b) j(b & c) j(c & d) j(d & e) j(e & f) j(f & g)"
  target = "j(w & x) j(t & u) j(z & y) j(v & u) j(y & x) j(v & w)"
  coloring = colored(base, target) else panic("no coloring")
  expect ["t", "u", "v", "w"].map(thing => partners(coloring, target, thing))
    == ["a g", "b f", "c e", "d"].map(things => ids_of(base, things))
}

test "a position and a repeated argument each tell things apart" {
  (base, target) = each(("p(b, a)", "p(y, x)"), ("s(b & a & a)", "s(x & y & x)"))
  coloring = colored(base, target) else panic("no coloring")
  expect partners(coloring, target, "x") == ids_of(base, "a")
}

test "situations whose surroundings differ have no coloring" {
  expect colored("p(a, b) p(b, c)", each("p(x, y) p(x, z)", "p(x, y) p(y, x)", "p(x, y)")) is none
}

test "a guess settles its own piece, and a wrong one can be undone" {
  base = "p(a, b) p(b, a) p(c, d) p(d, e) p(e, c)"
  target = "p(x, y) p(y, z) p(z, x) p(v, w) p(w, v)"
  var coloring = colored(base, target) else panic("no coloring")
  (start, x) = (coloring.splits.size, id_of(target, "x"))
  expect coloring.piece_around(x).size == 6
  expect not coloring.guess(id_of(base, "a"), x)

  coloring.truncate(start)
  expect partners(coloring, target, "y") == ids_of(base, "a b c d e")
  expect coloring.guess(id_of(base, "c"), x)
  expect ["y", "z", "v"].map(thing => partners(coloring, target, thing))
    == ["d", "e", "a b"].map(things => ids_of(base, things))
}
