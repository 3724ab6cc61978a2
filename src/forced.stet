// Adds the pairs that follow from one pair with no guessing. This is the first step of `align`.

import ./node { NodeId }
import ./pairing { Pair, Pairing }
import ./pattern { patterns_agree }
import ./rules { are_alike, is_lined_up }
import ./structure { Sides }
import ./vertex { Vertex }

// All that's left to pair is the arguments of symmetric pairs.
pub spec fn are_lined_up(sides: Sides, pairs: [Pair]) -> Bool {
  lined_up_to(sides, pairs, pairs.size)
}

spec fn lined_up_to(sides: Sides, pairs: [Pair], end: Int) -> Bool {
  end <= pairs.size and every at in 0..end { is_lined_up(sides, pairs, pairs[at]) }
}

// Adds a pair and those that follow from it with no guessing, or else changes nothing. All of them
// are added before any guess is made, since they rule most guesses out.
pub fn add_forced(edit pairing: Pairing, sides: Sides, pair: Pair) -> Bool {
  claim (old pairing.pairs).is_prefix_of(pairing.pairs)
  claim if result { pairing.pairs.has(pair) } else { pairing.pairs == old pairing.pairs }
  claim if result and are_lined_up(sides, old pairing.pairs) { are_lined_up(sides, pairing.pairs) }

  spec before = pairing.pairs
  start = pairing.pairs.size
  if not pairing.add(pair) { return false }

  var next = start
  while next < pairing.pairs.size {
    // The new pairs are also the queue of work, and those before `next` have had their turn.
    invariant if lined_up_to(sides, before, start) { lined_up_to(sides, pairing.pairs, next) }

    if not add_arguments(edit pairing, sides, pairing.pairs[next]) {
      pairing.truncate(start)
      return false
    }

    next += 1
  }

  true
}

// Checks that a pair's nodes could match, and pairs their arguments if those have an order.
fn add_arguments(edit pairing: Pairing, sides: Sides, pair: Pair) -> Bool {
  claim (old pairing.pairs).is_prefix_of(pairing.pairs)
  claim if result { is_lined_up(sides, pairing.pairs, pair) }

  base = sides.base.nodes[pair.base]
  target = sides.target.nodes[pair.target]
  if not can_pair(base, target) { return false }
  if base.label is :symmetric(_) {
    return fit_so_far(pairing, base.arguments, target.arguments)
      and patterns_agree(pairing, sides.base.nodes, sides.target.nodes, pair)
  }

  for at, argument in base.arguments {
    if not pairing.add(Pair { base: argument, target: target.arguments[at] }) { return false }
  }

  true
}

fn can_pair(base: Vertex, target: Vertex) -> Bool {
  claim result
    == (are_alike(base.label, target.label) and base.arguments.size == target.arguments.size)

  if base.arguments.size != target.arguments.size { return false }
  if base.label is :thing(_) { return target.label is :thing(_) }
  if base.label is :measure(_) { return target.label is :measure(_) }
  base.label == target.label
}

// Whether the arguments of two symmetric nodes are paired only with each other, if at all. If not,
// no guess at the rest can help. A symmetric node's arguments are sorted.
pub fn fit_so_far(pairing: Pairing, bases: [NodeId], targets: [NodeId]) -> Bool {
  var paired = 0
  for base in bases {
    target = pairing.target_of(base) else continue
    if targets.get(targets.partition_point(id => id < target)) != target { return false }
    paired += 1
  }

  paired == targets.count(id => pairing.has_target(id))
}
