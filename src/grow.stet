// Grows one pair of facts into a whole mapping, by merging in each other fact that still fits.

import ./align { align }
import ./node { NodeId }
import ./pairing { Pair, Pairing }
import ./partners { Limits, best_candidate, candidates }
import ./rules { is_mapping, is_parallel }
import ./structure { Sides }

// Which facts get the first pick of the things that are still free.
pub type Strategy =
  // Those that touch what's already paired, so that a long chain isn't matched in scattered pieces.
  | nearest_first
  // The heaviest, so that a trivial fact can't take a thing that a deep one needs.
  | deepest_first

// A base fact that's waiting for a partner. The greatest goes first.
data Waiting is Ordered { first: Int, second: Int, parents: Int, minus_turn: Int, id: NodeId }

// The base facts that haven't had their turn.
type Agenda {
  strategy: Strategy,
  heap: Heap<Waiting>,
  is_anchored: List<Bool>,
  is_done: List<Bool>,
  turn: Int = 0,
}

// Returns a mapping that has every fact whose things and measures are paired so that it fits.
pub fn grow(sides: Sides, seed: Pair, strategy: Strategy, limits: Limits) -> Pairing {
  claim is_mapping(sides, result.pairs) and result.pairs.has(seed)

  var pairing = Pairing.new(sides.base.nodes.size, sides.target.nodes.size)
  var agenda = Agenda.new(sides, strategy), next: Pair? = seed
  while next is some(pair) {
    invariant is_parallel(sides, pairing.pairs) and (next == seed or pairing.pairs.has(seed))

    start = pairing.pairs.size
    if not align(edit pairing, sides, pair, limits.backtracks) {
      panic("a candidate has fit before")
    }

    for added in pairing.pairs[start..] { agenda.anchor(sides, added.base) }
    next = next_pair(edit pairing, sides, edit agenda, limits)
  }

  add_implied(edit pairing, sides)
  pairing
}

// Adds the facts that `align` gave up on, but whose things and measures were all paired in the end.
// Going from the inside out, no guess can be wrong.
fn add_implied(edit pairing: Pairing, sides: Sides) {
  claim if is_parallel(sides, old pairing.pairs) { is_parallel(sides, pairing.pairs) }
  claim (old pairing.pairs).is_prefix_of(pairing.pairs)

  var is_decided = List<Bool>()
  for id, node in sides.base.nodes {
    is_paired = pairing.has_base(id)
    is_decided.push(
      if node.label.is_leaf() {
        is_paired
      } else {
        node.arguments.all(argument => is_decided[argument])
      }
    )

    if is_paired or not is_decided[id] or not node.label.is_fact() { continue }
    [only] = candidates(edit pairing, sides, id, Limits { backtracks: 0 }) else continue
    if not align(edit pairing, sides, only.pair, 0) { panic("a candidate has fit before") }
  }
}

// Takes facts off the agenda until one has a partner. One that has none never will, since the
// pairing only grows, unless `align` ran out of backtracks on it.
fn next_pair(edit pairing: Pairing, sides: Sides, edit agenda: Agenda, limits: Limits) -> Pair? {
  claim pairing.pairs == old pairing.pairs

  while agenda.pop() is some(id) {
    if pairing.has_base(id) { continue }
    if best_candidate(edit pairing, sides, id, limits) is some(pair) { return pair }
  }

  none
}

fn Agenda.new(sides: Sides, strategy: Strategy) -> Agenda {
  all_false = List.filled(sides.base.nodes.size, false)
  var agenda = Agenda { strategy, heap: Heap(), is_anchored: all_false, is_done: all_false }
  for id in 0..sides.base.nodes.size { agenda.push(sides, id) }
  agenda
}

// Moves up every fact that has a newly paired node inside it.
// allow(may-not-terminate): a parent comes after its node, and nesting is limited.
fn Agenda.anchor(edit self, sides: Sides, id: NodeId) {
  node = sides.base.nodes[id]
  if @is_anchored[id] or node.label is :measure(_) { return }
  @is_anchored[id] = true
  @push(sides, id)
  for parent in node.parents { @anchor(sides, parent) }
}

fn Agenda.push(edit self, sides: Sides, id: NodeId) {
  node = sides.base.nodes[id]
  if not node.label.is_fact() { return }
  nearness = if @is_anchored[id] { 1 } else { 0 }
  (first, second) = match @strategy {
    :nearest_first => (nearness, node.weight)
    :deepest_first => (node.weight, nearness)
  }

  @turn += 1
  @heap.push(
    Waiting { first, second, parents: node.parents.size, minus_turn: -@turn, id },
    (a, b) => a > b,
  )
}

fn Agenda.pop(edit self) -> NodeId? {
  loop {
    id = (try @heap.pop((a, b) => a > b)).id
    if not replace(edit @is_done[id], true) { return id }
  }
}
