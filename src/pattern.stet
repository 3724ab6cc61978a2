// Tells the arguments of a symmetric fact apart by the things and measures that they share.
//
// Guessing can take very long to show that two facts of one shape don't match. These hashes nearly
// always show it at once. Where the facts do match, they rule out most wrong guesses, and never a
// right one.

import ./excerpt { Excerpt }
import ./hashing { combine }
import ./node { Node, NodeId }
import ./pairing { Pair, Pairing }
import ./vertex { Pattern, Vertex }

// Every stored case pays for its patterns. Telling a fact's parts apart can take quadratic time,
// and measuring its rings cubic, so a fact with more parts than these does without.
const max_parts = 256
const max_parts_for_rings = 64

// Returns none if a node's quantities and facts can be told apart by position or by shape, or if
// it's too large.
pub fn pattern_of(node: Node, nodes: [Vertex]) -> Pattern? {
  if node.label is not :symmetric(_) { return none }
  inner = node.arguments.filter(id => not nodes[id].label.is_leaf())
  if Set.of(inner.map(id => nodes[id].shape)).size == inner.size { return none }

  parts = Excerpt.of(nodes, node.arguments)
  if parts.ids.size > max_parts { return none }
  places = node.arguments.map(id => parts.place_of(id))
  var signatures = copy parts.signatures
  for place in places { signatures[place] = combine(signatures[place], 1) }
  signatures = spread(parts, signatures)
  if signatures.size <= max_parts_for_rings { signatures = with_rings(parts, nodes, signatures) }
  arguments = places.map(place => signatures[place])
  Pattern { whole: total_of(arguments), arguments }
}

// All the things in rings have the same surroundings, until one is singled out to see how far it is
// around its ring. A thing with one parent is in no ring.
fn with_rings(parts: Excerpt, nodes: [Vertex], signatures: List<u64>) -> List<u64> {
  var telling = copy signatures
  for place, id in parts.ids {
    is_junction = nodes[id].label.is_leaf() and parts.edges[place].size > 1
    if is_junction and signatures.count(other => other == signatures[place]) > 1 {
      var singled_out = copy signatures
      singled_out[place] = combine(signatures[place], 1)
      telling[place] = total_of(spread(parts, singled_out))
    }
  }

  spread(parts, telling)
}

// Mixes its neighbors' signatures into each node's, until that tells no more nodes apart.
//
// This is color refinement, as in `Coloring.refine`, which can't serve here. A coloring numbers its
// colors for one base and one target together. These hashes depend on one fact alone, so they're
// worked out once, and then compared with those of any number of other facts.
// allow(may-not-terminate): there can't be more different signatures than nodes.
fn spread(parts: Excerpt, take signatures: List<u64>) -> List<u64> {
  var different = Set.of(signatures).size
  loop {
    signatures = List.filled_by(signatures.size, place => {
      var around: u64 = 0
      for edge in parts.edges[place] { around +%= combine(edge.role, signatures[edge.to]) }
      combine(signatures[place], around)
    })

    before = replace(edit different, Set.of(signatures).size)
    if different <= before { return signatures }
  }
}

fn total_of(hashes: [u64]) -> u64 {
  var total: u64 = 0
  for hash in hashes { total +%= hash }
  total
}

// Whether a pair's two nodes have the same pattern, with what's paired at the same places in it.
pub fn patterns_agree(pairing: Pairing, bases: [Vertex], targets: [Vertex], pair: Pair) -> Bool {
  pattern = bases[pair.base].pattern else return true
  targets[pair.target].pattern?.whole == pattern.whole
    and paired_places(bases, pair.base, id => pairing.target_of(id))
      == paired_places(targets, pair.target, id => if pairing.has_target(id) { id } else { none })
}

// Returns a hash of where the paired nodes are inside a node, and of their keys. If each pair has
// one key for both its nodes, two nodes can only be paired if these hashes are equal.
// allow(may-not-terminate): an argument comes before its node, and nesting is limited.
fn paired_places(nodes: [Vertex], id: NodeId, key_of: fn(NodeId) -> NodeId?) -> u64 {
  node = nodes[id]
  var total = node.shape
  for at, argument in node.arguments {
    role = if node.label is :symmetric(_) { node.argument_hash(at) } else { u64(at) }
    inner = if key_of(argument) is some(key) {
      u64(key)
    } else {
      paired_places(nodes, argument, key_of)
    }

    total +%= combine(role +% 1, inner)
  }

  total
}
