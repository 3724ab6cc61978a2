// Tells the arguments of a symmetric fact apart by the things and measures that they share.
//
// Guessing can take very long to show that two facts of one shape don't match. These hashes nearly
// always show it at once. Where the facts do match, they rule out most wrong guesses, and never a
// right one.

import ./excerpt { Excerpt }
import ./hashing { combine }
import ./node { Node, NodeId }
import ./vertex { Pattern, Vertex }

// Every stored case pays for its patterns. Telling a fact's parts apart can take quadratic time,
// and measuring its rings cubic, so a fact with more parts than these does without.
const max_parts = 256
const max_parts_for_rings = 64

// Returns none if a node's quantities and facts can be told apart by position or by shape, or if
// it's too large.
pub fn pattern_of(node: Node, nodes: [Vertex]) -> Pattern? {
  if node.label is not :symmetric(_) { return none }
  inner = node.arguments.filter(id => not nodes[id].label.is_leaf())
  if Set.of(inner.map(id => nodes[id].shape)).size == inner.size { return none }

  parts = Excerpt.of(nodes, node.arguments)
  if parts.ids.size > max_parts { return none }
  places = node.arguments.map(id => parts.place_of(id))
  var marks = copy parts.marks
  for place in places { marks[place] = combine(marks[place], 1) }
  marks = spread(parts, marks)
  if marks.size <= max_parts_for_rings { marks = with_rings(parts, nodes, marks) }
  arguments = places.map(place => marks[place])
  Pattern { whole: total_of(arguments), arguments }
}

// All the things in rings have the same surroundings, until one is singled out to see how far it is
// around its ring. A thing with one parent is in no ring.
fn with_rings(parts: Excerpt, nodes: [Vertex], marks: List<u64>) -> List<u64> {
  var telling = copy marks
  for place, id in parts.ids {
    is_junction = nodes[id].label.is_leaf() and parts.edges[place].size > 1
    if is_junction and marks.count(mark => mark == marks[place]) > 1 {
      var singled_out = copy marks
      singled_out[place] = combine(marks[place], 1)
      telling[place] = total_of(spread(parts, singled_out))
    }
  }

  spread(parts, telling)
}

// Mixes its neighbors' marks into each node's, until that tells no more nodes apart.
// allow(may-not-terminate): there can't be more different marks than nodes.
fn spread(parts: Excerpt, take marks: List<u64>) -> List<u64> {
  var different = Set.of(marks).size
  loop {
    marks = List.filled_by(marks.size, place => {
      var around: u64 = 0
      for edge in parts.edges[place] { around +%= combine(edge.role, marks[edge.to]) }
      combine(marks[place], around)
    })

    before = replace(edit different, Set.of(marks).size)
    if different <= before { return marks }
  }
}

fn total_of(hashes: [u64]) -> u64 {
  var total: u64 = 0
  for hash in hashes { total +%= hash }
  total
}

// Returns a hash of where the paired nodes are inside a node, and of their keys. If each pair has
// one key for both its nodes, two nodes can only be paired if these hashes are equal.
// allow(may-not-terminate): an argument comes before its node, and nesting is limited.
pub fn outline(nodes: [Vertex], id: NodeId, key_of: fn(NodeId) -> NodeId?) -> u64 {
  node = nodes[id]
  var total = node.shape
  for at, argument in node.arguments {
    role = if node.label is :symmetric(_) { node.argument_hash(at) } else { u64(at) }
    inner = if key_of(argument) is some(key) { u64(key) } else { outline(nodes, argument, key_of) }
    total +%= combine(role +% 1, inner)
  }

  total
}
