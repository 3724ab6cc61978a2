// Some of a situation's terms, with all that's inside them, as a graph of their own.

import ./hashing { combine }
import ./node { NodeId }
import ./vertex { Vertex }

// A node's position in an excerpt.
pub type Place = Size

// A way from a node to an argument or a parent. The role says which, and in what position. It's
// never 0, which could hash to 0 and so change no sum.
pub data Edge { to: Place, role: u64 }

pub data Excerpt {
  // These are sorted, so they go from the inside out.
  ids: List<NodeId>,
  edges: List<List<Edge>>,
  // A hash of what's known about each node, which can only stand for one with the same signature.
  // At first, that's its shape.
  signatures: List<u64>,
}

pub fn Excerpt.of(nodes: [Vertex], terms: [NodeId]) -> Excerpt {
  var inside = Set.of(terms), next = 0
  while next < inside.size {
    inside.extend(nodes[inside.key_at(next)].arguments)
    next += 1
  }

  ids = inside.into_list().sorted()
  var excerpt = Excerpt {
    ids,
    edges: List.filled(ids.size, List<Edge>()),
    signatures: ids.map(id => nodes[id].shape),
  }

  for place, id in ids {
    for at, argument in nodes[id].arguments {
      position = if nodes[id].label is :symmetric(_) { 0 } else { u64(at) }
      inner = excerpt.place_of(argument)
      excerpt.edges[place].push(Edge { to: inner, role: 2 * position + 1 })
      excerpt.edges[inner].push(Edge { to: place, role: 2 * position + 2 })
    }
  }

  excerpt
}

// Returns the place of a node that's in the excerpt.
pub fn Excerpt.place_of(self, id: NodeId) -> Place { @ids.partition_point(other => other < id) }

// Lets a node stand only for one that's singled out with the same key.
pub fn Excerpt.single_out(edit self, place: Place, key: Size) {
  @signatures[place] = combine(@signatures[place], u64(key))
}
