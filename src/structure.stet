// What the search knows about a situation: how its nodes are linked, and none of its things' names.

import fnv
import splitmix
import ./lists { members }
import ./node { Label, Node, NodeId }

pub data Vertex {
  label: Label,
  arguments: List<NodeId>,
  // The nodes that have this one as an argument, each listed once.
  parents: List<NodeId> = [],
  // This is 0 for a leaf, and otherwise one more than its highest argument's.
  order: Int,
  // A hash of the term with its things and measures left blank. Nodes can only be paired if their
  // shapes are equal. Shapes just narrow the search, so a collision can't cause a wrong pair.
  shape: u64,
  // Roughly what pairing this node would score, along with all that's inside it.
  weight: Int,
  // The parts that it plays in its parents, sorted by key.
  roles: List<Role> = [],
}

// One argument position in one shape of parent, with the total weight of such parents.
pub data Role { key: u64, weight: Int }

pub type Structure {
  pub readonly nodes: List<Vertex>,
  pub readonly by_shape: Map<u64, List<NodeId>>,
} where every id, node in nodes { node.arguments.all(argument => argument < id) }

// The two sides of an analogy. The base is the familiar one, and conjectures are about the target.
pub data Sides { base: read Structure, target: read Structure }

// Whether this has the same nodes as a situation's graph.
pub spec fn Structure.mirrors(self, graph: Set<Node>) -> Bool {
  @nodes.size == graph.size and every id, node in members(graph) {
    @nodes[id].label == node.label and @nodes[id].arguments == node.arguments
  }
}

pub fn Structure.of(graph: Set<Node>) -> Structure {
  claim result.mirrors(graph)

  var nodes = List<Vertex>(), by_shape = Map<u64, List<NodeId>>()
  for id in 0..graph.size {
    node = graph.key_at(id)
    for argument in node.arguments {
      if nodes[argument].parents.last() != id { nodes[argument].parents.push(id) }
    }

    nodes.push(vertex_for(node, nodes))
    by_shape.get_or_insert(nodes[id].shape, []).push(id)
  }

  for id, roles in take roles_of(nodes) { nodes[id].roles = roles }
  Structure { nodes, by_shape }
}

// How alike two nodes' surroundings are, which is a guess at how much more could be paired if they
// were. More shared weight is better, and after that, less of the weight that isn't shared.
pub data Affinity is Ordered { shared: Int = 0, minus_unshared: Int = 0 }

pub fn Affinity.add(edit self, base: Vertex, target: Vertex) {
  var next = 0, shared = 0
  for role in base.roles {
    while next < target.roles.size and target.roles[next].key < role.key { next += 1 }
    if target.roles.get(next) is some(other) and other.key == role.key {
      shared += min(role.weight, other.weight)
    }
  }

  total = base.roles.sum(role => role.weight) + target.roles.sum(role => role.weight)
  @shared += shared
  @minus_unshared -= total - 2 * shared
  if are_same_measure(base, target) { @shared += 1 }
}

pub fn are_same_measure(base: Vertex, target: Vertex) -> Bool {
  base.label is :measure(_) and base.label == target.label
}

fn vertex_for(node: Node, earlier: [Vertex]) -> Vertex {
  highest = node.arguments.map(id => earlier[id].order).max() else 0
  order = if node.label.is_leaf() { 0 } else { highest + 1 }
  Vertex {
    label: node.label,
    arguments: node.arguments,
    order,
    shape: shape_of(node.label, node.arguments.map(id => earlier[id].shape)),
    weight: order * order + node.arguments.sum(id => earlier[id].weight),
  }
}

fn shape_of(label: Label, take argument_shapes: List<u64>) -> u64 {
  var shape = match label {
    :thing(_) => fnv.hash_64("thing")
    :measure(_) => fnv.hash_64("measure")
    :quantity => fnv.hash_64("quantity")
    :relation(name) => fnv.hash_64("relation {name}")
    :symmetric(name) => fnv.hash_64("symmetric {name}")
  }

  if label is :symmetric(_) { argument_shapes.sort() }
  for inner in argument_shapes { shape = combine(shape, inner) }
  shape
}

fn roles_of(nodes: [Vertex]) -> List<List<Role>> {
  var weights = Map<(NodeId, u64), Int>()
  for parent in nodes {
    for at, argument in parent.arguments {
      position = if parent.label is :symmetric(_) { 0 } else { at }
      weights.get_or_insert((argument, combine(parent.shape, u64(position))), 0) += parent.weight
    }
  }

  var roles = List.filled(nodes.size, List<Role>())
  for (id, key), weight in weights { roles[id].push(Role { key, weight }) }
  for edit list in roles { list.sort_by(role => role.key) }
  roles
}

fn combine(hash: u64, next: u64) -> u64 { splitmix.mix(splitmix.mix(hash) ^ next) }
