// What the search knows about a situation: how its nodes are linked, and none of its things' names.

part proofs/structure

import fnv
import ./hashing { combine }
import ./lists { ascending, has_one_order, members }
import ./node { Label, Node, NodeId }
import ./pairing { Pair }
import ./pattern { pattern_of }
import ./vertex { Role, Vertex }

pub type Structure {
  pub readonly nodes: List<Vertex>,
  pub readonly by_shape: Map<u64, List<NodeId>>,
} where every id, node in nodes { node.arguments.all(argument => argument < id) }
  claim every node in @nodes {
    node.order >= 0 and follows_its_arguments(node, @nodes) and @by_shape.has(node.shape)
  }

// A node's order and shape are what its label and its arguments' make them.
pub spec fn follows_its_arguments(node: Vertex, nodes: [Vertex]) -> Bool {
  every id in node.arguments { id < nodes.size }
    and is_order_of(node.order, node.label, node.arguments.map(id => order_at(nodes, id)))
    and node.shape == shape_for(node.label, node.arguments.map(id => shape_at(nodes, id)))
}

pub spec fn order_at(nodes: [Vertex], id: Int) -> Int { nodes.get(id)?.order else 0 }

pub spec fn shape_at(nodes: [Vertex], id: Int) -> Int { Int(nodes.get(id)?.shape else 0) }

pub spec fn is_order_of(order: Int, label: Label, inner: [Int]) -> Bool {
  if label is :thing(_) | :measure(_) { return order == 0 }
  if inner.size == 0 { return order == 1 }
  inner.has(order - 1) and every each in inner { each < order }
}

pub spec fn shape_for(label: Label, inner: [Int]) -> u64 {
  combined(hash_of(label), if label is :symmetric(_) { ascending(inner) } else { inner })
}

spec fn combined(hash: u64, shapes: [Int]) -> u64 {
  last = shapes.last() else return hash
  combine(combined(hash, shapes[..shapes.size - 1]), u64.of(last) else 0)
}

// The two sides of an analogy. The base is the familiar one, and conjectures are about the target.
pub data Sides { base: read Structure, target: read Structure }

// Whether this has the same nodes as a situation's graph.
pub spec fn Structure.mirrors(self, graph: Set<Node>) -> Bool {
  @nodes.size == graph.size and every id, node in members(graph) {
    @nodes[id].label == node.label and @nodes[id].arguments == node.arguments
  }
}

pub fn Structure.of(graph: Set<Node>) -> Structure {
  claim result.mirrors(graph)

  var nodes = List<Vertex>(), by_shape = Map<u64, List<NodeId>>()
  for id in 0..graph.size {
    invariant nodes.size == id and every i, each in nodes {
      each.label == members(graph)[i].label and each.arguments == members(graph)[i].arguments
    }

    invariant are_consistent(nodes, by_shape)

    node = graph.key_at(id)
    spec before = nodes
    for argument in node.arguments {
      invariant nodes.size == id and starts_alike(before, nodes)

      if nodes[argument].parents.last() != id { nodes[argument].parents.push(id) }
    }

    spec earlier = nodes
    nodes.push(vertex_for(node, nodes))
    proof still_follows(nodes[id], earlier, nodes)
    by_shape.get_or_insert(nodes[id].shape, []).push(id)
    proof still_follow(before, nodes)
  }

  spec without_roles = nodes
  for id, roles in take roles_of(nodes) {
    invariant nodes.size == without_roles.size and starts_alike(without_roles, nodes)

    nodes[id].roles = roles
  }

  proof still_follow(without_roles, nodes)
  Structure { nodes, by_shape }
}

// How alike two nodes' surroundings are, which is a guess at how much more could be paired if they
// were. More shared weight is better, and after that, less of the weight that isn't shared.
pub data Affinity is Ordered { shared: Int = 0, minus_unshared: Int = 0 }

pub fn Affinity.add(edit self, base: Vertex, target: Vertex) {
  var next = 0, shared = 0
  for role in base.roles {
    while next < target.roles.size and target.roles[next].key < role.key { next += 1 }
    if target.roles.get(next) is some(other) and other.key == role.key {
      shared += min(role.weight, other.weight)
    }
  }

  total = base.roles.sum(role => role.weight) + target.roles.sum(role => role.weight)
  @shared += shared
  @minus_unshared -= total - 2 * shared
  if are_same_measure(base, target) { @shared += 1 }
}

pub fn affinity_of(sides: Sides, pairs: [Pair]) -> Affinity {
  var affinity = Affinity {}
  for pair in pairs {
    affinity.add(sides.base.nodes[pair.base], sides.target.nodes[pair.target])
  }

  affinity
}

pub fn are_same_measure(base: Vertex, target: Vertex) -> Bool {
  base.label is :measure(_) and base.label == target.label
}

fn vertex_for(node: Node, earlier: [Vertex]) -> Vertex {
  claim result.label == node.label and result.arguments == node.arguments
  claim follows_its_arguments(result, earlier)
  claim if every each in earlier { each.order >= 0 } { result.order >= 0 }

  highest = node.arguments.map(id => earlier[id].order).max() else 0
  order = if node.label.is_leaf() { 0 } else { highest + 1 }
  Vertex {
    label: node.label,
    arguments: node.arguments,
    order,
    shape: shape_of(node.label, node.arguments.map(id => earlier[id].shape)),
    pattern: pattern_of(node, earlier),
    weight: order * order + node.arguments.sum(id => earlier[id].weight),
  }
}

fn shape_of(label: Label, take argument_shapes: List<u64>) -> u64 {
  claim result == shape_for(label, argument_shapes)

  spec given = argument_shapes
  if label is :symmetric(_) {
    argument_shapes.sort()
    proof has_one_order(argument_shapes, given)
  }

  var shape = hash_of(label)
  for inner in argument_shapes { shape = combine(shape, inner) }

  shape
}

pub fn hash_of(label: Label) -> u64 {
  match label {
    :thing(_) => fnv.hash_64("thing")
    :measure(_) => fnv.hash_64("measure")
    :quantity => fnv.hash_64("quantity")
    :relation(name) => combine(fnv.hash_64("relation"), fnv.hash_64(name))
    :symmetric(name) => combine(fnv.hash_64("symmetric"), fnv.hash_64(name))
  }
}

fn roles_of(nodes: [Vertex]) -> List<List<Role>> {
  var weights = Map<(NodeId, u64, u64), Int>()
  for parent in nodes {
    for at, argument in parent.arguments {
      position = if parent.label is :symmetric(_) { 0 } else { at }
      key = combine(parent.shape, u64(position))
      weights.get_or_insert((argument, key, parent.shape), 0) += parent.weight
    }
  }

  var roles = List.filled(nodes.size, List<Role>())
  for (id, key, parent_shape), weight in weights {
    roles[id].push(Role { key, parent_shape, weight })
  }

  for edit list in roles { list.sort_by(role => role.key) }
  roles
}
