// Adding nodes, parents or roles changes no node's order or shape.

part of structure

spec fn are_consistent(nodes: [Vertex], by_shape: Map<u64, List<NodeId>>) -> Bool {
  every node in nodes {
    node.order >= 0 and follows_its_arguments(node, nodes) and by_shape.has(node.shape)
  }
}

spec fn starts_alike(before: [Vertex], nodes: [Vertex]) -> Bool {
  before.size <= nodes.size and every id, node in before {
    nodes[id].label == node.label
      and nodes[id].arguments == node.arguments
      and nodes[id].order == node.order
      and nodes[id].shape == node.shape
  }
}

proof fn still_follows(node: Vertex, before: [Vertex], nodes: [Vertex]) {
  require starts_alike(before, nodes), follows_its_arguments(node, before)
  claim follows_its_arguments(node, nodes)

  prove node.arguments.map(id => shape_at(nodes, id))
    == node.arguments.map(id => shape_at(before, id))
}

proof fn still_follow(before: [Vertex], nodes: [Vertex]) {
  require starts_alike(before, nodes), every node in before { follows_its_arguments(node, before) }
  claim every id in 0..before.size { follows_its_arguments(nodes[id], nodes) }
}
