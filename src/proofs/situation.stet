// Ties a situation's sets to the plain lists of its graph.

part of situation

proof fn finds_its_entry(situation: Situation, node: Node) {
  require node.label is not :thing(_) or node.arguments.is_empty()
  claim position(situation.graph().entries, entry_of(node))
    == (situation.nodes.position(node) else -1)
}
