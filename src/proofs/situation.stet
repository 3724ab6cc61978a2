// Ties a situation's sets to the plain lists of its graph.

part of situation

proof fn finds_its_entry(situation: Situation, node: Node) {
  require node.label is not :thing(_) or node.arguments.is_empty()
  claim position(situation.graph().entries, entry_of(node))
    == (situation.nodes.position(node) else -1)
}

internal proof fn has_inner_terms(situation: Situation, id: Int, count: Int) {
  require 0 <= count <= situation.inner_ids(id).size
  claim situation.inner_terms(id, count)
    == situation.inner_ids(id)[..count].map(inner => situation.term_at(inner))

  if count > 0 { has_inner_terms(situation, id, count - 1) }
}

// A node's term leads back to that node, so no two nodes have the same term.
internal proof fn is_found_again(situation: Situation, id: Int) {
  require situation.is_term(id)
  decreases id
  claim situation.has(situation.term_at(id))
    and situation.graph().id_of(situation.term_at(id)) == id

  (graph, node, inner_ids) = (situation.graph(), situation.node_at(id), situation.inner_ids(id))
  has_inner_terms(situation, id, inner_ids.size)
  terms = inner_ids.map(inner => situation.term_at(inner))
  prove every at, inner in inner_ids {
    graph.has(terms[at]) and graph.id_of(terms[at]) == inner
  } by {
    is_found_again(situation, inner)
  }

  prove graph.ids_of(terms) == inner_ids
  finds_its_entry(situation, node)
  if node.label is :quantity {
    finds_its_entry(situation, situation.node_at(node.arguments[0]))
  }

  prove graph.entry_for(situation.term_at(id)) == entry_of(node)
}

proof fn states_one_more(before: Situation, after: Situation, facts: [Term], fact: Term) {
  require after.graph() == before.graph().with_term(fact), after.graph().extends(before.graph())
  require after.has(fact), after.stated.has(after.graph().id_of(fact))
  require every id in before.stated { after.stated.has(id) }
  require every id in after.stated { before.stated.has(id) or id == after.graph().id_of(fact) }
  claim if before.is_made_from(facts) { after.is_made_from(facts + [fact]) }

  if before.is_made_from(facts) {
    ignores_the_rest(Graph {}, facts, [fact], facts.size)
    keep_their_ids(before.graph(), after.graph(), facts)
  }
}

// A term's node is of the same kind as the term.
internal proof fn has_its_kind(situation: Situation, term: Term) {
  require situation.has(term)

  spec id = situation.graph().id_of(term)
  spec label = situation.node_at(id).label
  claim situation.is_term(id) and label.is_fact() == (term is :relation(_, _) | :symmetric(_, _))
  claim if term is :thing(name) {
    label is :thing(_) and situation.name_at(id) == name
  } else {
    label is not :thing(_)
  }
}
