// The words in which claims speak of a situation's nodes and terms.

part of situation

// This and those below have a value for any id, so that claims needn't prove that it's in range.
internal spec fn Situation.node_at(self, id: Int) -> Node {
  members(@nodes).get(id) else Node { label: :quantity }
}

internal spec fn Situation.name_at(self, id: Int) -> Text {
  match @node_at(id).label {
    :thing(number) => members(@thing_names).get(number) else ""
    :measure(name) => name
    :quantity | :relation(_) | :symmetric(_) => ""
  }
}

// The nodes of a term's arguments, as they were written. A quantity's measure isn't among them.
internal spec fn Situation.inner_ids(self, id: Int) -> [NodeId] {
  claim every inner in result { inner < id and @is_term(inner) }

  if not 0 <= id < @nodes.size { return [] }
  Node { label, arguments } = @node_at(id)
  match label {
    :quantity => arguments[1..]
    :symmetric(_) => @written_order[id]
    :thing(_) | :measure(_) | :relation(_) => arguments
  }
}

internal spec fn Situation.term_at(self, id: Int) -> Term {
  decreases (id, @inner_ids(id).size + 1)

  if not @is_term(id) { return :thing("") }
  terms = @inner_terms(id, @inner_ids(id).size)
  match @node_at(id).label {
    :thing(_) | :measure(_) => :thing(@name_at(id))
    :quantity => :quantity(@name_at(@node_at(id).arguments[0]), terms)
    :relation(name) => :relation(name, terms)
    :symmetric(name) => :symmetric(name, terms)
  }
}

// The first `count` arguments of a node's term.
internal spec fn Situation.inner_terms(self, id: Int, count: Int) -> [Term] {
  decreases (id, count)
  claim if 0 <= count <= @inner_ids(id).size { result.size == count }

  if not 0 < count <= @inner_ids(id).size { return [] }
  @inner_terms(id, count - 1) + [@term_at(@inner_ids(id)[count - 1])]
}

internal spec fn Situation.stated_terms(self) -> [Term] { members(@stated).map(id => @term_at(id)) }

internal spec fn Situation.given_terms(self) -> [Term] {
  members(@stated).map(id => @reordered_facts.get(id) else @term_at(id))
}

// Whether there's such a node, and it isn't a measure.
internal spec fn Situation.is_term(self, id: Int) -> Bool {
  members(@nodes).get(id) is some(node) and node.label is not :measure(_)
}

internal spec fn Situation.graph(self) -> Graph {
  Graph { names: members(@thing_names), entries: members(@nodes).map(node => entry_of(node)) }
}

// Whether the graph is the one that these facts give when they're added in order, and just they are
// stated.
internal spec fn Situation.is_made_from(self, facts: [Term]) -> Bool {
  @graph() == Graph {}.with_terms(facts, facts.size)
    and every fact in facts { @has(fact) and @stated.has(@graph().id_of(fact)) }
    and every id in @stated {
      any fact in facts { @graph().id_of(fact) == id }
    }
}

// Whether a term is stated or is inside a fact that is, with its symmetric arguments in any order.
internal spec fn Situation.has(self, term: Term) -> Bool { @graph().has(term) }

// Whether this just has more nodes and names.
spec fn Situation.extends(self, earlier: Situation) -> Bool {
  members(earlier.nodes).is_prefix_of(members(@nodes))
    and members(earlier.thing_names).is_prefix_of(members(@thing_names))
    and identical(@stated, earlier.stated)
}
