// What stays the same as a graph grows.

part of numbering

pub proof fn keeps_its_id(earlier: Graph, later: Graph, term: Term) {
  require later.extends(earlier), earlier.has(term)
  claim later.has(term) and later.entry_for(term) == earlier.entry_for(term)
  claim later.id_of(term) == earlier.id_of(term)

  if term is :relation(_, terms) | :symmetric(_, terms) | :quantity(_, terms) {
    prove every inner in terms {
      later.has(inner) and later.id_of(inner) == earlier.id_of(inner)
    } by {
      keeps_its_id(earlier, later, inner)
    }
  }
}

pub proof fn keep_their_ids(earlier: Graph, later: Graph, terms: [Term]) {
  require later.extends(earlier), every term in terms { earlier.has(term) }
  claim every term in terms { later.has(term) and later.id_of(term) == earlier.id_of(term) } by {
    keeps_its_id(earlier, later, term)
  }
}

pub proof fn has_it_now(graph: Graph, term: Term) {
  require graph.has_parts_of(term)

  spec later = graph.with_entry(graph.entry_for(term))
  claim later.has(term) and later.entry_for(term) == graph.entry_for(term)

  if term is :relation(_, terms) | :symmetric(_, terms) | :quantity(_, terms) {
    keep_their_ids(graph, later, terms)
  }
}

pub proof fn ignores_the_rest(graph: Graph, terms: [Term], rest: [Term], count: Int) {
  require count <= terms.size
  claim graph.with_terms(terms + rest, count) == graph.with_terms(terms, count)
}
