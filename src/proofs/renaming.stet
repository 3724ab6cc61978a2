// Follows two graphs in step, as one is given some terms and the other the same ones renamed.

part of renaming

spec fn are_in_step(graph: Graph, other: Graph, changes: [Change]) -> Bool {
  is_renaming(changes)
    and graph.entries == other.entries
    and graph.names.size == other.names.size
    and every at, from in graph.names { changes.has(Change { from, to: other.names[at] }) }
}

proof fn finds_alike(graph: Graph, other: Graph, term: Term, renamed: Term, changes: [Change]) {
  require are_in_step(graph, other, changes), is_renamed(term, renamed, changes)
  claim graph.entry_for(term) == other.entry_for(renamed)

  if term is :relation(_, terms) | :symmetric(_, terms) | :quantity(_, terms)
      and renamed is :relation(_, others) | :symmetric(_, others) | :quantity(_, others) {
    prove every at, inner in terms { graph.id_of(inner) == other.id_of(others[at]) } by {
      finds_alike(graph, other, inner, others[at], changes)
    }

    prove graph.ids_of(terms) == other.ids_of(others)
  }
}

proof fn adds_alike(graph: Graph, other: Graph, term: Term, renamed: Term, changes: [Change]) {
  require are_in_step(graph, other, changes), is_renamed(term, renamed, changes)
  claim are_in_step(graph.with_term(term), other.with_term(renamed), changes)

  if term is :relation(_, terms) | :symmetric(_, terms)
      and renamed is :relation(_, others) | :symmetric(_, others) {
    adds_terms_alike(graph, other, terms, others, terms.size, changes)
  }

  if term is :quantity(name, terms) and renamed is :quantity(_, others) {
    (left, right) = (graph.with_entry(measure(name)), other.with_entry(measure(name)))
    adds_terms_alike(left, right, terms, others, terms.size, changes)
  }

  finds_alike(graph.with_parts_of(term), other.with_parts_of(renamed), term, renamed, changes)
}

proof fn adds_terms_alike(
  graph: Graph,
  other: Graph,
  terms: [Term],
  renamed: [Term],
  count: Int,
  changes: [Change],
) {
  require are_in_step(graph, other, changes), are_renamed(terms, renamed, changes)
  claim are_in_step(graph.with_terms(terms, count), other.with_terms(renamed, count), changes)

  if 0 < count <= terms.size {
    adds_terms_alike(graph, other, terms, renamed, count - 1, changes)
    (left, right) = (graph.with_terms(terms, count - 1), other.with_terms(renamed, count - 1))
    adds_alike(left, right, terms[count - 1], renamed[count - 1], changes)
  }
}

proof fn same_entries(situation: Situation, other: Situation) {
  require situation.graph().entries == other.graph().entries
  claim identical(situation.nodes, other.nodes)

  maps_go_by_entries()
  prove situation.nodes.size == other.nodes.size
}

proof fn rewords_alike(synonym: Synonym, fact: Term, renamed: Term, changes: [Change]) {
  require is_renamed(fact, renamed, changes)
  claim is_renamed(synonym.reworded(fact), synonym.reworded(renamed), changes)
}

proof fn standardizes_alike(vocabulary: Vocabulary, term: Term, renamed: Term, changes: [Change]) {
  require is_renamed(term, renamed, changes)
  claim is_renamed(vocabulary.standard_form(term), vocabulary.standard_form(renamed), changes)

  if term is :relation(_, terms) | :symmetric(_, terms) | :quantity(_, terms)
      and renamed is :relation(_, others) | :symmetric(_, others) | :quantity(_, others) {
    prove every at, inner in terms {
      is_renamed(vocabulary.standard_form(inner), vocabulary.standard_form(others[at]), changes)
    } by {
      standardizes_alike(vocabulary, inner, others[at], changes)
    }

    left = terms.map(inner => vocabulary.standard_form(inner))
    right = others.map(inner => vocabulary.standard_form(inner))
    prove are_renamed(left, right, changes)
    prove Relation.of(term) == Relation.of(renamed)
    if Relation.of(term) is some(relation) and vocabulary.standard_for(relation) is some(standard) {
      // Both facts get the same synonym, which moves their arguments in the same way.
      if term is :relation(name, _) {
        rewords_alike(standard, :relation(name, left), :relation(name, right), changes)
      }

      if term is :symmetric(name, _) {
        rewords_alike(standard, :symmetric(name, left), :symmetric(name, right), changes)
      }
    }
  }
}

proof fn keeps_the_standard_nodes(
  situation: Situation,
  other: Situation,
  changes: [Change],
  vocabulary: Vocabulary,
) {
  require say_the_same(situation, other, changes, vocabulary)
  claim if standardized(situation, vocabulary) is some(left)
      and standardized(other, vocabulary) is some(right) {
    identical(left.nodes, right.nodes)
  }

  (facts, renamed) = (standard_facts(situation, vocabulary), standard_facts(other, vocabulary))
  if standardized(situation, vocabulary) is some(left)
      and standardized(other, vocabulary) is some(right) {
    if facts == renamed {
      same_entries(left, right)
    } else {
      prove every at, fact in facts { is_renamed(fact, renamed[at], changes) } by {
        standardizes_alike(
          vocabulary,
          situation.given_terms()[at],
          other.given_terms()[at],
          changes,
        )
      }

      keeps_the_nodes(Renaming { facts, renamed, changes }, left, right)
    }
  }
}
