// The words in which claims speak of a situation under a vocabulary. With no rules, each says just
// what the situation's own does.

part of reading

internal spec fn Reading.size(self) -> Int { @standard().nodes.size }

internal spec fn Reading.node_at(self, id: Int) -> Node { @standard().node_at(id) }

internal spec fn Reading.name_at(self, id: Int) -> Text { @standard().name_at(id) }

internal spec fn Reading.inner_ids(self, id: Int) -> [NodeId] { @standard().inner_ids(id) }

internal spec fn Reading.is_term(self, id: Int) -> Bool { @standard().is_term(id) }

// The first wording of a node's term.
internal spec fn Reading.term_at(self, id: Int) -> Term {
  @written.term_at(@wordings.get(id) else -1)
}

// The standard node of a written one.
internal spec fn Reading.meaning(self, id: Int) -> Int { @meanings.get(id) else -1 }

// Whether some wording of a term is stated, or is inside a fact that is.
internal spec fn Reading.has(self, term: Term) -> Bool {
  @standard().has(@vocabulary.standard_form(term))
}

internal spec fn Reading.id_of(self, term: Term) -> Int {
  @standard().graph().id_of(@vocabulary.standard_form(term))
}

// Whether some wording of a term was given as a whole fact.
internal spec fn Reading.has_stated(self, term: Term) -> Bool {
  @has(term) and any id in @written.stated { @meaning(id) == @id_of(term) }
}

internal spec fn Reading.first_wording(self, term: Term) -> Term { @term_at(@id_of(term)) }

// Whether the caller wrote a term, and wrote no other wording of it earlier.
internal spec fn Reading.is_first_wording(self, term: Term) -> Bool {
  @written.has(term) and @has(term) and @first_wording(term) == term
}

// Whether a fact is the first of its wordings to be stated as a whole.
internal spec fn Reading.is_first_statement(self, fact: Term) -> Bool {
  @statements.get(@id_of(fact)) is some(some(id)) and @written.term_at(id) == fact
}

// Whether a term is a wording of another, or has one somewhere inside it.
internal spec fn Reading.contains(self, term: Term, inner: Term) -> Bool {
  if @first_wording(term) == inner { return true }
  match term {
    :thing(_) | :unknown_thing(_) => false
    :relation(_, terms)
        | :symmetric(_, terms)
        | :quantity(_, terms)
        | :unknown_quantity(_, terms) => {
      any each in terms { @contains(each, inner) }
    }
  }
}

// A term with its outermost relation in the standard wording, and each argument in its first one.
internal spec fn Reading.outline(self, term: Term) -> Term {
  id = @id_of(term)
  terms = @inner_ids(id).map(inner => @term_at(inner))
  match @node_at(id).label {
    :thing(_) | :measure(_) => term
    :quantity => :quantity(@name_at(@node_at(id).arguments.first() else -1), terms)
    :relation(name) => :relation(name, terms)
    :symmetric(name) => :symmetric(name, terms)
  }
}

// A fact with the situation's first wording of its relation, if it has one.
internal spec fn Reading.phrased(self, fact: Term) -> Term {
  relation = Relation.of(fact) else return fact
  standard = @vocabulary.standard_for(relation) else return fact
  habit = @habits.get(standard.relation) else return fact
  habit.reworded(standard.reworded(fact))
}

internal spec fn standard_facts(situation: Situation, vocabulary: Vocabulary) -> [Term] {
  situation.given_terms().map(fact => vocabulary.standard_form(fact))
}

// Whether a written node's term has this node when it's in its standard wording.
spec fn means(
  written: Situation,
  id: Int,
  vocabulary: Vocabulary,
  standard: Situation,
  meaning: Int,
) -> Bool {
  if not 0 <= meaning < standard.nodes.size { return false }
  if not written.is_term(id) { return standard.node_at(meaning) == written.node_at(id) }
  term = vocabulary.standard_form(written.term_at(id))
  standard.has(term) and standard.graph().id_of(term) == meaning
}
