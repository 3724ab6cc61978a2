// How support passes from a node's arguments up to the node.

part of conjecture

spec fn Bridge.link(self) -> Link { Link { base: @base, target: @target, pairs: @pairing.pairs } }

spec fn Bridge.is_touched(self, id: Int) -> Bool {
  @base.is_term(id) and @glossary.touches(@base.term_at(id))
}

spec fn Bridge.supports(self, pair: Pair, id: Int) -> Bool {
  source = @base.term_at(id)
  @base.is_term(id) and @glossary.ties(@link().terms(pair), source, @glossary.translation(source))
}

proof fn has_the_same_arguments(situation: Situation, id: NodeId) {
  require id < situation.nodes.size

  spec arguments = situation.node_at(id).arguments
  claim every argument in arguments {
    if situation.is_term(argument) { situation.inner_ids(id).has(argument) }
  }

  claim every inner in situation.inner_ids(id) { arguments.has(inner) }
}

proof fn contains_through_arguments(situation: Situation, id: NodeId, term: Term) {
  require situation.is_term(id)
  claim situation.term_at(id).contains(term)
    == (situation.term_at(id) == term
      or any inner in situation.inner_ids(id) { situation.term_at(inner).contains(term) })

  has_inner_terms(situation, id, situation.inner_ids(id).size)
}

proof fn is_touched_through_arguments(bridge: Bridge, id: NodeId) {
  require id < bridge.base.nodes.size

  spec is_paired = partner(bridge.glossary.terms, bridge.base.term_at(id)) is not none
  claim if bridge.base.is_term(id) {
    bridge.is_touched(id)
      == (is_paired
        or any argument in bridge.base.node_at(id).arguments { bridge.is_touched(argument) })
  }

  base = bridge.base
  if base.is_term(id) {
    has_the_same_arguments(base, id)
    prove every pair in bridge.glossary.terms {
      base.term_at(id).contains(pair.base)
        == (base.term_at(id) == pair.base
          or any inner in base.inner_ids(id) { base.term_at(inner).contains(pair.base) })
    } by {
      contains_through_arguments(base, id, pair.base)
    }
  }
}

proof fn translates_its_parts(glossary: Glossary, term: Term, inner: Term, part: Term) {
  require partner(glossary.terms, term) is none, glossary.translation(inner).contains(part)
  require term is :relation(_, terms) | :symmetric(_, terms) | :quantity(_, terms)
    and terms.has(inner)
  claim glossary.translation(term).contains(part)
}

proof fn supports_its_parent(bridge: Bridge, pair: Pair, argument: NodeId, id: NodeId) {
  require bridge.base.is_term(id), bridge.base.node_at(id).arguments.has(argument)
  require bridge.supports(pair, argument),
    partner(bridge.glossary.terms, bridge.base.term_at(id)) is none
  claim bridge.supports(pair, id)

  (base, terms) = (bridge.base, bridge.link().terms(pair))
  has_the_same_arguments(base, id)
  has_inner_terms(base, id, base.inner_ids(id).size)
  contains_through_arguments(base, id, terms.base)
  translates_its_parts(bridge.glossary, base.term_at(id), base.term_at(argument), terms.target)
}
