// How support passes from a node's arguments up to the node.

part of conjecture

spec fn Bridge.link(self) -> Link { Link { base: @base, target: @target, pairs: @pairing.pairs } }

spec fn Bridge.is_paired(self, id: Int) -> Bool {
  partner(@glossary.terms, @base.term_at(@base.meaning(id))) is not none
}

spec fn Bridge.is_touched(self, id: Int) -> Bool {
  @base.written.is_term(id) and @glossary.touches(@base.written.term_at(id), @base)
}

spec fn Bridge.supports(self, pair: Pair, id: Int) -> Bool {
  source = @base.written.term_at(id)
  @base.written.is_term(id)
    and @glossary.ties(
      @link().terms(pair),
      source,
      @glossary.translation(source, @base, @target),
      @base,
    )
}

proof fn has_the_same_arguments(situation: Situation, id: NodeId) {
  require id < situation.nodes.size

  spec arguments = situation.node_at(id).arguments
  claim every argument in arguments {
    if situation.is_term(argument) { situation.inner_ids(id).has(argument) }
  }

  claim every inner in situation.inner_ids(id) { arguments.has(inner) }
}

proof fn contains_through_arguments(base: Reading, id: NodeId, term: Term) {
  require base.written.is_term(id)
  claim base.contains(base.written.term_at(id), term)
    == (base.term_at(base.meaning(id)) == term or any inner in base.written.inner_ids(id) {
      base.contains(base.written.term_at(inner), term)
    })

  has_inner_terms(base.written, id, base.written.inner_ids(id).size)
}

proof fn is_touched_through_arguments(bridge: Bridge, id: NodeId) {
  require id < bridge.base.written.nodes.size

  claim if bridge.base.written.is_term(id) {
    bridge.is_touched(id)
      == (bridge.is_paired(id) or any argument in bridge.base.written.node_at(id).arguments {
        bridge.is_touched(argument)
      })
  }

  (base, written) = (bridge.base, bridge.base.written)
  if written.is_term(id) {
    has_the_same_arguments(written, id)
    prove every pair in bridge.glossary.terms {
      base.contains(written.term_at(id), pair.base)
        == (base.term_at(base.meaning(id)) == pair.base or any inner in written.inner_ids(id) {
          base.contains(written.term_at(inner), pair.base)
        })
    } by {
      contains_through_arguments(base, id, pair.base)
    }
  }
}

proof fn translates_its_parts(bridge: Bridge, term: Term, inner: Term, part: Term) {
  require partner(bridge.glossary.terms, bridge.base.first_wording(term)) is none
  require bridge.glossary.translation(inner, bridge.base, bridge.target).contains(part)
  require term is :relation(_, terms) | :symmetric(_, terms) | :quantity(_, terms)
    and terms.has(inner)
  claim bridge.glossary.translation(term, bridge.base, bridge.target).contains(part)

  (glossary, base, target) = (bridge.glossary, bridge.base, bridge.target)
  argument = glossary.translation(inner, base, target)
  if term is :relation(name, terms) {
    phrases_all_arguments(
      target,
      :relation(name, terms.map(each => glossary.translation(each, base, target))),
      argument,
    )
  }

  if term is :symmetric(name, terms) {
    phrases_all_arguments(
      target,
      :symmetric(name, terms.map(each => glossary.translation(each, base, target))),
      argument,
    )
  }
}

proof fn is_first_by_its_node(base: Reading, id: NodeId) {
  require base.written.stated.has(id)
  claim base.is_first_statement(base.written.term_at(id))
    == (base.statements[base.meaning(id)] == id)

  is_found_again(base.written, id)
}

proof fn supports_its_parent(bridge: Bridge, pair: Pair, argument: NodeId, id: NodeId) {
  require bridge.base.written.is_term(id), bridge.base.written.node_at(id).arguments.has(argument)
  require bridge.supports(pair, argument), not bridge.is_paired(id)
  claim bridge.supports(pair, id)

  (written, terms) = (bridge.base.written, bridge.link().terms(pair))
  has_the_same_arguments(written, id)
  has_inner_terms(written, id, written.inner_ids(id).size)
  contains_through_arguments(bridge.base, id, terms.base)
  translates_its_parts(bridge, written.term_at(id), written.term_at(argument), terms.target)
}
