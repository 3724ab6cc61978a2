// Carries the base's unpaired facts over to the target.

part proofs/conjecture

import ./correspondence { Correspondence, terms_of }
import ./glossary { Glossary, Link, partner }
import ./lists { ascending }
import ./node { Node, NodeId }
import ./pairing { Pair, Pairing }
import ./reading { Reading, keeps_its_kind, phrases_all_arguments }
import ./situation { Situation, has_inner_terms, is_found_again }
import ./term { Term }

// A fact that an analogy suggests, and that may well be false.
pub type Conjecture {
  // In the target's words. What has no counterpart there is an unknown, such as `?pipe`.
  pub readonly proposal: Term,
  // The base's fact that it comes from, as it was first stated.
  pub readonly source: Term,
  // The outermost paired facts and quantities inside it, which tie it to the mapping.
  pub readonly support: List<Correspondence<Term>>,
}
  claim not @support.is_empty()

// This text can't be read back as a fact.
pub Conjecture is Shown {
  fn text(self) -> Text {
    claim result.starts_with("conjecture: ")

    "conjecture: {@proposal}"
  }
}

// Whether this is its source in the target's words, with support that's paired and is inside both.
internal spec fn Conjecture.follows_from(
  self,
  glossary: Glossary,
  base: Reading,
  target: Reading,
) -> Bool {
  @proposal == glossary.translation(@source, base, target)
    and @support.size > 0
    and every pair in @support { glossary.ties(pair, @source, @proposal, base) }
}

// Whether a proposal is `not(F)`, where the target states F, in any wordings of both.
pub spec fn denies(proposal: Term, target: Reading) -> Bool {
  proposal is :relation(name, [fact])
    and target.vocabulary.means_not(name)
    and target.has_stated(fact)
}

// Whether a fact isn't paired, but is built on something that is, and would be news to the target
// without denying what it states. Of its wordings, only the first to be stated is suggested.
pub spec fn is_suggested(fact: Term, glossary: Glossary, base: Reading, target: Reading) -> Bool {
  base.is_first_statement(fact)
    and partner(glossary.terms, base.first_wording(fact)) is none
    and glossary.touches(fact, base)
    and not target.has(glossary.translation(fact, base, target))
    and not denies(glossary.translation(fact, base, target), target)
}

// Returns a conjecture for each stated fact of the base that isn't paired, but is built on
// something that is, unless it would deny one of the target's. Those with the most support come
// first.
pub fn conjectures(
  base: Reading,
  target: Reading,
  pairing: Pairing,
  glossary: ProofOnly<Glossary>,
) -> List<Conjecture> {
  proved require Link { base, target, pairs: pairing.pairs }.agrees_with(glossary)
  claim every conjecture in result { conjecture.follows_from(glossary, base, target) }
  claim is_permutation(
    result.map(conjecture => conjecture.source),
    base.written.stated_terms().filter(fact => is_suggested(fact, glossary, base, target)),
  )

  bridge = Bridge { base, target, pairing, glossary }
  var found = List<Conjecture>()
  for at in 0..base.written.stated.size {
    invariant every conjecture in found { conjecture.follows_from(glossary, base, target) }
    invariant found.map(conjecture => conjecture.source)
      == base.written.stated_terms()[..at]
        .filter(fact => is_suggested(fact, glossary, base, target))

    if bridge.conjecture(base.written.stated.key_at(at)) is some(conjecture) {
      found.push(conjecture)
    }
  }

  found.sort_by(conjecture => -conjecture.support.size)
  found
}

// A pairing between two situations. Its glossary says the same in their words, for the claims. Its
// methods take the base's written nodes, so that a proposal can keep its source's wording.
type Bridge {
  base: read Reading,
  target: read Reading,
  pairing: read Pairing,
  glossary: ProofOnly<Glossary>,
}
  claim Link { base: @base, target: @target, pairs: @pairing.pairs }.agrees_with(@glossary)

fn Bridge.conjecture(self, id: NodeId) -> Conjecture? {
  spec fact = @base.written.term_at(id)
  proved require @base.written.stated.has(id)
  claim (result is not none) == is_suggested(fact, @glossary, @base, @target)
  claim if result is some(made) {
    made.source == fact and made.follows_from(@glossary, @base, @target)
  }

  prove @link().looks_up(@glossary, @base.meaning(id))
  proof keeps_its_kind(@base, id)
  proof is_first_by_its_node(@base, id)
  meaning = @base.meanings[id]
  if @pairing.has_base(meaning) or @base.statements[meaning] != id { return none }
  support = @support_for(id)
  if support.is_empty() { return none }

  // The search pairs any fact that the target has already, but that's only tested.
  proposal = @carry_over(id)
  if @target.mentions(proposal) { return none }
  if proposal is :relation(name, [denied])
      and @target.vocabulary.means_not(name)
      and @target.states(denied) {
    return none
  }

  Conjecture {
    proposal,
    source: @base.written.term(id),
    support: Set.of(support).keys().map(pair => terms_of(@base, @target, pair)),
  }
}

// Returns the outermost paired facts and quantities in a node, once for each mention.
// allow(deep-input): a situation's nesting is limited.
fn Bridge.support_for(self, id: NodeId) -> List<Pair> {
  decreases id
  claim every pair in result { @supports(pair, id) }
  claim result.is_empty() == not @is_touched(id)

  node = @base.written.nodes.key_at(id)
  prove @link().looks_up(@glossary, @base.meaning(id))
  proof keeps_its_kind(@base, id)
  proof is_touched_through_arguments(self, id)
  if node.label.is_leaf() { return [] }
  base = @base.meanings[id]
  if @pairing.target_of(base) is some(target) { return [Pair { base, target }] }

  var support = List<Pair>()
  for at, argument in node.arguments {
    invariant every pair in support { @supports(pair, id) }
    invariant support.is_empty() == every i in 0..at { not @is_touched(node.arguments[i]) }

    if argument >= id { panic("an argument comes before its node") }
    inner = @support_for(argument)
    prove every pair in inner { @supports(pair, id) } by {
      supports_its_parent(self, pair, argument, id)
    }

    support.append(inner)
  }

  support
}

// allow(may-not-terminate): an argument comes before its node, and nesting is limited.
fn Bridge.carry_over(self, id: NodeId) -> Term {
  proved require @base.written.is_term(id)
  claim result == @glossary.translation(@base.written.term_at(id), @base, @target)

  prove @link().looks_up(@glossary, @base.meaning(id))
  if @pairing.target_of(@base.meanings[id]) is some(other) { return @target.term(other) }
  Node { label, arguments } = @base.written.nodes.key_at(id)
  terms = @base.written.inner(id).map(argument => @carry_over(argument))
  proof has_inner_terms(@base.written, id, terms.size)
  prove terms == @base.written.inner_terms(id, terms.size)
    .map(inner => @glossary.translation(inner, @base, @target))
  prove if label is :quantity { @link().looks_up(@glossary, @base.meaning(arguments[0])) }
  match label {
    :thing(_) => :unknown_thing(@base.written.name(id))
    :relation(name) => @target.phrase(:relation(name, terms))
    :symmetric(name) => @target.phrase(:symmetric(name, terms))
    :quantity => match @pairing.target_of(@base.meanings[arguments[0]]) {
      some(measure) => :quantity(@target.standard().name(measure), terms)
      none => :unknown_quantity(@base.written.name(arguments[0]), terms)
    }
    :measure(_) => panic("a measure is only ever the first argument of a quantity")
  }
}
