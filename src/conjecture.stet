// Carries the base's unpaired facts over to the target.

import ./correspondence { Correspondence, terms_of }
import ./node { Node, NodeId }
import ./pairing { Pair, Pairing }
import ./situation { Situation }
import ./term { Term }

// A fact that an analogy suggests, and that may well be false.
pub type Conjecture {
  // In the target's words. What has no counterpart there is an unknown, such as `?pipe`.
  pub readonly proposal: Term,
  // The base's fact that it comes from.
  pub readonly source: Term,
  // The outermost paired facts and quantities inside it, which tie it to the mapping.
  pub readonly support: List<Correspondence<Term>>,
}
  claim not @support.is_empty()

// This text can't be read back as a fact.
pub Conjecture is Shown {
  fn text(self) -> Text { "conjecture: {@proposal}" }
}

// Returns a conjecture for each stated fact of the base that isn't paired, but is built on
// something that is. Those with the most support come first.
pub fn conjectures(base: Situation, target: Situation, pairing: Pairing) -> List<Conjecture> {
  // Each conjecture comes from a stated fact that has a paired fact or quantity inside it.
  claim every conjecture in result {
    any id in base.stated {
      conjecture.source == base.term(id) and is_connected(base, pairing.pairs, id)
    }
  }

  var found = List<Conjecture>()
  for id in base.stated {
    if pairing.has_base(id) { continue }
    support = support_for(base, pairing, id)
    if support.is_empty() { continue }

    // The target can have the fact already if the search gave up on its symmetric arguments.
    proposal = carry_over(base, target, pairing, id)
    if target.mentions(proposal) { continue }
    found.push(Conjecture {
      proposal,
      source: base.term(id),
      support: Set.of(support).keys().map(pair => terms_of(base, target, pair)),
    })
  }

  found.sort_by(conjecture => -conjecture.support.size)
  found
}

// Whether a node is a paired fact or quantity, or has one somewhere inside it.
spec fn is_connected(base: Situation, pairs: [Pair], id: NodeId) -> Bool {
  decreases id

  if id >= base.nodes.size or base.nodes.key_at(id).label is :thing(_) | :measure(_) {
    return false
  }

  if any pair in pairs { pair.base == id } { return true }
  any inner in base.nodes.key_at(id).arguments { inner < id and is_connected(base, pairs, inner) }
}

// Returns the outermost paired facts and quantities in a node, once for each mention.
// allow(deep-input): a situation's nesting is limited.
fn support_for(base: Situation, pairing: Pairing, id: NodeId) -> List<Pair> {
  decreases id
  claim result.is_empty() or is_connected(base, pairing.pairs, id)

  node = base.nodes.key_at(id)
  if node.label.is_leaf() { return [] }
  if pairing.target_of(id) is some(target) { return [Pair { base: id, target }] }

  var support = List<Pair>()
  for argument in node.arguments {
    if argument >= id { panic("an argument comes before its node") }
    support.append(support_for(base, pairing, argument))
  }

  support
}

// allow(may-not-terminate): an argument comes before its node, and nesting is limited.
fn carry_over(base: Situation, target: Situation, pairing: Pairing, id: NodeId) -> Term {
  if pairing.target_of(id) is some(partner) { return target.term(partner) }
  Node { label, arguments } = base.nodes.key_at(id)
  inner = if label is :quantity { arguments[1..] } else { arguments[..] }
  terms = inner.map(argument => carry_over(base, target, pairing, argument))
  match label {
    :thing(_) => :unknown_thing(base.name(id))
    :relation(name) => :relation(name, terms)
    :symmetric(name) => :symmetric(name, terms)
    :quantity => match pairing.target_of(arguments[0]) {
      some(measure) => :quantity(target.name(measure), terms)
      none => :unknown_quantity(base.name(arguments[0]), terms)
    }
    :measure(_) => panic("a measure is only ever the first argument of a quantity")
  }
}
