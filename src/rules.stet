// What makes a list of pairs a mapping. The claims in other modules are written in these terms.

import ./node { Label, NodeId }
import ./pairing { Pair, is_one_to_one }
import ./structure { Sides }

pub spec fn is_mapping(sides: Sides, pairs: [Pair]) -> Bool {
  is_one_to_one(pairs) and is_parallel(sides, pairs)
}

pub spec fn has_a_fact(sides: Sides, pairs: [Pair]) -> Bool {
  any pair in pairs { is_fact(sides, pair.base) }
}

pub spec fn is_fact(sides: Sides, base: NodeId) -> Bool {
  sides.base.nodes.get(base) is some(node) and node.label is :relation(_) | :symmetric(_)
}

// Every pair is of like nodes, whose arguments are paired too.
pub spec fn is_parallel(sides: Sides, pairs: [Pair]) -> Bool {
  every pair in pairs {
    is_lined_up(sides, pairs, pair) and is_settled(sides, pairs, pair)
  }
}

// The nodes are alike, with as many arguments, and any that have an order are paired in that order.
pub spec fn is_lined_up(sides: Sides, pairs: [Pair], pair: Pair) -> Bool {
  base = sides.base.nodes.get(pair.base) else return false
  target = sides.target.nodes.get(pair.target) else return false
  if not are_alike(base.label, target.label) { return false }
  if base.arguments.size != target.arguments.size { return false }
  if base.label is :symmetric(_) { return true }
  every at, id in base.arguments { pairs.has(Pair { base: id, target: target.arguments[at] }) }
}

// If the nodes are symmetric, their arguments are paired with each other in some order.
pub spec fn is_settled(sides: Sides, pairs: [Pair], pair: Pair) -> Bool {
  base = sides.base.nodes.get(pair.base) else return false
  target = sides.target.nodes.get(pair.target) else return false
  base.label is not :symmetric(_)
    or are_paired_in_any_order(pairs, base.arguments, target.arguments)
}

pub spec fn are_alike(base: Label, target: Label) -> Bool {
  match base {
    :thing(_) => target is :thing(_)
    :measure(_) => target is :measure(_)
    :quantity => target is :quantity
    :relation(name) => target is :relation(other) and other == name
    :symmetric(name) => target is :symmetric(other) and other == name
  }
}

// Each argument has a partner that's mentioned just as often.
pub spec fn are_paired_in_any_order(pairs: [Pair], bases: [NodeId], targets: [NodeId]) -> Bool {
  every base in bases {
    any target in targets {
      pairs.has(Pair { base, target }) and bases.count_of(base) == targets.count_of(target)
    }
  }
}
