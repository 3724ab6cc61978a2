// Why no mapping beats the ceiling. Paired nodes have the same shape, order and uses, so a mapping
// earns as much on either side, and on each it pairs only some of the nodes that the ceiling
// counts.

part of score

// Those of the first `count` nodes whose shape the other side has.
spec fn hopefuls(structure: Structure, other: Structure, count: Int) -> [NodeId] {
  claim every id: NodeId {
    if count <= structure.nodes.size {
      result.has(id) == (id < count and other.by_shape.has(structure.nodes[id].shape))
    }
  }

  node = structure.nodes.get(count - 1) else return []
  earlier = hopefuls(structure, other, count - 1)
  if other.by_shape.has(node.shape) { earlier + [NodeId(count - 1)] } else { earlier }
}

spec fn is_measure(structure: Structure, id: NodeId) -> Bool {
  structure.nodes.get(id)?.label is some(:measure(_))
}

spec fn at_best(structure: Structure, ids: [NodeId]) -> Int {
  points_for(structure, ids) + ids.count(id => is_measure(structure, id))
}

spec fn best_for(structure: Structure, other: Structure) -> Int {
  at_best(structure, hopefuls(structure, other, structure.nodes.size))
}

spec fn partner(pairs: [Pair], base: NodeId) -> NodeId {
  pairs.first_where(pair => pair.base == base)?.target else 0
}

proof fn is_the_partner(pairs: [Pair], pair: Pair) {
  require is_one_to_one(pairs), pairs.has(pair)
  claim partner(pairs, pair.base) == pair.target
  claim every other in pairs { (other.base == pair.base) == (other.target == pair.target) }
}

spec fn are_paired(pairs: [Pair], ids: [NodeId]) -> Bool {
  every base in ids { pairs.has(Pair { base, target: partner(pairs, base) }) }
}

proof fn counts_partners(pairs: [Pair], ids: [NodeId], pair: Pair) {
  require is_one_to_one(pairs), pairs.has(pair), are_paired(pairs, ids)
  claim ids.map(id => partner(pairs, id)).count_of(pair.target) == ids.count_of(pair.base)

  is_the_partner(pairs, pair)
  if ids.size > 0 { counts_partners(pairs, ids[..ids.size - 1], pair) }
}

proof fn swaps_any_order(pairs: [Pair], bases: [NodeId], targets: [NodeId]) {
  require is_one_to_one(pairs),
    are_paired_in_any_order(pairs, bases, targets),
    bases.size == targets.size

  spec partners = bases.map(id => partner(pairs, id))
  claim are_paired(pairs, bases) and is_permutation(partners, targets)

  prove every at, base in bases {
    partners.count_of(partners[at]) == targets.count_of(partners[at])
  } by {
    counts_partners(pairs, bases, Pair { base, target: partner(pairs, base) })
  }

  is_permutation_if_within(partners, targets)
}

// The target's arguments are the partners of the base's.
proof fn swaps_arguments(sides: Sides, pairs: [Pair], pair: Pair) {
  require is_mapping(sides, pairs), pairs.has(pair)

  spec bases = arguments_at(sides.base, pair.base)
  spec targets = arguments_at(sides.target, pair.target)
  spec partners = bases.map(id => partner(pairs, id))
  claim are_paired(pairs, bases) and is_permutation(partners, targets)
  claim sides.base.nodes[pair.base].label is :symmetric(_) or partners == targets

  prove is_lined_up(sides, pairs, pair) and is_settled(sides, pairs, pair)
  if sides.base.nodes[pair.base].label is :symmetric(_) {
    swaps_any_order(pairs, bases, targets)
  } else {
    prove every at, base in bases { partner(pairs, base) == targets[at] }
  }
}

spec fn look_alike(sides: Sides, pair: Pair) -> Bool {
  order_at(sides.base.nodes, pair.base) == order_at(sides.target.nodes, pair.target)
    and shape_at(sides.base.nodes, pair.base) == shape_at(sides.target.nodes, pair.target)
}

proof fn has_one_level(base: Vertex, target: Vertex, bases: [Int], targets: [Int]) {
  require are_alike(base.label, target.label), is_permutation(bases, targets)
  require is_order_of(base.order, base.label, bases),
    is_order_of(target.order, target.label, targets)
  claim base.order == target.order
}

proof fn has_one_shape(base: Label, target: Label, bases: [Int], targets: [Int]) {
  require are_alike(base, target),
    is_permutation(bases, targets),
    base is :symmetric(_) or bases == targets
  claim shape_for(base, bases) == shape_for(target, targets)

  has_one_order(ascending(bases), targets)
}

proof fn pairs_look_alike(sides: Sides, pairs: [Pair], pair: Pair) {
  require is_mapping(sides, pairs), pairs.has(pair)
  decreases pair.base
  claim look_alike(sides, pair)

  (from, to) = (sides.base.nodes, sides.target.nodes)
  (base, target) = (from[pair.base], to[pair.target])
  partners = base.arguments.map(id => partner(pairs, id))
  swaps_arguments(sides, pairs, pair)
  prove every at, id in base.arguments {
    look_alike(sides, Pair { base: id, target: partners[at] })
  } by {
    pairs_look_alike(sides, pairs, Pair { base: id, target: partners[at] })
  }

  orders = base.arguments.map(id => order_at(from, id))
  prove orders == partners.map(id => order_at(to, id))
  permutation_map(partners, target.arguments, id => order_at(to, id))
  has_one_level(base, target, orders, target.arguments.map(id => order_at(to, id)))

  shapes = base.arguments.map(id => shape_at(from, id))
  prove shapes == partners.map(id => shape_at(to, id))
  permutation_map(partners, target.arguments, id => shape_at(to, id))
  has_one_shape(base.label, target.label, shapes, target.arguments.map(id => shape_at(to, id)))
}

proof fn pairs_earn_alike(sides: Sides, pairs: [Pair], pair: Pair) {
  require is_mapping(sides, pairs), pairs.has(pair)

  spec bases = pairs.map(each => each.base)
  spec targets = pairs.map(each => each.target)
  claim earned(sides.base, pair.base, uses_of(sides.base, bases, pair.base))
    == earned(sides.target, pair.target, uses_of(sides.target, targets, pair.target))

  prove every parent in pairs {
    arguments_at(sides.base, parent.base).count_of(pair.base)
      == arguments_at(sides.target, parent.target).count_of(pair.target)
  } by {
    inner = arguments_at(sides.base, parent.base)
    swaps_arguments(sides, pairs, parent)
    counts_partners(pairs, inner, pair)
  }

  prove uses_of(sides.base, bases, pair.base) == uses_of(sides.target, targets, pair.target)
  pairs_look_alike(sides, pairs, pair)
}

proof fn more_uses_earn_more(structure: Structure, ids: [NodeId], more: [NodeId], id: NodeId) {
  require ids.all_distinct(each => each), every each in ids { more.has(each) }
  claim earned(structure, id, uses_of(structure, ids, id))
    <= earned(structure, id, uses_of(structure, more, id))

  sums_no_more(ids, more, parent => arguments_at(structure, parent).count_of(id))
}

proof fn more_nodes_earn_more(structure: Structure, ids: [NodeId], more: [NodeId]) {
  require ids.all_distinct(id => id), every id in ids { more.has(id) }
  claim at_best(structure, ids) <= at_best(structure, more)

  prove every id in ids {
    earned(structure, id, uses_of(structure, ids, id))
      <= earned(structure, id, uses_of(structure, more, id))
  } by {
    more_uses_earn_more(structure, ids, more, id)
  }

  sums_no_more(ids, more, id => earned(structure, id, uses_of(structure, more, id)))
  sums_no_more(ids, more, id => Int(is_measure(structure, id)))
}

proof fn is_under_the_ceiling(sides: Sides, pairs: [Pair]) {
  require is_mapping(sides, pairs)
  claim worth(sides, pairs) <= best_for(sides.base, sides.target)
  claim worth(sides, pairs) <= best_for(sides.target, sides.base)

  (bases, targets) = (pairs.map(pair => pair.base), pairs.map(pair => pair.target))
  prove every pair in pairs {
    earned(sides.base, pair.base, uses_of(sides.base, bases, pair.base))
      == earned(sides.target, pair.target, uses_of(sides.target, targets, pair.target))
  } by {
    pairs_earn_alike(sides, pairs, pair)
  }

  // The score is worked out on the base's side, and this is why the target's limits it too.
  prove points_for(sides.base, bases) == points_for(sides.target, targets)
  prove worth(sides, pairs) <= at_best(sides.base, bases)
  prove worth(sides, pairs) <= at_best(sides.target, targets)

  from = hopefuls(sides.base, sides.target, sides.base.nodes.size)
  to = hopefuls(sides.target, sides.base, sides.target.nodes.size)
  prove every pair in pairs { from.has(pair.base) and to.has(pair.target) } by {
    prove is_lined_up(sides, pairs, pair)
    pairs_look_alike(sides, pairs, pair)
  }

  more_nodes_earn_more(sides.base, bases, from)
  more_nodes_earn_more(sides.target, targets, to)
}
