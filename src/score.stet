// How much a mapping is worth.
//
// Each paired fact or quantity earns (order + uses)², where `uses` counts its mentions as an
// argument of the other paired ones. The order rewards depth, and the uses reward connection. A
// measure that's paired with one of the same name earns 1.

part proofs/score

import ./lists { ascending, has_one_order, is_permutation_if_within, sums_no_more }
import ./node { Label, NodeId }
import ./pairing { Pair, is_one_to_one }
import ./rules { are_alike, are_paired_in_any_order, is_lined_up, is_mapping, is_settled }
import ./structure {
  Sides, Structure, are_same_measure, follows_its_arguments, hash_of, is_order_of, order_at,
  shape_at, shape_for,
}
import ./vertex { Vertex }

pub spec fn worth(sides: Sides, pairs: [Pair]) -> Int {
  points_for(sides.base, pairs.map(pair => pair.base))
    + pairs.count(pair => shares_a_measure(sides, pair))
}

spec fn points_for(structure: Structure, paired: [NodeId]) -> Int {
  paired.sum(id => earned(structure, id, uses_of(structure, paired, id)))
}

spec fn earned(structure: Structure, id: NodeId, count: Int) -> Int {
  node = structure.nodes.get(id) else return 0
  if node.label is :thing(_) | :measure(_) {
    0
  } else {
    (node.order + count) * (node.order + count)
  }
}

spec fn uses_of(structure: Structure, paired: [NodeId], id: NodeId) -> Int {
  paired.sum(parent => arguments_at(structure, parent).count_of(id))
}

spec fn arguments_at(structure: Structure, id: NodeId) -> [NodeId] {
  node = structure.nodes.get(id) else return []
  node.arguments
}

spec fn shares_a_measure(sides: Sides, pair: Pair) -> Bool {
  sides.base.nodes.get(pair.base)?.label is some(:measure(name))
    and sides.target.nodes.get(pair.target)?.label is some(:measure(other))
    and name == other
}

pub fn score_of(sides: Sides, pairs: [Pair]) -> Int {
  claim result == worth(sides, pairs)

  same_measures = pairs.count(pair => {
    are_same_measure(sides.base.nodes[pair.base], sides.target.nodes[pair.target])
  })

  points(sides.base, pairs.map(pair => pair.base)) + same_measures
}

// The score of pairing all of a situation with itself.
fn full_score(structure: Structure) -> Int { best_case(structure, structure) }

// The share of the target's full score that its paired nodes earn, whatever they're paired with.
pub fn coverage_of(target: Structure, pairs: [Pair]) -> F64 {
  F64(own_score(target, pairs.map(pair => pair.target))) / F64(full_score(target))
}

// No mapping scores more than this, since a node can only be paired with one of its own shape.
pub fn ceiling(sides: Sides) -> Int {
  claim every pairs: List<Pair> {
    if is_mapping(sides, pairs) { worth(sides, pairs) <= result }
  } by {
    is_under_the_ceiling(sides, pairs)
  }

  min(best_case(sides.base, sides.target), best_case(sides.target, sides.base))
}

// The score if every node were paired whose shape the other side has.
fn best_case(structure: Structure, other: Structure) -> Int {
  claim result == best_for(structure, other)

  var ids = List<NodeId>()
  for id, node in structure.nodes {
    invariant ids == hopefuls(structure, other, id)

    if other.by_shape.has(node.shape) { ids.push(id) }
  }

  own_score(structure, ids)
}

// The score of pairing each of these nodes with itself.
fn own_score(structure: Structure, ids: [NodeId]) -> Int {
  points(structure, ids) + ids.count(id => structure.nodes[id].label is :measure(_))
}

fn points(structure: Structure, paired: [NodeId]) -> Int {
  claim result == points_for(structure, paired)

  var mentions = List.filled(structure.nodes.size, 0)
  for at, id in paired {
    invariant mentions.size == structure.nodes.size
    invariant every each, count in mentions { count == uses_of(structure, paired[..at], each) }

    arguments = structure.nodes[id].arguments
    for done, argument in arguments {
      invariant mentions.size == structure.nodes.size
      invariant every each, count in mentions {
        count == uses_of(structure, paired[..at], each) + arguments[..done].count_of(each)
      }

      mentions[argument] += 1
    }
  }

  paired.sum(id => {
    node = structure.nodes[id]
    if node.label.is_leaf() { 0 } else { (node.order + mentions[id]).pow(2) }
  })
}
