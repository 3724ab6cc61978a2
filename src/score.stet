// How much a mapping is worth.
//
// Each paired fact or quantity earns (order + uses)², where `uses` counts its mentions as an
// argument of the other paired ones. The order rewards depth, and the uses reward connection. A
// measure that's paired with one of the same name earns 1.

import ./node { NodeId }
import ./pairing { Pair }
import ./structure { Sides, Structure, Vertex, are_same_measure }

pub fn score_of(sides: Sides, pairs: [Pair]) -> Int {
  same_measures = pairs.count(pair => {
    are_same_measure(sides.base.nodes[pair.base], sides.target.nodes[pair.target])
  })

  points(sides.base, pairs.map(pair => pair.base)) + same_measures
}

// The score of pairing all of a situation with itself.
pub fn full_score(structure: Structure) -> Int { best_case(structure, _ => true) }

// No mapping scores more than this, since a node can only be paired with one of its own shape.
pub fn ceiling(sides: Sides) -> Int {
  min(
    best_case(sides.base, node => sides.target.by_shape.has(node.shape)),
    best_case(sides.target, node => sides.base.by_shape.has(node.shape)),
  )
}

fn best_case(structure: Structure, may_pair: fn(Vertex) -> Bool) -> Int {
  var ids = List<NodeId>()
  for id, node in structure.nodes {
    if may_pair(node) { ids.push(id) }
  }

  points(structure, ids) + ids.count(id => structure.nodes[id].label is :measure(_))
}

fn points(structure: Structure, paired: [NodeId]) -> Int {
  var mentions = List.filled(structure.nodes.size, 0)
  for id in paired {
    for argument in structure.nodes[id].arguments { mentions[argument] += 1 }
  }

  paired.sum(id => {
    node = structure.nodes[id]
    if node.label.is_leaf() { 0 } else { (node.order + mentions[id]).pow(2) }
  })
}
