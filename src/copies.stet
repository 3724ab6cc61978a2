// Pairs all the facts that a target copies from the base, which a greedy search often can't.

import ./align { align_all }
import ./excerpt { Excerpt }
import ./isomorphism { match_up, single_out_shared_measures }
import ./node { NodeId }
import ./pairing { Pairing }
import ./rules { has_a_fact, is_mapping }
import ./structure { Sides, Structure }

// Returns the whole mapping of a copy, or none if the target isn't one. It sets aside each fact
// whose shape only one side has, and then the rest of the facts have to match one to one.
// Each measure that's in them on both sides is paired with its own name, so nothing scores more.
//
// It also returns none after it has taken back more than `max_backtracks` guesses in one piece.
pub fn find_copy(sides: Sides, max_backtracks: Size) -> Pairing? {
  claim if result is some(pairing) {
    is_mapping(sides, pairing.pairs) and has_a_fact(sides, pairing.pairs)
  }

  if not has_as_many_of_each_shape(sides) { return none }
  var base = shared_part(sides.base, sides.target), target = shared_part(sides.target, sides.base)
  single_out_shared_measures(sides, edit base, edit target)
  align_all(sides, try match_up(base, target, max_backtracks))
}

// This is quick, and rules out most of a library's cases.
fn has_as_many_of_each_shape(sides: Sides) -> Bool {
  sides.target.nodes.all(node => {
    if not node.label.is_fact() { return true }
    bases = sides.base.by_shape.get(node.shape) else return true
    bases.size == sides.target.by_shape[node.shape].size
  })
}

// Returns the facts whose shapes the other side has. That leaves out any in other relations, such
// as explanations on top, and whatever only they mention.
fn shared_part(structure: Structure, other: Structure) -> Excerpt {
  var facts = List<NodeId>()
  for id, node in structure.nodes {
    if node.label.is_fact() and other.by_shape.has(node.shape) { facts.push(id) }
  }

  Excerpt.of(structure.nodes, facts)
}
