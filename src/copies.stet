// Pairs all of a target that's a copy of the base, which growing a mapping greedily often can't.

import ./align { align_all }
import ./coloring { Coloring }
import ./node { NodeId }
import ./pairing { Pair, Pairing }
import ./rules { has_a_fact, is_mapping }
import ./structure { Sides }

// Returns a mapping of the whole target, with each measure paired with its own name, if the target
// is a copy of the base's facts of the shapes that it has.
//
// This is graph isomorphism, so it also returns none after it has taken back more than
// `max_backtracks` guesses in one piece of the target.
pub fn find_copy(sides: Sides, max_backtracks: Size) -> Pairing? {
  claim if result is some(pairing) {
    is_mapping(sides, pairing.pairs) and has_a_fact(sides, pairing.pairs)
  }

  if not has_as_many_of_each_shape(sides) { return none }
  var coloring = try Coloring.of(sides, copied_nodes(sides))
  for target in 0..sides.target.nodes.size {
    var backtracks_left: Int = max_backtracks
    if not settle(edit coloring, target, edit backtracks_left) { return none }
  }

  // Colors come from hashes, so each pair has to be checked.
  pairs = List.filled_by(sides.target.nodes.size, target => {
    Pair { base: coloring.partners(target)[0], target }
  })

  align_all(sides, pairs)
}

// This is quick, and rules out most of a library's cases.
fn has_as_many_of_each_shape(sides: Sides) -> Bool {
  sides.target.nodes.all(node => {
    not node.label.is_fact()
      or sides.base.by_shape.get(node.shape)?.size == sides.target.by_shape[node.shape].size
  })
}

// Returns the base's facts whose shapes the target has, and all that's inside them. That leaves out
// any explanations on top, and whatever only they mention.
fn copied_nodes(sides: Sides) -> List<NodeId> {
  var is_inside = List.filled(sides.base.nodes.size, false), ids = List<NodeId>()
  for id, node in reverse sides.base.nodes {
    if is_inside[id] or (node.label.is_fact() and sides.target.by_shape.has(node.shape)) {
      for argument in node.arguments { is_inside[argument] = true }
      ids.push(id)
    }
  }

  ids
}

// Guesses until each node in the piece around a target node has one partner, or else changes
// nothing. A piece that fits is as good as any other that does, so it's never reopened for the sake
// of the pieces beside it.
// allow(may-not-terminate): each guess leaves fewer nodes with several partners.
fn settle(edit coloring: Coloring, around: NodeId, edit backtracks_left: Int) -> Bool {
  if coloring.partner_count(around) == 1 { return true }
  piece = coloring.piece_around(around)
  target = piece.min_by(id => coloring.partner_count(id)) else panic("a piece has its own node")
  start = coloring.splits.size
  for base in coloring.partners(target) {
    if coloring.guess(Pair { base, target })
        and piece.all(id => settle(edit coloring, id, edit backtracks_left)) {
      return true
    }

    coloring.truncate(start)
    backtracks_left -= 1
    if backtracks_left < 0 { return false }
  }

  false
}
