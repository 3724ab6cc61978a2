// Pairs all of one excerpt with all of another, by coloring them and guessing where that's needed.

import ./coloring { Coloring }
import ./excerpt { Excerpt, Place }
import ./pairing { Pair }
import ./structure { Sides, combine }

// Returns the pairs from the inside out. Colors come from hashes, so each has yet to be checked.
//
// This is graph isomorphism, so it also returns none after it has taken back more than
// `max_backtracks` guesses in one piece of the target.
pub fn match_up(base: Excerpt, target: Excerpt, max_backtracks: Size) -> List<Pair>? {
  var coloring = try Coloring.of(base, target), backtracks = 0
  for place in 0..target.ids.size {
    if not settle(edit coloring, place, max_backtracks, edit backtracks) { return none }
  }

  List.filled_by(target.ids.size, place => {
    Pair { base: base.ids[coloring.partners(place)[0]], target: target.ids[place] }
  })
}

// Lets each measure that's in both excerpts stand only for itself.
pub fn mark_shared_measures(sides: Sides, edit base: Excerpt, edit target: Excerpt) {
  var places = Map<Text, Place>()
  for place, id in target.ids {
    if sides.target.nodes[id].label is :measure(name) { places[name] = place }
  }

  for place, id in base.ids {
    if sides.base.nodes[id].label is :measure(name) and places.get(name) is some(other) {
      base.marks[place] = combine(base.marks[place], u64(place))
      target.marks[other] = combine(target.marks[other], u64(place))
    }
  }
}

// Guesses until each node in the piece around a target node has one partner, or else changes
// nothing. A piece that fits is as good as any other that does, so it's never reopened for the sake
// of the pieces beside it.
//
// A guess, such as at a measure, can break a piece into smaller ones. Each of those may use all the
// backtracks that are left, which only count against the whole piece if that guess was wrong.
// allow(may-not-terminate): each guess leaves fewer nodes with several partners.
fn settle(edit coloring: Coloring, around: Place, allowed: Int, edit backtracks: Int) -> Bool {
  if coloring.partner_count(around) == 1 { return true }
  piece = coloring.piece_around(around)
  target =
    piece.min_by(place => coloring.partner_count(place)) else panic("a piece has its own node")
  (start, earlier) = (coloring.splits.size, backtracks)
  var left = allowed
  for base in coloring.partners(target) {
    if coloring.guess(base, target)
        and piece.all(place => settle(edit coloring, place, left, edit backtracks)) {
      return true
    }

    coloring.truncate(start)
    backtracks += 1
    left = allowed - (backtracks - earlier)
    if left < 0 { return false }
  }

  false
}
