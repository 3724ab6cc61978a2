// Pairs all of one excerpt with all of another, by coloring them and guessing where that's needed.

import ./coloring { Coloring }
import ./excerpt { Excerpt, Place }
import ./pairing { Pair }

// Returns the pairs from the inside out. Colors come from hashes, so each has yet to be checked.
//
// This is graph isomorphism, so it also returns none after it has taken back more than
// `max_backtracks` guesses in one piece of the target.
pub fn match_up(base: Excerpt, target: Excerpt, max_backtracks: Size) -> List<Pair>? {
  var coloring = try Coloring.of(base, target)
  for place in 0..target.ids.size {
    var backtracks_left: Int = max_backtracks
    if not settle(edit coloring, place, edit backtracks_left) { return none }
  }

  List.filled_by(target.ids.size, place => {
    Pair { base: base.ids[coloring.partners(place)[0]], target: target.ids[place] }
  })
}

// Guesses until each node in the piece around a target node has one partner, or else changes
// nothing. A piece that fits is as good as any other that does, so it's never reopened for the sake
// of the pieces beside it.
// allow(may-not-terminate): each guess leaves fewer nodes with several partners.
fn settle(edit coloring: Coloring, around: Place, edit backtracks_left: Int) -> Bool {
  if coloring.partner_count(around) == 1 { return true }
  piece = coloring.piece_around(around)
  target =
    piece.min_by(place => coloring.partner_count(place)) else panic("a piece has its own node")
  start = coloring.splits.size
  for base in coloring.partners(target) {
    if coloring.guess(base, target)
        and piece.all(place => settle(edit coloring, place, edit backtracks_left)) {
      return true
    }

    coloring.truncate(start)
    backtracks_left -= 1
    if backtracks_left < 0 { return false }
  }

  false
}
