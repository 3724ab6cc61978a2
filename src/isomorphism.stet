// Pairs all of one excerpt with all of another, by coloring them and guessing where that's needed.

import ./coloring { Coloring }
import ./excerpt { Excerpt, Place }
import ./pairing { Pair, Pairing }
import ./structure { Sides }

// Returns the pairs from the inside out. Colors come from hashes, so each has yet to be checked.
//
// This is graph isomorphism, so it also returns none after it has taken back more than
// `max_backtracks` guesses in one piece of the target.
pub fn match_up(base: Excerpt, target: Excerpt, max_backtracks: Size) -> List<Pair>? {
  var coloring = try Coloring.of(base, target), backtracks = 0
  for place in 0..target.ids.size {
    if not settle(edit coloring, place, max_backtracks, edit backtracks) { return none }
  }

  partners = coloring.partner_of_each()
  List.filled_by(partners.size, place => {
    Pair { base: base.ids[partners[place]], target: target.ids[place] }
  })
}

// Matches up two terms and all that's inside them, in a way that agrees with the pairs that are
// made. It keeps the shared measures' names if it can keep them all.
pub fn match_terms(
  pairing: Pairing,
  sides: Sides,
  pair: Pair,
  max_backtracks: Size,
) -> List<Pair>? {
  var base = Excerpt.of(sides.base.nodes, [pair.base])
  var target = Excerpt.of(sides.target.nodes, [pair.target])
  for place in 0..base.ids.size {
    if pairing.target_of(base.ids[place]) is some(partner) { base.single_out(place, partner) }
  }

  for place in 0..target.ids.size {
    if pairing.has_target(target.ids[place]) { target.single_out(place, target.ids[place]) }
  }

  pairs = try match_up(base, target, max_backtracks)
  without_names = copy base.signatures
  single_out_shared_measures(sides, edit base, edit target)
  if base.signatures == without_names { return pairs }
  match_up(base, target, max_backtracks) else pairs
}

// Lets each measure that's in both excerpts stand only for itself.
pub fn single_out_shared_measures(sides: Sides, edit base: Excerpt, edit target: Excerpt) {
  var places = Map<Text, Place>()
  for place, id in target.ids {
    if sides.target.nodes[id].label is :measure(name) { places[name] = place }
  }

  for place in 0..base.ids.size {
    if sides.base.nodes[base.ids[place]].label is :measure(name)
        and places.get(name) is some(other) {
      base.single_out(place, target.ids[other])
      target.single_out(other, target.ids[other])
    }
  }
}

// Guesses until each node in the piece around a target node has one partner, or else changes
// nothing. A piece that fits is as good as any other that does, so it's never reopened for the sake
// of the pieces beside it.
//
// A guess, such as at a measure, can break a piece into smaller ones. Each of those may use all the
// backtracks that are left, which only count against the whole piece if that guess was wrong.
// allow(may-not-terminate): each guess leaves fewer nodes with several partners.
fn settle(edit coloring: Coloring, around: Place, allowed: Int, edit backtracks: Int) -> Bool {
  if coloring.partner_count(around) == 1 { return true }
  piece = coloring.piece_around(around)
  target =
    piece.min_by(place => coloring.partner_count(place)) else panic("a piece has its own node")
  (start, earlier) = (coloring.splits.size, backtracks)
  var left = allowed
  for base in coloring.partners(target) {
    if coloring.guess(base, target)
        and piece.all(place => settle(edit coloring, place, left, edit backtracks)) {
      return true
    }

    coloring.truncate(start)
    backtracks += 1
    left = allowed - (backtracks - earlier)
    if left < 0 { return false }
  }

  false
}
