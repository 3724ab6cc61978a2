// Pairs two facts along with everything inside them, or else changes nothing.
//
// Arguments that have an order are simply paired in it. Matching symmetric ones is as hard as graph
// isomorphism, so it goes in three steps:
// 1. `forced` adds the pairs that need no guess. That settles a fact with nothing symmetric in it.
// 2. `guessing` picks a partner for one symmetric argument at a time, and repeats step 1 for each.
//    It goes by affinity, so of the orders that fit, it favors one that suits the other facts.
// 3. If that gives up, `isomorphism` matches the two facts by coloring, as it does a copy. That
//    seldom needs a wrong guess, but it's blind to the other facts, which is why it comes last.
//
// In the first two steps, `pattern` rules out pairs that can't work, and never one that can.

import ./guessing { align_by_affinity }
import ./isomorphism { match_terms }
import ./pairing { Pair, Pairing }
import ./rules { has_a_fact, is_mapping, is_parallel }
import ./structure { Sides }
import ./vertex { Vertex }

// Adds a pair and all its arguments' pairs, and returns false if they don't fit those already made.
// It also returns false if it gives up. Steps 2 and 3 can each take back `max_backtracks` guesses.
pub fn align(edit pairing: Pairing, sides: Sides, pair: Pair, max_backtracks: Size) -> Bool {
  claim if is_parallel(sides, old pairing.pairs) { is_parallel(sides, pairing.pairs) }
  claim if result { pairing.pairs.has(pair) } else { pairing.pairs == old pairing.pairs }
  claim (old pairing.pairs).is_prefix_of(pairing.pairs)

  match align_by_affinity(edit pairing, sides, pair, max_backtracks) {
    :paired => true
    :impossible => false
    :gave_up => is_worth_coloring(sides.base.nodes[pair.base])
      and align_by_color(edit pairing, sides, pair, max_backtracks)
  }
}

// A fact of order 1 has only things as its arguments. A wrong guess at one of those shows at once,
// and nothing is built on it. So unless very few backtracks are allowed, guessing only gives up on
// two such facts if they don't match, and coloring would just take time to agree.
fn is_worth_coloring(fact: Vertex) -> Bool { fact.order > 1 }

// This only gives up on a very regular network of quantities or facts. The coloring's pairs come
// from hashes, so each is checked as it's added. They go from the inside out, and need no guess.
fn align_by_color(edit pairing: Pairing, sides: Sides, pair: Pair, max_backtracks: Size) -> Bool {
  claim if is_parallel(sides, old pairing.pairs) { is_parallel(sides, pairing.pairs) }
  claim if result { pairing.pairs.has(pair) } else { pairing.pairs == old pairing.pairs }
  claim (old pairing.pairs).is_prefix_of(pairing.pairs)

  start = pairing.pairs.size
  pairs = match_terms(pairing, sides, pair, max_backtracks) else return false
  for inner in pairs {
    if align_by_affinity(edit pairing, sides, inner, 0) is not :paired { break }
  }

  if pairing.has(pair) { return true }
  pairing.truncate(start)
  false
}

// Returns these pairs as a mapping, or none if they don't fit or none of them is of facts. They
// have to go from the inside out, so that nothing needs a guess.
pub fn align_all(sides: Sides, pairs: [Pair]) -> Pairing? {
  claim if result is some(pairing) {
    is_mapping(sides, pairing.pairs) and has_a_fact(sides, pairing.pairs)
  }

  var pairing = Pairing.new(sides.base.nodes.size, sides.target.nodes.size)
  for pair in pairs {
    if not align(edit pairing, sides, pair, 0) { return none }
  }

  if pairing.pairs.any(pair => sides.base.nodes[pair.base].label.is_fact()) {
    pairing
  } else {
    none
  }
}
