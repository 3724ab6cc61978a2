// Guesses at the partners of symmetric arguments, and takes wrong guesses back. This is the second
// step of `align`.

part proofs/guessing

import ./forced { add_forced, are_lined_up, fit_so_far }
import ./node { NodeId }
import ./pairing { Pair, Pairing }
import ./rules { are_paired_in_any_order, is_parallel, is_settled }
import ./structure { Affinity, Sides, affinity_of }

// An argument of a symmetric relation, whose partner had to be guessed.
type Choice {
  // The position of the symmetric pair.
  at: Size,
  // How many pairs there were before the guess.
  size: Size,
  argument: NodeId,
  // How many partners have been tried. Keeping the list of them would take quadratic memory.
  tried: Size = 0,
}

type Progress = done | dead_end | needs(Choice)

pub type Outcome = paired | impossible | gave_up

// Adds a pair and all its arguments' pairs, or else changes nothing. It tries the most promising
// partners first. A wrong guess may only show after many more were built on it, so this gives up
// once it has taken back more than `max_backtracks`.
pub fn align_by_affinity(
  edit pairing: Pairing,
  sides: Sides,
  pair: Pair,
  max_backtracks: Size,
) -> Outcome {
  claim if is_parallel(sides, old pairing.pairs) { is_parallel(sides, pairing.pairs) }
  claim if result is :paired { pairing.pairs.has(pair) } else { pairing.pairs == old pairing.pairs }
  claim (old pairing.pairs).is_prefix_of(pairing.pairs)

  spec before = pairing.pairs
  start = pairing.pairs.size
  if not add_forced(edit pairing, sides, pair) { return :impossible }
  spec forced = pairing.pairs

  var choices = List<Choice>(), backtracks = 0
  loop {
    invariant forced.is_prefix_of(pairing.pairs)
    invariant every choice in choices { choice.size >= forced.size }
    invariant if is_parallel(sides, before) {
      can_resume(sides, pairing.pairs, choices) and are_lined_up(sides, pairing.pairs)
    }

    proof stays_settled(sides, before, pairing.pairs, start)
    match next_step(pairing, sides, start) {
      :done => return :paired
      :dead_end => backtracks += 1
      :needs(choice) => choices.push(choice)
    }

    has_guessed = guess_again(edit pairing, sides, edit choices, edit backtracks)
    if not has_guessed or backtracks > max_backtracks {
      pairing.truncate(start)
      return if has_guessed { :gave_up } else { :impossible }
    }
  }
}

// Says what the symmetric pairs from `start` on need next. The latest one is finished first, so
// that a wrong guess at an outer fact's argument shows up before more guesses are built on it.
fn next_step(pairing: Pairing, sides: Sides, start: Size) -> Progress {
  claim if result is :needs(choice) { choice.size == pairing.pairs.size }
  claim if result is :done
      and are_lined_up(sides, pairing.pairs)
      and settled_to(sides, pairing.pairs, start) {
    is_parallel(sides, pairing.pairs)
  }

  size = pairing.pairs.size
  var next: Choice? = none
  for at in reverse start..size {
    (bases, targets) = symmetric_arguments(sides, pairing.pairs[at]) else continue
    if not fit_so_far(pairing, bases, targets) { return :dead_end }
    if next is none and most_constrained(pairing, sides, bases) is some(argument) {
      next = Choice { at, size, argument }
    }
  }

  if next is some(choice) { return :needs(choice) }
  for at in start..size {
    (bases, targets) = symmetric_arguments(sides, pairing.pairs[at]) else continue
    if not are_partners(pairing, bases, targets) { return :dead_end }
  }

  :done
}

// Returns the arguments of a pair's two nodes, if they're symmetric.
fn symmetric_arguments(sides: Sides, pair: Pair) -> ([NodeId], [NodeId])? {
  base = sides.base.nodes[pair.base]
  if base.label is not :symmetric(_) { return none }
  (base.arguments[..], sides.target.nodes[pair.target].arguments[..])
}

fn are_partners(pairing: Pairing, bases: [NodeId], targets: [NodeId]) -> Bool {
  claim if result { are_paired_in_any_order(pairing.pairs, bases, targets) }

  for base in bases {
    target = pairing.target_of(base) else return false
    if bases.count(id => id == base) != targets.count(id => id == target) { return false }
  }

  true
}

// Returns the unpaired argument that's likely to have the fewest possible partners.
fn most_constrained(pairing: Pairing, sides: Sides, arguments: [NodeId]) -> NodeId? {
  unpaired = arguments.filter(id => not pairing.has_base(id))
  unpaired.max_by(id => (is_anchored(pairing, sides, id), sides.base.nodes[id].weight))
}

// Whether a base node is paired, or has something inside it that is. A measure doesn't count, since
// it says little about where in the target to look.
// allow(may-not-terminate): an argument comes before its node, and nesting is limited.
fn is_anchored(pairing: Pairing, sides: Sides, id: NodeId) -> Bool {
  base = sides.base.nodes[id]
  if base.label is :measure(_) { return false }
  pairing.has_base(id) or base.arguments.any(argument => is_anchored(pairing, sides, argument))
}

// Moves the latest choice on to its next partner, or drops it and does so for the one before.
// Returns false if they've all run out.
fn guess_again(
  edit pairing: Pairing,
  sides: Sides,
  edit choices: List<Choice>,
  edit backtracks: Int,
) -> Bool {
  spec was_resumable = can_resume(sides, old pairing.pairs, old choices)

  claim if was_resumable and result {
    are_lined_up(sides, pairing.pairs) and can_resume(sides, pairing.pairs, choices)
  }

  claim every size: Size {
    if size <= old pairing.pairs.size and every choice in old choices { choice.size >= size } {
      (old pairing.pairs)[..size].is_prefix_of(pairing.pairs)
        and every choice in choices { choice.size >= size }
    }
  }

  while choices.pop() is some(choice) {
    invariant if was_resumable { can_resume(sides, pairing.pairs, choices) }
    invariant every size: Size {
      if size <= old pairing.pairs.size and every each in old choices { each.size >= size } {
        (old pairing.pairs)[..size].is_prefix_of(pairing.pairs)
          and every each in choices { each.size >= size }
      }
    }

    pairing.truncate(choice.size)
    partners = partners_for(edit pairing, sides, choice)
    spec before = pairing.pairs
    for next in choice.tried..partners.size {
      invariant pairing.pairs == before

      if add_forced(edit pairing, sides, Pair { base: choice.argument, target: partners[next] }) {
        choices.push(Choice { ..choice, tried: next + 1 })
        return true
      }
    }

    backtracks += 1
  }

  false
}

// Returns the target's arguments that a choice could pick, the likeliest first.
fn partners_for(edit pairing: Pairing, sides: Sides, choice: Choice) -> List<NodeId> {
  claim pairing.pairs == old pairing.pairs

  start = pairing.pairs.size
  shape = sides.base.nodes[choice.argument].shape
  parents = pairing.pairs[choice.at]
  base = sides.base.nodes[parents.base]
  target = sides.target.nodes[parents.target]
  hash = base.argument_hash(base.arguments.partition_point(id => id < choice.argument))
  var ranked = List<(Affinity, NodeId)>()
  for at, id in target.arguments {
    if pairing.has_target(id) or target.argument_hash(at) != hash { continue }
    if sides.target.nodes[id].shape != shape { continue }
    if add_forced(edit pairing, sides, Pair { base: choice.argument, target: id }) {
      ranked.push((affinity_of(sides, pairing.pairs[start..]), id))
      pairing.truncate(start)
    }
  }

  ranked.dedup()
  ranked.sort_with((a, b) => a.0 > b.0)
  ranked.map(((_, id)) => id)
}
