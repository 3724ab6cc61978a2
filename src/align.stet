// Pairs two facts along with everything inside them, or else changes nothing.

part proofs/align

import ./isomorphism { match_terms }
import ./node { NodeId }
import ./pairing { Pair, Pairing }
import ./pattern { paired_places }
import ./rules {
  are_alike, are_paired_in_any_order, has_a_fact, is_lined_up, is_mapping, is_parallel, is_settled,
}
import ./structure { Affinity, Sides }
import ./vertex { Vertex }

// An argument of a symmetric relation, whose partner had to be guessed.
type Choice {
  // The position of the symmetric pair.
  at: Size,
  // How many pairs there were before the guess.
  size: Size,
  argument: NodeId,
  // How many partners have been tried. Keeping the list of them would take quadratic memory.
  tried: Size = 0,
}

type Progress = done | dead_end | needs(Choice)

type Outcome = paired | impossible | gave_up

// Adds a pair and all its arguments' pairs, and returns false if they don't fit those already made.
//
// Matching symmetric arguments is as hard as graph isomorphism, so this also returns false if both
// ways of guessing at them take back more than `max_backtracks` guesses.
pub fn align(edit pairing: Pairing, sides: Sides, pair: Pair, max_backtracks: Size) -> Bool {
  claim if is_parallel(sides, old pairing.pairs) { is_parallel(sides, pairing.pairs) }
  claim if result { pairing.pairs.has(pair) } else { pairing.pairs == old pairing.pairs }
  claim (old pairing.pairs).is_prefix_of(pairing.pairs)

  match align_by_affinity(edit pairing, sides, pair, max_backtracks) {
    :paired => true
    :impossible => false
    :gave_up => sides.base.nodes[pair.base].order > 1
      and align_by_color(edit pairing, sides, pair, max_backtracks)
  }
}

// This only gives up on a very regular network of quantities or facts, but it doesn't look at what
// else could be paired around them.
fn align_by_color(edit pairing: Pairing, sides: Sides, pair: Pair, max_backtracks: Size) -> Bool {
  claim if is_parallel(sides, old pairing.pairs) { is_parallel(sides, pairing.pairs) }
  claim if result { pairing.pairs.has(pair) } else { pairing.pairs == old pairing.pairs }
  claim (old pairing.pairs).is_prefix_of(pairing.pairs)

  start = pairing.pairs.size
  pairs = match_terms(pairing, sides, pair, max_backtracks) else return false
  for inner in pairs {
    if align_by_affinity(edit pairing, sides, inner, 0) is not :paired { break }
  }

  if pairing.has(pair) { return true }
  pairing.truncate(start)
  false
}

// Tries the most promising partners first. A wrong guess may only show after many more were built
// on it, and then this gives up.
fn align_by_affinity(
  edit pairing: Pairing,
  sides: Sides,
  pair: Pair,
  max_backtracks: Size,
) -> Outcome {
  claim if is_parallel(sides, old pairing.pairs) { is_parallel(sides, pairing.pairs) }
  claim if result is :paired { pairing.pairs.has(pair) } else { pairing.pairs == old pairing.pairs }
  claim (old pairing.pairs).is_prefix_of(pairing.pairs)

  spec before = pairing.pairs
  start = pairing.pairs.size
  if not add_forced(edit pairing, sides, pair) { return :impossible }
  spec forced = pairing.pairs

  var choices = List<Choice>(), backtracks = 0
  loop {
    invariant forced.is_prefix_of(pairing.pairs)
    invariant every choice in choices { choice.size >= forced.size }
    invariant if is_parallel(sides, before) {
      can_resume(sides, pairing.pairs, choices) and are_lined_up(sides, pairing.pairs)
    }

    proof stays_settled(sides, before, pairing.pairs, start)
    match next_step(pairing, sides, start) {
      :done => return :paired
      :dead_end => backtracks += 1
      :needs(choice) => choices.push(choice)
    }

    has_guessed = guess_again(edit pairing, sides, edit choices, edit backtracks)
    if not has_guessed or backtracks > max_backtracks {
      pairing.truncate(start)
      return if has_guessed { :gave_up } else { :impossible }
    }
  }
}

// Returns these pairs as a mapping, or none if they don't fit or none of them is of facts. They
// have to go from the inside out, so that nothing needs a guess.
pub fn align_all(sides: Sides, pairs: [Pair]) -> Pairing? {
  claim if result is some(pairing) {
    is_mapping(sides, pairing.pairs) and has_a_fact(sides, pairing.pairs)
  }

  var pairing = Pairing.new(sides.base.nodes.size, sides.target.nodes.size)
  for pair in pairs {
    if not align(edit pairing, sides, pair, 0) { return none }
  }

  if pairing.pairs.any(pair => sides.base.nodes[pair.base].label.is_fact()) {
    pairing
  } else {
    none
  }
}

// Adds a pair and those that follow from it with no guessing, or else changes nothing. All of them
// are added before any guess is made, since they rule most guesses out.
fn add_forced(edit pairing: Pairing, sides: Sides, pair: Pair) -> Bool {
  claim (old pairing.pairs).is_prefix_of(pairing.pairs)
  claim if result { pairing.pairs.has(pair) } else { pairing.pairs == old pairing.pairs }
  claim if result and are_lined_up(sides, old pairing.pairs) { are_lined_up(sides, pairing.pairs) }

  spec before = pairing.pairs
  start = pairing.pairs.size
  if not pairing.add(pair) { return false }

  var next = start
  while next < pairing.pairs.size {
    // The new pairs are also the queue of work, and those before `next` have had their turn.
    invariant if lined_up_to(sides, before, start) { lined_up_to(sides, pairing.pairs, next) }

    if not add_arguments(edit pairing, sides, pairing.pairs[next]) {
      pairing.truncate(start)
      return false
    }

    next += 1
  }

  true
}

// Checks that a pair's nodes could match, and pairs their arguments if those have an order.
fn add_arguments(edit pairing: Pairing, sides: Sides, pair: Pair) -> Bool {
  claim (old pairing.pairs).is_prefix_of(pairing.pairs)
  claim if result { is_lined_up(sides, pairing.pairs, pair) }

  base = sides.base.nodes[pair.base]
  target = sides.target.nodes[pair.target]
  if not can_pair(base, target) { return false }
  if base.label is :symmetric(_) {
    return fit_so_far(pairing, base.arguments, target.arguments)
      and fit_inside(pairing, sides, pair)
  }

  for at, argument in base.arguments {
    if not pairing.add(Pair { base: argument, target: target.arguments[at] }) { return false }
  }

  true
}

fn can_pair(base: Vertex, target: Vertex) -> Bool {
  claim result
    == (are_alike(base.label, target.label) and base.arguments.size == target.arguments.size)

  if base.arguments.size != target.arguments.size { return false }
  if base.label is :thing(_) { return target.label is :thing(_) }
  if base.label is :measure(_) { return target.label is :measure(_) }
  base.label == target.label
}

// Whether the arguments of two symmetric nodes are paired only with each other, if at all. If not,
// no guess at the rest can help. A symmetric node's arguments are sorted.
fn fit_so_far(pairing: Pairing, bases: [NodeId], targets: [NodeId]) -> Bool {
  var paired = 0
  for base in bases {
    target = pairing.target_of(base) else continue
    if targets.get(targets.partition_point(id => id < target)) != target { return false }
    paired += 1
  }

  paired == targets.count(id => pairing.has_target(id))
}

// Whether two symmetric nodes have the same pattern, with what's paired at the same places in it.
fn fit_inside(pairing: Pairing, sides: Sides, pair: Pair) -> Bool {
  (bases, targets) = (sides.base.nodes[..], sides.target.nodes[..])
  pattern = bases[pair.base].pattern else return true
  targets[pair.target].pattern?.whole == pattern.whole
    and paired_places(bases, pair.base, id => pairing.target_of(id))
      == paired_places(targets, pair.target, id => if pairing.has_target(id) { id } else { none })
}

// Says what the symmetric pairs from `start` on need next. The latest one is finished first, so
// that a wrong guess at an outer fact's argument shows up before more guesses are built on it.
fn next_step(pairing: Pairing, sides: Sides, start: Size) -> Progress {
  claim if result is :needs(choice) { choice.size == pairing.pairs.size }
  claim if result is :done
      and are_lined_up(sides, pairing.pairs)
      and settled_to(sides, pairing.pairs, start) {
    is_parallel(sides, pairing.pairs)
  }

  size = pairing.pairs.size
  var next: Choice? = none
  for at in reverse start..size {
    (bases, targets) = symmetric_arguments(sides, pairing.pairs[at]) else continue
    if not fit_so_far(pairing, bases, targets) { return :dead_end }
    if next is none and most_constrained(pairing, sides, bases) is some(argument) {
      next = Choice { at, size, argument }
    }
  }

  if next is some(choice) { return :needs(choice) }
  for at in start..size {
    (bases, targets) = symmetric_arguments(sides, pairing.pairs[at]) else continue
    if not are_partners(pairing, bases, targets) { return :dead_end }
  }

  :done
}

// Returns the arguments of a pair's two nodes, if they're symmetric.
fn symmetric_arguments(sides: Sides, pair: Pair) -> ([NodeId], [NodeId])? {
  base = sides.base.nodes[pair.base]
  if base.label is not :symmetric(_) { return none }
  (base.arguments[..], sides.target.nodes[pair.target].arguments[..])
}

fn are_partners(pairing: Pairing, bases: [NodeId], targets: [NodeId]) -> Bool {
  claim if result { are_paired_in_any_order(pairing.pairs, bases, targets) }

  for base in bases {
    target = pairing.target_of(base) else return false
    if bases.count(id => id == base) != targets.count(id => id == target) { return false }
  }

  true
}

// Returns the unpaired argument that's likely to have the fewest possible partners.
fn most_constrained(pairing: Pairing, sides: Sides, arguments: [NodeId]) -> NodeId? {
  unpaired = arguments.filter(id => not pairing.has_base(id))
  unpaired.max_by(id => (is_anchored(pairing, sides, id), sides.base.nodes[id].weight))
}

// Whether a base node is paired, or has something inside it that is. A measure doesn't count, since
// it says little about where in the target to look.
// allow(may-not-terminate): an argument comes before its node, and nesting is limited.
fn is_anchored(pairing: Pairing, sides: Sides, id: NodeId) -> Bool {
  base = sides.base.nodes[id]
  if base.label is :measure(_) { return false }
  pairing.has_base(id) or base.arguments.any(argument => is_anchored(pairing, sides, argument))
}

// Moves the latest choice on to its next partner, or drops it and does so for the one before.
// Returns false if they've all run out.
fn guess_again(
  edit pairing: Pairing,
  sides: Sides,
  edit choices: List<Choice>,
  edit backtracks: Int,
) -> Bool {
  spec was_resumable = can_resume(sides, old pairing.pairs, old choices)

  claim if was_resumable and result {
    are_lined_up(sides, pairing.pairs) and can_resume(sides, pairing.pairs, choices)
  }

  claim every size: Size {
    if size <= old pairing.pairs.size and every choice in old choices { choice.size >= size } {
      (old pairing.pairs)[..size].is_prefix_of(pairing.pairs)
        and every choice in choices { choice.size >= size }
    }
  }

  while choices.pop() is some(choice) {
    invariant if was_resumable { can_resume(sides, pairing.pairs, choices) }
    invariant every size: Size {
      if size <= old pairing.pairs.size and every each in old choices { each.size >= size } {
        (old pairing.pairs)[..size].is_prefix_of(pairing.pairs)
          and every each in choices { each.size >= size }
      }
    }

    pairing.truncate(choice.size)
    partners = partners_for(edit pairing, sides, choice)
    spec before = pairing.pairs
    for next in choice.tried..partners.size {
      invariant pairing.pairs == before

      if add_forced(edit pairing, sides, Pair { base: choice.argument, target: partners[next] }) {
        choices.push(Choice { ..choice, tried: next + 1 })
        return true
      }
    }

    backtracks += 1
  }

  false
}

// Returns the target's arguments that a choice could pick, the likeliest first.
fn partners_for(edit pairing: Pairing, sides: Sides, choice: Choice) -> List<NodeId> {
  claim pairing.pairs == old pairing.pairs

  start = pairing.pairs.size
  shape = sides.base.nodes[choice.argument].shape
  parents = pairing.pairs[choice.at]
  base = sides.base.nodes[parents.base]
  target = sides.target.nodes[parents.target]
  hash = base.argument_hash(base.arguments.partition_point(id => id < choice.argument))
  var ranked = List<(Affinity, NodeId)>()
  for at, id in target.arguments {
    if pairing.has_target(id) or target.argument_hash(at) != hash { continue }
    if sides.target.nodes[id].shape != shape { continue }
    if add_forced(edit pairing, sides, Pair { base: choice.argument, target: id }) {
      ranked.push((affinity_of(sides, pairing.pairs[start..]), id))
      pairing.truncate(start)
    }
  }

  ranked.dedup()
  ranked.sort_with((a, b) => a.0 > b.0)
  ranked.map(((_, id)) => id)
}

pub fn affinity_of(sides: Sides, pairs: [Pair]) -> Affinity {
  var affinity = Affinity {}
  for pair in pairs {
    affinity.add(sides.base.nodes[pair.base], sides.target.nodes[pair.target])
  }

  affinity
}
