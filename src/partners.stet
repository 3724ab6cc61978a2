// Finds the target's facts that one of the base's could be paired with, given the pairs so far.

import ./align { align }
import ./node { NodeId }
import ./pairing { Pair, Pairing }
import ./structure { Affinity, Sides, affinity_of, are_same_measure }

// For one base fact, how many guesses can be taken back on each partner, and how many partners that
// fit are compared.
pub data Limits { backtracks: Size, partners: Int = Int.max_value() }

// A pair of facts that fits a pairing, and how promising the pairs are that it would add.
pub data Candidate { pair: Pair, affinity: Affinity }

// Returns the ways to pair an unpaired base fact that fit the pairing, which is left as it was.
pub fn candidates(
  edit pairing: Pairing,
  sides: Sides,
  base: NodeId,
  limits: Limits,
) -> List<Candidate> {
  claim every candidate in result { candidate.pair.base == base }
  claim pairing.pairs == old pairing.pairs

  candidates_until(edit pairing, sides, base, limits, (_, _) => false)
}

// Returns the first of the candidates with the most affinity. It stops at one that can't be beaten,
// which spares it most of the work where many facts are alike.
pub fn best_candidate(edit pairing: Pairing, sides: Sides, base: NodeId, limits: Limits) -> Pair? {
  claim pairing.pairs == old pairing.pairs

  found = candidates_until(edit pairing, sides, base, limits, (added, affinity) => {
    is_unbeatable(sides, added, affinity)
  })

  found.max_by(candidate => candidate.affinity)?.pair
}

// Tries each free partner in turn. `is_last` is given the pairs that a candidate would add.
fn candidates_until(
  edit pairing: Pairing,
  sides: Sides,
  base: NodeId,
  limits: Limits,
  is_last: fn([Pair], Affinity) -> Bool,
) -> List<Candidate> {
  claim every candidate in result { candidate.pair.base == base }
  claim pairing.pairs == old pairing.pairs

  start = pairing.pairs.size
  var found = List<Candidate>()
  same_shape = sides.target.by_shape.get(sides.base.nodes[base].shape) else return found
  for target in nearby_targets(pairing, sides, base) else same_shape {
    if pairing.has_target(target) { continue }
    pair = Pair { base, target }
    if not align(edit pairing, sides, pair, limits.backtracks) { continue }
    affinity = affinity_of(sides, pairing.pairs[start..])
    stops = is_last(pairing.pairs[start..], affinity)
    found.push(Candidate { pair, affinity })
    pairing.truncate(start)
    if stops or found.size >= limits.partners { break }
  }

  found
}

// Whether each measure among these pairs has its own name, and they share all their surroundings
// but for the base's facts of shapes that the target lacks, which no partner could share.
fn is_unbeatable(sides: Sides, pairs: [Pair], affinity: Affinity) -> Bool {
  var hopeless = 0
  for pair in pairs {
    base = sides.base.nodes[pair.base]
    if base.label is :measure(_) and not are_same_measure(base, sides.target.nodes[pair.target]) {
      return false
    }

    for role in base.roles {
      if not sides.target.by_shape.has(role.parent_shape) { hopeless += role.weight }
    }
  }

  affinity.minus_unshared == -hopeless
}

// Returns the only target nodes that a base node could be paired with, given what's paired inside
// it. Returns none if nothing there narrows them down.
// allow(may-not-terminate): an argument comes before its node, and nesting is limited.
fn nearby_targets(pairing: Pairing, sides: Sides, id: NodeId) -> List<NodeId>? {
  base = sides.base.nodes[id]
  if base.label is :measure(_) { return none }
  if pairing.target_of(id) is some(target) { return [target] }

  nodes = sides.target.nodes
  by_argument = base.arguments.filter_map(argument => nearby_targets(pairing, sides, argument))
  narrowest = try by_argument.min_by(targets => targets.sum(target => nodes[target].parents.size))
  var parents = narrowest.flat_map(target => {
    nodes[target].parents.filter(parent => nodes[parent].shape == base.shape)
  })

  parents.sort()
  parents.dedup()
  parents
}
