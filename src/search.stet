// Finds the best few mappings, by growing one from each of the most promising pairs of facts, and
// by checking whether the target is a copy.

import ./copies { find_copy }
import ./grow { Strategy, grow }
import ./node { NodeId }
import ./pairing { Pair, Pairing, is_part_of }
import ./partners { Limits, candidates }
import ./rules { has_a_fact, is_fact, is_mapping }
import ./score { score_of, worth }
import ./structure { Sides, Structure }

pub type Starts = Int where it >= 1

// How hard to look for a mapping.
pub data Effort {
  // How many pairs of facts to grow mappings from. Each gives one mapping or two.
  starts: Starts = 16,
  // How many guesses at the order of symmetric arguments can be taken back, for one pair of facts.
  // They're then matched as a copy is, or else left unpaired unless other facts decide how. As many
  // can be taken back for each piece of a copy, before it's searched like any other target.
  backtracks: Size = 1000,
}

pub data Found { pairing: Pairing, score: Int }

// It's one to one, pairs at least one fact, pairs the arguments of all that it pairs, and has the
// score that it says.
pub spec fn Found.is_valid(self, sides: Sides) -> Bool {
  is_mapping(sides, @pairing.pairs)
    and has_a_fact(sides, @pairing.pairs)
    and @score == worth(sides, @pairing.pairs)
}

// Returns the different mappings that it finds, best first. None is part of another.
pub fn search(sides: Sides, effort: Effort) -> List<Found> {
  claim every each in result { each.is_valid(sides) }

  claim every at in 1..result.size { result[at - 1].score >= result[at].score }
  claim are_rivals(result)

  // Nothing can beat a copy, and its rivals aren't worth the time to compare every pair of facts.
  whole = find_copy(sides, effort.backtracks)
  var limits = Limits { backtracks: effort.backtracks }
  if whole is not none { limits.partners = effort.starts }

  var found = grow_rivals(sides, effort.starts, limits)
  if whole is some(pairing) {
    best = score_of(sides, pairing.pairs)
    if found.all(each => each.score < best) { keep_if_new(edit found, sides, pairing) }
  }

  found.sort_by(each => (-each.score, -loose_ends(sides, each.pairing)))

  // A start gives two mappings at most, so a copy or a total may have to take the place of the
  // worst.
  if found.size - effort.starts > effort.starts { found.truncate(2 * effort.starts) }
  found
}

fn grow_rivals(sides: Sides, starts: Starts, limits: Limits) -> List<Found> {
  claim are_rivals(result) and every each in result { each.is_valid(sides) }

  var seeds = ranked_seeds(sides, starts, limits), found = List<Found>()
  for _ in 0..min(starts, seeds.size) {
    invariant are_rivals(found) and every seed in seeds { is_fact(sides, seed.base) }

    // A seed that's in a mapping already would most likely just lead to that one again.
    fresh = seeds.find_where(seed => not found.any(earlier => earlier.pairing.has(seed)))
    grow_from(edit found, sides, seeds.remove(fresh else 0), limits)
  }

  // Facts that only look more promising can take every start, and each rule out a total's measure.
  left_out = seeds.filter(seed => {
    is_total(sides.base, seed.base) and not found.any(each => each.pairing.has_base(seed.base))
  })

  if left_out.max_by(seed => sides.base.nodes[seed.base].weight) is some(seed) {
    grow_from(edit found, sides, seed, limits)
  }

  found
}

fn grow_from(edit found: List<Found>, sides: Sides, seed: Pair, limits: Limits) {
  proved require is_fact(sides, seed.base)
  proved require are_rivals(found) and every each in found { each.is_valid(sides) }
  claim are_rivals(found) and every each in found { each.is_valid(sides) }

  for strategy in Strategy.all {
    keep_if_new(edit found, sides, grow(sides, seed, strategy, limits))
  }
}

// Whether a node is a symmetric fact of quantities.
fn is_total(structure: Structure, id: NodeId) -> Bool {
  node = structure.nodes[id]
  node.label is :symmetric(_)
    and node.arguments.all(argument => structure.nodes[argument].label is :quantity)
}

// The score of the best mapping that the search finds, for claims to compare with.
pub fn top_score(sides: Sides, effort: Effort) -> Int? { search(sides, effort).first()?.score }

// Each mapping has a pair that any other one lacks.
pub spec fn are_rivals(found: [Found]) -> Bool {
  every j in 0..found.size {
    every i in 0..j {
      not is_part_of(found[i].pairing.pairs, found[j].pairing.pairs)
        and not is_part_of(found[j].pairing.pairs, found[i].pairing.pairs)
    }
  }
}

// Adds a mapping, unless it's part of one that was found before. An earlier one can also be part of
// it, if that one ran out of backtracks on a fact, and is then dropped.
fn keep_if_new(edit found: List<Found>, sides: Sides, take pairing: Pairing) {
  proved require is_mapping(sides, pairing.pairs) and has_a_fact(sides, pairing.pairs)
  proved require are_rivals(found) and every each in found { each.is_valid(sides) }
  claim are_rivals(found) and every each in found { each.is_valid(sides) }

  if found.any(earlier => earlier.pairing.has_all(pairing)) { return }
  found.retain(earlier => not pairing.has_all(earlier.pairing))
  found.push(Found { score: score_of(sides, pairing.pairs), pairing })
}

// Returns the pairs of facts to start from. A pair comes early if it's heavy, if much more could be
// paired around it, and if its base fact has few other partners that look as good.
fn ranked_seeds(sides: Sides, starts: Starts, limits: Limits) -> List<Pair> {
  claim every seed in result { is_fact(sides, seed.base) }

  var empty = Pairing.new(sides.base.nodes.size, sides.target.nodes.size)
  var seeds = List<(F64, Pair)>()
  for id, node in sides.base.nodes {
    invariant every (_, seed) in seeds { is_fact(sides, seed.base) }

    if not node.label.is_fact() { continue }
    var found = candidates(edit empty, sides, id, limits)
    found.sort_with((a, b) => a.affinity > b.affinity)
    for candidate in found.first_items(starts) {
      rivals = found.partition_point(other => other.affinity >= candidate.affinity)
      seeds.push((F64(node.weight + candidate.affinity.shared) / F64(rivals), candidate.pair))
    }
  }

  seeds.sort_by(((promise, _)) => -promise)
  seeds.map(((_, pair)) => pair)
}

// Counts the links from paired base facts up to unpaired ones. Of two mappings that score the same,
// the one with more of these has more of an explanation to carry over.
fn loose_ends(sides: Sides, pairing: Pairing) -> Int {
  pairing.pairs.sum(pair => {
    node = sides.base.nodes[pair.base]
    if node.label.is_leaf() { 0 } else { node.parents.count(id => not pairing.has_base(id)) }
  })
}
