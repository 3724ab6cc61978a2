// Finds the best few mappings. They come from three places:
// 1. Each of the most promising pairs of facts is a *seed*, which a start grows into mappings.
// 2. If those all leave out a total that could be paired, it gets one more start.
// 3. If the target is a copy, its whole mapping is added, unless the starts did as well.

import ./copies { find_copy }
import ./grow { Strategy, grow }
import ./node { NodeId }
import ./pairing { Pair, Pairing, is_part_of }
import ./partners { Limits, candidates }
import ./rules { has_a_fact, is_fact, is_mapping }
import ./score { score_of, worth }
import ./structure { Sides, Structure }

pub type Starts = Int where it >= 1

// How hard to look for a mapping.
pub data Effort {
  // How many pairs of facts to grow mappings from. Each gives one mapping or two, and there are
  // never more rivals than twice this. If they all leave out a total, which is a symmetric fact of
  // quantities, the largest gets one more start. If the target is a copy, this is also the most
  // partners that each fact is compared with in the search for its rivals.
  starts: Starts = 16,
  // How many guesses at the order of symmetric arguments can be taken back, for one pair of facts.
  // They're then matched as a copy is, or else left unpaired unless other facts decide how. As many
  // can be taken back for each piece of a copy, before it's searched like any other target.
  backtracks: Size = 1000,
}

pub data Found { pairing: Pairing, score: Int }

// It's one to one, pairs at least one fact, pairs the arguments of all that it pairs, and has the
// score that it says.
pub spec fn Found.is_valid(self, sides: Sides) -> Bool {
  is_mapping(sides, @pairing.pairs)
    and has_a_fact(sides, @pairing.pairs)
    and @score == worth(sides, @pairing.pairs)
}

// Returns the different mappings that it finds, best first. None is part of another.
pub fn search(sides: Sides, effort: Effort) -> List<Found> {
  claim every each in result { each.is_valid(sides) }

  claim every at in 1..result.size { result[at - 1].score >= result[at].score }
  claim are_rivals(result)

  whole = find_copy(sides, effort.backtracks)
  limits = limits_for(effort, is_copy: whole is not none)
  var seeds = ranked_seeds(sides, effort.starts, limits)
  var found = grow_rivals(sides, edit seeds, effort.starts, limits)
  if left_out_total(sides, seeds, found) is some(seed) {
    grow_from(edit found, sides, seed, limits)
  }

  if whole is some(pairing) { keep_if_best(edit found, sides, pairing) }

  found.sort_by(each => (-each.score, -loose_ends(sides, each.pairing)))

  // A start gives two mappings at most, so a total or a copy may have to take the place of the
  // worst. A caller can ask for any number of starts, and `min` keeps the product from overflowing.
  found.truncate(2 * min(effort.starts, found.size))
  found
}

// Nothing can beat a copy, and its rivals aren't worth the time to compare every pair of facts.
fn limits_for(effort: Effort, is_copy: Bool) -> Limits {
  Limits {
    backtracks: effort.backtracks,
    partners: if is_copy { effort.starts } else { Int.max_value() },
  }
}

// Takes a seed off the list for each start, and returns the mappings that they grow into.
fn grow_rivals(
  sides: Sides,
  edit seeds: List<Pair>,
  starts: Starts,
  limits: Limits,
) -> List<Found> {
  proved require every seed in seeds { is_fact(sides, seed.base) }
  claim every seed in seeds { is_fact(sides, seed.base) }
  claim are_rivals(result) and every each in result { each.is_valid(sides) }

  var found = List<Found>()
  for _ in 0..min(starts, seeds.size) {
    invariant are_rivals(found) and every seed in seeds { is_fact(sides, seed.base) }

    // A seed that's in a mapping already would most likely just lead to that one again.
    fresh = seeds.find_where(seed => not found.any(earlier => earlier.pairing.has(seed)))
    grow_from(edit found, sides, seeds.remove(fresh else 0), limits)
  }

  found
}

fn grow_from(edit found: List<Found>, sides: Sides, seed: Pair, limits: Limits) {
  proved require is_fact(sides, seed.base)
  proved require are_rivals(found) and every each in found { each.is_valid(sides) }
  claim are_rivals(found) and every each in found { each.is_valid(sides) }

  for strategy in Strategy.all {
    keep_if_new(edit found, sides, grow(sides, seed, strategy, limits))
  }
}

// Returns a seed for the largest total that no mapping has. Facts that only look more promising can
// take every start, and each rule out one of the total's measures.
fn left_out_total(sides: Sides, seeds: [Pair], found: [Found]) -> Pair? {
  claim if result is some(seed) { seeds.has(seed) }

  left_out = seeds.filter(seed => {
    is_total(sides.base, seed.base) and not found.any(each => each.pairing.has_base(seed.base))
  })

  try left_out.max_by(seed => sides.base.nodes[seed.base].weight)
}

// Whether a node is a symmetric fact of quantities.
fn is_total(structure: Structure, id: NodeId) -> Bool {
  node = structure.nodes[id]
  node.label is :symmetric(_)
    and node.arguments.all(argument => structure.nodes[argument].label is :quantity)
}

// The score of the best mapping that the search finds, for claims to compare with.
pub fn top_score(sides: Sides, effort: Effort) -> Int? { search(sides, effort).first()?.score }

// Each mapping has a pair that any other one lacks.
pub spec fn are_rivals(found: [Found]) -> Bool {
  every j in 0..found.size {
    every i in 0..j {
      not is_part_of(found[i].pairing.pairs, found[j].pairing.pairs)
        and not is_part_of(found[j].pairing.pairs, found[i].pairing.pairs)
    }
  }
}

// Adds a mapping, unless it's part of one that was found before. An earlier one can also be part of
// it, if that one ran out of backtracks on a fact, and is then dropped.
fn keep_if_new(edit found: List<Found>, sides: Sides, take pairing: Pairing) {
  proved require is_mapping(sides, pairing.pairs) and has_a_fact(sides, pairing.pairs)
  proved require are_rivals(found) and every each in found { each.is_valid(sides) }
  claim are_rivals(found) and every each in found { each.is_valid(sides) }

  if found.any(earlier => earlier.pairing.has_all(pairing)) { return }
  found.retain(earlier => not pairing.has_all(earlier.pairing))
  found.push(Found { score: score_of(sides, pairing.pairs), pairing })
}

// Adds a mapping if it scores more than all that were found before.
fn keep_if_best(edit found: List<Found>, sides: Sides, take pairing: Pairing) {
  proved require is_mapping(sides, pairing.pairs) and has_a_fact(sides, pairing.pairs)
  proved require are_rivals(found) and every each in found { each.is_valid(sides) }
  claim are_rivals(found) and every each in found { each.is_valid(sides) }

  score = score_of(sides, pairing.pairs)
  if found.all(each => each.score < score) { keep_if_new(edit found, sides, pairing) }
}

// Returns the pairs of facts to start from. A pair comes early if it's heavy, if much more could be
// paired around it, and if its base fact has few other partners that look as good.
fn ranked_seeds(sides: Sides, starts: Starts, limits: Limits) -> List<Pair> {
  claim every seed in result { is_fact(sides, seed.base) }

  var empty = Pairing.new(sides.base.nodes.size, sides.target.nodes.size)
  var seeds = List<(F64, Pair)>()
  for id, node in sides.base.nodes {
    invariant every (_, seed) in seeds { is_fact(sides, seed.base) }

    if not node.label.is_fact() { continue }
    var found = candidates(edit empty, sides, id, limits)
    found.sort_with((a, b) => a.affinity > b.affinity)
    for candidate in found.first_items(starts) {
      rivals = found.partition_point(other => other.affinity >= candidate.affinity)
      seeds.push((F64(node.weight + candidate.affinity.shared) / F64(rivals), candidate.pair))
    }
  }

  seeds.sort_by(((promise, _)) => -promise)
  seeds.map(((_, pair)) => pair)
}

// Counts the links from paired base facts up to unpaired ones. Of two mappings that score the same,
// the one with more of these has more of an explanation to carry over.
fn loose_ends(sides: Sides, pairing: Pairing) -> Int {
  pairing.pairs.sum(pair => {
    node = sides.base.nodes[pair.base]
    if node.label.is_leaf() { 0 } else { node.parents.count(id => not pairing.has_base(id)) }
  })
}
