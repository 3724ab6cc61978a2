// Settles ties by the things' names. A *namesake* is a thing that's paired with one of its name.
//
// This comes after the search, which never sees the names, and leaves its list of scores as it was.
// That's why renaming can't change a score.

part proofs/namesakes

import ./glossary { Link, is_alike }
import ./lists { has_one_order }
import ./node { NodeId }
import ./pairing { Pair, Pairing }
import ./reading { Reading }
import ./rules { has_a_fact, is_mapping }
import ./score { score_of }
import ./search { Found, are_rivals }
import ./situation { Situation, has_its_kind, is_found_again }
import ./structure { Sides }
import ./translation { Translation }

pub spec fn is_namesake(base: Situation, target: Situation, pair: Pair) -> Bool {
  base.node_at(pair.base).label is :thing(_)
    and target.node_at(pair.target).label is :thing(_)
    and base.name_at(pair.base) == target.name_at(pair.target)
}

pub spec fn namesakes(base: Situation, target: Situation, pairs: [Pair]) -> Int {
  pairs.count(pair => is_namesake(base, target, pair))
}

pub spec fn share_no_name(base: Situation, target: Situation) -> Bool {
  every name: Text { not (base.has(:thing(name)) and target.has(:thing(name))) }
}

// Puts the rivals with more namesakes first among those that tie, and looks for a mapping that ties
// with the best and has more still. The situations are the standard ones, which the sides mirror.
pub fn favor_namesakes(
  base: Situation,
  target: Situation,
  sides: Sides,
  take rivals: List<Found>,
) -> List<Found> {
  proved require are_ranked(sides, rivals)
  claim are_ranked(sides, result) and have_the_same_scores(result, old rivals)
  claim every j, later in result {
    every i in 0..j {
      if result[i].score == later.score {
        namesakes(base, target, result[i].pairing.pairs)
          >= namesakes(base, target, later.pairing.pairs)
      }
    }
  } by {
    counts_namesakes(base, target, same_names_in(base, target), result[i].pairing.pairs)
    counts_namesakes(base, target, same_names_in(base, target), later.pairing.pairs)
  }

  claim if share_no_name(base, target) { identical(result, old rivals) }

  same_names = same_names_in(base, target)
  if rivals.is_empty() or same_names.all(id => id is none) { return rivals }

  put_in_order(edit rivals, sides, same_names)
  if as_themselves(base, target, sides, same_names) is some(pairing) {
    offer(edit rivals, sides, same_names, pairing)
  }

  if after_trades(target, sides, same_names, rivals[0].pairing) is some(pairing) {
    offer(edit rivals, sides, same_names, pairing)
  }

  rivals
}

// Returns, for each of the base's nodes that's a thing, the target's thing of the same name.
fn same_names_in(base: Situation, target: Situation) -> List<NodeId?> {
  claim every pair: Pair { is_listed(result, pair) == is_namesake(base, target, pair) }
  claim if share_no_name(base, target) {
    every id in result { id is none }
  }

  List.filled_by(base.nodes.size, id => same_name(base, target, id))
}

fn same_name(base: Situation, target: Situation, id: NodeId) -> NodeId? {
  claim every other: NodeId {
    (result == other) == is_namesake(base, target, Pair { base: id, target: other })
  } by {
    if target.is_term(other) { is_found_again(target, other) }
    if result is not none { has_its_kind(target, :thing(base.name_at(id))) }
  }

  claim if share_no_name(base, target) { result is none } by {
    if base.is_term(id) { is_found_again(base, id) }
  }

  if base.nodes.key_at(id).label is :thing(_) { target.find(:thing(base.name(id))) } else { none }
}

// The sort is stable, so the search's own order decides the ties that are left.
fn put_in_order(edit rivals: List<Found>, sides: Sides, same_names: [NodeId?]) {
  proved require are_ranked(sides, rivals)
  claim are_ranked(sides, rivals) and have_the_same_scores(rivals, old rivals)
  claim are_in_order(same_names, rivals)

  spec before = rivals
  rivals.sort_by(each => (-each.score, -count_namesakes(same_names, each.pairing)))
  proof sort_to_the_same_scores(rivals, before)
}

fn count_namesakes(same_names: [NodeId?], pairing: Pairing) -> Int {
  claim result == listed(same_names, pairing.pairs)

  pairing.pairs.count(pair => same_names[pair.base] == pair.target)
}

// Pairs each fact that both situations mention with itself.
fn as_themselves(
  base: Situation,
  target: Situation,
  sides: Sides,
  same_names: [NodeId?],
) -> Pairing? {
  claim if result is some(made) {
    is_mapping(sides, made.pairs) and has_a_fact(sides, made.pairs)
  }

  partners = List<NodeId?>.filled_by(base.nodes.size, id => {
    node = base.nodes.key_at(id)
    if node.label is :measure(_) { try target.nodes.position(node) } else { same_names[id] }
  })

  Translation.of(sides, target.nodes, partners).pairing()
}

// Has each paired thing trade partners with the one that holds its name, wherever that leaves the
// same facts of the base paired. That other thing was no namesake, so each trade is a gain.
fn after_trades(
  target: Situation,
  sides: Sides,
  same_names: [NodeId?],
  pairing: Pairing,
) -> Pairing? {
  claim if result is some(made) {
    is_mapping(sides, made.pairs) and has_a_fact(sides, made.pairs)
  }

  partners = List.filled_by(same_names.size, id => pairing.target_of(id))
  var translation = Translation.of(sides, target.nodes, partners)
  var holders = Map.of(pairing.pairs, pair => (pair.target, pair.base)), has_traded = true

  // One trade can make way for another that was refused.
  while replace(edit has_traded, false) {
    for id, same_name in same_names {
      wanted = same_name else continue
      held = translation.images[id] else continue
      other = holders.get(wanted) else continue
      if other != id and translation.trade(id, other) {
        holders[held] = other
        holders[wanted] = id
        has_traded = true
      }
    }
  }

  translation.pairing()
}

// Puts a mapping first if it ties with the best and has more namesakes, and then drops the last
// rival with that score. One that scores more is refused, since only the names led to it.
fn offer(edit rivals: List<Found>, sides: Sides, same_names: [NodeId?], take pairing: Pairing) {
  proved require is_mapping(sides, pairing.pairs) and has_a_fact(sides, pairing.pairs)
  proved require are_ranked(sides, rivals) and are_in_order(same_names, rivals)
  claim are_ranked(sides, rivals) and are_in_order(same_names, rivals)
  claim have_the_same_scores(rivals, old rivals)

  score = score_of(sides, pairing.pairs)
  if score != rivals[0].score { return }
  if count_namesakes(same_names, pairing) <= count_namesakes(same_names, rivals[0].pairing) {
    return
  }

  // A rival can be part of it only if that one ran out of backtracks on a fact. Dropping it would
  // change the scores, so the tie is missed.
  if rivals.any(each => pairing.has_all(each.pairing) or each.pairing.has_all(pairing)) { return }

  _ = rivals.remove(rivals.partition_point(each => each.score == score) - 1)
  rivals.insert(0, Found { pairing, score })
}
