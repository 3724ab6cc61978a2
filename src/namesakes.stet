// Settles ties by the things' names. A *namesake* is a thing that's paired with one of its name.
//
// This comes after the search, which never sees the names, and leaves its list of scores as it was.
// That's why renaming can't change a score.

import ./node { NodeId }
import ./pairing { Pairing }
import ./score { score_of }
import ./search { Found }
import ./situation { Situation }
import ./structure { Sides }
import ./translation { Translation }

// Puts the rivals with more namesakes first among those that tie, and looks for a mapping that ties
// with the best and has more still. The situations are the standard ones, which the sides mirror.
pub fn favor_namesakes(
  base: Situation,
  target: Situation,
  sides: Sides,
  take rivals: List<Found>,
) -> List<Found> {
  same_names = same_names_in(base, target)
  if rivals.is_empty() or same_names.all(id => id is none) { return rivals }

  rivals.sort_by(each => (-each.score, -count_namesakes(same_names, each.pairing)))
  if as_themselves(base, target, sides, same_names) is some(pairing) {
    offer(edit rivals, sides, same_names, pairing)
  }

  if after_trades(target, sides, same_names, rivals[0].pairing) is some(pairing) {
    offer(edit rivals, sides, same_names, pairing)
  }

  rivals
}

// Returns, for each of the base's nodes that's a thing, the target's thing of the same name.
fn same_names_in(base: Situation, target: Situation) -> List<NodeId?> {
  List.filled_by(base.nodes.size, id => {
    if base.nodes.key_at(id).label is :thing(_) { target.find(:thing(base.name(id))) } else { none }
  })
}

fn count_namesakes(same_names: [NodeId?], pairing: Pairing) -> Int {
  pairing.pairs.count(pair => same_names[pair.base] == pair.target)
}

// Pairs each fact that both situations mention with itself.
fn as_themselves(
  base: Situation,
  target: Situation,
  sides: Sides,
  same_names: [NodeId?],
) -> Pairing? {
  partners = List<NodeId?>.filled_by(base.nodes.size, id => {
    node = base.nodes.key_at(id)
    if node.label is :measure(_) { try target.nodes.position(node) } else { same_names[id] }
  })

  Translation.of(sides, target.nodes, partners).pairing()
}

// Has each paired thing trade partners with the one that holds its name, wherever that leaves the
// same facts of the base paired. That other thing was no namesake, so each trade is a gain.
fn after_trades(
  target: Situation,
  sides: Sides,
  same_names: [NodeId?],
  pairing: Pairing,
) -> Pairing? {
  partners = List.filled_by(same_names.size, id => pairing.target_of(id))
  var translation = Translation.of(sides, target.nodes, partners)
  var holders = Map.of(pairing.pairs, pair => (pair.target, pair.base)), has_traded = true

  // One trade can make way for another that was refused.
  while replace(edit has_traded, false) {
    for id, same_name in same_names {
      wanted = same_name else continue
      held = translation.images[id] else continue
      other = holders.get(wanted) else continue
      if other != id and translation.trade(id, other) {
        holders[held] = other
        holders[wanted] = id
        has_traded = true
      }
    }
  }

  translation.pairing()
}

// Puts a mapping first if it ties with the best and has more namesakes, and then drops the last
// rival with that score. One that scores more is refused, since only the names led to it.
fn offer(edit rivals: List<Found>, sides: Sides, same_names: [NodeId?], take pairing: Pairing) {
  score = score_of(sides, pairing.pairs)
  if score != rivals[0].score { return }
  if count_namesakes(same_names, pairing) <= count_namesakes(same_names, rivals[0].pairing) {
    return
  }

  // A rival can be part of it only if that one ran out of backtracks on a fact. Dropping it would
  // change the scores, so the tie is missed.
  if rivals.any(each => pairing.has_all(each.pairing) or each.pairing.has_all(pairing)) { return }

  _ = rivals.remove(rivals.count(each => each.score == score) - 1)
  rivals.insert(0, Found { pairing, score })
}
