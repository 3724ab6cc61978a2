// Settles ties by the things' names. A *namesake* is a thing that's paired with one of its own
// name.
//
// This comes after the search, which never sees the names, and leaves its list of scores as it was.
// That's why renaming can't change a score.

import ./node { NodeId }
import ./pairing { Pairing }
import ./search { Found }
import ./situation { Situation }

// Puts the rivals with more namesakes first among those that tie. The situations are the standard
// ones, whose nodes the search was given.
pub fn favor_namesakes(
  base: Situation,
  target: Situation,
  take rivals: List<Found>,
) -> List<Found> {
  same_names = same_names_in(base, target)
  if same_names.all(id => id is none) { return rivals }

  rivals.sort_by(each => (-each.score, -count_namesakes(same_names, each.pairing)))
  rivals
}

// Returns, for each of the base's nodes that's a thing, the target's thing of the same name.
fn same_names_in(base: Situation, target: Situation) -> List<NodeId?> {
  List.filled_by(base.nodes.size, id => {
    if base.nodes.key_at(id).label is :thing(_) { target.find(:thing(base.name(id))) } else { none }
  })
}

fn count_namesakes(same_names: [NodeId?], pairing: Pairing) -> Int {
  pairing.pairs.count(pair => same_names[pair.base] == pair.target)
}
