// What holds of the rivals while their ties are settled.

part of namesakes

// This is what the search promises.
spec fn are_ranked(sides: Sides, rivals: [Found]) -> Bool {
  are_rivals(rivals) and is_best_first(rivals) and every each in rivals { each.is_valid(sides) }
}

spec fn is_best_first(rivals: [Found]) -> Bool {
  every j, later in rivals {
    every i in 0..j { rivals[i].score >= later.score }
  }
}

spec fn have_the_same_scores(rivals: [Found], others: [Found]) -> Bool {
  rivals.size == others.size and every at, each in rivals { each.score == others[at].score }
}

spec fn is_listed(same_names: [NodeId?], pair: Pair) -> Bool {
  same_names.get(pair.base) is some(some(target)) and target == pair.target
}

spec fn listed(same_names: [NodeId?], pairs: [Pair]) -> Int {
  pairs.count(pair => is_listed(same_names, pair))
}

spec fn are_in_order(same_names: [NodeId?], rivals: [Found]) -> Bool {
  every j, later in rivals {
    every i in 0..j {
      if rivals[i].score == later.score {
        listed(same_names, rivals[i].pairing.pairs) >= listed(same_names, later.pairing.pairs)
      }
    }
  }
}

proof fn sort_to_the_same_scores(rivals: [Found], others: [Found]) {
  require is_permutation(rivals, others), is_best_first(rivals), is_best_first(others)
  claim have_the_same_scores(rivals, others)

  (own, other) = (rivals.map(each => -each.score), others.map(each => -each.score))
  has_one_order(own, other)
  has_one_order(other, other)
}

proof fn counts_namesakes(
  base: Situation,
  target: Situation,
  same_names: [NodeId?],
  pairs: [Pair],
) {
  require every pair: Pair {
    is_listed(same_names, pair) == is_namesake(base, target, pair)
  }

  claim listed(same_names, pairs) == namesakes(base, target, pairs)
  claim if every id in same_names { id is none } { namesakes(base, target, pairs) == 0 }
}

// The namesakes among a mapping's nodes are those that the caller sees in its list of things.
pub proof fn spells_its_namesakes(link: Link, sides: Sides, ordered: [Pair]) {
  require link.is_mapping(sides), is_permutation(ordered, link.pairs)

  spec (base, target) = (link.base.standard(), link.target.standard())
  claim link.glossary(ordered).things.count(pair => pair.base == pair.target)
    == namesakes(base, target, link.pairs)

  prove every pair in ordered {
    is_namesake(base, target, pair)
      == (link.kind(pair) is :thing and link.names(pair).base == link.names(pair).target)
  } by {
    is_alike(link, sides, pair)
  }

  prove link.glossary(ordered).things.count(pair => pair.base == pair.target)
    == namesakes(base, target, ordered)
}

// A vocabulary brings in no name of a thing.
pub proof fn standard_names_are_written(base: Reading, target: Reading) {
  claim if share_no_name(base.written, target.written) {
    share_no_name(base.standard(), target.standard())
  }

  prove every name: Text {
    if base.standard().has(:thing(name)) and target.standard().has(:thing(name)) {
      base.written.has(:thing(name)) and target.written.has(:thing(name))
    }
  } by {
    is_written(base, name)
    is_written(target, name)  // The same goes for the other side.
  }
}

proof fn is_written(side: Reading, name: Text) {
  require side.standard().has(:thing(name))
  claim side.written.has(:thing(name))

  reading.is_found_again(side, side.standard().graph().id_of(:thing(name)))
}
