// Carries the rules of a mapping over from nodes to names and terms.

part of glossary

// No two nodes read the same.
pub proof fn reads_as_one(reading: Reading, a: NodeId, b: NodeId) {
  require a < reading.size(), b < reading.size()

  spec (first, second) = (reading.node_at(a).label, reading.node_at(b).label)
  claim if reading.is_term(a) and reading.is_term(b) and reading.term_at(a) == reading.term_at(b) {
    a == b
  }

  claim if first is :thing(_) and second is :thing(_) and reading.name_at(a) == reading.name_at(b) {
    a == b
  }

  claim if first is :measure(_)
      and second is :measure(_)
      and reading.name_at(a) == reading.name_at(b) {
    a == b
  }

  // Each term leads back to its own node, so equal terms lead to the same one.
  if reading.is_term(a) and reading.is_term(b) {
    is_found_again(reading, a)
    is_found_again(reading, b)
  }
}

pub proof fn is_alike(link: Link, sides: Sides, pair: Pair) {
  require link.is_mapping(sides), link.pairs.has(pair)
  claim pair.base < link.base.size() and pair.target < link.target.size()
  claim are_alike(link.base.node_at(pair.base).label, link.target.node_at(pair.target).label)
}

proof fn reads_apart(link: Link, sides: Sides, a: Pair, b: Pair) {
  require link.is_mapping(sides), link.pairs.has(a), link.pairs.has(b)
  require a.base != b.base, a.target != b.target, link.kind(a) == link.kind(b)
  claim if link.kind(a) is :term {
    link.terms(a).base != link.terms(b).base and link.terms(a).target != link.terms(b).target
  } else {
    link.names(a).base != link.names(b).base and link.names(a).target != link.names(b).target
  }

  is_alike(link, sides, a)
  reads_as_one(link.base, a.base, b.base)
  reads_as_one(link.target, a.target, b.target)
}

proof fn kind_has_no_repeats(link: Link, sides: Sides, pairs: [Pair], kind: Kind) {
  require link.is_mapping(sides), is_one_to_one(pairs)
  require every pair in pairs { link.pairs.has(pair) and link.kind(pair) == kind }
  claim if kind is :term {
    has_no_repeats(pairs.map(pair => link.terms(pair)))
  } else {
    has_no_repeats(pairs.map(pair => link.names(pair)))
  }

  prove every j, b in pairs {
    every i in 0..j {
      if kind is :term {
        link.terms(pairs[i]).base != link.terms(b).base
          and link.terms(pairs[i]).target != link.terms(b).target
      } else {
        link.names(pairs[i]).base != link.names(b).base
          and link.names(pairs[i]).target != link.names(b).target
      }
    }
  } by {
    reads_apart(link, sides, pairs[i], b)
  }
}

pub proof fn spells_it_once(link: Link, sides: Sides, ordered: [Pair]) {
  require link.is_mapping(sides), is_permutation(ordered, link.pairs)

  spec glossary = link.glossary(ordered)
  claim link.is_spelled_by(glossary)
  claim has_no_repeats(glossary.things)
    and has_no_repeats(glossary.measures)
    and has_no_repeats(glossary.terms)

  permutation_has_same_items(ordered, link.pairs)
  prove is_one_to_one(ordered)
  kind_has_no_repeats(link, sides, ordered.filter(pair => link.kind(pair) is :thing), :thing)
  kind_has_no_repeats(link, sides, ordered.filter(pair => link.kind(pair) is :measure), :measure)
  kind_has_no_repeats(link, sides, ordered.filter(pair => link.kind(pair) is :term), :term)
}

proof fn counts_alike(reading: Reading, ids: [NodeId], id: NodeId) {
  require reading.is_term(id), every each in ids { reading.is_term(each) }
  claim ids.map(each => reading.term_at(each)).count_of(reading.term_at(id)) == ids.count_of(id)

  if ids.last() is some(last) {
    counts_alike(reading, ids[..ids.size - 1], id)
    reads_as_one(reading, last, id)
  }
}

proof fn spells_its_terms(link: Link, sides: Sides, glossary: Glossary, pair: Pair) {
  require link.is_mapping(sides), link.is_spelled_by(glossary)
  require link.pairs.has(pair), link.base.is_term(pair.base)
  claim glossary.has(link.base.term_at(pair.base), link.target.term_at(pair.target))

  is_alike(link, sides, pair)
  is_found_again(link.base, pair.base)
  is_found_again(link.target, pair.target)
}

proof fn keeps_the_order(
  link: Link,
  sides: Sides,
  glossary: Glossary,
  bases: [NodeId],
  targets: [NodeId],
) {
  require link.is_mapping(sides), link.is_spelled_by(glossary), bases.size == targets.size
  require every at, base in bases {
    link.base.is_term(base) and link.pairs.has(Pair { base, target: targets[at] })
  }

  claim glossary.has_in_order(
    bases.map(id => link.base.term_at(id)),
    targets.map(id => link.target.term_at(id)),
  )

  prove every at, base in bases {
    glossary.has(link.base.term_at(base), link.target.term_at(targets[at]))
  } by {
    spells_its_terms(link, sides, glossary, Pair { base, target: targets[at] })
  }
}

proof fn keeps_some_order(
  link: Link,
  sides: Sides,
  glossary: Glossary,
  bases: [NodeId],
  targets: [NodeId],
) {
  require link.is_mapping(sides), link.is_spelled_by(glossary), bases.size == targets.size
  require every id in bases { link.base.is_term(id) },
    every id in targets { link.target.is_term(id) }
  require are_paired_in_any_order(link.pairs, bases, targets)

  spec from = bases.map(id => link.base.term_at(id))
  spec to = targets.map(id => link.target.term_at(id))
  claim glossary.has_in_any_order(from, to)

  prove every i, base in bases {
    every j, target in targets {
      if link.pairs.has(Pair { base, target })
          and bases.count_of(base) == targets.count_of(target) {
        glossary.has(from[i], to[j]) and from.count_of(from[i]) == to.count_of(to[j])
      }
    }
  } by {
    counts_alike(link.base, bases, base)
    spells_its_terms(link, sides, glossary, Pair { base, target })
  }
}

proof fn is_reordered(reading: Reading, id: NodeId) {
  require reading.node_at(id).label is :symmetric(_)
  claim is_permutation(reading.node_at(id).arguments, reading.inner_ids(id))

  prove reading.node_at(id).arguments == ascending(reading.inner_ids(id))
}

proof fn reorders(pairs: [Pair], bases: [NodeId], targets: [NodeId], from: [NodeId], to: [NodeId]) {
  require are_paired_in_any_order(pairs, bases, targets)
  require is_permutation(bases, from), is_permutation(targets, to)
  claim are_paired_in_any_order(pairs, from, to)
}

proof fn pairs_its_arguments(link: Link, sides: Sides, glossary: Glossary, pair: Pair) {
  require link.is_mapping(sides), link.is_spelled_by(glossary)
  require link.pairs.has(pair), link.kind(pair) is :term
  claim glossary.is_parallel(
    link.base.outline(link.terms(pair).base),
    link.target.outline(link.terms(pair).target),
  )

  is_alike(link, sides, pair)
  (base, target) = (link.base.node_at(pair.base), link.target.node_at(pair.target))
  (bases, targets) = (link.base.inner_ids(pair.base), link.target.inner_ids(pair.target))
  is_found_again(link.base, pair.base)
  is_found_again(link.target, pair.target)
  prove is_lined_up(sides, link.pairs, pair) and is_settled(sides, link.pairs, pair)
  if base.label is :symmetric(_) {
    // The nodes keep their arguments sorted, and the terms keep them as they were written.
    is_reordered(link.base, pair.base)
    is_reordered(link.target, pair.target)
    reorders(link.pairs, base.arguments, target.arguments, bases, targets)
    keeps_some_order(link, sides, glossary, bases, targets)
  } else {
    keeps_the_order(link, sides, glossary, bases, targets)
  }

  if base.label is :quantity {
    prove glossary.measures.has(link.names(Pair {
      base: base.arguments[0],
      target: target.arguments[0],
    }))
  }
}

pub proof fn pairs_all_arguments(link: Link, sides: Sides, glossary: Glossary) {
  require link.is_mapping(sides), link.is_spelled_by(glossary)
  claim glossary.pairs_arguments(link.base, link.target)

  prove every pair in link.pairs {
    if link.kind(pair) is :term {
      glossary.is_parallel(
        link.base.outline(link.terms(pair).base),
        link.target.outline(link.terms(pair).target),
      )
    }
  } by {
    pairs_its_arguments(link, sides, glossary, pair)
  }
}

proof fn finds_the_partner(link: Link, sides: Sides, glossary: Glossary, id: NodeId) {
  require link.is_mapping(sides), link.is_spelled_by(glossary), id < link.base.size()
  claim link.looks_up(glossary, id)

  own = Pair { base: id, target: link.target_of(id) else 0 }

  prove every pair in link.pairs {
    if link.kind(pair) is :term
        and link.base.is_term(id)
        and link.terms(pair).base == link.base.term_at(id) {
      pair.base == id
    }
      and if link.kind(pair) is not :term
          and link.kind(pair) == link.kind(own)
          and link.names(pair).base == link.base.name_at(id) {
            pair.base == id
          }
  } by {
    reads_as_one(link.base, pair.base, id)
  }
}

pub proof fn finds_every_partner(link: Link, sides: Sides, glossary: Glossary) {
  require link.is_mapping(sides), link.is_spelled_by(glossary)
  claim link.agrees_with(glossary)

  prove every id in 0..link.base.size() { link.looks_up(glossary, id) } by {
    finds_the_partner(link, sides, glossary, id)
  }
}

pub proof fn draws_from_both(link: Link, sides: Sides, glossary: Glossary) {
  require link.is_mapping(sides), has_a_fact(sides, link.pairs), link.is_spelled_by(glossary)
  claim glossary.is_drawn_from(link.base, link.target)

  prove every pair in link.pairs {
    if link.kind(pair) is not :measure {
      link.base.is_first_wording(link.terms(pair).base)
        and link.base.id_of(link.terms(pair).base) == pair.base
        and link.target.is_first_wording(link.terms(pair).target)
        and link.target.id_of(link.terms(pair).target) == pair.target
    }
  } by {
    is_alike(link, sides, pair)
    is_found_again(link.base, pair.base)
    is_found_again(link.target, pair.target)
  }

  prove every pair in link.pairs {
    if link.kind(pair) is :thing {
      link.base.written.has(:thing(link.names(pair).base))
        and link.target.written.has(:thing(link.names(pair).target))
    }
  } by {
    is_alike(link, sides, pair)
    is_found_again(link.base, pair.base)
    is_found_again(link.target, pair.target)
  }

  prove every pair in link.pairs {
    if link.base.node_at(pair.base).label.is_fact() {
      link.terms(pair).base is :relation(_, _) | :symmetric(_, _)
    }
  } by {
    is_found_again(link.base, pair.base)
  }
}

proof fn spells_one_pair(link: Link, other: Link, sides: Sides, pair: Pair, same: Pair) {
  require link.is_mapping(sides),
    other.is_mapping(sides),
    link.pairs.has(pair),
    other.pairs.has(same)
  require identical(link.base, other.base), identical(link.target, other.target)
  claim if link.reads_the_same(pair, same) { pair == same }

  is_alike(link, sides, pair)
  is_alike(other, sides, same)
  reads_as_one(link.base, pair.base, same.base)
  reads_as_one(link.target, pair.target, same.target)
}

spec fn Link.reads_the_same(self, a: Pair, b: Pair) -> Bool {
  @kind(a) == @kind(b)
    and if @kind(a) is :term { @terms(a) == @terms(b) } else { @names(a) == @names(b) }
}

proof fn is_spelled_by_both(
  link: Link,
  other: Link,
  glossary: Glossary,
  more: Glossary,
  pair: Pair,
) {
  require identical(link.base, other.base), identical(link.target, other.target)
  require link.is_spelled_by(glossary), other.is_spelled_by(more)
  require glossary.is_part_of(more), link.pairs.has(pair)
  claim any same in other.pairs { link.reads_the_same(pair, same) }

  // Each kind of pair is in its own list.
  match link.kind(pair) {
    :thing => { prove more.things.has(link.names(pair)) }
    :measure => { prove more.measures.has(link.names(pair)) }
    :term => { prove more.terms.has(link.terms(pair)) }
  }
}

pub proof fn parts_have_fewer_pairs(
  link: Link,
  other: Link,
  sides: Sides,
  glossary: Glossary,
  more: Glossary,
) {
  require link.is_mapping(sides), other.is_mapping(sides)
  require identical(link.base, other.base), identical(link.target, other.target)
  require link.is_spelled_by(glossary), other.is_spelled_by(more)
  claim if glossary.is_part_of(more) { is_part_of(link.pairs, other.pairs) }

  prove every pair in link.pairs {
    every same in other.pairs {
      if link.reads_the_same(pair, same) { pair == same }
    }
  } by {
    spells_one_pair(link, other, sides, pair, same)
  }

  if glossary.is_part_of(more) {
    prove every pair in link.pairs {
      any same in other.pairs { link.reads_the_same(pair, same) }
    } by {
      is_spelled_by_both(link, other, glossary, more, pair)
    }
  }
}
