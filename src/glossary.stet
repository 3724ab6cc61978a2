// The rules of a mapping in the caller's own terms, and how its lists spell out a pairing of nodes.

part proofs/glossary

import ./correspondence { Correspondence }
import ./lists { ascending }
import ./node { NodeId }
import ./pairing { Pair, is_one_to_one, is_part_of }
import ./reading { Reading, is_found_again }
import ./rules {
  are_alike, are_paired_in_any_order, has_a_fact, is_lined_up, is_mapping, is_settled,
}
import ./structure { Sides }
import ./term { Term }

// A mapping's three lists.
pub spec data Glossary {
  things: List<Correspondence<Text>>,
  measures: List<Correspondence<Text>>,
  terms: List<Correspondence<Term>>,
}

pub spec fn has_no_repeats<T: Equal>(pairs: [Correspondence<T>]) -> Bool {
  every j in 0..pairs.size {
    every i in 0..j {
      pairs[i].base != pairs[j].base and pairs[i].target != pairs[j].target
    }
  }
}

pub spec fn Glossary.has(self, base: Term, target: Term) -> Bool {
  if base is not :thing(from) { return @terms.has(Correspondence { base, target }) }
  target is :thing(to) and @things.has(Correspondence { base: from, target: to })
}

// The terms are the same relation, or are quantities of paired measures, and their arguments are
// paired too.
pub spec fn Glossary.is_parallel(self, base: Term, target: Term) -> Bool {
  match (base, target) {
    (:relation(name, bases), :relation(other, targets)) => {
      name == other and @has_in_order(bases, targets)
    }
    (:symmetric(name, bases), :symmetric(other, targets)) => {
      name == other and @has_in_any_order(bases, targets)
    }
    (:quantity(name, bases), :quantity(other, targets)) => {
      @measures.has(Correspondence { base: name, target: other }) and @has_in_order(bases, targets)
    }
    else => false
  }
}

// That goes for each pair of terms, once their wordings are set aside.
internal spec fn Glossary.pairs_arguments(self, base: Reading, target: Reading) -> Bool {
  every pair in @terms {
    @is_parallel(base.outline(pair.base), target.outline(pair.target))
  }
}

pub spec fn Glossary.has_in_order(self, bases: [Term], targets: [Term]) -> Bool {
  bases.size == targets.size and every at, base in bases { @has(base, targets[at]) }
}

// Each argument has a partner that's mentioned just as often.
pub spec fn Glossary.has_in_any_order(self, bases: [Term], targets: [Term]) -> Bool {
  bases.size == targets.size and every base in bases {
    any target in targets {
      @has(base, target) and bases.count_of(base) == targets.count_of(target)
    }
  }
}

pub spec fn Glossary.is_part_of(self, other: Glossary) -> Bool {
  every pair in @things { other.things.has(pair) }
    and every pair in @measures { other.measures.has(pair) }
    and every pair in @terms { other.terms.has(pair) }
}

// It pairs at least one fact, and its things and terms are the situations' own, in their first
// wordings. No term is there twice, even reworded or with its symmetric arguments in another order.
internal spec fn Glossary.is_drawn_from(self, base: Reading, target: Reading) -> Bool {
  any pair in @terms { pair.base is :relation(_, _) | :symmetric(_, _) }
    and every pair in @things {
      base.written.has(:thing(pair.base)) and target.written.has(:thing(pair.target))
    }
    and every pair in @terms {
      base.is_first_wording(pair.base) and target.is_first_wording(pair.target)
    }
    and every a in @terms {
      every b in @terms {
        if base.id_of(a.base) == base.id_of(b.base)
            or target.id_of(a.target) == target.id_of(b.target) {
          a == b
        }
      }
    }
}

pub spec fn partner<T: Equal>(pairs: [Correspondence<T>], base: T) -> T? {
  pairs.first_where(pair => pair.base == base)?.target
}

// Puts a term of the base into the target's words. What has no counterpart becomes an unknown.
internal spec fn Glossary.translation(self, term: Term, base: Reading, target: Reading) -> Term {
  if partner(@terms, base.first_wording(term)) is some(paired) { return paired }
  match term {
    :thing(name) => if partner(@things, name) is some(other) {
      :thing(other)
    } else {
      :unknown_thing(name)
    }
    :relation(name, terms) => {
      target.phrased(:relation(name, terms.map(inner => @translation(inner, base, target))))
    }
    :symmetric(name, terms) => {
      target.phrased(:symmetric(name, terms.map(inner => @translation(inner, base, target))))
    }
    :quantity(name, terms) => match partner(@measures, name) {
      some(other) => :quantity(other, terms.map(inner => @translation(inner, base, target)))
      none => :unknown_quantity(name, terms.map(inner => @translation(inner, base, target)))
    }
    :unknown_thing(_) | :unknown_quantity(_, _) => term
  }
}

// Whether a paired fact or quantity is in a term, in some wording, and its partner is in another.
internal spec fn Glossary.ties(
  self,
  pair: Correspondence<Term>,
  source: Term,
  proposal: Term,
  base: Reading,
) -> Bool {
  @terms.has(pair) and base.contains(source, pair.base) and proposal.contains(pair.target)
}

// Whether a term is a paired fact or quantity, or has one inside it, in some wording.
internal spec fn Glossary.touches(self, term: Term, base: Reading) -> Bool {
  any pair in @terms { base.contains(term, pair.base) }
}

// A pairing of nodes, with the situations that they belong to.
pub spec data Link { base: Reading, target: Reading, pairs: List<Pair> }

pub spec fn Link.is_mapping(self, sides: Sides) -> Bool {
  sides.base.mirrors(@base.standard().nodes)
    and sides.target.mirrors(@target.standard().nodes)
    and is_mapping(sides, @pairs)
}

pub spec fn Link.names(self, pair: Pair) -> Correspondence<Text> {
  Correspondence { base: @base.name_at(pair.base), target: @target.name_at(pair.target) }
}

pub spec fn Link.terms(self, pair: Pair) -> Correspondence<Term> {
  Correspondence { base: @base.term_at(pair.base), target: @target.term_at(pair.target) }
}

pub spec type Kind = thing | measure | term

pub spec fn Link.kind(self, pair: Pair) -> Kind {
  match @base.node_at(pair.base).label {
    :thing(_) => :thing
    :measure(_) => :measure
    :quantity | :relation(_) | :symmetric(_) => :term
  }
}

// Spells out some of the pairs, in the order that they're given.
pub spec fn Link.glossary(self, pairs: [Pair]) -> Glossary {
  Glossary {
    things: pairs.filter(pair => @kind(pair) is :thing).map(pair => @names(pair)),
    measures: pairs.filter(pair => @kind(pair) is :measure).map(pair => @names(pair)),
    terms: pairs.filter(pair => @kind(pair) is :term).map(pair => @terms(pair)),
  }
}

// The glossary has each of the pairs, and nothing else.
pub spec fn Link.is_spelled_by(self, glossary: Glossary) -> Bool {
  every pair in @pairs {
    match @kind(pair) {
      :thing => glossary.things.has(@names(pair))
      :measure => glossary.measures.has(@names(pair))
      :term => glossary.terms.has(@terms(pair))
    }
  }
    and every each in glossary.things {
      any pair in @pairs { @kind(pair) is :thing and each == @names(pair) }
    }
    and every each in glossary.measures {
      any pair in @pairs { @kind(pair) is :measure and each == @names(pair) }
    }
    and every each in glossary.terms {
      any pair in @pairs { @kind(pair) is :term and each == @terms(pair) }
    }
}

pub spec fn Link.target_of(self, base: Int) -> NodeId? {
  @pairs.first_where(pair => pair.base == base)?.target
}

// Looking a node up in the glossary finds what it's paired with.
pub spec fn Link.looks_up(self, glossary: Glossary, id: Int) -> Bool {
  (label, other) = (@base.node_at(id).label, @target_of(id))
  name = if other is some(target) { some(@target.name_at(target)) } else { none }
  term = if other is some(target) { some(@target.term_at(target)) } else { none }
  match label {
    :thing(_) => {
      partner(glossary.things, @base.name_at(id)) == name
        and partner(glossary.terms, @base.term_at(id)) is none
        and if other is some(target) { @target.node_at(target).label is :thing(_) }
    }
    :measure(_) => partner(glossary.measures, @base.name_at(id)) == name
    :quantity | :relation(_) | :symmetric(_) => partner(glossary.terms, @base.term_at(id)) == term
  }
}

pub spec fn Link.agrees_with(self, glossary: Glossary) -> Bool {
  is_one_to_one(@pairs) and every id in 0..@base.size() { @looks_up(glossary, id) }
}
