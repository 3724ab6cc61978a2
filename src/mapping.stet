// An analogy as callers see it, with names and terms in place of node ids.

import ./conjecture { Conjecture, conjectures }
import ./correspondence { Correspondence, names_of, terms_of }
import ./glossary {
  Glossary, Link, finds_every_partner, has_no_repeats, pairs_all_arguments, spells_it_once,
}
import ./score { full_score }
import ./search { Effort, Found, search }
import ./situation { Situation }
import ./structure { Sides, Structure }
import ./term { Term }

// The correspondences are in the base's order, with a fact's parts before the fact.
pub type Mapping {
  pub readonly score: Int,
  // The score as a share of the target's score against itself. It's 1 if all the target is matched.
  pub readonly coverage: F64,
  pub readonly things: List<Correspondence<Text>>,
  // The names of quantities, such as pressure and temperature.
  pub readonly measures: List<Correspondence<Text>>,
  // The relations and quantities, including those inside others.
  pub readonly terms: List<Correspondence<Term>>,
  // What the analogy suggests that the target is missing, with the best supported first.
  pub readonly conjectures: List<Conjecture>,
}
  // Nothing on either side has two partners.
  claim has_no_repeats(@things) and has_no_repeats(@measures) and has_no_repeats(@terms)

  // Paired facts are the same relation, and their arguments are paired too.
  claim every pair in @terms {
    Glossary { things: @things, measures: @measures, terms: @terms }.is_parallel(
      pair.base, pair.target,
    )
  }

  // A conjecture is its source in the target's words, and is built on something that's paired.
  claim every conjecture in @conjectures {
    conjecture.follows_from(Glossary { things: @things, measures: @measures, terms: @terms })
  }

pub Mapping is Shown {
  fn text(self) -> Text {
    var lines: List<Text> = ["score {@score}"]
    for pair in @things + @measures {
      lines.push("{Term.thing(pair.base)} -> {Term.thing(pair.target)}")
    }

    for conjecture in @conjectures { lines.push("{conjecture}") }
    lines.join("\n")
  }
}

// Returns the target's thing that a thing of the base stands for.
pub fn Mapping.counterpart(self, base_thing: Str) -> Str? {
  (try @things.first_where(pair => pair.base == base_thing)).target
}

// Returns up to `limit` different ways to map the base onto the target, best first. The list is
// empty if no facts can be paired.
pub fn mappings(base: Situation, target: Situation, limit: Size, effort: Effort) -> List<Mapping> {
  // The scores come from the nodes alone, which don't have the things' names.
  // - That renamed facts are given the same nodes is only tested.
  spec nameless =
    search(Sides { base: Structure.of(base.nodes), target: Structure.of(target.nodes) }, effort)
  claim result.size == min(limit, nameless.size)
  claim every at, mapping in result { mapping.score == nameless[at].score }

  (from, to) = (Structure.of(base.nodes), Structure.of(target.nodes))
  sides = Sides { base: from, target: to }
  search(sides, effort).first_items(limit).map(found => describe(base, target, sides, found))
}

pub fn describe(base: Situation, target: Situation, sides: Sides, found: Found) -> Mapping {
  spec link = Link { base, target, pairs: found.pairing.pairs }
  proved require link.is_mapping(sides)
  claim result.score == found.score

  var things = List<Correspondence<Text>>(), measures = List<Correspondence<Text>>()
  var terms = List<Correspondence<Term>>()
  ordered = found.pairing.pairs.sorted_by(each => each.base)
  for at, pair in ordered {
    invariant Glossary { things, measures, terms } == link.glossary(ordered[..at])

    match base.nodes.key_at(pair.base).label {
      :thing(_) => things.push(names_of(base, target, pair))
      :measure(_) => measures.push(names_of(base, target, pair))
      :quantity | :relation(_) | :symmetric(_) => terms.push(terms_of(base, target, pair))
    }
  }

  spec glossary = Glossary { things, measures, terms }
  proof spells_it_once(link, sides, ordered)
  proof pairs_all_arguments(link, sides, glossary)
  proof finds_every_partner(link, sides, glossary)
  coverage = F64(found.score) / F64(full_score(sides.target))
  Mapping {
    score: found.score,
    coverage,
    things,
    measures,
    terms,
    conjectures: conjectures(base, target, found.pairing, proof_only(glossary)),
  }
}
