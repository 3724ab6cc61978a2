// An analogy as callers see it, with names and terms in place of node ids.

import ./conjecture { Conjecture, conjectures, denies, is_suggested }
import ./correspondence { Correspondence, names_of, terms_of }
import ./glossary {
  Glossary, Link, draws_from_both, finds_every_partner, parts_have_fewer_pairs, has_no_repeats,
  pairs_all_arguments, spells_it_once,
}
import ./namesakes {
  favor_namesakes, namesakes, share_no_name, spells_its_namesakes, standard_names_are_written,
}
import ./reading { Reading, structure_of }
import ./rules { has_a_fact }
import ./score { coverage_of }
import ./search { Effort, Found, search, top_score }
import ./situation { Situation }
import ./structure { Sides, Structure }
import ./term { Term }
import ./vocabulary { Vocabulary }

// The correspondences are in the base's order, with a fact's parts before the fact.
pub type Mapping {
  pub readonly score: Int,
  // The share of the target's score against itself that its matched parts earn. It's 1 if all the
  // target is matched.
  pub readonly coverage: F64,
  pub readonly things: List<Correspondence<Text>>,
  // The names of quantities, such as pressure and temperature.
  pub readonly measures: List<Correspondence<Text>>,
  // The relations and quantities, including those inside others, each in its first wording.
  pub readonly terms: List<Correspondence<Term>>,
  // What the analogy suggests that the target is missing, with the best supported first.
  pub readonly conjectures: List<Conjecture>,
}
  // Nothing on either side has two partners.
  claim has_no_repeats(@things) and has_no_repeats(@measures) and has_no_repeats(@terms)

pub Mapping is Shown {
  fn text(self) -> Text {
    var lines: List<Text> = ["score {@score}"]
    for pair in @things + @measures {
      lines.push("{Term.thing(pair.base)} -> {Term.thing(pair.target)}")
    }

    for conjecture in @conjectures { lines.push("{conjecture}") }
    lines.join("\n")
  }
}

// Returns the target's thing that a thing of the base stands for.
pub fn Mapping.counterpart(self, base_thing: Str) -> Str? {
  (try @things.first_where(pair => pair.base == base_thing)).target
}

// How many things are paired with a thing of exactly the same name.
pub spec fn Mapping.namesakes(self) -> Int { @things.count(pair => pair.base == pair.target) }

internal spec fn Mapping.glossary(self) -> Glossary {
  Glossary { things: @things, measures: @measures, terms: @terms }
}

// What a mapping has to do with the two situations that it was found for.
pub spec fn Mapping.is_between(self, base: Situation, target: Situation) -> Bool {
  @is_between_with(base, target, Vocabulary.new())
}

pub spec fn Mapping.is_between_with(
  self,
  base: Situation,
  target: Situation,
  vocabulary: Vocabulary,
) -> Bool {
  @fits(Reading.of(base, vocabulary), Reading.of(target, vocabulary))
}

internal spec fn Mapping.fits(self, base: Reading, target: Reading) -> Bool {
  sources = @conjectures.map(conjecture => conjecture.source)
  facts = base.written.stated_terms()
  @glossary().is_drawn_from(base, target)
    // Paired facts are the same relation, and their arguments are paired too.
    and @glossary().pairs_arguments(base, target)
    // A conjecture is its source in the target's words, and is built on something that's paired.
    and every conjecture in @conjectures { conjecture.follows_from(@glossary(), base, target) }
    and every conjecture in @conjectures {
      facts.has(conjecture.source) and not target.has(conjecture.proposal)
    }
    and every conjecture in @conjectures { not denies(conjecture.proposal, target) }
    and is_permutation(sources, facts.filter(fact => is_suggested(fact, @glossary(), base, target)))
}

pub spec fn none_is_part_of_another(rivals: [Mapping]) -> Bool {
  every i, first in rivals {
    every j, second in rivals { i == j or not first.glossary().is_part_of(second.glossary()) }
  }
}

pub spec fn ties_go_to_namesakes(rivals: [Mapping]) -> Bool {
  every j, later in rivals {
    every i in 0..j {
      if rivals[i].score == later.score { rivals[i].namesakes() >= later.namesakes() }
    }
  }
}

// Returns up to `limit` different ways to map the base onto the target, best first. The list is
// empty if no facts can be paired.
pub fn mappings(
  base: Situation,
  target: Situation,
  limit: Size,
  effort: Effort,
  vocabulary: Vocabulary,
) -> List<Mapping> {
  // The scores come from the nodes alone, which don't have the things' names.
  spec nameless = search(
    Sides { base: structure_of(base, vocabulary), target: structure_of(target, vocabulary) },
    effort,
  )
  claim result.size == min(limit, nameless.size)
  claim every at, mapping in result { mapping.score == nameless[at].score }
  claim every at in 1..result.size { result[at - 1].score >= result[at].score }
  claim every mapping in result { mapping.is_between_with(base, target, vocabulary) }
  claim none_is_part_of_another(result)
  claim ties_go_to_namesakes(result)

  // If no thing's name is on both sides, the pairs come from the nodes alone too.
  claim every at, mapping in result {
    if share_no_name(base, target) {
      Link {
        base: Reading.of(base, vocabulary),
        target: Reading.of(target, vocabulary),
        pairs: nameless[at].pairing.pairs,
      }.is_spelled_by(mapping.glossary())
    }
  }

  (from, to) = (Reading.of(base, vocabulary), Reading.of(target, vocabulary))
  structures = (Structure.of(from.standard().nodes), Structure.of(to.standard().nodes))
  sides = Sides { base: structures.0, target: structures.1 }
  found = favor_namesakes(from.standard(), to.standard(), sides, search(sides, effort))
  proof standard_names_are_written(from, to)
  described = found.first_items(limit).map(each => describe(from, to, sides, each))
  prove every i, first in described {
    every j, second in described {
      if i != j { not first.glossary().is_part_of(second.glossary()) }
    }
  } by {
    parts_have_fewer_pairs(
      Link { base: from, target: to, pairs: found[i].pairing.pairs },
      Link { base: from, target: to, pairs: found[j].pairing.pairs },
      sides,
      first.glossary(),
      second.glossary(),
    )
  }

  described
}

// The score that `best_mapping` gives, for claims to compare with.
pub fn best_score(
  base: Situation,
  target: Situation,
  effort: Effort,
  vocabulary: Vocabulary,
) -> Int? {
  (from, to) = (structure_of(base, vocabulary), structure_of(target, vocabulary))
  top_score(Sides { base: from, target: to }, effort)
}

pub fn describe(base: Reading, target: Reading, sides: Sides, found: Found) -> Mapping {
  spec link = Link { base, target, pairs: found.pairing.pairs }
  proved require link.is_mapping(sides) and has_a_fact(sides, link.pairs)
  claim result.score == found.score and link.is_spelled_by(result.glossary())
  claim result.fits(base, target)
  claim result.namesakes() == namesakes(base.standard(), target.standard(), link.pairs)

  var things = List<Correspondence<Text>>(), measures = List<Correspondence<Text>>()
  var terms = List<Correspondence<Term>>()
  ordered = found.pairing.pairs.sorted_by(each => base.wordings[each.base])
  for at, pair in ordered {
    invariant Glossary { things, measures, terms } == link.glossary(ordered[..at])

    match base.standard().nodes.key_at(pair.base).label {
      :thing(_) => things.push(names_of(base, target, pair))
      :measure(_) => measures.push(names_of(base, target, pair))
      :quantity | :relation(_) | :symmetric(_) => terms.push(terms_of(base, target, pair))
    }
  }

  spec glossary = Glossary { things, measures, terms }
  proof spells_it_once(link, sides, ordered)
  proof pairs_all_arguments(link, sides, glossary)
  proof finds_every_partner(link, sides, glossary)
  proof draws_from_both(link, sides, glossary)
  proof spells_its_namesakes(link, sides, ordered)
  Mapping {
    score: found.score,
    coverage: coverage_of(sides.target, found.pairing.pairs),
    things,
    measures,
    terms,
    conjectures: conjectures(base, target, found.pairing, proof_only(glossary)),
  }
}
