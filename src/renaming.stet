// Proves that renaming the things changes no score, and nor does rewording the facts.

part proofs/renaming

import ../analogy { mappings }
import ./mapping { best_score }
import ./numbering { Graph, measure }
import ./lists { including, members, position }
import ./reading { standard_facts, standardized }
import ./relation { Relation, Synonym }
import ./search { Effort }
import ./situation { Situation }
import ./term { Term }
import ./vocabulary { Vocabulary }

// An old name and the new one.
pub data Change { from: Text, to: Text }

// Different things get different names, and each thing gets just one.
pub spec fn is_renaming(changes: [Change]) -> Bool {
  every a in changes {
    every b in changes { (a.from == b.from) == (a.to == b.to) }
  }
}

// The terms are the same but for their things' names, which may be those of anything else.
pub spec fn is_renamed(term: Term, renamed: Term, changes: [Change]) -> Bool {
  match term {
    :thing(from) => renamed is :thing(to) and changes.has(Change { from, to })
    :relation(name, terms) => {
      renamed is :relation(same, others) and same == name and are_renamed(terms, others, changes)
    }
    :symmetric(name, terms) => {
      renamed is :symmetric(same, others) and same == name and are_renamed(terms, others, changes)
    }
    :quantity(name, terms) => {
      renamed is :quantity(same, others) and same == name and are_renamed(terms, others, changes)
    }
    :unknown_thing(_) | :unknown_quantity(_, _) => false
  }
}

pub spec fn are_renamed(terms: [Term], renamed: [Term], changes: [Change]) -> Bool {
  terms.size == renamed.size and every at, term in terms { is_renamed(term, renamed[at], changes) }
}

// Some facts, and the same ones with other names for their things.
pub spec data Renaming { facts: List<Term>, renamed: List<Term>, changes: List<Change> }

pub spec fn Renaming.gives(self, situation: Situation, renamed: Situation) -> Bool {
  is_renaming(@changes)
    and are_renamed(@facts, @renamed, @changes)
    and situation.is_made_from(@facts)
    and renamed.is_made_from(@renamed)
}

// Renamed facts are given the same nodes, which are all that a search or a ranking reads.
pub proof fn keeps_the_nodes(renaming: Renaming, situation: Situation, renamed: Situation) {
  require renaming.gives(situation, renamed)
  claim identical(situation.nodes, renamed.nodes)

  facts = renaming.facts
  adds_terms_alike(Graph {}, Graph {}, facts, renaming.renamed, facts.size, renaming.changes)
  same_entries(situation, renamed)
}

pub proof fn keeps_the_scores(
  of_base: Renaming,
  of_target: Renaming,
  base: Situation,
  target: Situation,
  new_base: Situation,
  new_target: Situation,
  limit: Size,
  effort: Effort,
) {
  require of_base.gives(base, new_base), of_target.gives(target, new_target)

  claim if mappings(base, target, limit, effort) returns before
      and mappings(new_base, new_target, limit, effort) returns after {
    after.size == before.size and every at, mapping in before { after[at].score == mapping.score }
  }

  keeps_the_nodes(of_base, base, new_base)
  keeps_the_nodes(of_target, target, new_target)
}

// `CaseLibrary.rank` claims to order its cases by this score, and then by when they were added.
pub proof fn keeps_the_best_score(
  of_base: Renaming,
  of_target: Renaming,
  base: Situation,
  target: Situation,
  new_base: Situation,
  new_target: Situation,
  effort: Effort,
) {
  require of_base.gives(base, new_base), of_target.gives(target, new_target)
  claim if best_score(base, target, effort, Vocabulary.new()) returns before
      and best_score(new_base, new_target, effort, Vocabulary.new()) returns after {
    before == after
  }

  keeps_the_nodes(of_base, base, new_base)
  keeps_the_nodes(of_target, target, new_target)
}

// With these rules, two situations say the same, fact for fact, but for their things' names or but
// for their wordings.
pub spec fn say_the_same(
  situation: Situation,
  other: Situation,
  changes: [Change],
  vocabulary: Vocabulary,
) -> Bool {
  (is_renaming(changes) and are_renamed(situation.given_terms(), other.given_terms(), changes))
    or standard_facts(situation, vocabulary) == standard_facts(other, vocabulary)
}

pub proof fn keeps_the_scores_with_rules(
  base_changes: [Change],
  target_changes: [Change],
  base: Situation,
  target: Situation,
  new_base: Situation,
  new_target: Situation,
  limit: Size,
  effort: Effort,
  vocabulary: Vocabulary,
) {
  require not vocabulary.is_empty()
  require say_the_same(base, new_base, base_changes, vocabulary)
  require say_the_same(target, new_target, target_changes, vocabulary)

  claim if mappings(base, target, limit, effort, vocabulary) returns before
      and mappings(new_base, new_target, limit, effort, vocabulary) returns after {
    after.size == before.size and every at, mapping in before { after[at].score == mapping.score }
  }

  claim if best_score(base, target, effort, vocabulary) returns before
      and best_score(new_base, new_target, effort, vocabulary) returns after {
    before == after
  }

  keeps_the_standard_nodes(base, new_base, base_changes, vocabulary)
  keeps_the_standard_nodes(target, new_target, target_changes, vocabulary)
}
