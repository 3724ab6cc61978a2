// Finds analogies between situations, by the structure of their facts.
//
// The *base* is the situation that's understood, and the *target* is the one to learn about.

pub module

import scan
import ./src/conjecture
import ./src/correspondence
import ./src/library
import ./src/mapping
import ./src/search
import ./src/situation
import ./src/term
import ./src/vocabulary as rules
import ./src/glossary

pub type Glossary = glossary.Glossary

pub type Starts = search.Starts

pub type Term = term.Term
pub type Situation = situation.Situation
pub type InvalidFact = situation.InvalidFact
pub type ParseError = scan.ParseError
pub type Mapping = mapping.Mapping
pub type Correspondence<T> = correspondence.Correspondence<T>
pub type Conjecture = conjecture.Conjecture
pub type CaseLibrary = library.CaseLibrary
pub type Match = library.Match
pub type DuplicateCase = library.DuplicateCase
pub type Vocabulary = rules.Vocabulary
pub type Effort = search.Effort

// Returns the best mapping that it finds of the base onto the target, or none if no facts can be
// paired. All the wordings that a vocabulary gives a term count as that one term.
pub fn best_mapping(
  base: Situation,
  target: Situation,
  effort: Effort = Effort {},
  vocabulary: Vocabulary = Vocabulary.new(),
) -> Mapping? {
  claim if result is some(best) { best.is_between_with(base, target, vocabulary) }
  claim result?.score == mapping.best_score(base, target, effort, vocabulary)

  var found = mappings(base, target, 1, effort, vocabulary)
  found.pop()
}

// Returns up to `limit` rival mappings, best first. None of them is just a part of another. Of two
// that tie, the one that pairs more things with their own names comes first.
pub fn mappings(
  base: Situation,
  target: Situation,
  limit: Size,
  effort: Effort = Effort {},
  vocabulary: Vocabulary = Vocabulary.new(),
) -> List<Mapping> {
  claim result.size <= limit
    and every each in result { each.is_between_with(base, target, vocabulary) }
  claim every at in 1..result.size { result[at - 1].score >= result[at].score }
  claim limit == 0 or result.first()?.score == mapping.best_score(base, target, effort, vocabulary)
  claim mapping.none_is_part_of_another(result)
  claim mapping.ties_go_to_namesakes(result)

  mapping.mappings(base, target, limit, effort, vocabulary)
}
