// A situation as a vocabulary reads it, with one node for all the wordings of a term.

import ./situation { Situation }
import ./vocabulary { Vocabulary }

// Returns the situation with every term in its standard wording, or none if there are no rules.
//
// The search breaks ties by the nodes' numbers. These come from the standard wordings alone, which
// is why rewording a fact can't change a score.
pub fn standardized(situation: Situation, vocabulary: Vocabulary) -> Situation? {
  if vocabulary.is_empty() { return none }
  var standard = Situation.new()
  for fact in situation.given_facts() {
    standard.add(vocabulary.standardize(fact)) catch _ { panic("a fact's wording is a fact too") }
  }

  standard
}
