// Puts a pair of nodes back into the caller's words.

import ./pairing { Pair }
import ./situation { Situation }
import ./term { Term }

// A part of the base, and the part of the target that it stands for.
pub data Correspondence<T> { base: T, target: T }

pub fn names_of(base: Situation, target: Situation, pair: Pair) -> Correspondence<Text> {
  Correspondence { base: base.name(pair.base), target: target.name(pair.target) }
}

pub fn terms_of(base: Situation, target: Situation, pair: Pair) -> Correspondence<Term> {
  Correspondence { base: base.term(pair.base), target: target.term(pair.target) }
}
