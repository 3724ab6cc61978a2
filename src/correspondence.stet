// Puts a pair of nodes back into the caller's words.

import ./pairing { Pair }
import ./reading { Reading }
import ./term { Term }

// A part of the base, and the part of the target that it stands for.
pub data Correspondence<T> { base: T, target: T }

pub fn names_of(base: Reading, target: Reading, pair: Pair) -> Correspondence<Text> {
  Correspondence {
    base: base.standard().name(pair.base),
    target: target.standard().name(pair.target),
  }
}

pub fn terms_of(base: Reading, target: Reading, pair: Pair) -> Correspondence<Term> {
  Correspondence { base: base.term(pair.base), target: target.term(pair.target) }
}
