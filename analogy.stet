// Finds analogies between situations, by the structure of their facts.

pub module

import scan
import ./src/situation
import ./src/term

pub type Term = term.Term
pub type Situation = situation.Situation
pub type InvalidFact = situation.InvalidFact
pub type ParseError = scan.ParseError
