// Random situations, with so few names that their facts often match and often conflict.

import analogy { Situation, Term }
import random { Rng }

pub const things: List<Text> = ["a", "b", "c", "d"]
pub const measures: List<Text> = ["size", "heat"]

pub fn random_facts(edit rng: Rng) -> List<Term> {
  var made = List<Term>(), stated = List<Term>()
  for _ in 0..rng.below(12) {
    fact = random_fact(edit rng, made)
    if rng.below(5) > 0 { stated.push(fact) }
    made.push(fact)
  }

  stated
}

pub fn situation_of(facts: [Term]) -> Situation {
  var situation = Situation.new()
  for fact in facts { situation.add(fact) }
  situation
}

fn random_fact(edit rng: Rng, earlier: [Term]) -> Term {
  kind = rng.below(6)
  arguments = List.filled_by([1, 2, 2, 2, 2, 3][rng.below(6)], _ => {
    thing = Term.thing(things[rng.below(things.size)])
    match kind {
      0 => Term.quantity(measures[rng.below(measures.size)], [thing])
      1 | 2 if not earlier.is_empty() => earlier[rng.below(earlier.size)]
      else => thing
    }
  })

  if rng.below(3) == 0 and arguments.size > 1 { return :symmetric("s", arguments) }
  :relation(if rng.below(4) == 0 { "q" } else { "p" }, arguments)
}
