// Random calls: a base and a target of one of several kinds, and an effort to map them with.

import analogy { Effort, Term }
import random { Rng }
import ./networks {
  Network, copy_of, explained, measures_in, network, with_further_facts, with_other_measures,
}
import ./samples { nested_fact, random_facts, reordered, retold, story, tangled_facts }

pub type Kind = small | tangled | nested | ordinary | copied

pub data Trial { base: List<Term>, target: List<Term>, effort: Effort }

pub fn random_trial(edit rng: Rng, kind: Kind) -> Trial {
  base = match kind {
    :small => random_facts(edit rng)
    :tangled => tangled_facts(edit rng)
    :nested => List.filled_by(1 + rng.below(2), _ => nested_fact(edit rng))
    :ordinary => story(edit rng, 30 + rng.below(71))
    :copied => network(edit rng, Network.all[rng.below(Network.all.size)], 1 + rng.below(30))
  }

  target = match kind {
    :small => random_facts(edit rng)
    :tangled if rng.below(3) == 0 => tangled_facts(edit rng)
    :tangled | :nested => reordered(edit rng, base)
    :ordinary => retold(edit rng, base)
    :copied if rng.below(2) == 0 => copy_of(edit rng, base)
    :copied => {
      renamed = with_other_measures(base, measures_in(base).filter(_ => rng.below(2) == 0))
      copied = copy_of(edit rng, renamed)
      with_further_facts(edit rng, copied)
    }
  }

  Trial {
    base: if kind is :copied { explained(edit rng, base) } else { base },
    target,
    effort: random_effort(edit rng),
  }
}

// Returns an effort with which the search often runs out of starts or of backtracks.
fn random_effort(edit rng: Rng) -> Effort {
  Effort { starts: [1, 2, 4, 16, 64][rng.below(5)], backtracks: [0, 1, 2, 1000][rng.below(4)] }
}
