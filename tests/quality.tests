// Measures the search on situations of ordinary size, where trying every renaming would take too
// long. It's greedy, so this uses fixed samples, and needn't hold for every input.

import analogy { best_mapping }
import random
import ./helpers/model { matched, names_for, parts_of, translated }
import ./helpers/samples { retold, situation_of, story }

// Two of these samples fall short, by 1% or less.
test "a story that's retold in other words scores what the planted analogy does" {
  set_time_limit(120s)
  var shares = List<Int>()
  for seed in 0..200 {
    var rng = random.new(u64(seed))
    base = story(edit rng, 30 + rng.below(71))
    retelling = retold(edit rng, base)
    names = names_for(base + retelling, "other_")
    target = retelling.map(fact => translated(fact, names))

    planted = model.score(matched(parts_of(base), parts_of(target), names), names)
    found = best_mapping(situation_of(base), situation_of(target))?.score else 0
    shares.push(100 * found / planted)
  }

  expect shares.all(percent => percent >= 99) and shares.count(percent => percent < 100) <= 2
}
