// Measures the search on situations of ordinary size, where trying every renaming would take too
// long. It's greedy, so these use fixed samples, and don't hold for every input.

import analogy { best_mapping }
import random
import ./helpers/model { matched, names_for, parts_of, translated }
import ./helpers/samples { nested_fact, reordered, retold, situation_of, story }

test "a story that's only reordered is matched whole" {
  set_time_limit(120s)
  var missed = List<Int>()
  for seed in 0..200 {
    var rng = random.new(u64(seed))
    facts = story(edit rng, 30 + rng.below(71))
    mapping = best_mapping(situation_of(facts), situation_of(reordered(edit rng, facts)))
    if mapping?.coverage != 1.0 { missed.push(seed) }
  }

  expect missed == []
}

test "a nest of symmetric facts that's only reordered is matched whole" {
  set_time_limit(120s)
  var missed = List<Int>()
  for seed in 0..200 {
    var rng = random.new(u64(seed))
    facts = [nested_fact(edit rng)]
    mapping = best_mapping(situation_of(facts), situation_of(reordered(edit rng, facts)))
    if mapping?.coverage != 1.0 { missed.push(seed) }
  }

  expect missed == []
}

// Two of these samples fall short, by 1% or less.
test "a story that's retold in other words scores what the planted analogy does" {
  set_time_limit(120s)
  var shares = List<Int>()
  for seed in 0..200 {
    var rng = random.new(u64(seed))
    base = story(edit rng, 30 + rng.below(71))
    retelling = retold(edit rng, base)
    names = names_for(base + retelling, "other_")
    target = retelling.map(fact => translated(fact, names))

    planted = model.score(matched(parts_of(base), parts_of(target), names), names)
    found = best_mapping(situation_of(base), situation_of(target))?.score else 0
    shares.push(100 * found / planted)
  }

  expect shares.all(percent => percent >= 99) and shares.count(percent => percent < 100) <= 2
}
