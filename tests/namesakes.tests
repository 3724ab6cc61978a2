// Examples of ties between situations that share the names of some things.

import analogy { CaseLibrary, Effort, Situation, Vocabulary, best_mapping }
import random
import ./helpers/calls { rivals, shown, standings }
import ./helpers/networks { Network, explained, network }
import ./helpers/samples { reordered, situation_of }

const farm = "feeds(sun, wheat) feeds(sun, corn) cause(feeds(sun, wheat), ripe(wheat))"

test "wheat stands for wheat, and the exchange comes second" {
  expect rivals(farm, "feeds(sun, corn) feeds(sun, wheat)").map(shown) == [
    "2: sun=sun wheat=wheat corn=corn cause(feeds(sun, wheat), ripe(wheat))",
    "2: sun=sun wheat=corn corn=wheat cause(feeds(sun, corn), ripe(corn))",
  ]
}

test "a namesake counts for more than an explanation to carry over" {
  expect rivals(farm, "feeds(sun, corn)").map(shown)
    == ["1: sun=sun corn=corn", "1: sun=sun wheat=corn cause(feeds(sun, corn), ripe(corn))"]
}

test "a namesake has exactly the same name" {
  expect shown(rivals(farm, "feeds(Sun, Corn)")[0])
    == "1: sun=Sun wheat=Corn cause(feeds(Sun, Corn), ripe(Corn))"
}

test "with as many namesakes, a tie goes to the mapping that touches an explanation" {
  expect rivals("feeds(sun, corn) {farm}", "feeds(sun, oats)").map(shown)
    == ["1: sun=sun wheat=oats cause(feeds(sun, oats), ripe(oats))", "1: sun=sun corn=oats"]
}

test "a measure is no namesake" {
  // The measure of its own name earns a point, which `r(b)` makes up for.
  expect rivals("p(mass[a]) p(heat[b]) r(b) why(r(b))", "p(mass[x]) r(x)").map(shown)
    == ["9: b=x why(r(x))", "9: a=x"]
}

test "namesakes never outweigh the score" {
  base = "cause(chases(cat, mouse), hides(mouse))"
  found = rivals(base, "chases(cat, mouse) cause(chases(dog, cat), hides(cat))").map(shown)
  expect found[0] == "12: cat=dog mouse=cat"
  expect found[1] == "1: cat=cat mouse=mouse cause(chases(cat, mouse), hides(mouse))"
}

test "a ranking shows the namesakes, but cases that tie stay in the order they were added" {
  var library = CaseLibrary.new()
  library.set_vocabulary(Vocabulary.parse("lives_on(a, b) = feeds(b, a)"))
  library.add("paddy", Situation.parse("feeds(rain, rice) feeds(rain, oats)"))
  library.add("farm", Situation.parse(farm))

  ranked = library.rank(Situation.parse("lives_on(corn, sun) lives_on(wheat, sun)"), 9)
  expect standings(ranked) == ["paddy 2", "farm 2"]
  expect shown(ranked[1].mapping)
    == "2: sun=sun wheat=wheat corn=corn cause(lives_on(wheat, sun), ripe(wheat))"
}

test "a whole branch of an org chart stands for itself" {
  base = "leads(ann, bo) leads(ann, cy) leads(bo, di) leads(cy, ed) cause(leads(bo, di), busy(bo))"
  target = "leads(ann, cy) leads(cy, ed) leads(ann, bo) leads(bo, di) new(flo)"
  expect shown(rivals(base, target)[0])
    == "4: ann=ann bo=bo cy=cy di=di ed=ed cause(leads(bo, di), busy(bo))"
}

test "a network that's only reordered is paired with itself" (seed: u64, kind: Network) {
  set_time_limit(120s)
  var rng = random.new(seed), library = CaseLibrary.new()
  facts = network(edit rng, kind, 30)
  (base, target) = (explained(edit rng, facts), situation_of(reordered(edit rng, facts)))
  best = best_mapping(situation_of(base), target) else panic("no mapping")
  expect best.coverage == 1.0 and best.things.all(pair => pair.base == pair.target)

  library.add("same", situation_of(base))
  expect library.rank(target, 1)[0].mapping == best
}

test "the arguments of a symmetric fact trade partners, and the conjecture follows" {
  expect rivals("cause(joined(pump & tank), full(tank))", "joined(tank & heater)").map(shown)
    == ["1: pump=heater tank=tank cause(joined(tank & heater), full(tank))"]
}

test "those who stay in a team stand for themselves" {
  expect rivals("team(ann & bo & cy & di)", "team(cy & ed & ann & bo)").map(shown)
    == ["1: ann=ann bo=bo cy=cy di=ed"]
}

test "things trade partners along with their quantities, and the facts about those" {
  base = "and(high(size[a]) & high(size[b]) & high(size[c]))"
  target = "and(high(mass[c]) & high(mass[a]) & high(mass[d]))"
  expect shown(rivals(base, target)[0]) == "48: a=a b=d c=c"
}

// The search misses the mapping that scores 2. Both the shared facts and a trade lead to it.
test "names don't lead to a higher score than the search finds without them" {
  (base, effort) = ("s(c & b) q(b)", Effort { starts: 1 })
  expect rivals(base, "s(x & x) s(x & y) q(y)", effort: effort).map(shown) == ["1: c=y b=x"]
  expect rivals(base, "s(c & c) s(c & b) q(b)", effort: effort).map(shown) == ["1: c=b b=c"]
}

// With no backtracks, the second rival gives up on a fact, and is a part of the shared facts.
test "a tie is missed if another rival would be just a part of it" {
  base = "s(c & c) s(b & e & e)"
  target = "all(p(b, a) & p(a, a)) s(b & b) s(a & a & c) s(c & c) s(b & e & e)"
  expect rivals(base, target, effort: Effort { starts: 2, backtracks: 0 }).map(shown)
    == ["2: c=b b=c e=a", "1: c=c"]
  expect rivals(base, target, effort: Effort { starts: 2 }).map(shown)
    == ["2: c=c b=b e=e", "2: c=b b=c e=a"]
}

test "a trade that was refused is made once another has cleared the way" {
  base = "s(c & a & b) s(a & c) s(a & a)"
  expect rivals(base, "q(b) s(b & b) s(c & b & d)", effort: Effort { starts: 1 }).map(shown)
    == ["1: c=c a=d b=b"]
}
