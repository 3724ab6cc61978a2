# analogy

This Stet package finds analogies, such as that heat flows between rooms as water flows between tanks. You describe each situation as a list of facts. The package works out which things play the same parts, ranks your stored cases against a new one, and proposes the facts that the new one seems to be missing. It follows Gentner's structure-mapping theory, so it favors deep, connected explanations over loose likenesses.

## Finding the case that's most like a new one

Add the package to your program with `stet add DIR local/analogy`, where DIR is this folder. Then store the cases that you understand in a library, and rank them against a new situation.

```stet
import local/analogy { CaseLibrary, Situation }

fn main() {
  water = Situation.parse("cause(greater(pressure[tank], pressure[tub]), flow(water, tank, tub))")
  heat = Situation.parse("greater(temperature[oven], temperature[room]) flow(heat, oven, room)")

  var library = CaseLibrary.new()
  library.add("water", water)
  for found in library.rank(heat, 3) { Console.print("{found.name}: {found.mapping}") }
}
```
```text
water: score 13
tank -> oven
tub -> room
water -> heat
pressure -> temperature
conjecture: cause(greater(temperature[oven], temperature[room]), flow(heat, oven, room))
```

The answer says that the oven plays the part of the tank, and that temperature plays the part of pressure. The last line is a *conjecture*: the stored case explains its flow, so the new one may have the same explanation. demo/main.stet is a longer example.

## Writing facts

A fact is a relation among things, quantities or other facts.

| Write | It is | It can be paired with |
|-|-|-|
| `tank`, `"big tank"` | a thing | any thing |
| `flow(a, b)`, `cause(p(a), q(b))` | a relation | one of the same name, argument by argument |
| `joined(a & b)`, `and(p(a) & q(b))` | a symmetric relation | a symmetric one of the same name, in any order |
| `pressure[tank]`, `distance[a, b]` | a quantity, whose name is its *measure* | a quantity of any measure, inside a paired relation |

A situation is a list of facts with only whitespace between them, and `#` starts a comment. To build one in code, pass `Term` values to `situation.add`, as in `:relation("wet", [:thing("tub")])`. A situation prints as this text, and is saved as it in JSON. Terms nest up to 256 deep, so that they fit on the stack.

Outside quotes, a byte-order mark (U+FEFF) is ignored before a fact, a rule or a comment, and at the end of the text, so files that begin with one can be joined. A name that really has one keeps it, and prints in quotes.

## Calls and their answers

The *base* is the situation that you understand, and the *target* is the one to learn about. A *mapping* pairs parts of the base with parts of the target.

| Call | It returns |
|-|-|
| `best_mapping(base, target)` | the best `Mapping` found, or none if no facts can be paired |
| `mappings(base, target, limit)` | rival mappings, best first |
| `library.rank(target, limit)` | the best cases, each with its `name` and `mapping` |
| `library.unfamiliar(target)` | the names of the target's relations that no case has |

The first three also take an `effort`, which says how hard to look. Its `starts` is how many pairs of facts to grow mappings from, and its `backtracks` is how many wrong guesses can be taken back.

A library also has `add`, `remove`, `get`, `names` and `set_vocabulary`. A ranking leaves out any case that has no mapping, and cases that tie stay in the order they were added.

A mapping has a `score`, and a `coverage` from 0 to 1, which is 1 if all the target is matched. It lists the paired `things`, `measures` and `terms`, and pairs each of those one to one. `mapping.counterpart("tank")` looks up one thing.

Each of a mapping's `conjectures` has a `proposal` in the target's words, its `source` in the base, and the paired terms that `support` it. A thing or a measure with no counterpart is an unknown, such as `?valve`. Nothing is added to the target unless you call `target.add(conjecture.proposal)`, which refuses unknowns.

**The score.** Each paired relation or quantity earns (order + uses)². Its order is how many levels it stands above the things, and its uses are its mentions as an argument of the other paired ones. So a loose fact earns 1, and `cause(p(a), q(a))` earns 12. A measure that's paired with its own name earns 1.

## Relations that mean the same

A *vocabulary* lets situations match when their authors used different words.

```stet
import local/analogy { Situation, Vocabulary, best_mapping }

fn main() {
  vocabulary = Vocabulary.parse("""
    less(a, b) = greater(b, a)
    because(a, b) = cause(b, a)  # The effect comes first.
    conducts(from, to, stuff) = flow(stuff, from, to)
    """)

  water = Situation.parse("cause(greater(pressure[tank], pressure[tub]), flow(water, tank, tub))")
  heat = Situation.parse("""
    less(temperature[room], temperature[oven]) conducts(oven, room, heat)
    because(warm(room), lit(oven))
    """)

  if best_mapping(water, heat, vocabulary: vocabulary) is some(mapping) { Console.print("{mapping}") }
}
```
```text
score 13
tank -> oven
tub -> room
water -> heat
pressure -> temperature
conjecture: because(conducts(oven, room, heat), less(temperature[room], temperature[oven]))
```

**Rules.** Each line has one rule, with one relation on each side. Both sides have the same plain names as arguments, once each, and both are symmetric or neither is. A symmetric rule, such as `touch(a & b) = joined(a & b)`, covers any width from two up, and any other covers only its own number of arguments. Rules work both ways, chain together and apply at any depth, and never touch things or measures. Anything else is refused with its line and the reason, and so is a rule that would equate a relation with itself in another order. A vocabulary prints as this text, and is saved as it in JSON.

**Wordings.** Terms that the rules turn into one another are *wordings* of one term, and count as that one term in all that this page says. Rewording a fact never changes a score or a ranking.

**Answers keep your words.** A paired term is shown in the first wording that its own situation has of it, in reading order, and a conjecture's `source` is the first that the base states as a whole fact. In a `proposal`, the paired parts are shown as they are for the target. Each other relation takes the target's first wording of that relation, or else stays as in the source.

**Libraries.** `library.set_vocabulary(vocabulary)` applies to the cases that are stored and to those added later, and `Vocabulary.new()` is one with no rules. `get` still returns a case as you wrote it. To find the rules that you still need, call `library.unfamiliar(target)`. It names the target's relations, at any depth, that no case has one to pair with, going by name, number of arguments and symmetry under the vocabulary.

## Denials, ties, copies and totals

The search is greedy, so it can miss the best mapping. You can rely on the rules in this section all the same, within the limits in the next.

**A conjecture doesn't deny what you stated.** `not(F)` is never proposed where the target states F as a whole fact, in any order of its symmetric arguments.

**In a tie, a thing stands for itself.** A *namesake* is a thing that's paired with a thing of exactly the same name. Measures don't count.
- Of two rivals with the same score, the one with more namesakes comes first. Namesakes have no say in the order of a ranking's cases.
- Consider pairing every fact that both situations mention, at any depth, with itself. If that has the same score as the best mapping, the best mapping has at least as many namesakes. So an organization chart that's only reordered is paired with itself.
- No two things in the best mapping could trade partners to give more namesakes, with the same score and the same terms matched on each side. So `joined(pump & tank)` maps onto `joined(tank & heater)` with `tank` as `tank`.

**A copy is matched whole.** A copy has the same facts, with the things renamed one to one, and with the facts and their symmetric arguments in any order. It may rename measures one to one too, if each keeps its name or takes one that the base doesn't use. Its best mapping has a coverage of 1, and the score of the copied facts paired with themselves, less 1 for each renamed measure. That also holds if the base has explanations on top, in relations that the target doesn't use. The target may have further facts too, about any things or on top of the copied ones, if all that they add is in relations that the base doesn't use. Those lower the coverage, but not the score.

**Totals are matched.** A *total* is a symmetric fact of quantities, such as `total(cost[a] & cost[b] & mass[c])`. Two totals are found to match if they differ only in the order of their arguments, and in things and measures that are renamed one to one. That holds whatever else either side says, and is tested for up to 60 quantities. The best mapping may still pair other facts instead, if those score more.

## Limits

### What counts as a match
- **A case that denies a fact can tie with one that states it,** since a fact inside another can be paired by itself. Both `cause(wet(bridge), closed(bridge))` and its `not(…)` score 12 against `cause(wet(road), closed(road))`, with a coverage of 1.
- **A conjecture can still contradict the target.** The rule on denials only covers a whole proposal of the relation named exactly `not`, or a wording of it, with one argument. An F that's only inside another of the target's facts, even an `and`, doesn't count as stated. A `not` deeper in a proposal may be a mere supposition, so `implies(old(road), not(safe(road)))` can still be proposed, and so can other words, such as `never(safe(road))`.
- **One more condition in an `and` loses the match of the whole explanation,** since relations only match if they have as many arguments. `cause(and(hot(pan) & oily(pan) & open(pan)), burns(pan))` scores only 3 against `cause(and(hot(wok) & oily(wok)), burns(wok))`, with a coverage of a tenth.
- **A measure needn't stand for itself.** `greater(cost[a], mass[a])` matches all of `greater(mass[x], cost[x])`, with cost as mass and mass as cost.

### Text and vocabularies
- **`;`, `.` and the `>` of `=>` become part of a name.** So `p(a);q(b)` has a relation named `;q`, and `less(a, b)=>greater(b, a)` is a rule about `>greater`. With a space after the `;`, the text is refused.
- **A rule can't express opposites or mere likeness.** `unsafe(a) = not(safe(a))` is refused, and `hot(a) = warm(a)` makes the two the very same relation, with the full score.
- **A symmetric rule misses a group of one,** which is a plain relation. For `team(ann)` to match `crew(bo)`, you need `team(a) = crew(a)` as well as `team(a & b) = crew(a & b)`.
- **With a vocabulary, printing a situation and reading it back can change a score.** So can saving it as JSON. A symmetric term prints in one order wherever it's mentioned, so a fact that has it in two orders comes back reordered, which can sway the search.

### What the search can miss
- **It can miss the best mapping,** so the order of the facts, or of symmetric arguments, can change a score. It found the best score for all but 6 of 12,000 small random pairs. On 200 pairs of 30 to 100 facts that share about three quarters of them, it scored at least as much as the planted analogy on 198, and 99% of that on the other two. To look harder, pass `effort: Effort { starts: 200 }` to a call.
- **It does worst where many facts are the same relation,** even if the target is only one such fact away from a copy. With nothing above the facts to tell them apart, it usually matches only part of what they share. It can miss a third of 100 links like `joined(a & b)`, and most of 20 overlapping teams like `team(a & b & …)`.
- **It can miss a very regular copy or total.** It has to guess where things have the same surroundings however far you look. If more than the `Effort`'s `backtracks` are wrong in one connected piece of the network, a copy is treated like any other target, with no sign that this happened. The default of 1,000 can be too few for 260 rings of four links and 20 rings of three. It's also too few for a random Latin square of 6 by 6 or more that's written as `cell(row & column & symbol)`, or for thousands of things with exactly three links each.
- **Rivals needn't include the other orders of a symmetric fact.** `joined(a & b)` maps onto `joined(x & y)` with `a` as `x`, and a conjecture about `a` isn't offered about `y` too.
- **A shared name can cost a different rival.** A best mapping that only the names lead to takes the place of the last rival with its score. From `joined(pump & tank)` onto `joined(tank & heater) joined(sink & drain)`, you get both orders of the first fact, and no mapping onto the second.
- **Things don't trade partners if their measures would have to.** `cause(equal(size[a] & mass[b]), wins(a))` maps onto `equal(width[b] & weight[a])` with `a` as `b`, and proposes that `b` wins, though `a` as `a` would score the same.
- **Other ties may be missed too.** So may those that the shared facts or a trade would settle, where the search runs out of `backtracks`. Names never change a score, so they don't help where the search misses the best one, even if pairing the shared facts with themselves would score more.

### Time
Time grows with the square of the number of facts that look alike, and wide symmetric facts cost the most. A vocabulary of 1,000 rules adds about a tenth. These times are from optimized builds of the programs in bench/ and test/, with the default `Effort`.

| Job | Time |
|-|-|
| Mapping 1,000 varied facts | 20 ms |
| Mapping 10,000 varied facts | 0.3 to 0.7 s |
| Mapping 1,000 like facts of one or two arguments | up to 0.4 s |
| Mapping a copy of a tree, a network or overlapping teams of 300 facts, or of one symmetric fact of 60 links | up to 0.1 s |
| Mapping a copy of 300 separate teams of 20 | 0.2 s, or 1 s in hundreds of measures |
| Mapping a copy of 300 molecules of ten bonds, as in `molecule(bond(a & b) & bond(b & c) & …)` | up to 0.4 s, or 1 s with a further fact about each |
| Giving a vocabulary of 1,000 rules to 10,000 stored cases | 0.3 s |
| Ranking 10,000 cases of 40 varied facts | 2 s |
| **Slow:** mapping 10,000 facts in different relations about one thing | 2.5 s |
| **Slow:** mapping 1,000 teams of 8 or 11 that aren't a copy | 4 s |
| **Slow:** ranking 10,000 cases of 40 `joined` facts | 8 s |
| **Slow:** replacing each of 30,000 cases, by `remove` and `add` | 20 s |

## What's proved and what's tested

These are proved of what `best_mapping`, `mappings` and `rank` return, for any situations, any `Effort` and any vocabulary. A vocabulary picks one *standard* wording for each term, and the proofs count two terms as one if theirs is the same:
- **One to one.** No thing, measure or term, on either side, has two partners. The paired things and terms are the situations' own, each term is in its first wording there, and at least one is a fact.
- **Paired arguments.** Paired facts are the same relation, paired quantities have paired measures, and the arguments of both are paired too.
- **Renaming.** Renaming the things one to one, on either side, changes no score, as long as the facts stay in the same order. A thing may even take the name of a relation or a measure.
- **Rewording.** Replacing facts with others that have the same standard wordings changes no score either.
- **Conjectures come from the base.** Each `source` is a fact that the base states, in the first wording that it's stated in. Its `proposal` is that fact in the target's words, with an unknown for whatever has no counterpart. It prints with `conjecture: ` in front.
- **Conjectures are new.** The target doesn't mention the proposal, and the proposal isn't `not(F)` for an F that the target states. That goes for any wording, and any order of symmetric arguments.
- **Conjectures are connected.** Each has some `support`, which is paired terms that are inside both its source and its proposal.
- **No conjecture is left out.** Each unpaired fact that the base states gives just one, if it has a paired term inside and its proposal is new in that sense.
- **Rivals** from `mappings` come best first, and none is part of another. Of two with the same score, the one with fewer namesakes never comes first.
- **No shared names.** If no thing's name is in both situations, the things' names have no say in what `mappings` pairs, or in the order of its rivals.
- **Rankings** come best first, with a tie going to the earlier case. Each case has the score that `best_mapping` gives it with the vocabulary that the library holds. A case that has a mapping is only left out if the list is full of cases that outrank it.

It's also proved that a situation states just the facts that it was given, that `mentions` finds each of them, and that a refused fact changes nothing. The score's formula is proved for the package's own record of a mapping. That the terms you get back add up to that score is only tested.

The proofs have these limits:
- They start from terms, and not from text. With a vocabulary, they start from the facts as a situation has kept them.
- They cover the calls that return, so they don't rule out a panic, or a call that's slow or never ends. Indexes and arithmetic are checked at run time.
- Putting a situation into standard wordings mustn't lose or add a term. That's checked on each call that returns a mapping of it.
- Those about renaming and rewording assume that code can't see a Set's hash table.

These are only tested, mostly against the plain models in tests/helpers/:
- That the search finds a mapping when there is one, how good it is, that a copy is matched whole and quickly, and that totals are matched. A search that found nothing would satisfy the proofs.
- That `best_mapping` and a ranking give the first of the rivals, and that a lower `limit` gives the first few of the same rivals. Only their scores are proved to agree, and not which mapping wins a tie.
- That the best mapping has as many namesakes as the shared facts do in a tie, and that no trade of partners would give it more.
- That a mapping has every fact that fits its paired things and measures, and pairs no thing, measure or quantity outside a paired fact.
- That terms get the same standard wording just when the rules turn them into one another, which relations mean `not`, and which rules are refused.
- That a proposal's unpaired relations take the target's first wording, and still mean what the source's do.
- That a situation keeps each fact just as it was written, that a repeated fact changes no score, and that rules about other relations change no answer.
- Reading and printing text, with or without byte-order marks, JSON, and which facts `add` accepts.
- `coverage`, `counterpart`, the order of a mapping's lists and of rivals that tie with as many namesakes, and that `support` lists all the outermost paired terms.
- A library's `add`, `remove`, `get`, `names`, `set_vocabulary` and `unfamiliar`. So it's only tested that a library holds the cases and the vocabulary that you gave it.
