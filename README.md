# analogy

A Stet package that maps one set of nested facts onto another by the structure that they share, after Gentner's structure-mapping theory. It favors deep, connected explanations, proposes the facts that the analogy suggests are missing, and ranks stored cases against a new one.

Add it with `stet add DIR local/analogy`, where DIR is this folder.

```stet
import local/analogy { CaseLibrary, Situation }

fn main() {
  water = Situation.parse("cause(greater(pressure[tank], pressure[tub]), flow(water, tank, tub))")
  heat = Situation.parse("greater(temperature[oven], temperature[room]) flow(heat, oven, room)")

  var library = CaseLibrary.new()
  library.add("water", water)
  for found in library.rank(heat, 3) { Console.print("{found.name}: {found.mapping}") }
}
```
```text
water: score 13
tank -> oven
tub -> room
water -> heat
pressure -> temperature
conjecture: cause(greater(temperature[oven], temperature[room]), flow(heat, oven, room))
```

demo/main.stet is a longer example.

## Writing facts

| Write | It is | It can be paired with |
|-|-|-|
| `tank`, `"big tank"` | a thing | any thing |
| `flow(a, b)`, `cause(p(a), q(b))` | a relation | one of the same name, argument by argument |
| `joined(a & b)`, `and(p(a) & q(b))` | a symmetric relation | a symmetric one of the same name, in any order |
| `pressure[tank]`, `distance[a, b]` | a quantity, whose name is its *measure* | a quantity of any measure, inside a paired relation |

A situation is a list of relations, and `#` starts a comment. To build one in code, pass `Term` values to `situation.add`, as in `:relation("wet", [:thing("tub")])`. A situation prints as this text, and is saved as it in JSON. Terms nest up to 256 deep, so that they fit on the stack.

## Calls

The *base* is the situation that you understand, and the *target* is the one to learn about.

| Call | It returns |
|-|-|
| `best_mapping(base, target)` | the best `Mapping` found, or none if no facts can be paired |
| `mappings(base, target, limit)` | rival mappings, best first |
| `library.rank(target, limit)` | the best cases, each with its `name` and `mapping`. A library also has `add`, `remove`, `get` and `names` |

A mapping has a `score`, a `coverage` of the target from 0 to 1, and lists of paired `things`, `measures` and `terms`. `mapping.counterpart("tank")` looks up one thing.

Each of its `conjectures` has a `proposal` in the target's words, its `source` in the base, and the paired terms that `support` it. A thing or a measure with no counterpart is an unknown, such as `?valve`. Nothing is added to the target unless you call `target.add(conjecture.proposal)`, which refuses unknowns.

**The score.** Each paired relation or quantity earns (order + uses)². Its order is how many levels it stands above the things, and its uses are its mentions as an argument of the other paired ones. So a loose fact earns 1, and `cause(p(a), q(a))` earns 12. A measure that's paired with its own name earns 1.

**The search is greedy,** and can miss the best mapping, so the order of the facts can matter. It found the best score for all but 6 of 12,000 small random pairs. It does worst on large, flat networks of a single relation that match only in part. To look harder, pass `Effort { starts: 200 }` as a call's last argument.

bench/main.stet maps 1,000 varied facts in about 20 ms and 10,000 in about a second, and ranks 10,000 cases of 40 facts in under a second. Time grows with the square of the number of facts that look alike, and 1,000 of those take up to 2 seconds.

## What's proved and what's tested

These are proved of the graph in which a situation is kept, for calls that return:
- Every mapping is one to one.
- Paired terms are of the same kind, paired relations have the same name, and their arguments are paired too.
- Rival mappings come best first, and their scores are worked out from the graph's nodes alone, which don't hold the things' names.
- Every conjecture comes from a stated fact of the base that contains a paired relation or quantity.

Turning your facts into that graph, and the results back into terms, is only tested. So it's only tested that renamed facts give the same nodes, and that a conjecture is worded rightly, marked and new. The score's formula, the quality of the search and the ranking of cases are only tested too, mostly against a plain model in tests/. Indexes and arithmetic are checked at run time.
