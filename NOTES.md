# Notes

## Open questions
None.

## Rules that always hold
1. Nothing in either of my situations is paired with two parts of the other.
2. When two facts are paired, they're the same relation, and their arguments are paired too.
3. Renaming my things never changes a score.
4. A conjecture is marked as one, and is never something that I already said.
5. Every conjecture is built on something that was matched.
6. Cases come back best first, and asking for only a few never loses a better one.
7. Of the rival mappings that I get, none is just a part of another.
8. If a mapping's things and measures turn one of my facts into one of the target's, they're paired.
9. If my new situation is a stored one with other names and in another order, all of it is matched,
   even if the stored one has explanations on top in other relations. The search may only give up
   where a very regular network needs more guesses than the `Effort` allows.
10. I'm never offered `not(F)` when I've stated F.

## Other rules
- The best mapping needn't always be found, except for a copy.
- Relations match only if they have the same name and the same number of arguments. A quantity may
  match one of another name, or pressure could never stand for temperature.
- A conjecture has to contain a paired fact or quantity. Sharing a thing isn't enough, or "the
  beaker is clear" would make the coffee clear.
- Measures are paired one to one, as things are. In one mapping, pressure can't stand for both
  temperature and voltage.
- A property, such as `red(ball)`, is a relation like any other, and earns 1 by itself.
- No relation has a built-in meaning, except for `not` in rule 10. So a fact inside another can be
  paired by itself, and the `p(a)` in `not(p(a))` can match a stated `p(x)`.
- The other orders of a symmetric fact needn't be offered as rivals.
- When the target is a copy, the search for its rivals compares each fact with no more partners
  than the `Effort` has `starts`.
- A conjecture is a whole stated fact of the base, and never a part of one, which might be denied
  there. One that the target mentions anywhere, even inside another fact, isn't proposed.
- A proposal lists the arguments of an unpaired symmetric fact in the order that the base has them.
- Coverage is the share of the target's score against itself that its matched parts earn. It makes
  no difference there whether a measure is paired with its own name.
- A fact that's given twice counts once.
- Two situations are equal if they have the same facts, written in the same order.
- Of two mappings with the same score, the one with more links from its paired terms up to the
  base's unpaired ones comes first, even if they all lead to one explanation. Of two cases, the one
  that was added first does.
- A case that has no mapping is left out of a ranking.
- Adding a case under a name that's in use is refused.
- Names are compared exactly, so `Flow` isn't `flow`.
