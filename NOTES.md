# Notes

## Open questions
There are none.

## Rules that always hold
1. Nothing in either of my situations is paired with two parts of the other.
2. When two facts are paired, they're the same relation, and their arguments are paired too.
3. Renaming my things never changes a score. Where my two situations share no thing's name, the
   things' names have no say in any answer.
4. A conjecture is marked as one. It's never something that I already said, and never `not(F)` when
   I've stated F, in any wording of F or of `not`.
5. Every conjecture is built on something that was matched.
6. Cases come back best first, and asking for only a few never loses a better one.
7. Of the rival mappings that I get, none is just a part of another.
8. If a mapping's things and measures turn one of my facts into one of the target's, they're paired.
9. If my new situation is a stored one with other names and in another order, every copied fact is
   matched, even with other measures, and even if either has further facts in relations that the
   other doesn't use. The search may only give up where a very regular network needs more guesses
   than the `Effort` allows.
10. With a vocabulary, all the wordings of a term count as that one term, in every rule here. So
    rewording my facts never changes a score, or the order of a ranking.
11. Every paired term and source is one that I wrote, and a stored case comes back as I wrote it.
12. Of two rivals with the same score, the one with fewer namesakes never comes first. A namesake is
    a thing that's paired with a thing of exactly the same name.
13. A byte-order mark before a fact or a rule changes no answer.

## Other rules
- Names are compared exactly, so `Flow` isn't `flow`.
- A fact that's given twice counts once.
- Two situations are equal if they have the same facts, written in the same order.
- No relation has a built-in meaning, except for `not` in rule 4. A property, such as `red(ball)`, is
  a relation like any other.
- A conjecture has to contain a paired fact or quantity. Sharing a thing isn't enough, or "the
  beaker is clear" would make the coffee clear.
- A conjecture never comes from just a part of a stated fact, which might be denied there. One that
  the target mentions anywhere, even inside another fact, isn't proposed.
- A proposal lists the arguments of an unpaired symmetric fact in the order that the base has them.
- Coverage is the share of the target's score against itself that its matched parts earn. It makes
  no difference there whether a measure is paired with its own name.
- If the starts leave out any totals that could be paired, the largest gets one more start.
- When the target is a copy, the search for its rivals compares each fact with no more partners
  than the `Effort` has `starts`.
- Of two mappings with the same score and as many namesakes, the one with more links from its paired
  terms up to the base's unpaired ones comes first, even if they all lead to one explanation.
- Two things trade partners for a namesake if the same facts of the base stay paired, even with
  other facts of the target. A trade that would make one more fact fit isn't a tie, and isn't made.
- Adding a case under a name that's in use is refused.
- A byte-order mark is ignored before a fact that's inside another too, and before either side of a
  rule or at the end of its line. One before a thing or a quantity is part of its name.
- A vocabulary prints its rules in the order they were given, repeats included, without comments.
  Two are equal if they print the same. The order of the rules, and of their sides, changes no answer.
- A symmetric rule changes only a name, whatever order its sides are written in. So
  `touch(a & b) = touch(b & a)` is accepted, and under `touch(a & b) = joined(b & a)`, `joined(y & x)`
  is a reordering of `touch(x & y)`, which can sway the greedy search. The rule covers any width from
  two up, and so does the target's first wording in proposals. A symmetric fact that's built in code
  with fewer arguments is a plain one.
- `==` in a rule is refused. A name that begins with `=` needs a space before it.
- In reading order, a relation comes before those inside it.
- A symmetric relation is unfamiliar unless a case has it with just as many arguments. A name that
  the target uses in several ways is listed where it's first unfamiliar.
