# Notes

## Open questions
- **Must the best mapping always be found?** That problem is NP-hard, and SPEC.md only says that
  pairings are merged. The search is greedy, from several starts, so it can miss the best score.
- **Which relations match?** Only those with the same name and the same number of arguments. A
  quantity may match one of another name, or pressure could never stand for temperature.
- **What connects a conjecture to the matched structure?** It has to contain a paired fact or
  quantity. Sharing a thing isn't enough, or "the beaker is clear" would make the coffee clear.

## Rules that always hold
1. Nothing in either of my situations is paired with two parts of the other.
2. When two facts are paired, they're the same relation, and their arguments are paired too.
3. Renaming my things never changes a score.
4. A conjecture is marked as one, and is never something that I already said.
5. Every conjecture is built on something that was matched.
6. Cases come back best first, and asking for only a few never loses a better one.
