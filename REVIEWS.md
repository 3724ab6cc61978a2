# Reviews

## 2027-01-09, after "In a tie, let a thing stand for itself"

I called the package from a built program, and checked 60,000 small random pairs against a model of
my own, with shared and mixed-up names, with and without a vocabulary, and with 1, 2 or 16 starts.
Scores, coverage, paired terms, conjectures, the order of rivals, the ticket's three rules for ties
and the mapping that a ranking shows all agreed. I also tried odd text in facts and rules, the deepest
nesting, the largest `Effort`, and some 25 large shapes as copies, near copies and unrelated pairs.

### Bugs

**1. A copy with many symmetric facts about links takes minutes.** The base is 300 facts like this
one, for i from 0 to 299. Each has 10 bonds, for j from 1 to 10, between atoms `ai_j` and `ai_k`, where
k is i mod j. The target is the same text with `b` for `a` in the atoms' names.
```text
molecule(bond(a7_1 & a7_0) & bond(a7_2 & a7_1) & bond(a7_3 & a7_1) & … & bond(a7_10 & a7_7))
```
- Right: a score of 13,200 and a coverage of 1, in seconds. With `Effort { starts: 1 }` or
  `Effort { backtracks: 0 }`, that takes 3 s. README.md says of copies that wide teams take longest,
  at a second and a half for 300.
- Seen: with the default `Effort`, asking for one mapping gives that score after **184 s**. 100
  molecules take 23 s, and 27 take 1.5 s. 300 with randomly drawn bonds took 154 s.

**2. A byte-order mark silently changes the first fact or rule.** Some Windows editors begin a file
with U+FEFF, and `io.read_text` keeps it. Put one before the `heat` text of README.md's first example.
- Right: README.md's answer, with a score of 13, or else an error. The text looks just the same.
- Seen: no error, a score of **1**, and the conjecture
  `cause(greater(?pressure[oven], ?pressure[room]), flow(heat, oven, room))`. The mark has become an
  invisible part of the name `greater`.
- With `water` as the base, and the mark and `water` as the target, the one conjecture is the very fact
  that the target states, which rule 4 of NOTES.md forbids.
- A vocabulary of the mark and `less(a, b) = greater(b, a)` is accepted, but `less(a, b)` then has no
  mapping onto `greater(y, x)`.

### For the owner to decide
README.md or NOTES.md allows each of these, but they could hurt a user.

1. **A chart with one change still comes back muddled.** I mapped 200 random charts onto their own
   facts in another order, with one person hired. For 34 charts of 30 people, and 179 of 100 people,
   the best mapping scored less than pairing everyone with themselves. At 100 people, it typically
   had 14 of them as someone else. One person leaving or moving is as bad. Should the names be
   allowed to raise a score, although the spec says that renaming never changes one?
   - Base: `leads(a, b) leads(b, c) leads(a, d) leads(d, e) leads(a, f) leads(e, g) leads(c, h)
     leads(e, i) cause(leads(a, b), busy(b))`.
   - Target: `leads(b, c) leads(c, h) leads(d, e) leads(a, f) leads(e, g) leads(a, d) leads(a, b)
     leads(e, i) leads(f, new)`.
   - The best mapping scores 7, has b as f, and proposes `cause(leads(a, f), busy(f))`. With everyone
     as themselves it would score 8, and say that b is busy.
2. **A shared name can cost a different rival.** Map `joined(pump & tank)` onto
   `joined(tank & heater) joined(sink & drain)`, and ask for 99 rivals. There are two, and they're the
   two orders of `joined(tank & heater)`. The mapping onto `joined(sink & drain)` is gone, though it's
   there if the target says `Tank`. Only NOTES.md mentions this.
3. **Things don't trade partners if their measures would have to.** From
   `cause(equal(size[a] & mass[b]), wins(a))` onto `equal(width[b] & weight[a])`, the only mapping has
   a as b, and proposes that b wins. With a as a and size as weight, the score and the matched terms
   would be the same. NOTES.md asks about this, but README.md gives the rule on trades without it.
4. **A copy made of many small rings can be missed.** The base is 260 separate rings of four
   `next(x, y)` facts and then 20 rings of three, and the target has the rings of three first. The score
   is 1,040 of 1,100, and the coverage 0.95, with no sign that the search gave up. With 240 rings of
   four it's matched whole. README.md's examples of its limit suggest much harder networks.
5. **Stray punctuation becomes part of a name.** `less(a,b)=>greater(b,a)` is accepted as a rule about
   `>greater`, and `p(a);q(b)` as a fact of `;q`. Neither then matches what its author meant.
6. **A conjecture can still contradict the target through `and`.** `not(safe(bridge))` onto
   `and(safe(road) & old(road))` proposes `not(safe(road))`. An earlier ticket settled it this way.

## 2027-01-09, a second look at the same code

I called the package from a project of its own, and looked where the review above didn't: quantities
inside symmetric facts, renamed measures, facts that don't look alike, changes to a large library, and
saving. These showed nothing wrong:
- 20,000 situations and vocabularies with awkward quoted names came back equal from JSON.
- On 6,000 tangled pairs of 10 to 40 facts, with 0 to 1,000 `backtracks`, nothing panicked, and a
  ranking showed the first rival.
- On 3,900 pairs, 200 `starts` never scored less than 16.
- Copies of complete networks, brackets, ladders and tables were matched whole.

### Bugs

**1. Two facts that match exactly get no mapping at all.** Each is one symmetric fact about 13
quantities. The base is the first `total`, and the target is the rest.
```text
total(cost[a] & cost[b] & cost[c] & cost[d] & cost[e] & cost[f] & cost[g]
  & mass[h] & mass[i] & mass[j] & mass[k] & mass[l] & mass[m])

total(weight[n] & weight[o] & weight[p] & weight[q] & weight[r] & weight[s]
  & price[t] & price[u] & price[v] & price[w] & price[x] & price[y] & price[z])
high(weight[van])
```
- Right: a score of 56, with cost as price and mass as weight. That's the answer without the `high`
  fact. README.md says that there's no mapping "if no facts can be paired", and only warns of giving
  up on a symmetric fact with 20 or more links inside. This one has no links.
- Seen: **no mapping**, even with 200 `starts`. A library with this case and `high(size[box])` leaves
  it out, and ranks only the other, with 8. 10,000 `backtracks` find it, but with 11 costs and 10
  masses a million don't.
- It also happens with 10 quantities, the same things and no other fact. These should score 44:
```text
total(cost[a] & cost[b] & cost[c] & cost[f] & cost[g] & cost[h] & cost[i]
  & mass[e] & mass[i] & size[a])

total(price[i] & price[g] & price[c] & price[f] & price[h] & bulk[a] & price[a]
  & weight[e] & weight[i] & price[b])
```

**2. Many different facts about one thing take minutes.** The base is `gene0(ann) gene1(ann) …
gene29999(ann)`, and the target is the same with `bo`.
- Right: a score of 30,000 in seconds. README.md says that time grows with the square of the facts
  that look alike, and here each fact has just one possible partner. With another thing in each
  fact, it takes 2 s.
- Seen: that score after **111 s**. With `r0(hub, a0) r1(hub, a1) …` and its copy, it's 185 s, and
  13 s for 10,000 facts.

**3. Replacing the cases of a large library takes minutes.** Add 100,000 cases that are each `p(a)`.
Then, for each in turn, call `remove` and `add`, which is the only way to replace one.
- Right: about a second, since adding them all takes under a quarter of one. README.md gives no limit
  on a library's size.
- Seen: I stopped it after **500 s**. 50,000 cases took 70 s, and 10,000 took 3 s.

### For the owner to decide
README.md or NOTES.md allows each of these, but they could hurt a user.

1. **A case that says the opposite can rank first, with a coverage of 1.** Store
   `not(cause(wet(bridge), closed(bridge)))`, and then the same without the `not`. For the target
   `cause(wet(road), closed(road))`, both score 12, the denial comes first, and nothing in its mapping
   shows that it's one. Only NOTES.md says that a denied fact can be paired by itself.
2. **A copy with another measure isn't matched whole,** though that's the spec's own example. Take a
   random tree of facts like `greater(pressure[a], pressure[b])`, and its copy with `temperature`.
   The coverage fell short of 1 for 32 of 200 trees of 30 facts, and 177 of 200 trees of 100, down to
   0.83. With `pressure` on both sides it never did.
3. **One unrelated fact in the target can halve a copy's score.** Take a table of 30 rows and 10
   columns, as facts like `col3(row7, v2)` with three random values. Its copy scores all 300. With
   `new(flo)` added to the target, as in the ticket's case 6, 50 tables scored 156 on average, and none
   was matched whole. Of 50 tables of 10 by 5, 46 fell short. The base may have such extra facts for free.
4. **Saving and loading can change a score,** though the situations still compare equal. With the
   vocabulary `because(a, b) = cause(b, a)`, these score 38, and 37 once they're printed and read back.
   Only NOTES.md mentions this.
   - Base: `cause(old(joined(a & c)), weak(joined(c & a))) joined(e & c) joined(a & d) joined(c & b)
     joined(e & a)`.
   - Target: `cause(old(joined(x & z)), weak(joined(z & x))) joined(z & v) joined(y & v) joined(v & x)
     joined(x & z)`.
5. **A symmetric rule misses a group of one,** though README.md says that it covers any width. With
   `team(a & b) = crew(a & b)`, `team(ann)` has no mapping onto `crew(bo)`.
6. **A library of similar cases is ranked more slowly than README.md's "second or two".** 10,000 cases
   of 40 random `joined(a & b)` facts took 15 s. With 10 facts each of the form
   `cause(and(greater(…) & joined(…)), flow(…))`, they took 12 s.
