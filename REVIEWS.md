# Reviews

## 2027-01-09, after "In a tie, let a thing stand for itself"

I called the package from a built program, and checked 60,000 small random pairs against a model of
my own, with shared and mixed-up names, with and without a vocabulary, and with 1, 2 or 16 starts.
Scores, coverage, paired terms, conjectures, the order of rivals, the ticket's three rules for ties
and the mapping that a ranking shows all agreed. I also tried odd text in facts and rules, the deepest
nesting, the largest `Effort`, and some 25 large shapes as copies, near copies and unrelated pairs.

### Bugs

**1. A copy with many symmetric facts about links takes minutes.** The base is 300 facts like this
one, for i from 0 to 299. Each has 10 bonds, for j from 1 to 10, between atoms `ai_j` and `ai_k`, where
k is i mod j. The target is the same text with `b` for `a` in the atoms' names.
```text
molecule(bond(a7_1 & a7_0) & bond(a7_2 & a7_1) & bond(a7_3 & a7_1) & … & bond(a7_10 & a7_7))
```
- Right: a score of 13,200 and a coverage of 1, in seconds. With `Effort { starts: 1 }` or
  `Effort { backtracks: 0 }`, that takes 3 s. README.md says of copies that wide teams take longest,
  at a second and a half for 300.
- Seen: with the default `Effort`, asking for one mapping gives that score after **184 s**. 100
  molecules take 23 s, and 27 take 1.5 s. 300 with randomly drawn bonds took 154 s.

**2. A byte-order mark silently changes the first fact or rule.** Some Windows editors begin a file
with U+FEFF, and `io.read_text` keeps it. Put one before the `heat` text of README.md's first example.
- Right: README.md's answer, with a score of 13, or else an error. The text looks just the same.
- Seen: no error, a score of **1**, and the conjecture
  `cause(greater(?pressure[oven], ?pressure[room]), flow(heat, oven, room))`. The mark has become an
  invisible part of the name `greater`.
- With `water` as the base, and the mark and `water` as the target, the one conjecture is the very fact
  that the target states, which rule 4 of NOTES.md forbids.
- A vocabulary of the mark and `less(a, b) = greater(b, a)` is accepted, but `less(a, b)` then has no
  mapping onto `greater(y, x)`.

### For the owner to decide
README.md or NOTES.md allows each of these, but they could hurt a user.

1. **A chart with one change still comes back muddled.** I mapped 200 random charts onto their own
   facts in another order, with one person hired. For 34 charts of 30 people, and 179 of 100 people,
   the best mapping scored less than pairing everyone with themselves. At 100 people, it typically
   had 14 of them as someone else. One person leaving or moving is as bad. Should the names be
   allowed to raise a score, although the spec says that renaming never changes one?
   - Base: `leads(a, b) leads(b, c) leads(a, d) leads(d, e) leads(a, f) leads(e, g) leads(c, h)
     leads(e, i) cause(leads(a, b), busy(b))`.
   - Target: `leads(b, c) leads(c, h) leads(d, e) leads(a, f) leads(e, g) leads(a, d) leads(a, b)
     leads(e, i) leads(f, new)`.
   - The best mapping scores 7, has b as f, and proposes `cause(leads(a, f), busy(f))`. With everyone
     as themselves it would score 8, and say that b is busy.
2. **A shared name can cost a different rival.** Map `joined(pump & tank)` onto
   `joined(tank & heater) joined(sink & drain)`, and ask for 99 rivals. There are two, and they're the
   two orders of `joined(tank & heater)`. The mapping onto `joined(sink & drain)` is gone, though it's
   there if the target says `Tank`. Only NOTES.md mentions this.
3. **Things don't trade partners if their measures would have to.** From
   `cause(equal(size[a] & mass[b]), wins(a))` onto `equal(width[b] & weight[a])`, the only mapping has
   a as b, and proposes that b wins. With a as a and size as weight, the score and the matched terms
   would be the same. NOTES.md asks about this, but README.md gives the rule on trades without it.
4. **A copy made of many small rings can be missed.** The base is 260 separate rings of four
   `next(x, y)` facts and then 20 rings of three, and the target has the rings of three first. The score
   is 1,040 of 1,100, and the coverage 0.95, with no sign that the search gave up. With 240 rings of
   four it's matched whole. README.md's examples of its limit suggest much harder networks.
5. **Stray punctuation becomes part of a name.** `less(a,b)=>greater(b,a)` is accepted as a rule about
   `>greater`, and `p(a);q(b)` as a fact of `;q`. Neither then matches what its author meant.
6. **A conjecture can still contradict the target through `and`.** `not(safe(bridge))` onto
   `and(safe(road) & old(road))` proposes `not(safe(road))`. An earlier ticket settled it this way.
