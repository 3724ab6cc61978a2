// The states that a pairing passes through on its way to being parallel again.

part of guessing

spec fn settled_to(sides: Sides, pairs: [Pair], end: Int) -> Bool {
  end <= pairs.size and every at in 0..end { is_settled(sides, pairs, pairs[at]) }
}

// Going back to any of the choices gives a pairing that's ready for it.
spec fn can_resume(sides: Sides, pairs: [Pair], choices: [Choice]) -> Bool {
  every j, choice in choices {
    choice.size <= pairs.size
      and are_lined_up(sides, pairs[..choice.size])
      and every i in 0..j { choices[i].size <= choice.size }
  }
}

proof fn stays_settled(sides: Sides, pairs: [Pair], more: [Pair], end: Int) {
  require pairs.is_prefix_of(more)
  claim if settled_to(sides, pairs, end) { settled_to(sides, more, end) }
}
