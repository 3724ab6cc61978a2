// A one-to-one pairing of base nodes with target nodes, whose latest pairs can be undone.

import ./node { NodeId }

pub data Pair { base: NodeId, target: NodeId }

pub type Pairing {
  // In the order they were made.
  pub readonly pairs: List<Pair>,
  // Where each node's pair is in `pairs`.
  by_base: List<Size?>,
  by_target: List<Size?>,
}
  claim is_one_to_one(@pairs)
  claim every at, pair in @pairs { pair.base < @by_base.size and @by_base[pair.base] == at }
  claim every at, pair in @pairs {
    pair.target < @by_target.size and @by_target[pair.target] == at
  }
  claim every base, slot in @by_base {
    if slot is some(at) { at < @pairs.size and @pairs[at].base == base }
  }
  claim every target, slot in @by_target {
    if slot is some(at) { at < @pairs.size and @pairs[at].target == target }
  }

// No node, on either side, is in two pairs.
pub spec fn is_one_to_one(pairs: [Pair]) -> Bool {
  every j in 0..pairs.size {
    every i in 0..j {
      pairs[i].base != pairs[j].base and pairs[i].target != pairs[j].target
    }
  }
}

pub spec fn is_part_of(pairs: [Pair], more: [Pair]) -> Bool {
  every pair in pairs { more.has(pair) }
}

pub fn Pairing.new(base_size: Size, target_size: Size) -> Pairing {
  claim result.pairs.is_empty()

  Pairing {
    pairs: [],
    by_base: List.filled(base_size, none),
    by_target: List.filled(target_size, none),
  }
}

pub fn Pairing.target_of(self, base: NodeId) -> NodeId? {
  claim if result is some(target) {
    @pairs.has(Pair { base, target })
  } else {
    every pair in @pairs { pair.base != base }
  }

  @pairs[try @by_base[base]].target
}

pub fn Pairing.has_base(self, base: NodeId) -> Bool { @by_base[base] is not none }

pub fn Pairing.has_target(self, target: NodeId) -> Bool { @by_target[target] is not none }

pub fn Pairing.has(self, pair: Pair) -> Bool {
  claim result == @pairs.has(pair)

  @target_of(pair.base) == pair.target
}

pub fn Pairing.has_all(self, other: Pairing) -> Bool {
  claim result == is_part_of(other.pairs, @pairs)

  other.pairs.all(pair => @has(pair))
}

// Makes sure that the pair is there, and returns false if one of its nodes has another partner.
pub fn Pairing.add(edit self, pair: Pair) -> Bool {
  claim result
    == every other in old @pairs { (other.base == pair.base) == (other.target == pair.target) }

  claim if result and not (old @pairs).has(pair) {
    @pairs == old @pairs + [pair]
  } else {
    @pairs == old @pairs
  }

  if @target_of(pair.base) is some(target) { return target == pair.target }
  if @has_target(pair.target) { return false }
  @by_base[pair.base] = @pairs.size
  @by_target[pair.target] = @pairs.size
  @pairs.push(pair)
  true
}

// Undoes all but the first `size` pairs.
pub fn Pairing.truncate(edit self, size: Size) {
  require size <= @pairs.size
  claim @pairs == (old @pairs)[..size]

  for at in size..@pairs.size {
    @by_base[@pairs[at].base] = none
    @by_target[@pairs[at].target] = none
  }

  @pairs.truncate(size)
}
