// Words for claims about lists of any size, where std's own functions are only for code's lists.

// A set's members in order.
pub spec fn members<T: Key>(set: Set<T>) -> [T] { set.items().map(entry => entry.key) }

// Where an item first is, or -1.
pub spec fn position<T: Exact>(items: [T], item: T) -> Int {
  items.find_where(each => identical(each, item)) else -1
}

pub spec fn including<T: Exact>(items: [T], item: T) -> [T] {
  if position(items, item) >= 0 { items } else { items + [item] }
}

pub spec fn ascending(numbers: [Int]) -> [Int] {
  opaque

  claim is_permutation(result, numbers) and result.size == numbers.size
  claim result.sorted((a, b) => a < b)

  last = numbers.last() else return []
  rest = ascending(numbers[..numbers.size - 1])
  at = rest.find_where(number => number > last) else rest.size
  rest[..at] + [last] + rest[at..]
}

pub proof fn has_one_order(sorted: [Int], numbers: [Int]) {
  require is_permutation(sorted, numbers), sorted.sorted((a, b) => a < b)
  claim sorted == ascending(numbers)

  permutation_sorted(sorted, ascending(numbers), (a, b) => a < b)
}
