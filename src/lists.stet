// Words for claims about lists of any size, where std's own functions are only for code's lists.

// A set's members in order.
pub spec fn members<T: Key>(set: Set<T>) -> [T] { set.items().map(entry => entry.key) }

// Where an item first is, or -1.
pub spec fn position<T: Exact>(items: [T], item: T) -> Int {
  items.find_where(each => identical(each, item)) else -1
}

pub spec fn including<T: Exact>(items: [T], item: T) -> [T] {
  if position(items, item) >= 0 { items } else { items + [item] }
}

pub spec fn ascending(numbers: [Int]) -> [Int] {
  opaque

  claim is_permutation(result, numbers) and result.size == numbers.size
  claim result.sorted((a, b) => a < b)

  last = numbers.last() else return []
  rest = ascending(numbers[..numbers.size - 1])
  at = rest.find_where(number => number > last) else rest.size
  rest[..at] + [last] + rest[at..]
}

pub proof fn has_one_order(sorted: [Int], numbers: [Int]) {
  require is_permutation(sorted, numbers), sorted.sorted((a, b) => a < b)
  claim sorted == ascending(numbers)
}

// Some different items from a list add up to no more than the whole of it.
pub proof fn sums_no_more<T: Exact>(items: [T], more: [T], amount: fn(T) -> Int) {
  require items.all_distinct(item => item), every item in items { position(more, item) >= 0 }
  require every item in more { amount(item) >= 0 }
  decreases items.size
  claim items.sum(amount) <= more.sum(amount)

  if items.last() is some(last) {
    at = position(more, last)
    sums_no_more(items[..items.size - 1], more.without(at), amount)
  }
}

// A list that fits inside another one of its own size is that one in some order.
pub proof fn is_permutation_if_within(items: [Int], more: [Int]) {
  require items.size == more.size,
    every item in items { items.count_of(item) <= more.count_of(item) }
  decreases items.size
  claim is_permutation(items, more)

  if items.last() is some(last) {
    at = position(more, last)
    is_permutation_if_within(items[..items.size - 1], more.without(at))
  }
}
