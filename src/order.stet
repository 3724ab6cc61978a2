// A way to rearrange a relation's arguments.

pub type Order {
  // For each new position, the old one that its argument comes from.
  pub readonly sources: List<Size>,
}

// Returns the order that leaves everything where it is.
pub fn Order.same(size: Size) -> Order { Order { sources: List.filled_by(size, at => at) } }

// Returns the order that turns one list of names into the other, if they have the same ones.
pub fn Order.between(from: Set<Text>, to: Set<Text>) -> Order? {
  if from != to { return none }
  Order { sources: to.map(name => from.position(name) else panic("the names are the same")) }
}

// Returns the order that undoes this one.
pub fn Order.inverse(self) -> Order {
  var sources = List<Size>.filled(@sources.size, 0)
  for at, source in @sources { sources[source] = at }
  Order { sources }
}

// Returns the order that does this one, and then another.
pub fn Order.then(self, next: Order) -> Order {
  require next.sources.size == @sources.size

  Order { sources: next.sources.map(at => @sources[at]) }
}

pub fn Order.apply<T: Copy>(self, items: [T]) -> List<T> {
  require items.size == @sources.size

  @sources.map(at => items[at])
}
