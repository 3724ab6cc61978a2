// A way to rearrange a relation's arguments.

import ./term { Term }

pub type Order {
  // For each new position, the old one that its argument comes from.
  sources: List<Size>,
  // For each old position, the new one that its argument goes to.
  places: List<Size>,
}
  claim @sources.size == @places.size
  claim every at, source in @sources { source < @places.size and @places[source] == at }
  claim every at, place in @places { place < @sources.size and @sources[place] == at }

// Returns the order that leaves everything where it is.
pub fn Order.same(size: Size) -> Order {
  positions = List<Size>.filled_by(size, at => at)
  Order { sources: positions, places: positions }
}

// Returns the order that turns one list of names into the other, if they have the same ones.
pub fn Order.between(from: Set<Text>, to: Set<Text>) -> Order? {
  if from != to { return none }
  Order { sources: positions_in(from, to), places: positions_in(to, from) }
}

// Returns the order that undoes this one.
pub fn Order.inverse(self) -> Order { Order { sources: @places, places: @sources } }

// Returns the order that does this one, and then another.
pub fn Order.then(self, next: Order) -> Order {
  require next.sources.size == @sources.size

  Order {
    sources: next.sources.map(at => @sources[at]),
    places: @places.map(at => next.places[at]),
  }
}

// Moves the terms, since copying them at each level of a fact would take quadratic time.
pub fn Order.apply(self, take terms: List<Term>) -> List<Term> {
  require terms.size == @sources.size
  claim result == @arranged(old terms)

  var arranged = List.filled(terms.size, Term.thing(""))
  for at, term in take terms { arranged[@places[at]] = term }
  arranged
}

pub spec fn Order.arranged(self, terms: [Term]) -> [Term] {
  claim result.size == terms.size and every term in terms { result.has(term) }

  if terms.size == @sources.size { @sources.map(at => terms[at]) } else { terms }
}

fn positions_in(all: Set<Text>, names: Set<Text>) -> List<Size> {
  names.map(name => all.position(name) else panic("both have the same names"))
}
