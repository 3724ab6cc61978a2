// A slow and plain account of how terms become numbered nodes, which Situation is proved to follow.

part proofs/numbering

import ./lists { ascending, including, position }
import ./node { Label, Node }
import ./term { Term }

// A node, with numbers of any size.
pub spec type Entry = thing(Int) | other(Label, List<Int>)

pub spec data Graph { names: List<Text> = [], entries: List<Entry> = [] }

pub spec fn entry_of(node: Node) -> Entry {
  if node.label is :thing(number) { :thing(number) } else { :other(node.label, node.arguments) }
}

// Whether a term is in the graph, with its symmetric arguments in any order.
pub spec fn Graph.has(self, term: Term) -> Bool {
  @has_parts_of(term) and @entries.has(@entry_for(term))
}

pub spec fn Graph.has_parts_of(self, term: Term) -> Bool {
  match term {
    :thing(name) => @names.has(name)
    :relation(_, terms) | :symmetric(_, terms) => every inner in terms { @has(inner) }
    :quantity(name, terms) => @entries.has(measure(name)) and every inner in terms { @has(inner) }
    :unknown_thing(_) | :unknown_quantity(_, _) => false
  }
}

pub spec fn Graph.id_of(self, term: Term) -> Int { position(@entries, @entry_for(term)) }

pub spec fn Graph.ids_of(self, terms: [Term]) -> [Int] { terms.map(term => @id_of(term)) }

pub spec fn Graph.entry_for(self, term: Term) -> Entry {
  match term {
    :thing(name) => :thing(position(@names, name))
    :relation(name, terms) => :other(:relation(name), @ids_of(terms))
    :symmetric(name, terms) => symmetric(name, @ids_of(terms))
    :quantity(name, terms) =>
      :other(:quantity, [position(@entries, measure(name))] + @ids_of(terms))
    :unknown_thing(_) | :unknown_quantity(_, _) => :thing(-1)
  }
}

// Adds whatever is new in a term, with each part before the whole.
pub spec fn Graph.with_term(self, term: Term) -> Graph {
  with_parts = @with_parts_of(term)
  with_parts.with_entry(with_parts.entry_for(term))
}

pub spec fn Graph.with_parts_of(self, term: Term) -> Graph {
  match term {
    :thing(name) => Graph { ..self, names: including(@names, name) }
    :relation(_, terms) | :symmetric(_, terms) => @with_terms(terms, terms.size)
    :quantity(name, terms) => @with_entry(measure(name)).with_terms(terms, terms.size)
    :unknown_thing(_) | :unknown_quantity(_, _) => self
  }
}

// Adds the first `count` terms.
pub spec fn Graph.with_terms(self, terms: [Term], count: Int) -> Graph {
  if not 0 < count <= terms.size { return self }
  @with_terms(terms, count - 1).with_term(terms[count - 1])
}

pub spec fn Graph.with_entry(self, entry: Entry) -> Graph {
  Graph { ..self, entries: including(@entries, entry) }
}

pub spec fn Graph.extends(self, earlier: Graph) -> Bool {
  earlier.names.is_prefix_of(@names) and earlier.entries.is_prefix_of(@entries)
}

pub spec fn measure(name: Text) -> Entry { :other(:measure(name), []) }

pub spec fn symmetric(name: Text, ids: [Int]) -> Entry {
  :other(if ids.size < 2 { :relation(name) } else { :symmetric(name) }, ascending(ids))
}
