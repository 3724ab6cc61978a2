// A slow and plain account of mappings, on terms, that shares no code with the package.

import analogy { Term }

pub fn arguments_of(term: Term) -> List<Term> {
  match term {
    :thing(_) | :unknown_thing(_) => []
    :relation(_, inner) | :symmetric(_, inner) => inner
    :quantity(_, inner) | :unknown_quantity(_, inner) => inner
  }
}

pub fn with_arguments(term: Term, inner: List<Term>) -> Term {
  match term {
    :thing(_) | :unknown_thing(_) => term
    :relation(name, _) => :relation(name, inner)
    :symmetric(name, _) => :symmetric(name, inner)
    :quantity(name, _) => :quantity(name, inner)
    :unknown_quantity(name, _) => :unknown_quantity(name, inner)
  }
}

// Two terms have the same key if they differ only in the order of symmetric arguments.
pub fn key(term: Term) -> Text {
  keys = arguments_of(term).map(argument => key(argument))
  match term {
    :thing(name) => name
    :relation(name, _) => "{name}({keys.join(",")})"
    :symmetric(name, _) => "{name}<{keys.sorted().join(",")}>"
    :quantity(name, _) => "{name}[{keys.join(",")}]"
    :unknown_thing(name) => "?{name}"
    :unknown_quantity(name, _) => "?{name}[{keys.join(",")}]"
  }
}

// Returns the terms and everything inside them, by key.
pub fn parts_of(terms: [Term]) -> Map<Text, Term> {
  var parts = Map<Text, Term>(), waiting = copy terms
  while waiting.pop() is some(term) {
    waiting.append(arguments_of(term))
    parts[key(term)] = term
  }

  parts
}

// Returns a name for each thing and each measure in the facts, which is its own after a prefix.
pub fn names_for(facts: [Term], prefix: Str = "") -> Map<Text, Text> {
  var names = Map<Text, Text>()
  for _, term in parts_of(facts) {
    if term is :thing(name) | :quantity(name, _) { names[name] = prefix + name }
  }

  names
}

// Renames things and measures. Those that have no new name become unknowns.
pub fn translated(term: Term, names: Map<Text, Text>) -> Term {
  inner = arguments_of(term).map(argument => translated(argument, names))
  match term {
    :thing(name) if names.has(name) => :thing(names[name])
    :quantity(name, _) if names.has(name) => :quantity(names[name], inner)
    :thing(name) | :unknown_thing(name) => :unknown_thing(name)
    :quantity(name, _) | :unknown_quantity(name, _) => :unknown_quantity(name, inner)
    :relation(name, _) => :relation(name, inner)
    :symmetric(name, _) => :symmetric(name, inner)
  }
}

// Returns the base's relations that are in the target once they're renamed, and their parts.
pub fn matched(
  base: Map<Text, Term>,
  target: Map<Text, Term>,
  names: Map<Text, Text>,
) -> Map<Text, Term> {
  parts_of(base.values().filter(term => {
    term is :relation(_, _) | :symmetric(_, _) and target.has(key(translated(term, names)))
  }))
}

// The score as README.md gives it.
pub fn score(paired: Map<Text, Term>, names: Map<Text, Text>) -> Int {
  mentions = paired.values().flat_map(term => arguments_of(term).map(argument => key(argument)))
  var total = 0, same_measures = Set<Text>()
  for text, term in paired {
    if term is :thing(_) { continue }
    total += (order(term) + mentions.count(mention => mention == text)).pow(2)
    if term is :quantity(name, _) and names[name] == name { same_measures.add(name) }
  }

  total + same_measures.size
}

// The score of pairing each of the terms with itself.
pub fn own_score(terms: Map<Text, Term>) -> Int {
  var names = Map<Text, Text>()
  for _, term in terms {
    if term is :quantity(name, _) { names[name] = name }
  }

  score(terms, names)
}

// Returns every way to swap these names among themselves.
pub fn renamings(names: [Text]) -> List<List<(Text, Text)>> {
  var all: List<List<(Text, Text)>> = [[]]
  for name in names {
    all = all.flat_map(start => {
      free = names.filter(other => start.all(pair => pair.1 != other))
      free.map(other => start + [(name, other)])
    })
  }

  all
}

fn order(term: Term) -> Int {
  if term is :thing(_) { return 0 }
  1 + (arguments_of(term).map(argument => order(argument)).max() else 0)
}
