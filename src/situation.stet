// A set of facts about some things.

part situation_words, proofs/situation

import scan
import ./lists { ascending, including, members, position }
import ./node { Node, NodeId, is_well_formed }
import ./notation { max_nesting }
import ./numbering {
  Graph, entry_of, has_it_now, ignores_the_rest, keep_their_ids, keeps_its_id, symmetric,
}
import ./term { Term }

pub type Situation {
  thing_names: Set<Text>,
  internal readonly nodes: Set<Node>,
  // The facts that were given. One that's only inside another, as in `not(p(a))`, isn't among them.
  internal readonly stated: Set<NodeId>,
  // Each symmetric node's arguments as they were first written. Printing them in another order
  // would renumber the nodes when the text is read back, and the search breaks ties by number.
  written_order: Map<NodeId, List<NodeId>> = Map(),
  // How often a symmetric node has been mentioned in some other order, and the stated facts that
  // did so, as they were given. A vocabulary can move such a mention ahead of the first one.
  reorderings: Int = 0,
  reordered_facts: Map<NodeId, Term> = Map(),
}
  claim every id in 0..@nodes.size { is_well_formed(members(@nodes), id) }
  claim every node in members(@nodes) {
    if node.label is :thing(number) { number < @thing_names.size }
  }
  claim every id, node in members(@nodes) {
    if node.label is :symmetric(_) {
      @written_order.get(id) is some(written) and ascending(written) == node.arguments
    }
  }
  claim every id, _ in @written_order { id < @nodes.size }
  claim every id in @stated { id < @nodes.size and members(@nodes)[id].label.is_fact() }

pub type InvalidFact = not_a_relation | has_unknown(Text) | too_deep

pub InvalidFact is Shown {
  fn text(self) -> Text {
    match self {
      :not_a_relation => "a fact has to be a relation, and not just a thing or a quantity"
      :has_unknown(name) => "a fact can't have the unknown ?{name} in it"
      :too_deep => "a fact can't be nested more than {max_nesting} deep"
    }
  }
}

// A situation prints as one fact on each line, and JSON and other formats save it as that text.
pub Situation is Shown, FromText {
  fn text(self) -> Text { @facts().map(fact => "{fact}").join("\n") }

  fn read(text: Str) -> Situation? {
    Situation.parse(text) catch _ { none }
  }
}

// Comparing the fields wouldn't do, since `==` ignores the order of a Set, and ids depend on it.
pub Situation is Equal {
  fn equals(self, other: Situation) -> Bool { @facts() == other.facts() }
}

pub fn Situation.new() -> Situation {
  claim result.is_made_from([])

  Situation { thing_names: Set(), nodes: Set(), stated: Set() }
}

// Reads facts such as `cause(greater(pressure[a], pressure[b]), flow(a, b))`.
pub fn Situation.parse(text: Str) -> Situation fails scan.ParseError {
  claim if notation.parse_facts(text) returns given { succeeds and result.is_made_from(given) }

  facts = notation.parse_facts(text)
  var situation = Situation.new()
  for at, fact in facts {
    invariant situation.is_made_from(facts[..at])

    situation.state(fact)
  }

  situation
}

// Adds a fact, unless it's been stated already. A fact that's refused changes nothing.
pub fn Situation.add(edit self, fact: Term) fails InvalidFact {
  claim if fails { identical(self, old self) }
  claim every facts: List<Term> {
    if succeeds and (old self).is_made_from(facts) { @is_made_from(facts + [fact]) }
  }

  // The fact is there afterward, and nothing that was there is lost.
  claim if succeeds { @has(fact) }
  claim every term: Term {
    if (old self).has(term) { @has(term) }
  } by {
    keeps_its_id((old self).graph(), @graph(), term)
  }

  if fact is not (:relation(_, _) | :symmetric(_, _)) { fail :not_a_relation }
  unknown = first_unknown(fact) catch TooDeep(_) { fail InvalidFact.too_deep }
  if unknown is some(name) { fail :has_unknown(name) }
  @state(fact)
}

// Returns the stated facts, in the order they were given.
pub fn Situation.facts(self) -> List<Term> {
  claim result == @stated_terms()

  @stated.map(id => @term(id))
}

// Returns the stated facts, with each mention of a symmetric term in the order that it was given.
internal fn Situation.given_facts(self) -> List<Term> {
  claim result == @given_terms()

  @stated.map(id => if @reordered_facts.get(id) is some(fact) { fact } else { @term(id) })
}

// Returns the things' names, in the order of their first mention.
pub fn Situation.things(self) -> List<Text> { @thing_names.keys() }

// Whether a term is anywhere in the situation, either stated or inside a fact that is.
pub fn Situation.mentions(self, term: Term) -> Bool {
  claim result == @has(term)

  @find(term) is not none
}

// Returns the name of a thing or a measure.
internal fn Situation.name(self, id: NodeId) -> Text {
  claim result == @name_at(id)

  match @nodes.key_at(id).label {
    :thing(number) => @thing_names.key_at(number)
    :measure(name) => name
    :quantity | :relation(_) | :symmetric(_) => panic("only things and measures are named")
  }
}

// Returns the term that a node stands for. A measure isn't one by itself.
// allow(may-not-terminate): an argument comes before its node, and nesting is limited.
internal fn Situation.term(self, id: NodeId) -> Term {
  claim @is_term(id) and result == @term_at(id)

  Node { label, arguments } = @nodes.key_at(id)
  terms = @inner(id).map(argument => @term(argument))
  match label {
    :thing(_) => :thing(@name(id))
    :quantity => :quantity(@name(arguments[0]), terms)
    :relation(name) => :relation(name, terms)
    :symmetric(name) => :symmetric(name, terms)
    :measure(_) => panic("a measure is only ever the first argument of a quantity")
  }
}

// Returns the nodes of a term's arguments, as they were written.
internal fn Situation.inner(self, id: NodeId) -> [NodeId] {
  claim result == @inner_ids(id)

  node = @nodes.key_at(id)
  match node.label {
    :quantity => node.arguments[1..]
    :symmetric(_) => @written_order[id]
    :thing(_) | :measure(_) | :relation(_) => node.arguments
  }
}

// Returns the terms' nodes in the order that they begin in the text, so a fact is before its parts.
internal fn Situation.reading_order(self) -> List<NodeId> {
  var seen = Set<NodeId>(), waiting = @stated.keys().reversed()
  while waiting.pop() is some(id) {
    if seen.add(id) { waiting.append(@inner(id).reversed()) }
  }

  seen.into_list()
}

fn first_unknown(term: Term) -> Text? {
  max_depth max_nesting

  match term {
    :thing(_) => none
    :unknown_thing(name) | :unknown_quantity(name, _) => name
    :relation(_, arguments) | :symmetric(_, arguments) | :quantity(_, arguments) => {
      for argument in arguments {
        if first_unknown(argument) is some(name) { return name }
      }

      none
    }
  }
}

fn Situation.state(edit self, fact: Term) {
  proved require fact is :relation(_, _) | :symmetric(_, _)
  claim @has(fact) and @graph().extends((old self).graph())
  claim every facts: List<Term> {
    if (old self).is_made_from(facts) { @is_made_from(facts + [fact]) }
  } by {
    states_one_more(old self, self, facts, fact)
  }

  reorderings = @reorderings
  id = @intern(fact)
  if @stated.add(id) and @reorderings > reorderings { @reordered_facts[id] = fact }
}

// Returns a term's node, after adding any nodes that it needs.
fn Situation.intern(edit self, term: Term) -> NodeId {
  claim @graph() == (old self).graph().with_term(term)
  claim @has(term) and result == @graph().id_of(term)
  claim @extends(old self) and @is_term(result)
  claim if term is :relation(_, _) | :symmetric(_, _) { members(@nodes)[result].label.is_fact() }

  node = match term {
    :thing(name) => Node { label: :thing(position_or_add(edit @thing_names, name)) }
    :quantity(name, terms) => {
      proof finds_its_entry(self, Node { label: :measure(name) })
      measure = position_or_add(edit @nodes, Node { label: :measure(name) })
      proof finds_its_entry(self, Node { label: :measure(name) })
      prove @graph() == (old self).graph().with_entry(numbering.measure(name))
      Node { label: :quantity, arguments: [measure] + @intern_all(terms) }
    }
    :relation(name, terms) => Node { label: :relation(name), arguments: @intern_all(terms) }
    :symmetric(name, terms) => {
      id = @intern_symmetric(name, terms)
      spec with_parts = (old self).graph().with_terms(terms, terms.size)
      prove with_parts.entry_for(term) == symmetric(name, with_parts.ids_of(terms))
      proof has_it_now(with_parts, term)
      return id
    }
    :unknown_thing(_) | :unknown_quantity(_, _) => panic("a fact with an unknown is refused first")
  }

  spec with_parts = @graph()
  prove entry_of(node) == with_parts.entry_for(term)
  proof finds_its_entry(self, node)
  id = position_or_add(edit @nodes, node)
  prove @graph() == with_parts.with_entry(entry_of(node))
  proof finds_its_entry(self, node)
  proof has_it_now(with_parts, term)
  id
}

fn Situation.intern_symmetric(edit self, name: Str, terms: [Term]) -> NodeId {
  spec with_parts = (old self).graph().with_terms(terms, terms.size)
  spec entry = symmetric(name, with_parts.ids_of(terms))
  claim every term in terms { with_parts.has(term) }
  claim @graph().extends(with_parts)
  claim @graph() == with_parts.with_entry(entry) and result == position(@graph().entries, entry)
  claim @extends(old self) and @is_term(result) and members(@nodes)[result].label.is_fact()

  arguments = @intern_all(terms)
  node = Node.symmetric(name, arguments)
  proof finds_its_entry(self, node)
  id = position_or_add(edit @nodes, node)
  if node.label is :symmetric(_) {
    match @written_order.get(id) {
      some(first) => if first != arguments { @reorderings += 1 }
      none => @written_order[id] = arguments
    }
  }

  proof finds_its_entry(self, node)
  id
}

fn Situation.intern_all(edit self, terms: [Term]) -> List<NodeId> {
  claim @graph() == (old self).graph().with_terms(terms, terms.size)
  claim every term in terms { @has(term) }
  claim result == @graph().ids_of(terms)
  claim @extends(old self) and every id in result { @is_term(id) }

  var ids = List<NodeId>()
  for at, term in terms {
    invariant @graph() == (old self).graph().with_terms(terms, at) and ids.size == at

    spec before = @graph()
    ids.push(@intern(term))
    proof keep_their_ids(before, @graph(), terms[..at])
  }

  ids
}

// Returns a term's node, if it has one.
internal fn Situation.find(self, term: Term) -> NodeId? {
  claim if result is some(id) {
    @graph().has(term) and id == @graph().id_of(term)
  } else {
    not @graph().has(term)
  }

  node = match term {
    :thing(name) => Node { label: :thing(try @thing_names.position(name)) }
    :quantity(name, terms) => {
      proof finds_its_entry(self, Node { label: :measure(name) })
      measure: NodeId = try @nodes.position(Node { label: :measure(name) })
      Node { label: :quantity, arguments: [measure] + (try @find_all(terms)) }
    }
    :relation(name, terms) => Node { label: :relation(name), arguments: try @find_all(terms) }
    :symmetric(name, terms) => Node.symmetric(name, try @find_all(terms))
    :unknown_thing(_) | :unknown_quantity(_, _) => return none
  }

  prove entry_of(node) == @graph().entry_for(term)
  try @nodes.position(node)
}

fn Situation.find_all(self, terms: [Term]) -> List<NodeId>? {
  claim (result is not none) == every term in terms { @graph().has(term) }
  claim if result is some(ids) { ids == @graph().ids_of(terms) }

  var ids = List<NodeId>()
  for term in terms { ids.push(try @find(term)) }
  ids
}

fn position_or_add<T: Key + Copy + Owned>(edit set: Set<T>, item: T) -> Size {
  claim result < set.size and members(set)[result] == item
  claim members(set)
    == if (old set).has(item) { members(old set) } else { members(old set) + [item] }

  if set.position(item) is some(found) { return found }
  set.add(item)
  set.size - 1
}
