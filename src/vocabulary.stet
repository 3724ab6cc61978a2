// Rules that say which relations mean the same.

import scan { ParseError, Scanner }
import ./notation { parse_term }
import ./order { Order }
import ./relation { Relation, Synonym }
import ./term { Term }
import ./tokens { scanner_for, skip_blanks }

pub type Vocabulary {
  // The rules as they print, in the order they were given.
  rules: List<Text>,
  // The standard way to say each relation that a rule names. Of those that mean the same, that's
  // the one with the least name, so it doesn't depend on how the rules were written.
  standards: Map<Relation, Synonym>,
}

// A vocabulary prints as one rule on each line, and JSON and other formats save it as that text.
pub Vocabulary is Shown, FromText {
  fn text(self) -> Text { @rules.join("\n") }

  fn read(text: Str) -> Vocabulary? {
    Vocabulary.parse(text) catch _ { none }
  }
}

pub Vocabulary is Equal {
  fn equals(self, other: Vocabulary) -> Bool { @rules == other.rules }
}

// Returns a vocabulary with no rules.
pub fn Vocabulary.new() -> Vocabulary { Vocabulary { rules: [], standards: Map() } }

// Reads rules such as `less(a, b) = greater(b, a)`, one on each line.
pub fn Vocabulary.parse(text: Str) -> Vocabulary fails ParseError {
  var rules = List<Text>(), links = Links {}, offset = 0
  for line in text.split('\n') {
    var input = scanner_for(line)
    if skip_blanks(edit input) is not none {
      rule = read_rule(edit input, edit links) catch e {
        fail scan.new(text).error_at(offset + e.offset, e.message)
      }

      rules.push(rule)
    }

    offset += line.size + 1
  }

  var standards = Map<Relation, Synonym>()
  for relation in links.next.keys() {
    standard = links.follow(relation)
    standards[standard.relation] = Synonym.itself(standard.relation)
    standards[relation] = standard
  }

  Vocabulary { rules, standards }
}

internal fn Vocabulary.is_empty(self) -> Bool { @standards.is_empty() }

// Returns the standard way to say a relation, if any rule names it.
internal fn Vocabulary.standard_for(self, relation: Relation) -> read Synonym? {
  @standards.get(relation)
}

// Returns the relation that stands for this one, and for all that mean the same.
internal fn Vocabulary.standard_relation(self, relation: Relation) -> Relation {
  if @standard_for(relation) is some(standard) { standard.relation } else { relation }
}

// Whether a relation of one argument is a wording of `not`.
internal fn Vocabulary.means_not(self, name: Str) -> Bool {
  claim if name == "not" or @is_empty() { result == (name == "not") }

  @standard_relation(Relation { name, arity: 1 })
    == @standard_relation(Relation { name: "not", arity: 1 })
}

// Returns the one wording of a term that all its wordings lead to.
// allow(deep-input): a situation's nesting is limited.
internal fn Vocabulary.standardize(self, term: Term) -> Term {
  claim result == @standard_form(term)

  inside = term.with_arguments(term.arguments().map(argument => @standardize(argument)))
  relation = Relation.of(term) else return inside
  if @standard_for(relation) is some(standard) { standard.reword(inside) } else { inside }
}

internal spec fn Vocabulary.standard_form(self, term: Term) -> Term {
  claim if @is_empty() { result == term }

  inside: Term = match term {
    :thing(_) | :unknown_thing(_) => term
    :relation(name, terms) => :relation(name, terms.map(inner => @standard_form(inner)))
    :symmetric(name, terms) => :symmetric(name, terms.map(inner => @standard_form(inner)))
    :quantity(name, terms) => :quantity(name, terms.map(inner => @standard_form(inner)))
    :unknown_quantity(name, terms) =>
      :unknown_quantity(name, terms.map(inner => @standard_form(inner)))
  }

  relation = Relation.of(term) else return inside
  if @standard_for(relation) is some(standard) { standard.reworded(inside) } else { inside }
}

// Adds a rule's link, and returns the rule as it prints.
fn read_rule(edit input: Scanner, edit links: Links) -> Text fails ParseError {
  start = input.offset()
  left = read_side(edit input)
  input.expect_token("=")

  // A name can have `=` in it, so `p(a)==q(a)` would be a rule about a relation named `=q`.
  if input.peek() == '=' {
    fail input.error("a rule has just one '=' between its sides")
  }

  right = read_side(edit input)
  if skip_blanks(edit input) is not none {
    fail input.error("expected the line to end after a rule")
  }

  order = Order.between(left.names, right.names)
    else fail input.error_at(start, "both sides need the same arguments")

  if left.relation.arity != right.relation.arity {
    fail input.error_at(start, "both sides have to be symmetric, or neither")
  }

  is_symmetric = left.relation.arity is none
  synonym = Synonym {
    relation: right.relation,
    order: if is_symmetric { Order.same(0) } else { order },
  }

  if not links.join(left.relation, synonym) {
    fail input.error_at(start, "this would equate {left.term} with itself in another order")
  }

  "{left.term} = {right.term}"
}

data Side { term: Term, relation: Relation, names: Set<Text> }

fn read_side(edit input: Scanner) -> Side fails ParseError {
  only_names = "a rule's arguments have to be plain names"

  _ = skip_blanks(edit input)
  start = input.offset()
  term = parse_term(edit input) catch TooDeep(_) { fail input.error_at(start, only_names) }
  relation = Relation.of(term)
    else fail input.error_at(start, "each side has to be a relation, such as less(a, b)")

  var names = Set<Text>()
  for argument in term.arguments() {
    :thing(name) = argument else fail input.error_at(start, only_names)
    if not names.add(name) {
      fail input.error_at(start, "{term} has {argument} more than once")
    }
  }

  Side { term, relation, names }
}

// A union-find structure. Each relation leads to a synonym with a lesser name, or is a standard.
type Links { next: Map<Relation, Synonym> = Map() }

// Returns the standard way to say a relation, and halves the path to it.
// allow(may-not-terminate): each link leads to a lesser name.
fn Links.follow(edit self, relation: Relation) -> Synonym {
  var found = Synonym.itself(relation)
  while @next.get(found.relation) is some(link) {
    step = if @next.get(link.relation) is some(further) { link.then(further) } else { link }
    @next[found.relation] = step
    found = found.then(step)
  }

  found
}

// Returns false if the two are known to mean the same in another order.
fn Links.join(edit self, relation: Relation, synonym: Synonym) -> Bool {
  left = @follow(relation)
  right = synonym.then(@follow(synonym.relation))
  if left.relation == right.relation { return left.order == right.order }

  (lesser, greater) = if left.relation.name < right.relation.name {
    (left, right)
  } else {
    (right, left)
  }

  @next[greater.relation] = greater.back_to(relation).then(lesser)
  true
}
