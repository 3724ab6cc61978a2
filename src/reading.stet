// A situation as a vocabulary reads it, with one node for all the wordings of a term.

part reading_words, proofs/reading

import ./lists { members }
import ./node { Node, NodeId }
import ./relation { Relation, Synonym }
import ./situation { Situation, has_its_kind }
import ./structure { Structure }
import ./term { Term }
import ./vocabulary { Vocabulary }

// The search only sees the *standard* situation, and an id is one of its nodes unless it's called
// written. This leads from those back to the caller's words.
pub type Reading {
  pub readonly written: read Situation,
  pub readonly vocabulary: read Vocabulary,
  // With no rules, the written situation is the standard one too.
  reworded: Situation?,
  // The standard node of each written one.
  pub readonly meanings: List<NodeId>,
  // The first written node of each standard one, and the first that's stated as a whole fact.
  pub readonly wordings: List<NodeId>,
  pub readonly statements: List<NodeId?>,
  // For each standard relation, the first way that it's written.
  habits: Map<Relation, Synonym>,
}
  claim (@reworded is none) == @vocabulary.is_empty()
  claim if @vocabulary.is_empty() { @habits.is_empty() }
  claim @meanings.size == @written.nodes.size
  claim @wordings.size == (@reworded else @written).nodes.size
    and @statements.size == @wordings.size
  claim every id, meaning in @meanings {
    means(@written, id, @vocabulary, @reworded else @written, meaning)
  }
  claim every id, wording in @wordings {
    @meanings.get(wording) == id and every earlier in 0..wording { @meanings[earlier] != id }
  }
  claim every id, statement in @statements {
    statement == members(@written.stated).first_where(fact => @meanings.get(fact) == id)
  }

pub fn Reading.of(written: Situation, vocabulary: Vocabulary) -> Reading {
  claim identical(result.written, written) and identical(result.vocabulary, vocabulary)
  claim identical(result.standard(), standardized(written, vocabulary) else written)

  reworded = standardized(written, vocabulary)
  prove every id in 0..written.nodes.size {
    if vocabulary.is_empty() { means(written, id, vocabulary, written, id) }
  } by {
    if written.is_term(id) { situation.is_found_again(written, id) }
  }

  ids = List<NodeId>.filled_by(written.nodes.size, id => id)
  (meanings, size) = match reworded {
    some(standard) =>
      (ids.map(id => meaning_of(written, id, vocabulary, standard)), standard.nodes.size)
    none => (ids, ids.size)
  }

  Reading {
    written,
    vocabulary,
    wordings: firsts(ids, meanings, size).map(id => id else panic("each node has a wording")),
    statements: firsts(written.stated.keys(), meanings, size),
    habits: habits_of(written, vocabulary),
    reworded,
    meanings,
  }
}

pub fn Reading.standard(self) -> read Situation {
  if @reworded is some(standard) { standard } else { @written }
}

// Returns the first wording of a node's term.
pub fn Reading.term(self, id: NodeId) -> Term {
  claim result == @term_at(id)

  @written.term(@wordings[id])
}

// Whether some wording of a term is stated, or is inside a fact that is.
pub fn Reading.mentions(self, term: Term) -> Bool {
  claim result == @has(term)

  @find(term) is not none
}

// Whether some wording of a term is one of the stated facts, and not just inside one.
pub fn Reading.states(self, term: Term) -> Bool {
  claim result == @has_stated(term)

  @find(term) is some(id) and @statements[id] is not none
}

// Says a fact with the situation's first wording of its relation, if it has one. What's inside its
// arguments isn't changed.
pub fn Reading.phrase(self, take fact: Term) -> Term {
  claim result == @phrased(old fact)

  if @habits.is_empty() { return fact }
  relation = Relation.of(fact) else return fact
  standard = @vocabulary.standard_for(relation) else return fact
  habit = @habits.get(standard.relation) else return fact
  habit.reword(standard.reword(fact))
}

fn Reading.find(self, term: Term) -> NodeId? {
  claim if result is some(id) { @has(term) and id == @id_of(term) } else { not @has(term) }

  standard = @reworded else return @written.find(term)
  standard.find(@vocabulary.standardize(term))
}

// Returns what the search sees of a situation, without working out the way back to its words.
pub fn structure_of(situation: Situation, vocabulary: Vocabulary) -> Structure {
  claim result.mirrors((standardized(situation, vocabulary) else situation).nodes)

  standard = standardized(situation, vocabulary) else return Structure.of(situation.nodes)
  Structure.of(standard.nodes)
}

// Returns the situation with every term in its standard wording, or none if there are no rules.
//
// The search breaks ties by the nodes' numbers. These come from the standard wordings alone, which
// is why rewording a fact can't change a score.
pub fn standardized(situation: Situation, vocabulary: Vocabulary) -> Situation? {
  claim (result is none) == vocabulary.is_empty()
  claim if result is some(made) { made.is_made_from(standard_facts(situation, vocabulary)) }

  if vocabulary.is_empty() { return none }
  var standard = Situation.new()
  for at, fact in situation.given_facts() {
    invariant standard.is_made_from(standard_facts(situation, vocabulary)[..at])

    standard.add(vocabulary.standardize(fact)) catch _ { panic("a fact's wording is a fact too") }
  }

  standard
}

fn meaning_of(
  written: Situation,
  id: NodeId,
  vocabulary: Vocabulary,
  standard: Situation,
) -> NodeId {
  claim means(written, id, vocabulary, standard, result)

  node = written.nodes.key_at(id)
  if node.label is :measure(_) {
    return standard.nodes.position(node) else panic("rules leave measures alone")
  }

  standard.find(vocabulary.standardize(written.term(id))) else panic("each term was standardized")
}

// Returns, for each standard node, the first of these written ones that means it.
fn firsts(ids: [NodeId], meanings: [NodeId], size: Size) -> List<NodeId?> {
  claim result.size == size
  claim every meaning, first in result {
    first == ids.first_where(id => meanings.get(id) == meaning)
  }

  var found = List<NodeId?>.filled(size, none)
  for id in ids {
    if found[meanings[id]] is none { found[meanings[id]] = id }
  }

  found
}

fn habits_of(written: Situation, vocabulary: Vocabulary) -> Map<Relation, Synonym> {
  claim if vocabulary.is_empty() { result.is_empty() }

  var habits = Map<Relation, Synonym>()
  if vocabulary.is_empty() { return habits }
  for id in written.reading_order() {
    node = written.nodes.key_at(id)
    relation = Relation.labeled(node.label, node.arguments.size) else continue
    standard = vocabulary.standard_for(relation) else continue
    if not habits.has(standard.relation) { habits[standard.relation] = standard.back_to(relation) }
  }

  habits
}
