// Ties a reading's standard nodes to the written ones.

part of reading

// A written node and its standard one are of one kind, and a thing or a measure keeps its name.
internal proof fn keeps_its_kind(reading: Reading, id: Int) {
  require 0 <= id < reading.written.nodes.size

  spec meaning = reading.meaning(id)
  spec (written, standard) = (reading.written.node_at(id).label, reading.node_at(meaning).label)
  claim (written is :thing(_)) == (standard is :thing(_))
  claim (written is :measure(_)) == (standard is :measure(_))
  claim written.is_fact() == standard.is_fact()
  claim if written.is_leaf() { reading.written.name_at(id) == reading.name_at(meaning) }

  if reading.written.is_term(id) {
    has_its_kind(reading.standard(), reading.vocabulary.standard_form(reading.written.term_at(id)))
  }
}

// A node's first wording leads back to that node, so no two nodes have the same one.
internal proof fn is_found_again(reading: Reading, id: Int) {
  require reading.is_term(id)

  spec (term, label) = (reading.term_at(id), reading.node_at(id).label)
  claim reading.is_first_wording(term) and reading.id_of(term) == id
  claim if label is :thing(_) { term == :thing(reading.name_at(id)) } else { term is not :thing(_) }
  claim if label.is_fact() { term is :relation(_, _) | :symmetric(_, _) }

  keeps_its_kind(reading, reading.wordings[id])
  situation.is_found_again(reading.written, reading.wordings[id])
}

internal proof fn phrases_all_arguments(reading: Reading, fact: Term, argument: Term) {
  require fact is :relation(_, terms) | :symmetric(_, terms) and terms.has(argument)
  claim reading.phrased(fact) is :relation(_, others) | :symmetric(_, others)
    and others.has(argument)
}
