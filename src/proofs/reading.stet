// Ties a reading's standard nodes to the written ones.

part of reading

// A node's first wording leads back to that node, so no two nodes have the same one.
internal proof fn is_found_again(reading: Reading, id: Int) {
  require reading.is_term(id)
  claim reading.is_first_wording(reading.term_at(id)) and reading.id_of(reading.term_at(id)) == id
}
