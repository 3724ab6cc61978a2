// Lets tests name nodes by their text.

import ./node { NodeId }
import ./situation { Situation }
import ./structure { Structure }

pub fn structure_of(text: Str) -> Structure { Structure.of(Situation.parse(text).nodes) }

// Returns the node of the situation in `text` that prints as `term`.
pub fn id_of(text: Str, term: Str) -> NodeId {
  situation = Situation.parse(text)
  for id, node in situation.nodes.keys() {
    shown = if node.label.is_leaf() { situation.name(id) } else { "{situation.term(id)}" }
    if shown == term { return id }
  }

  panic("the situation has no such term")
}
