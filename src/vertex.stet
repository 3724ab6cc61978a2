// What the search knows about one node. `structure` works these out.

import ./node { Label, NodeId }

pub data Vertex {
  label: Label,
  arguments: List<NodeId>,
  // The nodes that have this one as an argument, each listed once.
  parents: List<NodeId> = [],
  // This is 0 for a leaf, and otherwise one more than its highest argument's.
  order: Int,
  // A hash of the term with its things and measures left blank. Nodes can only be paired if their
  // shapes are equal. Shapes just narrow the search, so a collision can't cause a wrong pair.
  shape: u64,
  // How its arguments are linked, if it's a symmetric fact and some of them have the same shape.
  pattern: Pattern?,
  // Roughly what pairing this node would score, along with all that's inside it.
  weight: Int,
  // The parts that it plays in its parents, sorted by key.
  roles: List<Role> = [],
}

// Two facts can only be paired if their patterns' wholes are equal, and then two of their arguments
// only if their hashes are.
pub data Pattern { whole: u64, arguments: List<u64> }

// Arguments of two symmetric facts can only be paired if these hashes of theirs are equal.
pub fn Vertex.argument_hash(self, at: Size) -> u64 {
  if @pattern is some(pattern) { pattern.arguments[at] } else { 0 }
}

// One argument position in one shape of parent, with the total weight of such parents.
pub data Role { key: u64, parent_shape: u64, weight: Int }
