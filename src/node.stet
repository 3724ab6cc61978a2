// A situation is kept as a graph, with one node for each different term in it. A fact that's
// mentioned twice is one node, which is what lets two explanations connect.

import ./lists { ascending, has_one_order }

// A node's position in its situation. Arguments come before the nodes that use them.
pub type NodeId = Size

pub type Label =
  // Things are numbered in the order of their first mention. Their names are kept elsewhere, so
  // nothing that works on nodes can depend on them.
  | thing(Size)
  // What a quantity measures, such as `pressure`. It's a node of its own, and its quantities' first
  // argument, so that measures are paired one to one, just as things are.
  | measure(Text)
  | quantity
  | relation(Text)
  | symmetric(Text)

pub data Node { label: Label, arguments: List<NodeId> = [] }

// Sorting makes `touch(a & b)` and `touch(b & a)` one node. With fewer than two arguments there's
// no order to ignore, and the relation is a plain one, as it would be if it were printed and read.
pub fn Node.symmetric(name: Str, arguments: [NodeId]) -> Node {
  claim result.label == if arguments.size < 2 { :relation(name) } else { :symmetric(name) }
  claim result.arguments == ascending(arguments) by { has_one_order(result.arguments, arguments) }

  label: Label = if arguments.size < 2 { :relation(name) } else { :symmetric(name) }
  Node { label, arguments: arguments.sorted() }
}

// Whether this is a statement, and not a thing, a measure or a quantity.
pub fn Label.is_fact(self) -> Bool { self is :relation(_) | :symmetric(_) }

// Whether this is a thing or a measure, which only take part in a mapping as arguments.
pub fn Label.is_leaf(self) -> Bool { self is :thing(_) | :measure(_) }

// A node's arguments come before it, and a measure is the first argument of a quantity, and of
// nothing else.
pub spec fn is_well_formed(nodes: [Node], id: Int) -> Bool {
  Node { label, arguments } = nodes.get(id) else return false
  has_enough = match label {
    :thing(_) | :measure(_) => arguments.size == 0
    :quantity => arguments.size >= 1
    :relation(_) => true
    :symmetric(_) => arguments.size >= 2
  }

  has_enough and every at, argument in arguments {
    argument < id and (nodes[argument].label is :measure(_)) == (label is :quantity and at == 0)
  }
}
