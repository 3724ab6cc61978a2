// Tells nodes apart by all that surrounds them, however far away. This is known as color
// refinement. If the target is a copy of the base, a node can only stand for one of its own color.

import fnv
import ./node { NodeId }
import ./pairing { Pair }
import ./structure { Sides, Vertex, combine }

// A base node's id, or a target node's plus the size of the base.
type Index = Size

type Color = Size

// A way from a node to an argument or a parent. The role says which, and in what position. It's
// never 0, which could hash to 0 and leave no mark.
data Edge { to: Index, role: u64 }

// Nodes of one color have just as many neighbors of each color, in each role. A color that the
// target has is on as many nodes of the base.
pub type Coloring {
  base_size: Size,
  edges: List<List<Edge>>,
  colors: List<Color>,
  // How many nodes have each color, on both sides together.
  counts: List<Size>,
  // Each color after the first was split off another. The latest splits can be undone.
  pub readonly splits: List<Split> = [],
}

pub type Split { from: Color, nodes: List<Index> }

// Colors the target and some of the base's nodes, which have to include their own arguments.
// Returns none if that shows that the target is no copy of those.
pub fn Coloring.of(sides: Sides, bases: [NodeId]) -> Coloring? {
  base_size = sides.base.nodes.size
  size = base_size + sides.target.nodes.size
  var coloring = Coloring {
    base_size,
    edges: List.filled(size, List<Edge>()),
    colors: List.filled(size, 0),
    counts: [size],
  }

  var marks = Map<Index, u64>()
  for id in bases {
    coloring.add(edit marks, sides.base.nodes[id], id, offset: 0)
  }

  for id, node in sides.target.nodes { coloring.add(edit marks, node, id, offset: base_size) }
  for index in marks.keys() { coloring.mark_neighbors(edit marks, index) }
  if coloring.refine(marks) { coloring } else { none }
}

// Gives two nodes of one color a color of their own, and works out what follows. Returns false if
// they can't stand for each other, and then the splits that it made have to be undone.
pub fn Coloring.guess(edit self, pair: Pair) -> Bool {
  require pair.base < @base_size, @base_size + pair.target < @colors.size

  @refine(Map<Index, u64>.of_pairs([(pair.base, 0), (@base_size + pair.target, 0)]))
}

// Undoes all but the first `size` splits.
pub fn Coloring.truncate(edit self, size: Size) {
  while @splits.size > size and @splits.pop() is some(split) {
    for index in split.nodes { @colors[index] = split.from }
    @counts[split.from] += split.nodes.size
  }

  @counts.truncate(size + 1)
}

// Returns the base's nodes that have a target node's color.
pub fn Coloring.partners(self, target: NodeId) -> List<NodeId> {
  require @base_size + target < @colors.size

  var partners = List<NodeId>()
  for id, color in @colors[..@base_size] {
    if color == @colors[@base_size + target] { partners.push(id) }
  }

  partners
}

pub fn Coloring.partner_count(self, target: NodeId) -> Size {
  require @base_size + target < @colors.size

  @counts[@colors[@base_size + target]] / 2
}

// Returns a target node, and all those that it's linked to through nodes with several partners.
pub fn Coloring.piece_around(self, target: NodeId) -> List<NodeId> {
  require @base_size + target < @colors.size

  var piece = Set<NodeId>.of([target]), next = 0
  while next < piece.size {
    for edge in @edges[@base_size + piece.key_at(next)] {
      id = edge.to - @base_size
      if @partner_count(id) > 1 { piece.add(id) }
    }

    next += 1
  }

  piece.keys()
}

// Links a node to its arguments, and marks it with what it is. A copy keeps its measures' names.
fn Coloring.add(edit self, edit marks: Map<Index, u64>, node: Vertex, id: NodeId, offset: Size) {
  marks[offset + id] = if node.label is :measure(name) { fnv.hash_64(name) } else { node.shape }
  for at, argument in node.arguments {
    position = if node.label is :symmetric(_) { 0 } else { u64(at) }
    @edges[offset + id].push(Edge { to: offset + argument, role: 2 * position + 1 })
    @edges[offset + argument].push(Edge { to: offset + id, role: 2 * position + 2 })
  }
}

// A mark is a sum of hashes, so it doesn't depend on the order of the nodes.
fn Coloring.mark_neighbors(self, edit marks: Map<Index, u64>, index: Index) {
  for edge in @edges[index] {
    marks.get_or_insert(edge.to, 0) +%= combine(edge.role, u64(@colors[index]))
  }
}

// Splits each color by its nodes' marks, and then does the same around the nodes that changed,
// until none does. Returns false if a color would be on more nodes of one side than of the other.
fn Coloring.refine(edit self, take marks: Map<Index, u64>) -> Bool {
  while not marks.is_empty() {
    var groups = Map<(Color, u64), List<Index>>()
    for index, mark in marks { groups.get_or_insert((@colors[index], mark), []).push(index) }

    start = @splits.size
    for (from, _), nodes in take groups {
      if 2 * nodes.count(index => index < @base_size) != nodes.size { return false }
      if nodes.size < @counts[from] { @split_off(Split { from, nodes }) }
    }

    marks = Map()
    for split in @splits[start..] {
      for index in split.nodes { @mark_neighbors(edit marks, index) }
    }
  }

  true
}

fn Coloring.split_off(edit self, take split: Split) {
  for index in split.nodes { @colors[index] = @counts.size }
  @counts[split.from] -= split.nodes.size
  @counts.push(split.nodes.size)
  @splits.push(split)
}
