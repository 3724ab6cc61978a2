// Tells nodes apart by all that surrounds them, however far away. This is known as color
// refinement. If the target is a copy of the base, a node can only stand for one of its own color.
//
// `pattern.spread` is the same idea for one side alone. This colors two sides together, so a color
// means nothing outside one Coloring. In return, a guess only revisits what it changes, and can be
// undone, which a search through a whole situation needs.

import ./excerpt { Edge, Excerpt, Place }
import ./hashing { combine }

// A base node's place, or a target node's plus the size of the base.
type Index = Size

type Color = Size

// Nodes of one color have just as many neighbors of each color, in each role. Each color is on as
// many nodes of the base as of the target.
pub type Coloring {
  base_size: Size,
  edges: List<List<Edge>>,
  colors: List<Color>,
  // How many nodes have each color, on both sides together.
  counts: List<Size>,
  // Each color after the first was split off another. The latest splits can be undone.
  pub readonly splits: List<Split> = [],
}

pub type Split { from: Color, nodes: List<Index> }

// Returns none if the colors show that the target is no copy of the base.
pub fn Coloring.of(base: Excerpt, target: Excerpt) -> Coloring? {
  base_size = base.ids.size
  size = base_size + target.ids.size
  moved = target.edges.map(edges => edges.map(edge => Edge { ..edge, to: base_size + edge.to }))
  var coloring = Coloring {
    base_size,
    edges: base.edges + moved,
    colors: List.filled(size, 0),
    counts: [size],
  }

  var signatures = Map<Index, u64>()
  for index, signature in base.signatures + target.signatures { signatures[index] = signature }
  for index in signatures.keys() { coloring.add_to_neighbors(edit signatures, index) }
  if coloring.refine(signatures) { coloring } else { none }
}

// Gives two nodes of one color a color of their own, and works out what follows. Returns false if
// they can't stand for each other, and then the splits that it made have to be undone.
pub fn Coloring.guess(edit self, base: Place, target: Place) -> Bool {
  require base < @base_size, @base_size + target < @colors.size

  @refine(Map<Index, u64>.of_pairs([(base, 0), (@base_size + target, 0)]))
}

// Undoes all but the first `size` splits.
pub fn Coloring.truncate(edit self, size: Size) {
  while @splits.size > size and @splits.pop() is some(split) {
    for index in split.nodes { @colors[index] = split.from }
    @counts[split.from] += split.nodes.size
  }

  @counts.truncate(size + 1)
}

// Returns the base's nodes that have a target node's color.
pub fn Coloring.partners(self, target: Place) -> List<Place> {
  require @base_size + target < @colors.size

  var partners = List<Place>()
  for base, color in @colors[..@base_size] {
    if color == @colors[@base_size + target] { partners.push(base) }
  }

  partners
}

// Returns a partner for each of the target's nodes, which is its only one once they're all settled.
pub fn Coloring.partner_of_each(self) -> List<Place> {
  var by_color = List<Place>.filled(@counts.size, 0)
  for base, color in @colors[..@base_size] { by_color[color] = base }
  @colors[@base_size..].map(color => by_color[color])
}

pub fn Coloring.partner_count(self, target: Place) -> Size {
  require @base_size + target < @colors.size

  @counts[@colors[@base_size + target]] / 2
}

// Returns a target node, and all those that it's linked to through nodes with several partners.
pub fn Coloring.piece_around(self, target: Place) -> List<Place> {
  require @base_size + target < @colors.size

  var piece = Set<Place>.of([target]), next = 0
  while next < piece.size {
    for edge in @edges[@base_size + piece.key_at(next)] {
      place = edge.to - @base_size
      if @partner_count(place) > 1 { piece.add(place) }
    }

    next += 1
  }

  piece.keys()
}

// Adds a node's color to its neighbors' signatures. Each is a sum of hashes, so it doesn't depend
// on the order of the nodes.
fn Coloring.add_to_neighbors(self, edit signatures: Map<Index, u64>, index: Index) {
  for edge in @edges[index] {
    signatures.get_or_insert(edge.to, 0) +%= combine(edge.role, u64(@colors[index]))
  }
}

// Splits each color by its nodes' signatures, and then does the same around the nodes that changed,
// until none does. Returns false if a color would be on more nodes of one side than of the other.
fn Coloring.refine(edit self, take signatures: Map<Index, u64>) -> Bool {
  while not signatures.is_empty() {
    var groups = Map<(Color, u64), List<Index>>()
    for index, signature in signatures {
      groups.get_or_insert((@colors[index], signature), []).push(index)
    }

    // The largest group goes last, so that it can keep its color and leave its neighbors be.
    var wanted = List<Split>()
    for (from, _), nodes in take groups { wanted.push(Split { from, nodes }) }
    wanted.sort_by(split => split.nodes.size)

    start = @splits.size
    for split in take wanted {
      if 2 * split.nodes.count(index => index < @base_size) != split.nodes.size { return false }
      if split.nodes.size < @counts[split.from] { @split_off(split) }
    }

    signatures = Map()
    for split in @splits[start..] {
      for index in split.nodes { @add_to_neighbors(edit signatures, index) }
    }
  }

  true
}

fn Coloring.split_off(edit self, take split: Split) {
  for index in split.nodes { @colors[index] = @counts.size }
  @counts[split.from] -= split.nodes.size
  @counts.push(split.nodes.size)
  @splits.push(split)
}
