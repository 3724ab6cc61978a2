// Works out the whole mapping that follows from a pairing of things and measures.

import ./align { align_all }
import ./node { Node, NodeId }
import ./pairing { Pair, Pairing }
import ./rules { has_a_fact, is_mapping }
import ./structure { Sides }

pub type Translation {
  pub readonly sides: Sides,
  target: read Set<Node>,
  // What each of the base's nodes turns into, if the target has that.
  pub readonly images: List<NodeId?>,
}

// Takes a partner, or none, for each of the base's nodes. Only those of things and measures count,
// and they have to be one to one.
pub fn Translation.of(
  sides: Sides,
  target: Set<Node>,
  take partners: List<NodeId?>,
) -> Translation {
  claim identical(result.sides, sides)

  var translation = Translation { sides, target, images: partners }
  for id, node in sides.base.nodes {
    if not node.label.is_leaf() { translation.images[id] = translation.look_up(id) }
  }

  translation
}

// Pairs each fact that turns into one of the target's, and all that's inside those. Returns none if
// there's no such fact.
pub fn Translation.pairing(self) -> Pairing? {
  claim if result is some(pairing) {
    is_mapping(@sides, pairing.pairs) and has_a_fact(@sides, pairing.pairs)
  }

  nodes = @sides.base.nodes
  var is_inside = List.filled(nodes.size, false), pairs = List<Pair>()
  for base, node in reverse nodes {
    target = @images[base] else continue
    if is_inside[base] or node.label.is_fact() {
      for argument in node.arguments { is_inside[argument] = true }
      pairs.push(Pair { base, target })
    }
  }

  align_all(@sides, pairs.reversed())
}

// Has two things trade partners if just the same facts would turn into ones of the target's, and
// otherwise changes nothing. It only visits what's above the two, from the inside out.
pub fn Translation.trade(edit self, first: NodeId, second: NodeId) -> Bool {
  nodes = @sides.base.nodes
  var replaced = [first, second].map(id => (id, @images[id]))
  @images.swap(first, second)

  var waiting = Heap.of(nodes[first].parents + nodes[second].parents, is_earlier)
  while waiting.pop(is_earlier) is some(id) {
    if waiting.peek() == id { continue }
    (before, after) = (@images[id], @look_up(id))
    if after == before { continue }
    if nodes[id].label.is_fact() and (before is none or after is none) {
      for (changed, image) in replaced { @images[changed] = image }
      return false
    }

    replaced.push((id, before))
    @images[id] = after
    for parent in nodes[id].parents { waiting.push(parent, is_earlier) }
  }

  true
}

fn is_earlier(id: NodeId, other: NodeId) -> Bool { id < other }

// Returns the target's node that a fact or a quantity turns into, given its arguments' images.
fn Translation.look_up(self, id: NodeId) -> NodeId? {
  node = @sides.base.nodes[id]
  var arguments = List<NodeId>()
  for argument in node.arguments { arguments.push(try @images[argument]) }
  if node.label is :symmetric(_) { arguments.sort() }
  try @target.position(Node { label: node.label, arguments })
}
