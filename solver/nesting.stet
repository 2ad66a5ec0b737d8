// Keeps a record of clusters of nodes as they merge, and of the moat around each, and turns that
// into the Nest that bounds.stet checks.

import ../bounds { Moat, Nest }
import ../walk { Edge }

// Moats are numbered in the order that their clusters formed, so each node's own has its number.
pub type Nesting { members: List<Member>, moats: List<Drawn> }

// A node. If it's the root of its cluster, `moat` is the one around that cluster. Otherwise it's
// the one that was made when it stopped being a root.
data Member { parent: u32, moat: u32 }

// In a Nest, the moat and those inside it take `span` positions, from `offset` after its parent's.
data Drawn { width: i128 = 0, span: u32, parent: u32 = 0, offset: u32 = 0 }

// Each node starts as a cluster of its own, whose moat has no width.
pub fn Nesting.new(node_count: Size) -> Nesting {
  require node_count > 0

  var moats = List.filled(node_count, Drawn { span: 1 })
  moats.reserve(node_count - 1)
  members = List.filled_by(node_count, node => Member { parent: u32(node), moat: u32(node) })
  Nesting { members, moats }
}

// The node that stands for this one's cluster.
pub fn Nesting.root_of(self, node: Size) -> Size {
  var root = node
  while @members[root].parent != root { root = @members[root].parent }
  root
}

// Sets the width of the moat around a node's cluster, in halves of a unit of cost.
pub fn Nesting.set_width(edit self, node: Size, width: i128) {
  @moats[@members[@root_of(node)].moat].width = width
}

// Puts a new moat around the clusters of two nodes, unless they're the same, and returns its root.
pub fn Nesting.merge(edit self, first: Size, second: Size) -> Size {
  var small = @root_of(first), large = @root_of(second)
  if small == large { return large }

  // The smaller cluster joins the larger, so no node is more than log n steps from its root.
  if @span(small) >= @span(large) { swap(edit small, edit large) }

  parent = u32(@moats.size)
  var span = u32(1)
  for root in [small, large] {
    edit moat = @moats[@members[root].moat]
    (moat.parent, moat.offset) = (parent, span)
    span += moat.span
    @members[root] = Member { parent: u32(large), moat: parent }
  }

  @moats.push(Drawn { span })
  large
}

fn Nesting.span(self, root: Size) -> u32 { @moats[@members[root].moat].span }

// The Nest has a meeting for each of these edges, and no node is in the water.
pub fn Nesting.finish(take self, edges: [Edge<Int>]) -> Nest {
  var whole = self
  for node in 1..whole.members.size { _ = whole.merge(0, node) }

  // The last moat is now around all the others, so it comes first.
  count = whole.moats.size
  var positions = List.filled(count, u32(0))
  var moats = List.filled(count, Moat { width: 0, end: u32(count) })
  for number, moat in reverse whole.moats[..count - 1] {
    position = positions[moat.parent] + moat.offset
    positions[number] = position
    moats[position] = Moat { width: moat.width, end: position + moat.span }
  }

  meetings = edges.map(edge => positions[whole.meeting(edge.from, edge.to)])
  offsets = List.filled(whole.members.size, i128(0))
  Nest { moats, homes: positions[..whole.members.size], offsets, meetings }
}

// The first moat that was around both nodes, once there's only one cluster.
fn Nesting.meeting(self, first: Size, second: Size) -> Size {
  var moat = first, here = first, there = second
  while here != there {
    // Climb from the one that stopped being a root sooner.
    if @members[here].parent == here or @members[there].moat < @members[here].moat {
      swap(edit here, edit there)
    }

    moat = @members[here].moat
    here = @members[here].parent
  }

  moat
}
