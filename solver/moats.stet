// Groups an undirected network's unbalanced nodes with their neighbors, by Goemans and Williamson's
// method, and finds a lower bound on the cost of any repeats that balance them.
//
// The nodes start as clusters of one. A cluster is *odd* if it holds an odd number of unbalanced
// nodes, and then some repeat has to lead out of it, unless the walk ends there. Every odd cluster
// grows a moat around itself, all at the same speed, and two clusters merge when moats cover an
// edge between them. Moats never overlap, and the repeats have to cross each, so their widths add
// up to a lower bound.
//
// Widths and times are in halves of a unit of cost. That keeps them whole, since the gap between
// two growing moats is then always even.

import ../bounds { Nest }
import ./imbalance { Imbalance }
import ./nesting { Nesting }
import ./network { Network }
import ./search { flip_path, search }

// The edges that merged clusters. They form a tree in each cluster, and `roots` has a node of each.
// No more trees are odd than the walk has free ends. `nest` has the moats that show the bound.
pub data Forest { has_edge: List<Bool>, roots: List<Size>, least_repeat_cost: i128, nest: Nest }

// Each node has one of these, but only `parent` and `offset` matter once it has joined another's
// cluster. A cluster's *clock* only runs while it's odd, and the moats around a node are as wide as
// its cluster's clock plus the offsets on the way to the root.
type Cluster {
  parent: Size? = none,
  offset: i128 = 0,
  size: Size = 1,
  is_odd: Bool = false,
  is_on_piece: Bool = false,
  // The time on the clock if it's stopped. If it's running, how far it is ahead of `Growth.now`.
  reading: i128 = 0,
  // The time on the clock when the cluster formed, and its own moat began to grow.
  formed_at: i128 = 0,
  alarms: Heap<Alarm> = Heap(),
}

// A time on a cluster's clock to look at one of its edges. The edge's two alarms share its gap, so
// one of them rings by the time that the gap closes. Setting them again makes a new version.
data Alarm { due: i128, edge: u32, version: Version }

// A gap starts below 2^64, and has to halve with each version but one. That keeps the work for an
// edge from growing with the size of the network.
type Version = u8 where it <= 64

// When a cluster's first alarm rings, unless the cluster has changed since.
data Turn { time: i128, root: Size }

type Growth {
  clusters: List<Cluster>,
  turns: Heap<Turn> = Heap(),
  versions: List<Version>,
  now: i128 = 0,
  nesting: Nesting,
}

// The unbalanced nodes have to be connected.
pub fn grow(network: Network, imbalance: Imbalance) -> Forest {
  var growth = Growth(network, imbalance), odd_count = imbalance.nodes.size
  var has_edge = List.filled(network.edges.size, false), total_width = i128(0)
  while not growth.can_stop(imbalance, odd_count) {
    began = growth.now
    covered = growth.cover_more_edges(network)
    total_width += (growth.now - began) * odd_count

    // Ties go by the edges' order, since the alarms' would depend on the unit that costs are in.
    for edge in covered.sorted() {
      (first, _) = growth.locate(network.edges[edge].from)
      (second, _) = growth.locate(network.edges[edge].to)
      if first == second { continue }

      if growth.clusters[first].is_odd and growth.clusters[second].is_odd { odd_count -= 2 }
      growth.merge(first, second)
      has_edge[edge] = true
      if growth.can_stop(imbalance, odd_count) { break }
    }
  }

  var roots = List<Size>()
  for node, cluster in growth.clusters {
    if cluster.parent is none { roots.push(node) }
  }

  // A free end spares the walk from crossing the moats around it. Unless there's a stray, some node
  // of the piece has been in an odd cluster all along.
  deepest = if imbalance.stray is none {
    growth.now
  } else {
    network.piece_nodes().map(node => growth.locate(node).1).max() else panic("there's a piece")
  }

  least_repeat_cost = (total_width - deepest * imbalance.free_ends + 1) / 2
  for root in roots { growth.end_moat(root) }
  Forest { has_edge, roots, least_repeat_cost, nest: growth.nesting.finish(network.edges) }
}

fn Growth.new(network: Network, imbalance: Imbalance) -> Growth {
  var growth = Growth {
    clusters: network.is_on_piece.map(is_on_piece => Cluster { is_on_piece }),
    versions: List<Version>.filled(network.edges.size, 0),
    nesting: Nesting(network.node_count()),
  }

  for number, edge in network.edges {
    alarm = Alarm { due: edge.cost, edge: u32(number), version: 0 }
    growth.clusters[edge.from].alarms.push(alarm, is_due_sooner)
    growth.clusters[edge.to].alarms.push(alarm, is_due_sooner)
  }

  for node in imbalance.nodes {
    growth.clusters[node].is_odd = true
    growth.schedule(node)
  }

  growth
}

// Whether each odd cluster that's left can have a free end.
fn Growth.can_stop(self, imbalance: Imbalance, odd_count: Int) -> Bool {
  if odd_count > imbalance.free_ends { return false }
  stray = imbalance.stray else return true
  @clusters[@locate(stray).0].is_on_piece
}

fn is_due_sooner(a: Alarm, b: Alarm) -> Bool { a.due < b.due }

fn is_sooner(a: Turn, b: Turn) -> Bool { a.time < b.time }

fn Cluster.clock(self, now: i128) -> i128 {
  if @is_odd { now + @reading } else { @reading }
}

fn Cluster.is_lone_and_even(self) -> Bool { @size == 1 and not @is_odd }

// When the first alarm rings, or none if the clock is stopped.
fn Cluster.next_time(self) -> i128? {
  if @is_odd { (try @alarms.peek()).due - @reading } else { none }
}

// This has to follow any change to a cluster's alarms or its clock.
fn Growth.schedule(edit self, root: Size) {
  if @clusters[root].next_time() is some(time) { @turns.push(Turn { time, root }, is_sooner) }
}

// Lets the moats grow until they cover some edges between clusters, and returns those. Every alarm
// that's due by then rings, since a merge could stop its clock, and the gap would close unnoticed.
fn Growth.cover_more_edges(edit self, network: Network) -> List<Size> {
  var covered = List<Size>()
  while covered.is_empty() or @turns.peek()?.time == @now {
    edge = @take_turn() else continue
    (first, first_width) = @locate(network.edges[edge].from)
    (second, second_width) = @locate(network.edges[edge].to)
    if first == second { continue }

    gap = 2 * i128(network.edges[edge].cost) - first_width - second_width
    if gap > 0 { @share_gap(edge, gap, first, second) } else { covered.push(edge) }
  }

  covered
}

// Moves on to the next turn, and returns the edge whose alarm rings, unless that's out of date.
fn Growth.take_turn(edit self) -> Size? {
  turn = @turns.pop(is_sooner) else panic("in a connected network, an odd cluster has a way out")
  @now = turn.time
  if @clusters[turn.root].next_time() != turn.time { return none }

  alarm = @clusters[turn.root].alarms.pop(is_due_sooner) else panic("it has a next time")
  @schedule(turn.root)
  if alarm.version == @versions[alarm.edge] { alarm.edge } else { none }
}

// The root of a node's cluster, and the total width of the moats around the node.
fn Growth.locate(self, node: Size) -> (Size, i128) {
  var root = node, width = i128(0)
  while @clusters[root].parent is some(parent) {
    width += @clusters[root].offset
    root = parent
  }

  (root, width + @clusters[root].clock(@now))
}

// Sets an edge's alarms again, so that its gap has halved by the time that one rings. A cluster
// that has stopped gets half too, since it may start and stop many times. But a balanced node
// that's still alone only starts once, so its neighbor can have the whole gap.
fn Growth.share_gap(edit self, edge: Size, gap: i128, first: Size, second: Size) {
  @versions[edge] += 1
  for (root, other) in [(first, second), (second, first)] {
    share = if @clusters[root].is_lone_and_even() {
      1
    } else if @clusters[other].is_lone_and_even() {
      gap
    } else {
      (gap + 1) / 2
    }

    due = @clusters[root].clock(@now) + share
    @clusters[root].alarms.push(
      Alarm { due, edge: u32(edge), version: @versions[edge] },
      is_due_sooner,
    )
    @schedule(root)
  }
}

// Records how wide a cluster's own moat has grown.
fn Growth.end_moat(edit self, root: Size) {
  @nesting.set_width(root, @clusters[root].clock(@now) - @clusters[root].formed_at)
}

// The smaller cluster joins the larger, so no node or alarm moves more than log n times.
fn Growth.merge(edit self, first: Size, second: Size) {
  (small, large) = if @clusters[first].size < @clusters[second].size {
    (first, second)
  } else {
    (second, first)
  }

  @end_moat(first)
  @end_moat(second)
  _ = @nesting.merge(first, second)

  clock = @clusters[large].clock(@now)
  offset = @clusters[small].clock(@now) - clock
  joining = replace(edit @clusters[small], Cluster { parent: large, offset })

  edit merged = @clusters[large]
  merged.size += joining.size
  merged.is_on_piece = merged.is_on_piece or joining.is_on_piece
  merged.formed_at = clock
  merged.is_odd = merged.is_odd != joining.is_odd
  merged.reading = if merged.is_odd { clock - @now } else { clock }
  for alarm in joining.alarms.unordered() {
    merged.alarms.push(Alarm { ..alarm, due: alarm.due - offset }, is_due_sooner)
  }

  @schedule(large)
}

// Returns the number of repeats of each edge, which is 0 or 1. They're the cheapest that keep to
// the forest, and cost at most twice its lower bound.
pub fn Forest.repeats(self, network: Network, imbalance: Imbalance) -> List<Int> {
  trees = search(network, @roots, (edge, _) => if @has_edge[edge] { i128(0) } else { none })
  var repeats = List.filled(network.edges.size, 0)
  var is_odd = List.filled(network.node_count(), false)
  for node in imbalance.nodes { is_odd[node] = true }

  // From the leaves up, an odd node is balanced by repeating the edge to its parent. `best_ends`
  // has the node of a piece below each that it would save the most to end the walk at, and what
  // that would save.
  var best_ends = List<(Size, i128)?>.filled_by(
    network.node_count(),
    node => if network.is_on_piece[node] { (node, i128(0)) } else { none },
  )
  for node in reverse trees.order {
    edge = trees.last_edges[node] else continue
    parent = network.across(edge, node)
    if is_odd[node] {
      repeats[edge] = 1
      is_odd[parent] = not is_odd[parent]
    }

    cost = network.edges[edge].cost
    (end, below) = best_ends[node] else continue
    saving = below + if is_odd[node] { cost } else { -cost }
    if best_ends[parent] is some((_, best)) and best >= saving { continue }
    best_ends[parent] = (end, saving)
  }

  // A root that's still odd is a free end. Flipping the repeats on a path moves that end along it.
  for root in @roots {
    if is_odd[root] {
      (end, _) = best_ends[root] else panic("an odd tree has a node of a piece")
      flip_path(network, trees.last_edges, end, edit repeats)
    }
  }

  repeats
}
