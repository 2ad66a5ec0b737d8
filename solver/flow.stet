// Chooses the cheapest repeats for a directed network.
//
// A walk that arrives at a node more often than it has edges to leave by must repeat some, until it
// reaches a node that lacks arrivals. So the repeats are a flow from surpluses to shortages, and
// this module finds the cheapest such flow, by the primal-dual method.
//
// A unit of cost is split into more *parts* than any path has edges, and an edge's *weight* is its
// cost plus one part. So the lightest flow is the cheapest, and of those, has the fewest steps.
//
// Each node has a price, and an edge's *slack* is its weight less the rise in price along it. No
// slack is ever negative, and only edges without slack are repeated. Each round moves the prices
// until there are paths without slack, and then sends what it can along them.
//
// That usually takes few rounds, but it can take one for each different slack. So if it goes on for
// too long, the solver starts again by *scaling*. It finds the flow for the weights' highest bits,
// and then mends it for a few more bits at a time, which leaves few different slacks.
//
// Sending along paths takes as long as the walk is, which can be far longer than the network. So
// before the first round whose paths are long, the solver starts again, and sends in *bulk*.
//
// A free end would let each round send next to nothing. So it's *pinned* to one node while the flow
// is found, and then moved to where it's cheapest.

part bulk, pinning

import ../walk { Edge, Request }
import ./network { Network }
import ./search { Paths, search }

// A cost has up to 63 bits, and its parts add up to 30.
const weight_bits = 93

const bits_at_a_time = 3

// A round's paths are long if they may have more steps than this for each edge of the network.
const long_path_steps = 32

pub data Flow {
  // How often to repeat each edge.
  repeats: List<Int>,
  // What a walk with those repeats costs, including its first visits.
  cost: i128,
  // The price of each node, which shows that nothing is cheaper.
  prices: List<i128>,
  // The same in parts, which shows that nothing as cheap has fewer steps.
  part_prices: List<i128>,
  parts_per_unit: Size,
  // The work that it took, since each round searches the whole network.
  rounds: Int,
}

// A round either pushes surpluses downstream, or pulls toward shortages from upstream. The second
// is the mirror image of the first, with surpluses and prices negated and the edges reversed.
table Heading | sign: Int {
  downstream  | 1
  upstream    | -1
}

type Solver {
  network: Network,
  // What each node has yet to send, which is negative for a shortage.
  surpluses: List<Int>,
  repeats: List<Int>,
  // These are in parts, less the bits that scaling has yet to bring in.
  prices: List<i128>,
  hidden_bits: Int = 0,
  rounds: Int = 0,
}

// How many edges a round's search took to get to each node, or none if it wasn't reached.
type Ranks = List<u32?>

// A round's paths would take too long, so it was left unfinished.
type LongPaths {}

// There has to be a walk, and if an end is free, a required edge.
pub fn cheapest_repeats(network: Network, request: Request<Int>) -> Flow {
  ends = with_pinned_ends(network, request)
  plain_rounds = network.edges.size.isqrt()
  pinned = solve(
    network,
    ends,
    plain_rounds,
    (edit solver) => solver.run_round(give_up),
  ) catch LongPaths(_) {
    solve_in_bulk(network, ends, plain_rounds)
  }

  with_freed_ends(network, request, pinned).flow_in(network)
}

// Runs rounds until every node is balanced. Scaling is several times slower for most networks, so
// it waits for `plain_rounds`.
fn solve<E>(
  network: Network,
  request: Request<Int>,
  plain_rounds: Int,
  run_round: fn(edit Solver) fails E,
) -> Solver fails E {
  var solver = Solver(network, request)
  while not solver.is_balanced() and solver.rounds < plain_rounds { run_round(edit solver) }

  if not solver.is_balanced() {
    solver = Solver { ..Solver(network, request), hidden_bits: weight_bits, rounds: solver.rounds }
    while solver.hidden_bits > 0 {
      solver.bring_in_bits()
      while not solver.is_balanced() { run_round(edit solver) }
    }
  }

  solver
}

// The flow in the caller's network, without the nodes and edges that were added for free ends.
fn Solver.flow_in(self, network: Network) -> Flow {
  Flow {
    repeats: @repeats[..network.edges.size],
    cost: network.cost_with(@repeats),
    prices: @whole_prices()[..network.node_count()],
    part_prices: @prices[..network.node_count()],
    parts_per_unit: @parts_per_unit(),
    rounds: @rounds,
  }
}

// The start is one more arrival, and the finish is one more departure. An end that may be anywhere
// is put at a new node, which is joined to every node of a piece by a free, optional edge.
fn Solver.new(network: Network, request: Request<Int>) -> Solver {
  node_count = network.node_count()
  start = request.start else node_count
  finish = request.finish else node_count + 1

  var edges = network.edges
  for node in network.piece_nodes() {
    if request.start is none {
      edges.push(Edge { from: start, to: node, cost: 0, is_optional: true })
    }

    if request.finish is none {
      edges.push(Edge { from: node, to: finish, cost: 0, is_optional: true })
    }
  }

  var surpluses = network.surpluses(edge => network.edges[edge].first_visits()) + [0, 0]
  surpluses[start] += 1
  surpluses[finish] -= 1

  repeats = List.filled(edges.size, 0)
  prices = List.filled(surpluses.size, i128(0))
  Solver { network: Network(surpluses.size, edges), surpluses, repeats, prices }
}

fn Solver.is_balanced(self) -> Bool { @surpluses.all(surplus => surplus == 0) }

// A search from the surpluses only finds paths for those that are the nearest to some shortage.
// Taking turns with a search from the shortages keeps the others from waiting in line.
//
// `before_long_paths` says what to do if the round's paths are long. It's `give_up` while the
// solver can still start again in bulk, and `carry_on` if too little is left to send for that to
// pay. It's a function and not a flag, so that a round which carries on can't fail.
fn Solver.run_round<E>(edit self, before_long_paths: fn() fails E) fails E {
  @rounds += 1
  for heading in Heading.all {
    ranks = @ranks_of(@move_prices(heading))
    if @has_long_paths(heading, ranks) { before_long_paths() }
    if not @send_all(heading, ranks) and heading == :downstream {
      panic("there's a walk, so some surplus can get to a shortage")
    }
  }
}

fn give_up() fails LongPaths { fail LongPaths {} }

fn carry_on() {}

// Whether sending along paths could take far longer than the search did. No path to a node has more
// edges than the node's rank.
fn Solver.has_long_paths(self, heading: Heading, ranks: Ranks) -> Bool {
  var most_steps = i128(0)
  for node, rank in ranks {
    most_steps += i128(rank else continue) * max(0, -@supply(heading, node))
  }

  most_steps > long_path_steps * @network.edges.size
}

// The new bits can only add slack.
fn Solver.bring_in_bits(edit self) {
  bits = min(bits_at_a_time, @hidden_bits)
  @hidden_bits -= bits
  for edit price in @prices { price *= 1 << bits }
  @take_back_slack_repeats()
}

// Takes back the repeats of each edge that has slack.
fn Solver.take_back_slack_repeats(edit self) {
  for number, edge in @network.edges {
    if @slack_along(edge) > 0 {
      @surpluses[edge.from] += @repeats[number]
      @surpluses[edge.to] -= @repeats[number]
      @repeats[number] = 0
    }
  }
}

// With a power of two, most of a weight's lower bits are 0, and scaling has nothing to mend there.
fn Solver.parts_per_unit(self) -> Int { 1 << @prices.size.bit_width() }

// Rounds the prices to units of cost. The units are divided at a part that no price has, so an
// edge's extra part never reaches into the next unit, and a slack of 0 or more stays so.
fn Solver.whole_prices(self) -> List<i128> {
  parts = i128(@parts_per_unit())
  var is_taken = List.filled(@parts_per_unit(), false)
  for price in @prices { is_taken[Int(price.floor_mod(parts))] = true }

  divide = is_taken.find(false) else panic("there are more parts than prices")
  @prices.map(price => (price - divide).floor_div(parts))
}

// What a node has to send in this heading. It's negative if the node has room to receive.
fn Solver.supply(self, heading: Heading, node: Size) -> Int { heading.sign * @surpluses[node] }

// Whether crossing an edge from this node adds a repeat. If not, it takes one back.
fn Solver.adds_repeat(self, heading: Heading, edge: Size, node: Size) -> Bool {
  (@network.edges[edge].from == node) == (heading == :downstream)
}

// The slack in crossing an edge from this node, or none if that would take back repeats, and it
// has fewer than `least`.
inline fn Solver.slack(self, heading: Heading, edge: Size, node: Size, least: Int = 1) -> i128? {
  if @repeats[edge] >= least { return 0 }
  if not @adds_repeat(heading, edge, node) { return none }
  @slack_along(@network.edges[edge])
}

inline fn Solver.slack_along(self, edge: Edge<Int>) -> i128 {
  weight = i128(edge.cost) * @parts_per_unit() + 1
  @prices[edge.from] + (weight >> @hidden_bits) - @prices[edge.to]
}

// Moves the prices so that each node that a supply can reach has a path to it without slack. It
// ignores a supply that's below `least`, and may add slack to an edge that has fewer repeats.
fn Solver.move_prices(edit self, heading: Heading, least: Int = 1) -> Paths {
  var sources = List<Size>()
  for node in 0..@surpluses.size {
    if @supply(heading, node) >= least { sources.push(node) }
  }

  paths = search(@network, sources, (edge, node) => @slack(heading, edge, node, least))

  // A node that wasn't reached moves as far as any that was, so that its edges keep their slack.
  var farthest = i128(0)
  for distance in paths.distances { farthest = max(farthest, distance else continue) }
  for node, distance in paths.distances { @prices[node] += (distance else farthest) * heading.sign }
  paths
}

fn Solver.ranks_of(self, paths: Paths) -> Ranks {
  var ranks = Ranks.filled(@surpluses.size, none)
  for node in paths.order {
    ranks[node] = match paths.last_edges[node] {
      some(edge) => 1 + (ranks[@network.across(edge, node)] else panic("it was reached earlier"))
      none => u32(0)
    }
  }

  ranks
}

// Sends supplies along paths without slack until every such path is blocked, and returns whether it
// sent any. A path only goes up in rank, so it can't run in a circle, or take a long way round.
fn Solver.send_all(edit self, heading: Heading, ranks: Ranks) -> Bool {
  var blocked_at = List.filled(@surpluses.size, 0), path = List<Size>(), has_sent = false
  for source in 0..@surpluses.size {
    var here: Size = source
    while @supply(heading, source) > 0 {
      if @supply(heading, here) < 0 {
        @send(heading, source, path, here, min(@supply(heading, source), -@supply(heading, here)))
        has_sent = true
        path.clear()
        here = source
      } else if @network.edges_at(here).get(blocked_at[here]) is some(edge) {
        next = @network.across(edge, here)
        if is_ranked_higher(ranks, next, here) and @slack(heading, edge, here) == 0 {
          path.push(edge)
          here = next
        } else {
          blocked_at[here] += 1
        }
      } else {
        here = @network.across(path.pop() else break, here)
        blocked_at[here] += 1
      }
    }
  }

  has_sent
}

fn is_ranked_higher(ranks: Ranks, node: Size, other: Size) -> Bool {
  ranks[node] is some(rank) and ranks[other] is some(other_rank) and rank > other_rank
}

// Sends as much as it can along one path, up to `most`.
fn Solver.send(edit self, heading: Heading, source: Size, path: [Size], sink: Size, most: Int) {
  var amount = most, here = source
  for edge in path {
    if not @adds_repeat(heading, edge, here) { amount = min(amount, @repeats[edge]) }
    here = @network.across(edge, here)
  }

  here = source
  for edge in path {
    @repeats[edge] += if @adds_repeat(heading, edge, here) { amount } else { -amount }
    here = @network.across(edge, here)
  }

  @surpluses[source] -= heading.sign * amount
  @surpluses[sink] += heading.sign * amount
}
