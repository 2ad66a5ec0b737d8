import ../walk { Edge }
import ./network { Network }

// A network from (from, to, cost) triples, whose nodes run from 0 to the highest that's mentioned.
pub fn network_of(triples: [(Int, Int, Int)]) -> Network {
  highest = triples.map(((from, to, _)) => max(from, to)).max() else -1
  Network(highest + 1, triples.map(((from, to, cost)) => Edge { from, to, cost }))
}

pub fn cost_of(network: Network, repeats: [Int]) -> i128 {
  var total = i128(0)
  for number, edge in network.edges { total += i128(edge.cost) * repeats[number] }
  total
}
