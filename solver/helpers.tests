import random

import ../walk { Edge, Request }
import ./imbalance { Imbalance }
import ./network { Network }

// A network from (from, to, cost) triples, whose nodes run from 0 to the highest that's mentioned.
pub fn network_of(triples: [(Int, Int, Int)]) -> Network {
  highest = triples.map(((from, to, _)) => max(from, to)).max() else -1
  Network(highest + 1, triples.map(((from, to, cost)) => Edge { from, to, cost }))
}

pub fn cost_of(network: Network, repeats: [Int]) -> i128 {
  var total = i128(0)
  for number, edge in network.edges { total += i128(edge.cost) * repeats[number] }
  total
}

// A connected network, with twice as many edges as nodes at most, and a random choice of ends.
pub fn random_request(edit rng: random.Rng, node_count: Int) -> (Network, Request<Int>) {
  cost_limit = if rng.chance(0.3) { 3 } else { 100 }
  var triples = List<(Int, Int, Int)>()
  for node in 1..node_count { triples.push((rng.below(node), node, rng.below(cost_limit))) }
  for _ in 0..rng.between(0, node_count) {
    triples.push((rng.below(node_count), rng.below(node_count), rng.below(cost_limit)))
  }

  network = network_of(triples)
  start: Int? = if rng.chance(0.5) { rng.below(node_count) } else { none }
  finish: Int? = if rng.chance(0.5) { rng.below(node_count) } else { none }
  (network, Request { direction: :undirected, start, finish })
}

pub fn random_job(edit rng: random.Rng, node_count: Int) -> (Network, Imbalance) {
  (network, request) = random_request(edit rng, node_count)
  (network, imbalance.of_network(network, request))
}

// Whether the repeats balance every node, apart from one for each free end.
pub fn balances(network: Network, needs: Imbalance, repeats: [Int]) -> Bool {
  var surpluses = network.surpluses(edge => repeats[edge])
  for node in needs.nodes { surpluses[node] += 1 }
  surpluses.count(surplus => surplus % 2 != 0) <= needs.free_ends
}
