import ./helpers { network_of }

// A road from 0 to 2, with a loop at 1.
fn of_road(start: Int?, finish: Int?) -> Imbalance {
  road = network_of([(0, 1, 1), (2, 1, 1), (1, 1, 1)])
  of_network(road, Request { direction: :undirected, start, finish })
}

expect of_road(none, none) == Imbalance { nodes: [0, 2], free_ends: 2 }
expect of_road(1, none) == Imbalance { nodes: [0, 1, 2], free_ends: 1 }
expect of_road(none, 0) == Imbalance { nodes: [2], free_ends: 1 }
expect of_road(1, 1) == Imbalance { nodes: [0, 2], free_ends: 0 }
expect of_road(2, 0) == Imbalance { nodes: [], free_ends: 0 }
