import ../walk { Edge }
import ./helpers { cost_of }

// A two-way road from node 0 to node 3, with a required loop at each of 1, 2 and 3. The edges 0 to
// 2 lead out along it, 3 to 5 lead back, and 6 to 8 are the loops.
fn road() -> Network {
  out = List.filled_by(3, node => Edge<Int> {
    from: node,
    to: node + 1,
    cost: 5,
    is_optional: true,
  })

  back = out.map(edge => Edge { ..edge, from: edge.to, to: edge.from })
  Network(4, out + back + out.map(edge => Edge { from: edge.to, to: edge.to, cost: 1 }))
}

test "a walk that goes to and fro is put in order" {
  route = Route { origin: 0, order: [0, 1, 2, 8, 5, 4, 6, 1, 7, 4, 3] }
  (start, finish, cost) = each((some(0), some(0), 30), (some(0), none, 15), (none, none, 10))
  request = Request<Int> { direction: each(:directed, :undirected), start, finish }
  expect cost_of(road(), improved(road(), request, route)) == cost
}
