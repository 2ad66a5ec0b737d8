# Reviews

## 2027-01-07, of fe3e89c
One bug was found, and it's about time. No wrong plan and no panic was found.

### Bug: leaving out an end can make a directed plan take minutes, and not a second
The input is a menu that's a binary tree, where each last screen leads back to the first. Every edge is required, and no two cost the same.

```stet
n = 666_667
var edges = List<Edge<Int>>()
for i in 1..n { edges.push(Edge { from: (i - 1) / 2, to: i, cost: edges.size }) }
for i in n / 2..n { edges.push(Edge { from: i, to: 0, cost: edges.size }) }
plan = postman.plan_directed(edges)
```

| n | Edges | With no ends given | Given the ends that that plan chose | From 0 to 0 |
|-|-|-|-|-|
| 66,667 | 100,000 | 6.9 s | 0.06 s | 0.06 s |
| 200,000 | 299,999 | 42 s | 0.2 s | 0.2 s |
| 666,667 | 1,000,000 | **304 s** | 0.9 s | 0.7 s |

It should take seconds. The plan is right, but the same cost and number of steps come back 350 times sooner if its ends (333,332 and 0) are given. Leaving them out is the default call, menus are one of SPEC.md's two uses, and README.md doesn't warn that a free end costs time. Its slowest time for a million edges is 115 s.

- With costs drawn from 1 to 1,000, the million edges took 40 s, against 1.1 s from 0 to 0. With every cost at 1, they took 6 s.
- With every edge required, a free start alone is enough (5 s at 100,000 edges), and a free finish alone is fast.
- With only the edges at positions 0, 11, 22 and so on required, either free end is enough. At n = 200,000, that took 136 s with no ends and 86 s with just the start at 0, against 1 s from 0 to 0.

### For the owner to decide
README.md or NOTES.md names each of these gaps, so they aren't counted as bugs.
- **A small directed plan for several pieces can cost 2.4 times the best.** README.md's worst measured gap is 27%. Require 5-0 at 1, 1-3 at 0, 2-1 at 1 and 0-0 at 1. Add the optional 4-1 at 32, 2-0 at 32, 0-4 at 1, 3-2 at 32 and 4-5 at 64, and give only the finish, 1. The plan costs 165 and is bounded by 68, but the walk 5, 0, 0, 4, 1, 3, 2, 1 costs 68. It took a search for bad cases to find this one.
- **Such a network can be refused though a walk fits.** With `max_repeats` at 3, that one "would need 6 repeats", though the best walk has 3 transits. With its costs times 2^56, it's told that "the walk would cost more than" the largest Int, though the best walk fits.
- **A round trip from a depot up an optional drive, once begun elsewhere,** is the open question in NOTES.md. It behaves as that says: a directed plan costs 22 and is bounded by 2, which is what planning afresh costs. SPEC.md still says, with no exception, that directed plans are cheapest possible.
- **The grid whose repeats all have to cross it is slow, and the order of its edges matters.** Take a square grid of 300,000 edges at cost 1 that lead right and down, with one back from the last corner to the first. A round trip took 18 s with the edges in order, and 82 s with them shuffled. A free-ended plan took 189 s with half of them optional, at costs of 0 or 1.

### What was tried
All of it went through a caller in another project, and was judged by a separate model in Python.
- 219,000 networks of up to 9 nodes, against a search of every walk. They had loops, parallel and optional edges, many ties, costs from 0 to the largest Int, and every choice of ends.
- 238,000 networks of up to 200 nodes, and 50,000 of 20 shapes with up to about 1,500 edges, for panics, valid walks, marks and sums. About 13,000 refusals for repeats gave the plan once their count was the limit.
- About 350,000 calls of `begun_at` on those plans, up to three in a row, for the order, marks, quality and refusals. On the small networks, the bound was compared with the true best from the new node.
- 1,400 timings of those shapes at 50,000 edges, varying the costs, ends, optional edges and order. Some of the slowest were run again at larger sizes.
- README.md's two examples, and nodes that are tuples, lists, records, variants, optionals, Chars, odd Texts and the extreme Ints.
