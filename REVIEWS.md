# Reviews

## 2027-01-07, of fe3e89c
One bug was found, and it's about time. No wrong plan and no panic was found.

### Bug: leaving out an end can make a directed plan take minutes, and not a second
The input is a menu that's a binary tree, where each last screen leads back to the first. Every edge is required, and no two cost the same.

```stet
n = 666_667
var edges = List<Edge<Int>>()
for i in 1..n { edges.push(Edge { from: (i - 1) / 2, to: i, cost: edges.size }) }
for i in n / 2..n { edges.push(Edge { from: i, to: 0, cost: edges.size }) }
plan = postman.plan_directed(edges)
```

| n | Edges | With no ends given | Given the ends that that plan chose | From 0 to 0 |
|-|-|-|-|-|
| 66,667 | 100,000 | 6.9 s | 0.06 s | 0.06 s |
| 200,000 | 299,999 | 42 s | 0.2 s | 0.2 s |
| 666,667 | 1,000,000 | **304 s** | 0.9 s | 0.7 s |

It should take seconds. The plan is right, but the same cost and number of steps come back 350 times sooner if its ends (333,332 and 0) are given. Leaving them out is the default call, menus are one of SPEC.md's two uses, and README.md doesn't warn that a free end costs time. Its slowest time for a million edges is 115 s.

- With costs drawn from 1 to 1,000, the million edges took 40 s, against 1.1 s from 0 to 0. With every cost at 1, they took 6 s.
- With every edge required, a free start alone is enough (5 s at 100,000 edges), and a free finish alone is fast.
- With only the edges at positions 0, 11, 22 and so on required, either free end is enough. At n = 200,000, that took 136 s with no ends and 86 s with just the start at 0, against 1 s from 0 to 0.

### For the owner to decide
README.md or NOTES.md names each of these gaps, so they aren't counted as bugs.
- **A small directed plan for several pieces can cost 2.4 times the best.** README.md's worst measured gap is 27%. Require 5-0 at 1, 1-3 at 0, 2-1 at 1 and 0-0 at 1. Add the optional 4-1 at 32, 2-0 at 32, 0-4 at 1, 3-2 at 32 and 4-5 at 64, and give only the finish, 1. The plan costs 165 and is bounded by 68, but the walk 5, 0, 0, 4, 1, 3, 2, 1 costs 68. It took a search for bad cases to find this one.
- **Such a network can be refused though a walk fits.** With `max_repeats` at 3, that one "would need 6 repeats", though the best walk has 3 transits. With its costs times 2^56, it's told that "the walk would cost more than" the largest Int, though the best walk fits.
- **A round trip from a depot up an optional drive, once begun elsewhere,** is the open question in NOTES.md. It behaves as that says: a directed plan costs 22 and is bounded by 2, which is what planning afresh costs. SPEC.md still says, with no exception, that directed plans are cheapest possible.
- **The grid whose repeats all have to cross it is slow, and the order of its edges matters.** Take a square grid of 300,000 edges at cost 1 that lead right and down, with one back from the last corner to the first. A round trip took 18 s with the edges in order, and 82 s with them shuffled. A free-ended plan took 189 s with half of them optional, at costs of 0 or 1.

### What was tried
All of it went through a caller in another project, and was judged by a separate model in Python.
- 219,000 networks of up to 9 nodes, against a search of every walk. They had loops, parallel and optional edges, many ties, costs from 0 to the largest Int, and every choice of ends.
- 238,000 networks of up to 200 nodes, and 50,000 of 20 shapes with up to about 1,500 edges, for panics, valid walks, marks and sums. About 13,000 refusals for repeats gave the plan once their count was the limit.
- About 350,000 calls of `begun_at` on those plans, up to three in a row, for the order, marks, quality and refusals. On the small networks, the bound was compared with the true best from the new node.
- 1,400 timings of those shapes at 50,000 edges, varying the costs, ends, optional edges and order. Some of the slowest were run again at larger sizes.
- README.md's two examples, and nodes that are tuples, lists, records, variants, optionals, Chars, odd Texts and the extreme Ints.

## 2027-01-07, of 9ccaca8
This review looked where the one above didn't, and found two more bugs. The code hasn't changed since, so that one's bug is still open. No invalid walk, false bound or panic was found.

### Bug: a directed plan for several pieces can cost hundreds of times the best, or be refused
The input is a wizard whose pages each have an optional Next, an optional Home, and one action that has to be tested.

```stet
n = 1000
var edges = List<Edge<Int>>()
for page in 1..=n {
  edges.push(Edge { from: page - 1, to: page, cost: 2, is_optional: true })
  edges.push(Edge { from: page, to: 0, cost: 1, is_optional: true })
  edges.push(Edge { from: page, to: page, cost: 1 })
}
plan = postman.plan_directed(edges, start: 0, finish: 0)
```

The right walk pages through once, does each action on the way, and goes Home from the last page. It costs 3n + 1, and no walk can cost less, since the only way to the last page is through all the others.

| n | The best walk | What the program gave |
|-|-|-|
| 185 | 556, in 371 steps | The same |
| 190 | 571, in 381 steps | **36,670**, in 18,525 steps |
| 1,000 | 3,001, in 2,001 steps | **1,003,000**, in 502,500 steps |
| 7,000 | 21,001, in 14,001 steps | Refused: **"the walk would need 24510500 repeats"** |

README.md doesn't promise the cheapest plan for several pieces, and the review above left a gap of 2.4 times to the owner. This one counts as a bug because the gap grows with the network, without limit, on an ordinary menu. It's 334 times at 1,000 pages, where README.md's worst for menus is 14%. The plan is marked `bounded`, and its bound is true.

- The program finds the best walk at all those sizes if every Home but the last is deleted. So offering optional edges makes the plan worse.
- Giving only the start is as bad. With no ends, the plan is the best.
- With every cost at 1, the order of the edges decides. At n = 1,000, listing the Homes first costs 502,500, and listing them last costs 2,001.
- It doesn't need loops or equal costs. With a required trip to a help screen and back in place of each loop, at 1 each way, the plan costs 1,004,000 against 4,001. With each Next and Home drawn from 1 to 10, it cost 1,214,074 against 6,408.

### Bug: refusing a dead end can take minutes, and not a fraction of a second
The input is README.md's form, whose pages each have a way back to the first, and one last page that has no way out. Every edge is required.

```stet
n = 200_000
var edges = List<Edge<Int>>()
for page in 1..=n {
  edges.push(Edge { from: page - 1, to: page, cost: 1 })
  edges.push(Edge { from: page, to: 0, cost: 1 })
}
edges.push(Edge { from: n, to: n + 1, cost: 1 })
plan = postman.plan_directed(edges, start: 0, finish: 0)
```

| Input | Edges | Time to `:dead_end` | With an optional loop added at page 0 |
|-|-|-|-|
| n = 20,000 | 40,001 | 2 s | 0.01 s |
| n = 100,000 | 200,001 | 65 s | 0.05 s |
| n = 200,000 | 400,001 | **301 s** | 0.2 s |
| n = 20,000, two last pages, and no ends | 40,002 | 25 s | 0.01 s |
| n = 50,000, two last pages, and no ends | 100,002 | **148 s** | 0.04 s |

The other last page is one more edge, from n to n + 2.

The refusal is right, but it should take under a second, and its time grows as the square of the edges. An optional loop that no walk needs gets a `:dead_end` over 1,000 times sooner on the larger inputs. Without its last page, the form of 200,000 pages is refused for its repeats in 0.4 s. README.md gives 0.02 s for that refusal at 20,000 pages, and doesn't warn that a dead end is slower.

### For the owner to decide
- **A dead end may name an edge whose way back isn't enough, when another edge's would be.** Require 2-1, 1-3 and 0-3, with no ends. The refusal is "there's no way back from edge 1, and the walk would need one". With 3-1 added it's still refused, but with only 3-0 added there's a plan. About 6% of the drawn dead ends were like that. NOTES.md says that more may be needed if there are "several faults", but a user would count one here.

### What was tried
All of it went through a caller in another project.
- 200,000 networks of up to 12 nodes, against a separate model in Python. It checked which refusal comes first, which edge is named, NOTES.md's rules for a dead end at the start or the finish, and that an undirected walk takes no edge more than twice.
- 56,000 more dead ends, against every set of ways back. The named edge's way back always completed some cure.
- Several pieces in networks of up to 21,000 edges that were built from a known best walk, with the edges in different orders.
- Times for several pieces at 100,000 edges, with dense networks, hubs, and costs from 1 to 2^40. None took over 6 s. A town with dead ends, and nodes that are multiples of 2^20, 2^32 or 2^44, were fast too.
- `stet release` of a caller whose nodes are tuples, which passed.
