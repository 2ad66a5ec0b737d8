# Notes

## Open questions
- **May a directed plan break its ties differently, to be faster?** Sending the flow in bulk can take milliseconds where a plan within the limit now takes many seconds, but it may choose another of the walks that tie in cost and steps. Such plans have to stay as they were, so bulk only decides refusals.

## Rules that must always hold
1. I can follow the walk. Each step begins where the last one ended, never goes the wrong way along a directed edge, and the walk starts and finishes where I asked.
2. No edge is missed.
3. A step is marked as a first visit exactly when the walk hasn't been along its edge before.
4. The plan costs exactly the edge total plus the listed repeats.
5. No walk is cheaper than a plan that's called optimal. Every directed plan is optimal, and an undirected one is called so only if its unbalanced nodes were paired exactly.
6. No walk is cheaper than a plan's lower bound.
7. If there's a walk, I get a plan, unless it's over the limit on edges, on cost or on repeats. If there's none, I'm told why.
8. A directed plan never has more repeats than I allowed.
9. If I'm told that the walk needs n repeats, n is over my limit, and no cheapest walk has fewer.
10. A walk that's refused for its cost or its repeats never runs my program out of memory.

## Other rules
- A network with no edges has an empty, optimal plan. Giving it a start or a finish is refused, since no edge touches that node.
- A directed network needn't be strongly connected. A part with no way out is fine if the walk can finish there, and one with no way in is fine if it can start there.
- A dead end names an edge whose way back would help, though a network with several faults needs more than that one. An edge that can't be reached from the start comes first, and then one from which the finish can't be reached.
- Above `exact_limit`, a plan is `bounded` even if its cost equals its bound.
- Above `exact_limit`, `:too_costly` goes by the walk that was found, so a cheaper one might have fitted. That only happens if every walk costs 2^62 or more.
- The same input always gives the same plan. Of several equally cheap walks, a directed plan is one with the fewest steps. Which one an undirected plan is isn't promised, and it may repeat an edge that costs 0 when it needn't.
- If the input has several faults, the one that's reported is the first of: too many edges, a negative cost, a disconnected edge, an unknown start, an unknown finish, a dead end, too costly, too many repeats.
