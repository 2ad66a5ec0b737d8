# Notes

## Open questions
None.

## Rules that must always hold
1. I can follow the walk. Each step begins where the last one ended, never goes the wrong way along a directed edge, and the walk starts and finishes where I asked.
2. No required edge is missed.
3. A step is a transit exactly when its edge is optional. Any other is marked as a first visit exactly when the walk hasn't been along its edge before.
4. The plan costs exactly the edge total, which counts only required edges, plus the listed repeats, plus the listed transits.
5. No walk, whichever optional edges it uses, is cheaper than a plan's lower bound. That's at least the edge total, and is the plan's own cost if it's called optimal.
6. A new plan is optimal if there's no required edge, and never if there are several pieces. With one piece, a new directed plan is always optimal, and an undirected one is called so only if its unbalanced nodes were paired exactly.
7. If there's a walk, I get a plan, unless it's over the limit on edges, on cost or on repeats. If there's none, I'm told why.
8. A directed plan never has more repeats and transits, together, than I allowed. If I'm told that it needs n, then n is over my limit, and with n as the limit I get the plan. Unless there are several pieces, no cheapest walk has fewer.
9. A walk that's refused for its cost or its repeats never runs my program out of memory.
10. An undirected walk takes no edge more than twice.
11. A round trip that I begin at another node travels the same edges, in the same directions and the same order round the loop, and costs the same. Rules 1 to 5 hold of it as a round trip from that node. It keeps its quality, with the one exception that README.md gives.

## Other rules
- An end that's given has to be on some edge, even if the plan would be empty. So a network with no edges only has a plan if both ends are left out.
- A directed network needn't be strongly connected. A part with no way out is fine if the walk can finish there, and one with no way in is fine if it can start there. Either is fine if the walk needn't go there.
- If the start can't reach a required edge or the finish, a dead end names an edge that can't be reached from the start. Otherwise, if a required edge can't reach the finish, it names one from which the finish can't be reached. Which of the edges that fit is named isn't promised.
- A plan that's `bounded` stays so even if its cost equals its bound.
- The same input always gives the same plan, and `max_repeats` only decides whether it's refused. Where README.md allows several walks, which one is given isn't promised. An undirected plan may repeat or transit an edge that costs 0 when it needn't.
- If the input has several faults, the one that's reported is the first of: too many edges, a negative cost, a disconnected edge, an unknown start, an unknown finish, a start that's cut off, a finish that's cut off, a dead end, too costly, too many repeats.
- A round trip that's begun elsewhere, and then at its old start, may begin with another of the steps that leave that node.
