# Notes

## Open questions
None.

## Rules that must always hold
1. I can follow the walk. Each step begins where the last one ended, never goes the wrong way along a directed edge, and the walk starts and finishes where I asked.
2. No required edge is missed.
3. A step is a transit exactly when its edge is optional. Any other is marked as a first visit exactly when the walk hasn't been along its edge before.
4. The plan costs exactly the edge total, which counts only required edges, plus the listed repeats, plus the listed transits.
5. No walk, whichever optional edges it uses, is cheaper than a plan that's called optimal. With no required edge, every plan is optimal, and with several pieces, none is. With one piece, every directed plan is optimal, and an undirected one is called so only if its unbalanced nodes were paired exactly. The one exception to "every directed plan" is a round trip that was planned from a node off the required edges, and then begun elsewhere.
6. No walk, whichever optional edges it uses, is cheaper than a plan's lower bound, which is at least the edge total.
7. If there's a walk, I get a plan, unless it's over the limit on edges, on cost or on repeats. If there's none, I'm told why.
8. A directed plan never has more repeats and transits, together, than I allowed.
9. If I'm told that the walk needs n repeats, n is over my limit, and with n as the limit I get the plan. Unless there are several pieces, no cheapest walk has fewer repeats and transits.
10. A walk that's refused for its cost or its repeats never runs my program out of memory.
11. An undirected walk takes no edge more than twice.
12. A round trip that I begin at another node starts and finishes there. It travels the same edges, in the same directions and the same order round the loop, and costs the same. Rules 1 to 6 hold of it as a round trip from that node.

## Other rules
- A network with no edges has an empty, optimal plan. Giving it a start or a finish is refused, since no edge touches that node. With no required edge, an end that's given still has to be on some edge, even if the plan would be empty.
- A directed network needn't be strongly connected. A part with no way out is fine if the walk can finish there, and one with no way in is fine if it can start there. Either is fine if the walk needn't go there.
- A dead end names an edge whose way back would help, though it may not be enough, even where another edge's would be. If the start can't reach a required edge or the finish, it's an edge that can't be reached from the start. Otherwise, if a required edge can't reach the finish, it's one from which the finish can't be reached. Which of the edges that fit those rules is named isn't promised.
- Above `exact_limit`, or with several pieces, a plan is `bounded` even if its cost equals its bound.
- Above `exact_limit`, `:too_costly` goes by the walk that was found, so a cheaper one might have fitted. With one piece, that only happens if every walk costs 2^62 or more.
- The same input always gives the same plan, and `max_repeats` only decides whether it's refused. Of several equally cheap walks, an optimal directed plan is one with the fewest steps, and which of those isn't promised. Nor is which one an undirected plan is, and it may repeat or transit an edge that costs 0 when it needn't.
- If the input has several faults, the one that's reported is the first of: too many edges, a negative cost, a disconnected edge, an unknown start, an unknown finish, a start that's cut off, a finish that's cut off, a dead end, too costly, too many repeats.
- A round trip that's begun elsewhere keeps its quality if the node that it was first planned from is on a required edge, or if its lower bound is just the edge total. Otherwise it's `bounded` by the edge total, even if it happens to be the cheapest. That goes by the first plan however often it's begun again, and back at that plan's node it has that plan's quality.
- A round trip that's begun elsewhere, and then at its old start, may begin with another of the steps that leave that node.
