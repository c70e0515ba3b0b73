# Notes

## Open questions about the spec
- **What does "listed first" mean?** Here the nodes are numbered from 0, by their place in the
  user's own list of nodes, and the lowest number wins a tie. The order of the links, and the order
  in which marks were made, never matter.
- **Is 0 a "whole-number" length?** Here it is. A negative length is refused.
- **Is a mark at exactly the given distance "within range"?** Here it is.
- **May a question look at anything besides "those few centers"?** Here it also measures the marks
  of the smallest pieces directly, which is faster than consulting their centers: at most 64 nodes
  around the node itself, and for a count, other branches of at most 512. `centers_above` still
  lists every center.

## Rules that must always hold
1. The nearest and the farthest mark that I'm given, and their distances, are the ones that I'd
   find by walking the whole tree.
2. When marks are equally near or equally far, I get the node that I listed first.
3. Each mark within range is counted exactly once, and no other is counted.
4. Only the marks that are there now matter. Marking a node twice, or unmarking one that has no
   mark, changes nothing.
5. Removing a center leaves pieces of at most half the size, so no node has more than log2(n)
   centers above it, however stringy my tree.
6. If my links aren't a tree, or a distance wouldn't fit in an Int, I'm told so when I supply
   them, and never given a wrong answer later.

## Other rules
- No mark is within a negative distance, so such a count is 0 and not a failure.
- A node's own mark has no priority. It loses a tie to an earlier node that's 0 away.
- A tree may have no nodes. A negative number of nodes is the caller's mistake, and panics.
- If links have several faults, a refusal names one. Only a tree is ever refused as too long.
- The center of the whole tree has no centers above it, since a node isn't above itself.
- If a piece has two centroids, either may be its center. No answer depends on which.
