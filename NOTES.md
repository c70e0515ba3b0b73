# Notes

## Rules that must always hold
1. The nearest and the farthest mark that I'm given, and their distances, are the ones that I'd
   find by walking the whole tree. A round's nearest mark is the one that's the shortest way from
   any stop.
2. A tie between marks goes to the node that I listed first, which is the one with the lowest
   number. Nothing else decides it: not the order of my links or of my marking, not whether it's
   the node's own mark, and not which stop it's near. If several stops are equally near to the mark
   that wins, I'm told the one that comes first in my round.
3. Each mark within range is counted exactly once, and no other is counted. For a round, that's each
   mark within range of any stop, however many of the stops reach it.
4. Only the marks that are there now matter. Marking a node twice, or unmarking one that has no
   mark, changes nothing.
5. Removing a center leaves pieces of at most half the size, so no node has more than log2(n)
   centers above it, however stringy my tree.
6. If my links aren't a tree, or a distance wouldn't fit in an Int, I'm told so when I supply
   them, and never given a wrong answer later.
7. A list is just what I'd get by walking the whole tree, putting its marks in the order that I
   chose, dropping those that my bound or my test rules out, and then cutting at my limit. No mark
   appears twice.
8. Lists agree with the other answers. With no options, the first entry is the nearest mark, or the
   farthest. With only a bound, the nearest-first list is as long as the count within that distance,
   and the farthest-first list holds exactly the other marks.
9. A round of one stop gives the same mark, distance and count as asking from that node. Adding a
   stop never makes the nearest mark farther or the count smaller, and repeating one changes
   nothing.
10. No question walks the whole tree, even for a round with every mark in reach. A list's time and
    memory grow only with the entries that I'm given and those that my test turns down on the way,
    times logarithmic factors.
11. Where README.md says that a call never panics, I can claim that of my own code that calls it,
    and release it. If there's an exception, README.md tells me just what I can claim instead.
12. Whatever plain value the package takes from me or gives me, my library can take from its callers
    or give to them.

## Other rules
- If links have several faults, a refusal names one. Only a tree is ever refused as too long.
- The center of the whole tree has no centers above it, since a node isn't above itself.
- If a piece has two centroids, either may be its center. No answer but `centers_above` depends on
  which.
