# Notes

## Rules that must always hold
1. The nearest and the farthest mark that I'm given, and their distances, are the ones that I'd
   find by walking the whole tree.
2. When marks are equally near or equally far, I get the node that I listed first.
3. Each mark within range is counted exactly once, and no other is counted. For a round, that's each
   mark within range of any stop, however many of the stops reach it.
4. Only the marks that are there now matter. Marking a node twice, or unmarking one that has no
   mark, changes nothing.
5. Removing a center leaves pieces of at most half the size, so no node has more than log2(n)
   centers above it, however stringy my tree.
6. If my links aren't a tree, or a distance wouldn't fit in an Int, I'm told so when I supply
   them, and never given a wrong answer later.
7. A list is just what I'd get by walking the whole tree, putting its marks in the order that I
   chose, dropping those that my bound or my test rules out, and then cutting at my limit. No mark
   appears twice.
8. Lists agree with the other answers. With no options, the first entry is the nearest mark, or the
   farthest. With only a bound, the nearest-first list is as long as the count within that distance,
   and the farthest-first list holds exactly the other marks.
9. A list's time and memory grow only with the entries that I'm given and those that my test turns
   down on the way, times logarithmic factors.
10. A round's nearest mark is the one that's the shortest way from any stop. If several stops are
    equally near to that mark, I'm told the one that comes first in my round.
11. A round of one stop gives the same mark, distance and count as asking from that node.
12. Adding a stop never makes the nearest mark farther, or the count smaller.
13. Neither question about a round walks the whole tree, however many marks are in reach.
14. Where README.md says that a call never panics, I can claim that of my own code that calls it,
    and release it. If there's an exception, README.md tells me just what I can claim instead.
15. Whatever plain value the package takes from me or gives me, my library can take from its callers
    or give to them.

## Other rules
- The node that's "listed first" is the one with the lowest number. The order of the links, and the
  order in which marks were made, never matter.
- That goes for a round too: of equally near marks, the lowest number wins, even if another is as
  near to an earlier stop. The round's order only decides which stop is named.
- A stop may be in a round more than once, which changes no answer.
- A length may be 0. A negative length is refused.
- A mark at exactly the given distance is "within" it, and so isn't beyond it.
- Besides consulting centers, a question may directly measure the marks in pieces of bounded size.
- No mark is within a negative distance, so such a count is 0 and not a failure.
- A node's own mark has no priority. It loses a tie to an earlier node that's 0 away.
- A tree may have no nodes. A negative number of nodes is the caller's mistake, and panics.
- If links have several faults, a refusal names one. Only a tree is ever refused as too long.
- The center of the whole tree has no centers above it, since a node isn't above itself.
- If a piece has two centroids, either may be its center. No answer depends on which.
