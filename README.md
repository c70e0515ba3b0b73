# nearestmark
Which open depot is closest, and how many are within reach? Give this package a tree with
whole-number link lengths, and then mark and unmark its nodes as you like. It finds the nearest
mark, finds the farthest, and counts those within a distance, without walking the tree.

Add it to a Stet project with `stet add PATH_TO_THIS_FOLDER trees/nearestmark`.

```stet
import trees/nearestmark { Link, Tree }

// 0 --4-- 1 --3-- 2 --2-- 3
fn main() {
  var tree = Tree.new(4, [
    Link { from: 0, to: 1, length: 4 },
    Link { from: 1, to: 2, length: 3 },
    Link { from: 2, to: 3, length: 2 },
  ])

  tree.mark(0)
  tree.mark(3)
  if tree.nearest(1) is some(mark) {
    Console.print("node {mark.node} is {mark.distance} away")  // node 0 is 4 away
  }

  Console.print("{tree.count_within(1, 5)} within 5")  // 2 within 5
}
```

Number your nodes from 0, in the order that you list them. **A tie goes to the lowest number.**
demo/main.stet shows how to use names instead.

| Call | What it does | Time |
|-|-|-|
| `Tree.new(node_count, links)` | Builds a tree with no marks | n log² n |
| `mark(node)`, `unmark(node)` | Adds or removes a mark, and returns whether that changed anything | log² n |
| `nearest(node)`, `farthest(node)` | Returns a `Mark { node, distance }`, which may be the node's own, or none if there are no marks | log n |
| `count_within(node, distance)` | Counts the marks at that distance or less, including the node's own | log² n |
| `is_marked(node)`, `.mark_count`, `.node_count` | Say what's there | constant |
| `centers_above(node)` | Lists the centers above a node, ending with the whole tree's | log n |

Links go both ways, and a length may be 0. `Tree.new` fails with an `InvalidTree` if the links
aren't one tree over all of the nodes, if a length is negative, if two nodes are farther apart than
an Int can hold, or if there are more than 2^31 nodes. The other calls fail with `UnknownNode` if
the tree has no such node.

## How it works
The tree is split at a centroid, then each piece at its own, and so on (core/centers.stet). The
branches around each center are paired off into two-sided *forks*, so that any two nodes face each
other across exactly one (core/forks.stet). Each side lists its nodes by distance from the center,
and keeps its nearest and farthest marks ready (core/sides.stet). A question about a node looks only
at the far sides of that node's forks, so it can't meet a mark twice.

Memory grows as n log n. With a million nodes, bench/main.stet measured these on a path, a star, a
binary tree and a random tree:

| Building | Peak memory | Changing a mark | `nearest`, `farthest` | `count_within` |
|-|-|-|-|-|
| 0.6 to 1.2 s | 680 to 910 MB | 1 to 3 µs | 0.5 to 1 µs | 2 to 8 µs |

## What's proved
- However marks come and go, `nearest`, `farthest` and `count_within` are exact, ties included, for
  the nodes and distances that were recorded when the tree was built. Recording those correctly is
  only tested.
- `mark` and `unmark` change that node's mark and no other, and change nothing if they're repeated
  or refused. `mark_count` is the number of marked nodes.
- `centers_above` never lists more than log2(n) centers, and each piece that a split produces has at
  most half the nodes of the one before.
- A call fails with `UnknownNode` exactly when its node isn't in the tree.
- Links are refused if there are too many or too few, or if one has an unknown node or a negative
  length.

The proofs are about calls that return. Many indexes and sums are checked at run time instead, so a
bug there would be a panic.

## What's only tested
- Building records every node once for each other node, at its true distance, and its centers are
  true centroids. Both are tested on every shape of up to seven nodes, and on larger ones.
- Every answer matches a full walk of the tree (tests/walk.tests). That's tested with every set of
  marks on every shape of up to five nodes, and on random trees. A path and a star of a million
  nodes are checked by arithmetic (test/large.stet).
- Valid trees are accepted, and loops, unreachable nodes and distances that overflow are refused.
- A node is in only logarithmically many forks. The times above aren't proved.
