# nearestmark
Which open depot is closest, and how many are within reach? Give this package a tree with
whole-number link lengths, and then mark and unmark its nodes as you like. It finds the nearest
mark, finds the farthest, counts those within a distance, and lists them in order of distance,
without walking the tree. It can also find the nearest and count for a whole round of stops.

Add it to a Stet project with `stet add PATH_TO_THIS_FOLDER trees/nearestmark`. Your first
`stet release` proves many of its claims again, which takes about two minutes on four cores.

```stet
import trees/nearestmark { Link, Tree }

// 0 --4-- 1 --3-- 2 --2-- 3
fn main() {
  var tree = Tree.new(4, [
    Link { from: 0, to: 1, length: 4 },
    Link { from: 1, to: 2, length: 3 },
    Link { from: 2, to: 3, length: 2 },
  ])

  tree.mark(0)
  tree.mark(3)
  if tree.nearest(1) is some(mark) {
    Console.print("node {mark.node} is {mark.distance} away")  // node 0 is 4 away
  }

  Console.print("{tree.count_within(1, 5)} within 5")  // 2 within 5

  five_nearest = tree.nearest_first(2, limit: 5)
  Console.print("{five_nearest.map(mark => mark.node)}")  // [3, 0]

  in_reach = tree.nearest_first(2, within: 6)
  Console.print("{in_reach.map(mark => mark.node)}")  // [3]

  stops = [1, 2]
  if tree.nearest_to_round(stops) is some(mark) {
    Console.print("node {mark.node} is {mark.distance} from {mark.stop}")  // node 3 is 2 from 2
  }

  Console.print("{tree.count_within_round(stops, 5)} within 5 of a stop")  // 2 within 5 of a stop
}
```

Number your nodes from 0, in the order that you list them. **A tie goes to the lowest number.**
demo/main.stet shows how to use names instead.

| Call | What it does | Time |
|-|-|-|
| `Tree.new(node_count, links)` | Builds a tree with no marks, on several cores | n log n |
| `mark(node)`, `unmark(node)` | Adds or removes a mark, and returns whether that changed anything | log² n |
| `nearest(node)`, `farthest(node)` | Returns a `Mark { node, distance }`, which may be the node's own, or none if there are no marks | log n, or log² n if the last change unmarked the answer |
| `count_within(node, distance)` | Counts the marks at that distance or less, including the node's own | log² n |
| `nearest_first(node, …)`, `farthest_first(node, …)` | Lists the `Mark`s in order, including the node's own, with any of the options below | log² n, and up to that again for each entry that's given or turned down |
| `nearest_to_round(stops)` | Returns a `RoundMark { node, distance, stop }` for the mark that's nearest to any stop, or none if there are no stops or no marks | That of `nearest`, for each stop |
| `count_within_round(stops, distance)` | Counts the marks at that distance or less from any stop, each of them once | log² n to log³ n for each stop, however many marks are in reach |
| `is_marked(node)`, `.mark_count`, `.node_count` | Say what's there | constant |
| `centers_above(node)` | Lists the centers above a node, ending with the whole tree's | log n |

If many centers above a node each have a great many branches, `farthest`, a list and removing a mark
can take another factor of log n. Most of a change's work is done when the next change is made.

Links go both ways, and a length may be 0. `Tree.new` fails with an `InvalidTree` if the links
aren't one tree over all of the nodes, if a length is negative, if two nodes are farther apart than
an Int can hold, or if there are more than 2^31 nodes. The other calls fail with `UnknownNode` if
the tree has no such node. A tree may have no nodes, but a negative number of nodes is the caller's
mistake, and panics. No mark is within a negative distance, so such a count is 0 and not a failure.

## Lists
In both orders, marks at equal distances come lowest number first. Give any of these, or none:

| Option | What it keeps |
|-|-|
| `limit: 5` | The first five entries that the other options keep, even if that cuts a tie. A limit of 0 or less keeps none, and one that's too large to matter costs nothing |
| `within: 40`, for `nearest_first` | The marks at that distance or less, and so none if it's negative |
| `beyond: 40`, for `farthest_first` | The marks that are strictly farther, and so all if it's negative |
| `keep: mark => has_part[mark.node]` | The entries that your test accepts |

Your test is asked once about each entry inside the bound, in order, until the list is full. It may
have effects, and may ask the tree other questions. If it fails, the call fails in the same way.

## Rounds
A round is any list of nodes, marked or not, and may repeat some. Only the stops matter, and not the
roads between them.

- Of equally near marks, the lowest number wins. `stop` is the node that its distance is measured
  from. If several stops are equally near to it, that's the one that comes first in the round.
- **A mark that several stops reach is counted once,** so the count can be less than the sum of the
  stops' own counts. With no stops, or a negative distance, it's 0.
- `UnknownNode` names the first stop that isn't in the tree, whatever the marks and the distance.

## Other languages
Your library's `export fn`s can take, return or fail with `Link`, `Mark`, `RoundMark`, `InvalidTree`
and `UnknownNode` as they are. Keep the `Tree` in a private field of your own type, which the caller
gets as a handle. test/exporting/ has such a library and its caller in Python, where a link's `from`
is spelled `from_`.

## Speed and memory
On four cores, a tree of a million nodes took about 0.1 s to build and 85 to 130 MB, and a mix of
changes and questions took about 0.5 µs a call. bench/README.md has the measurements, and
core/README.md explains how the package works.

A tree's memory grows as n log n. Distances of over about 4 billion from a center, or over about 30
million nodes, take about twice as much, since the tables then need 64-bit words. A list's memory
grows no faster than its time, and a round's count takes up to log n for each stop while it runs.

## What's proved
These rules hold for any tree, after any series of changes. A distance is the length of the shortest
walk along the links that you gave (core/walks.stet). The claims are in nearestmark.stet and
proved.stet.

Building:
- If `Tree.new` returns, it has accepted the links exactly when they're one tree of up to 2^31
  nodes, with no negative length and no distance too large for an Int. That it does return is only
  partly proved, as the next section says.
- The reason that a refusal gives is true of the links, and so is each number in it.
- Removing a center leaves pieces of at most half the size (core/plan.stet and core/blocks.stet).
  `centers_above` lists at most log2(n) centers. That it lists the right ones is only tested.

Marks and questions:
- A new tree has no marks. `mark` and `unmark` change that node's mark and no other, and change
  nothing if they're repeated or refused. `mark_count` is the number of marked nodes.
- Every question, list and round sees all of the changes so far.
- `nearest` and `farthest` give a marked node and its exact distance. No mark is nearer, or farther,
  and a tie goes to the lowest number. They give none only if there are no marks.
- `count_within` counts each mark within the distance once, and no other.

Lists:
- A list has only marked nodes that pass your bound, with their exact distances. They're in order,
  none appears twice, and there are no more than your limit.
- A list has only entries that your `keep` test accepts. A mark that passes the bound and the test
  is left out only if the list is full of marks that come before it. If your test has effects, such
  as printing or changing a variable, these two rules are only tested.
- With no options, a list starts with the answer of `nearest`, or of `farthest`. With only a bound,
  the nearest-first list is as long as `count_within` says, and the farthest-first list has exactly
  the other marks.

Rounds:
- `nearest_to_round` gives a marked node, and its exact distance from the stop that it names. No
  mark is nearer to any stop, a tie goes to the lowest number, and no earlier stop is as near to it.
  It gives none only if there are no stops or no marks.
- `count_within_round` counts each mark that's within the distance of any stop once, and no other.
  So it's never over `mark_count`, and it's above 0 just when the round's nearest mark is in reach.
- A round of one stop gives the mark and distance of `nearest`, and the count of `count_within`.
  Adding stops, anywhere in a round, never makes the nearest mark farther or the count smaller.

Failures and panics, once a tree is built:
- A call fails with `UnknownNode` if its node, or any of its stops, isn't in the tree. A round's
  failure names the first such stop.
- The only other way to fail is that a list's `keep` test fails. For a test with effects, that too
  is only tested.
- Every call ends, and none overflows or panics unless the stack runs out. For a list, that supposes
  the same of your test.

`stet add` reports over 300 unproved guards and about a dozen loops, because it counts without using
the claims. The claims rule out all but running out of stack, and those in the next section.

You can claim the same of your own code, for any built tree and any arguments, and release it without
marking the package as trusted. You can add `claim terminates` too. Neither claim can cover
`Tree.new`. Covering every call adds a few minutes to your first release.

| If it calls | Write |
|-|-|
| Only `mark`, `unmark`, `is_marked`, `count_within`, `nearest_first`, `farthest_first` or `centers_above` | `claim never panics` |
| `nearest`, `farthest`, `nearest_to_round` or `count_within_round` | `claim never panics except ["deep recursion"]` |

The proofs trust that the library code that they call, such as `bitset`, works as its authors say.
Most of the lemmas are in core/proofs/.

## What's checked at run time
Both of these are in `Tree.new`. A bug in either could make it panic or hang, but couldn't lead to a
wrong answer or a wrong refusal.

- Its first step, `preorder` in core/links.stet, isn't proved to return. It puts the nodes in order
  by a tour of the links, of which nothing is proved (core/tour.stet). The order is checked on every
  call instead. So is any finding that the links leave a node unreachable, which is how a loop is
  caught.
- The rest of building is proved to end, and to fit each node and distance into its word. Apart from
  the stack, one check is left there: that there are few enough buckets, and entries in them, to be
  numbered in a word (`outgrow_words` in core/tallies.stet).

## What's only tested
- That `Tree.new` passes those checks and returns. That's tested on every list of links among four
  nodes, on every shape of up to seven nodes, on random trees, on large ones with a loop set apart,
  and on a path and a star of a million nodes (test/large.stet).
- That `centers_above` lists the centers that plain splitting would find.
- When a list's test is asked, that its own failure is the one that you get, and that a test with
  effects is obeyed (tests/lists.tests).
- That a list's cost doesn't grow with the tree or a tie. test/speed.sh allows a second for ten
  thousand short lists among a million marks, on a path and on a star.
- That a round doesn't walk the tree, or visit each mark in reach. test/speed.sh allows a second
  for a thousand questions about ten stops among a million marks, with a few or all of them in reach.
- That another project can add the package, rely on each call's answer in its own claims, claim that
  its calls on a built tree end and never panic, and be released (slow/importing.sh).
- That another library can pass the plain types to and from Python, and is allowed to export them
  to Stet's other languages (test/exporting.sh).
- The times and the memory above are measured, and no claim limits how they grow.

Tests also compare the answers, lists and rounds with a full walk of the tree (tests/walk.tests), in
case a claim says the wrong thing. They try every set of marks, and count for every set of stops, on
every shape of up to five nodes. They also try random trees with both widths of word and with blocks
of many sizes (core/widths.tests).
