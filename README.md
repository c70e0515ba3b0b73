# nearestmark
This package answers questions such as "which open depot is closest?" and "how many are within
reach?" for a branching network of roads, pipes or categories. You give it a tree with whole-number
link lengths, and then mark and unmark its nodes as you like. Without walking the tree, it finds the
nearest or the farthest mark, counts the marks within a distance, and lists them in order. It can
also find the nearest mark to a whole round of stops, and count the marks that they reach.

## Getting started
Add the package to a Stet project with `stet add PATH_TO_THIS_FOLDER trees/nearestmark`. Then put
this in src/main.stet, and run it with `stet run`. The comments show what it prints.

```stet
import trees/nearestmark { Link, Tree }

// 0 --4-- 1 --3-- 2 --2-- 3
fn main() {
  var tree = Tree.new(4, [
    Link { from: 0, to: 1, length: 4 },
    Link { from: 1, to: 2, length: 3 },
    Link { from: 2, to: 3, length: 2 },
  ])

  tree.mark(0)
  tree.mark(3)
  if tree.nearest(1) is some(mark) {
    Console.print("node {mark.node} is {mark.distance} away")  // node 0 is 4 away
  }

  Console.print("{tree.count_within(1, 5)} within 5")  // 2 within 5

  five_nearest = tree.nearest_first(2, limit: 5)
  Console.print("{five_nearest.map(mark => mark.node)}")  // [3, 0]

  in_reach = tree.nearest_first(2, within: 6)
  Console.print("{in_reach.map(mark => mark.node)}")  // [3]

  stops = [1, 2]
  if tree.nearest_to_round(stops) is some(mark) {
    Console.print("node {mark.node} is {mark.distance} from {mark.stop}")  // node 3 is 2 from 2
  }

  Console.print("{tree.count_within_round(stops, 5)} within 5 of a stop")  // 2 within 5 of a stop
}
```

Number your nodes from 0, in the order that you list them. **A tie goes to the lowest number.**
demo/main.stet shows how to use names instead. Your first `stet release` proves many of the
package's claims again, which takes about two minutes on four cores.

## What's proved
These rules hold for any tree, after any series of changes. A distance is the length of the shortest
walk along the links that you gave. The claims are in nearestmark.stet and proved.stet, and their
proofs trust that Stet's own libraries work as their authors say.

- **Building.** If `Tree.new` returns, it accepts just the links that are one tree within the limits
  below, and the reason that it gives for a refusal is true.
- **Marks.** A new tree has none. `mark` and `unmark` change only that node's mark, and change
  nothing if they're repeated or refused. `mark_count` is the number of marks.
- **Answers.** The nearest mark, the farthest mark and every count are exactly what a full walk of
  the tree would give, ties included. So are a round's count, nearest mark and stop.
- **Lists.** A list has the first marks that pass your bound and your test, up to your limit, in
  order, each once and with its exact distance.
- **Centers.** Removing a center leaves pieces of at most half the size, and `centers_above` lists
  at most log2(n) centers.
- **Failures.** A call on a built tree fails if it names an unknown node, and otherwise only if a
  list's test fails. It always ends, and never overflows or panics unless the stack runs out. For a
  list, that supposes the same of your test.

## What's only tested
- **`Tree.new` isn't proved to return.** Its first step, which puts the nodes in order or finds one
  that's unreachable, has its result checked on every call instead. It also checks that its tables
  of counts are small enough to be numbered (`outgrow_words` in core/tallies.stet). A bug in either
  place could make it panic or hang, but couldn't lead to a wrong answer or a wrong refusal.
- Only tests show when a list's test is asked, and that its own failure is the one that you get. If
  your test has effects, such as printing or changing a variable, it's also only tested that the
  list has just the marks that it should, and that the call has no other way to fail.
- Only tests show that `centers_above` lists the right centers.
- No claim limits time or memory. They're measured, and test/speed.sh fails if short lists or rounds
  become slow among a million marks.
- Scripts check that another project can add the package, make claims about its calls, save its
  links and marks, and pass its values to Python.

In case a claim says the wrong thing, tests also compare the answers, lists and rounds with a full
walk, on every shape of up to five nodes and on random trees.

## The calls
| Call | What it does | Time |
|-|-|-|
| `Tree.new(node_count, links)` | Builds a tree with no marks, on several cores | n log n |
| `mark(node)`, `unmark(node)` | Adds or removes a mark, and returns whether that changed anything | log² n |
| `nearest(node)`, `farthest(node)` | Returns a `Mark { node, distance }`, which may be the node's own, or none if there are no marks | log n, or log² n if the last change unmarked the answer |
| `count_within(node, distance)` | Counts the marks at that distance or less, including the node's own | log² n |
| `nearest_first(node, …)`, `farthest_first(node, …)` | Lists the `Mark`s in order, including the node's own, with any of the options below | log² n, and up to that again for each entry that's given or turned down |
| `nearest_to_round(stops)` | Returns a `RoundMark { node, distance, stop }` for the mark that's nearest to any stop, or none if there are no stops or no marks | That of `nearest`, for each stop |
| `count_within_round(stops, distance)` | Counts the marks at that distance or less from any stop, each of them once | log² n to log³ n for each stop, however many marks are in reach |
| `is_marked(node)`, `.mark_count`, `.node_count` | Say what's there | constant |
| `centers_above(node)` | Lists the centers above a node, ending with the whole tree's | log n |

If many centers above a node each have a great many branches, `farthest`, a list and removing a mark
can take another factor of log n. Most of a change's work is done when the next change is made.

## Limits
- Links go both ways, and never change once the tree is built. A length may be 0.
- `Tree.new` fails with an `InvalidTree` if the links aren't one tree over all of the nodes, if a
  length is negative, if two nodes are farther apart than an Int can hold, or if there are more than
  2^31 nodes.
- A tree may have no nodes. A negative number of nodes is the caller's mistake, and panics.
- The other calls fail with `UnknownNode` if the tree has no such node.
- No mark is within a negative distance, so such a count is 0 and not a failure.

## Lists
In both orders, marks at equal distances come lowest number first. Give any of these, or none:

| Option | What it keeps |
|-|-|
| `limit: 5` | The first five entries that the other options keep, even if that cuts a tie. A limit of 0 or less keeps none, and one that's too large to matter costs nothing |
| `within: 40`, for `nearest_first` | The marks at that distance or less, and so none if it's negative |
| `beyond: 40`, for `farthest_first` | The marks that are strictly farther, and so all if it's negative |
| `keep: mark => has_part[mark.node]` | The entries that your test accepts |

Your test is asked once about each entry inside the bound, in order, until the list is full. It may
have effects, and may ask the tree other questions. If it fails, the call fails in the same way.

## Rounds
A round is any list of nodes, marked or not, and may repeat some. Only the stops matter, and not the
roads between them.

- Of equally near marks, the lowest number wins. `stop` is the node that its distance is measured
  from. If several stops are equally near to it, that's the one that comes first in the round.
- **A mark that several stops reach is counted once,** so the count can be less than the sum of the
  stops' own counts. With no stops, or a negative distance, it's 0.
- `UnknownNode` names the first stop that isn't in the tree, whatever the marks and the distance.

## What you can claim about panics
You can claim that your own code never panics when it calls a built tree, with any arguments, and
release it without marking the package as trusted. You can add `claim terminates` too. Neither claim
can cover `Tree.new`. Covering every call adds a few minutes to your first release.

| If your code calls | Write |
|-|-|
| Only `mark`, `unmark`, `is_marked`, `count_within`, `nearest_first`, `farthest_first` or `centers_above` | `claim never panics` |
| `nearest`, `farthest`, `nearest_to_round` or `count_within_round` | `claim never panics except ["deep recursion"]` |

`stet add` reports over 300 unproved guards and about a dozen loops, because it counts without using
the claims. The claims rule out all but running out of stack, and the two places in `Tree.new` that
are only tested.

## Other languages
Your library's `export fn`s can take, return or fail with `Link`, `Mark`, `RoundMark`, `InvalidTree`
and `UnknownNode` as they are. Keep the `Tree` in a private field of your own type, which the caller
gets as a handle. test/exporting/ has such a library and its caller in Python, where a link's `from`
is spelled `from_`.

## Speed and memory
On four cores, a tree of a million nodes took about 0.1 s to build and 85 to 130 MB, and a mix of
changes and questions took about 0.5 µs a call. bench/README.md has the measurements, and
core/README.md explains how the package works.

A tree's memory grows as n log n. Distances of over about 4 billion from a center, or over about 30
million nodes, take about twice as much, since the tables then need 64-bit words. A list's memory
grows no faster than its time, and a round's count takes up to log n for each stop while it runs.
