# How the package works
The tree is split at a centroid, then each piece at its own, and so on. Branches of fewer than 64
nodes are packed into blocks, whose marks are the bits of one word. A question consults each center
above the node's block, and then measures the way to the marks in that block.

Each center keeps the nearest and the farthest mark of each of its branches, and counts their marks
in buckets of distance. A branch of up to eight blocks has no buckets, and a count measures its
marks too. Lengths that bunch up at many scales need buckets within buckets, which cost a few more
steps.

A list keeps a heap of branches, ordered by their nearest or farthest marks, and only opens a branch
when its mark is the next one due. A round's count goes down all of its stops' routes together. Each
center counts for the stop that has the most reach left there, and only the branches that stops
reach from inside are looked into. The tree stores nothing extra for lists or for rounds.

## Five ways to name a node
| Term | What it is | How to get it |
|-|-|-|
| node | The user's number for it | `Preorder.places[place].node`, or `Block.nodes[slot]` |
| place | Its index in the tree's preorder, where each subtree is one run of places. Only building and the proofs use places | `Rooted.place_of(node)`, in a proof |
| slot | Its number within a block, from 0 to 63, in the order of the block's places | `slot_of(position)` |
| position | Its block's number times 64, plus its slot | `Home.position()` |
| home | Its position, together with the depths that it takes to measure from it to any center above | `Layout.home_of(node)` |

A center has a slot in each of the blocks that are its piece's children, since it joins their
branches. It's a *member* of only the first, which has its home and its mark.

## How the tree is divided
| Term | What it is |
|-|-|
| piece | A connected set of nodes that's split at its *center*. The whole tree is the first piece |
| branch | One of the connected sets that are left when a piece's center is removed. A large one becomes a piece |
| block | Some of a piece's small branches and its center, up to 64 nodes in all. No table splits it further |
| part | A piece or a block. Parts are numbered together, and blocks also have numbers of their own. A piece's *children* are the parts that it's split into |
| level | The number of pieces that a part is inside |
| route | A block's way down from the whole tree, with a *step* for each center above it |
| entrance | The node by which every path from the center above comes into a part |
| gate | A slot by which a path leaves a block |

## What the questions use
| Term | What it is |
|-|-|
| rank | A distance and a node in one number, so that the least rank wins, even in a tie |
| sign | 1 for the nearest or -1 for the farthest, which a rank's distance is multiplied by |
| group | The nodes of some blocks, as they're seen from one center above them |
| tally | A group's counts of marks, in *buckets* of distance |
| token | The word that stands for a node in a bucket |
| crowd | A bucket with too many tokens to look through, which gets a tally of its own |
| pool | The tally that the smaller children of a piece share, if it has many |
| entry | A mark in a user's list |

## The code that runs
Start with index.stet, and go back from there as you need to. In the order of building:

| Files | Job |
|-|-|
| links, tour | Check the links, and list the nodes in preorder |
| plan, runs | Split the tree into parts |
| widths, words | Choose 32-bit or 64-bit words for the tables, and pass each call to that index |
| layout, blocks | Give each node its home, and measure distances. Marks change none of this |
| extremes | Keep the nearest and the farthest mark of each part |
| census, tallies, counters | Keep the counts of each part's marks |
| groups, buckets, packing | Sort the nodes into the tallies' buckets, once |
| index, index/, leads | Make changes and answer questions, with a file in index/ for each kind of call |
| bitmasks | Treat a word as a set of slots or of levels |

## What's only there for the proofs
- walks.stet says what a user's links mean. The public claims come down to it.
- model/ has the terms of the inner claims: a tree (rooted), its connected sets (regions), its plan
  (atlas), sets of marks (marks), sorted nodes (items) and tables of summaries (towers).
- proofs/ has the lemmas of the code that runs, and most of its spec functions. Each file's
  `part of` line names its module.
