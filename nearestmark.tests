const longest = Int.max_value()

fn link(from: Int, to: Int, length: Int) -> Link { Link { from, to, length } }

fn marked_tree(links: [Link], marks: [Int]) -> Tree {
  var tree = Tree.new(links.size + 1, links)
  for node in marks { tree.mark(node) }
  tree
}

// Builds a tree as Tree.new does, but with other sizes of blocks and buckets. Setting
// `has_zero_length` makes `nearest` ask the index even about a marked node.
pub fn tree_with_sizes(links: [Link], block_size: Size, bucket_size: Size) -> Tree
    fails InvalidTree {
  node_count = links.size + 1
  built = AnyIndex.new(tree_links.preorder(node_count, links), block_size, bucket_size)
  Tree { node_count, mark_count: 0, marked: BitSet.new(), has_zero_length: true, index: built }
}

pub fn is_wide(tree: Tree) -> Bool { tree.index is :wide(_) }

// 0 --4-- 1 --3-- 2 --2-- 4
//         |
//         5
//         |
//         3
const roads: List<Link> = [link(0, 1, 4), link(1, 2, 3), link(1, 3, 5), link(2, 4, 2)]

test "the nearest mark changes as marks come and go" {
  var tree = marked_tree(roads, [])
  expect tree.nearest(2) is none
  tree.mark(0)
  expect tree.nearest(2) == Mark { node: 0, distance: 7 }
  tree.mark(4)
  expect tree.nearest(2) == Mark { node: 4, distance: 2 }
  expect tree.nearest(4) == Mark { node: 4, distance: 0 }
  tree.unmark(4)
  expect tree.nearest(4) == Mark { node: 0, distance: 9 }
  tree.unmark(0)
  expect tree.nearest(4) is none
}

test "the farthest mark changes as marks come and go" {
  var tree = marked_tree(roads, [0, 3, 4])
  expect tree.farthest(4) == Mark { node: 3, distance: 10 }
  tree.unmark(3)
  expect tree.farthest(4) == Mark { node: 0, distance: 9 }
  tree.unmark(0)
  expect tree.farthest(4) == Mark { node: 4, distance: 0 }
  tree.unmark(4)
  expect tree.farthest(4) is none
}

test "a mark at exactly the distance is within it" {
  tree = marked_tree(roads, [0, 1, 3, 4])
  expect [0, 3, 4, 5].map(distance => tree.count_within(1, distance)) == [1, 1, 2, 4]
}

test "a mark that shares several centers with a node is counted once" {
  tree = marked_tree(List.filled_by(99, at => link(at, at + 1, 1)), [1])
  for node in 0..100 { expect tree.count_within(node, longest) == 1 }
}

test "nothing is within a negative distance" {
  expect marked_tree(roads, [1]).count_within(1, each(-1, Int.min_value())) == 0
}

test "when the winner of a tie is unmarked, the next one listed wins" {
  var tree = marked_tree(List.filled_by(300, at => link(300, at, 7)), List.filled_by(300, at => at))
  for node in 0..300 {
    expect tree.nearest(300) == Mark { node, distance: 7 }
    expect tree.farthest(300) == Mark { node, distance: 7 }
    tree.unmark(node)
  }
}

test "a tie goes to the node listed first, whichever was marked first" {
  tree = marked_tree(roads, if each(true, false) { [3, 4] } else { [4, 3] })
  expect tree.nearest(1) == Mark { node: 3, distance: 5 }
  expect tree.farthest(1) == Mark { node: 3, distance: 5 }
}

test "a node's own mark loses a tie to an earlier node at distance 0" {
  tree = marked_tree([link(0, 1, 0), link(1, 2, 0)], [1, 2])
  expect tree.nearest(2) == Mark { node: 1, distance: 0 }
  expect tree.farthest(2) == Mark { node: 1, distance: 0 }
}

test "marking twice makes one mark, and unmarking twice removes one" {
  var tree = marked_tree(roads, [0])
  expect tree.mark(4) and not tree.mark(4) and tree.mark_count == 2
  expect tree.unmark(4) and not tree.unmark(4) and tree.mark_count == 1
  expect tree.nearest(4)?.node == 0
}

test "a node that isn't in the tree is refused" {
  var tree = marked_tree(roads, [0])
  node = each(-1, 5, longest, Int.min_value())
  expect tree.mark(node) fails UnknownNode { node }
  expect tree.unmark(node) fails UnknownNode { node }
  expect tree.is_marked(node) fails UnknownNode { node }
  expect tree.nearest(node) fails UnknownNode { node }
  expect tree.farthest(node) fails UnknownNode { node }
  expect tree.count_within(node, each(-1, 1)) fails UnknownNode { node }
  expect tree.mark_count == 1
}

test "an empty tree has no node to ask about" {
  expect Tree.new(0, []).nearest(0) fails UnknownNode { node: 0 }
}

test "a distance can be the largest Int" {
  tree = marked_tree([link(0, 1, longest - 2), link(1, 2, 1), link(2, 3, 1)], [0])
  expect tree.nearest(3) == Mark { node: 0, distance: longest }
  expect tree.farthest(3) == Mark { node: 0, distance: longest }
  expect tree.nearest(0) == Mark { node: 0, distance: 0 }
  expect tree.count_within(3, longest) == 1 and tree.count_within(3, longest - 1) == 0
  expect tree.nearest_first(3) == [Mark { node: 0, distance: longest }]
  expect tree.farthest_first(3, beyond: longest - 1) == [Mark { node: 0, distance: longest }]
}

test "more marks at one distance than a byte can count" {
  (leaves, length) = (each(254, 255, 256, 257, 600), each(0, 1, 1_000_000))
  nodes = List.filled_by(leaves + 1, node => node)
  var tree = marked_tree(List.filled_by(leaves, at => link(0, at + 1, length)), nodes)
  for node in nodes {
    expect tree.count_within(0, length) == leaves + 1 - node
    tree.unmark(node)
  }
}

test "a long way around a loop doesn't make two near nodes too far apart" {
  (long_way, short_way) = (link(0, 1, longest), link(0, 1, 1))
  expect Tree.new(4, [short_way, long_way, link(1, 2, 1)]) fails :unreachable(3)
  expect Tree.new(4, [long_way, short_way, link(1, 2, 1)]) fails :unreachable(3)
}

fn refusal_of(node_count: Size, links: [Link]) -> Text? {
  _ = Tree.new(node_count, links) catch refusal { return "{refusal}" }
  none
}

test "a loop, too long a way and too many nodes are each refused in their own words" {
  expect refusal_of(3, [link(0, 1, 1), link(1, 0, 1)])
    == "node 2 can't be reached from node 0, and some links form a loop"
  expect refusal_of(3, [link(0, 1, longest), link(1, 2, 1)])
    == "two nodes are more than 9,223,372,036,854,775,807 apart"
  expect refusal_of(2_147_483_649, []) == "a tree can have at most 2,147,483,648 nodes"
}
