import nearestmark { Link, Tree, UnknownNode }
import random
import ./shapes { Shape }
import ./town { depots, with_marks }

// Returns the nodes that can be reached from start without entering a removed one.
fn piece_around(start: Int, links: [Link], removed: [Int]) -> Set<Int> {
  var piece = Set.of([start])
  loop {
    size_before = piece.size
    for link in links {
      if removed.has(link.from) or removed.has(link.to) { continue }
      if piece.has(link.from) or piece.has(link.to) { piece.extend([link.from, link.to]) }
    }

    if piece.size == size_before { return piece }
  }
}

// Removes the centers above each node in turn, from the top, and watches its piece shrink.
fn expect_centroids(node_count: Size, links: [Link]) {
  tree = Tree.new(node_count, links)
  for node in 0..node_count {
    var removed = List<Int>(), piece = piece_around(node, links, [])
    for center in reverse tree.centers_above(node) {
      expect center != node and piece.has(center)
      expect tree.centers_above(center) == removed.reversed()

      removed.push(center)
      smaller = piece_around(node, links, removed)
      expect 2 * smaller.size <= piece.size
      piece = smaller
    }

    // The node is the only center of the piece that's left.
    expect piece.count(other => tree.centers_above(other).size == removed.size) == 1
  }
}

test "a path of seven is split at its middle, and then at the middle of each half" {
  tree = Tree.new(7, List.filled_by(6, at => Link { from: at, to: at + 1, length: 1 }))
  expect tree.centers_above(3) == []
  expect tree.centers_above(5) == [3]
  expect tree.centers_above(0) == [1, 3]
  expect tree.centers_above(7) fails UnknownNode { node: 7 }
}

test "the centers above a node don't depend on the marks" {
  tree = if each(true, false) { with_marks(depots) } else { with_marks([]) }
  expect tree.centers_above(1) == []
  expect tree.centers_above(0) == [1] and tree.centers_above(2) == [1]
  expect tree.centers_above(3) == [2, 1] and tree.centers_above(5) == [2, 1]
}

test "every center is a centroid of its piece, in every tree of up to seven nodes" {
  node_count = each(0..=7)
  shapes.each_small_tree(node_count, links => expect_centroids(node_count, links))
}

test "every center is a centroid of its piece, in larger trees" {
  var rng = random.new(1)
  node_count = each(31, 32, 33)
  expect_centroids(node_count, shapes.links_of(each(Shape.all), node_count, 9, edit rng))
}

test "no node has more than log2(n) centers above it, however stringy the tree" {
  var rng = random.new(2)
  tree = Tree.new(4095, shapes.links_of(each(Shape.all), 4095, 9, edit rng))
  for node in 0..4095 { expect tree.centers_above(node).size <= 11 }
}
