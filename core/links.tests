import random
import ../tests/shapes { Shape }

const longest = Int.max_value()

fn link(from: Int, to: Int, length: Int = 1) -> Link { Link { from, to, length } }

test "each node comes just before the nodes below it" {
  tree = preorder(4, [link(3, 0, 2), link(0, 2, 5), link(1, 2, 1)])
  expect tree.places == [
    Place { node: 0, parent: 0, end: 4 },
    Place { node: 2, parent: 0, end: 3 },
    Place { node: 1, parent: 1, end: 3 },
    Place { node: 3, parent: 0, end: 4 },
  ]
  expect tree.depths == [0, 5, 6, 2]
  expect (tree.height, tree.shortest_link, tree.longest_link) == (6, 1, 5)
}

test "the places give back the links, wherever the tour's last leg is cut" {
  node_count = each(2, 128, 129, 130, 257, 300, 5000)
  var rng = random.new(node_count)
  links = shapes.links_of(each(Shape.all), node_count, 99, edit rng)
  tree = preorder(node_count, links)
  found = List.filled_by(links.size, before => {
    (at, parent) = (before + 1, tree.places[before + 1].parent)
    expect parent < at < tree.places[at].end <= tree.places[parent].end
    link(tree.places[at].node, tree.places[parent].node, tree.depths[at] - tree.depths[parent])
  })

  expect in_order(found) == in_order(links)
}

fn in_order(links: [Link]) -> List<(Int, Int, Int)> {
  links.map(one => (min(one.from, one.to), max(one.from, one.to), one.length)).sorted()
}

test "a tree of no nodes or of one has no links" {
  expect preorder(0, []).places.is_empty()
  expect preorder(1, []).places.size == 1
  expect preorder(each(0, 1), [link(0, 0)]) fails :wrong_link_count(0, 1)
}

test "links that aren't a tree are refused" {
  expect preorder(3, [link(0, 1)]) fails :wrong_link_count(2, 1)
  expect preorder(3, [link(0, 1), link(1, 2), link(2, 0)]) fails :wrong_link_count(2, 3)
  expect preorder(3, [link(0, 1), link(1, 3)]) fails :unknown_node(1, 3)
  expect preorder(3, [link(-1, 1), link(1, 2)]) fails :unknown_node(0, -1)
  expect preorder(3, [link(0, 1), link(1, 2, -1)]) fails :negative_length(1)
  expect preorder(3, [link(0, 1), link(1, 0)]) fails :unreachable(2)
  expect preorder(3, [link(0, 2), link(1, 1)]) fails :unreachable(1)
  expect preorder(4, [link(1, 2), link(2, 3), link(3, 1)]) fails :unreachable(1)
}

test "a huge node count is refused before memory is set aside for it" {
  expect preorder(max_nodes, []) fails :wrong_link_count(2_147_483_647, 0)
  expect preorder(max_nodes + 1, []) fails :too_many_nodes
}

test "a tree is too long only if the distance between two nodes overflows" {
  middle = each(0..3)
  (left, right) = ((middle + 1) % 3, (middle + 2) % 3)
  expect preorder(3, [link(left, middle, longest - 1), link(middle, right, 1)]).places.size == 3
  expect preorder(3, [link(left, middle, longest), link(middle, right, 1)]) fails :too_long

  // These lengths add up to more than an Int holds, but no path has them all.
  expect preorder(4, [1, 2, 3].map(leaf => link(0, leaf, longest / 2))).places.size == 4
}

test "links are accepted exactly when they join every node, for all lists on four nodes" {
  for code in 0..1 << 12 {
    links = [0, 4, 8].map(shift => link((code >> shift) & 3, (code >> (shift + 2)) & 3))
    var groups = [0, 1, 2, 3]
    for joined in links {
      (kept, dropped) = (groups[joined.from], groups[joined.to])
      for edit group in groups {
        if group == dropped { group = kept }
      }
    }

    match groups.find_where(group => group != groups[0]) {
      some(apart) => expect preorder(4, links) fails :unreachable(apart)
      none => expect preorder(4, links).places.map(place => place.node).sorted() == [0, 1, 2, 3]
    }
  }
}

// The tour isn't proved. The larger size has several jobs of legs, and several chunks of places.
test "a loop that's apart from a large tree is found, though every node has a link" {
  (tree_size, loop_size) = (each(300, 70_000), each(1, 2, 500))
  var rng = random.new(loop_size)
  var links = shapes.links_of(each(Shape.stringy, Shape.bushy), tree_size, 9, edit rng)
  for at in 1..loop_size { links.push(link(tree_size + at - 1, tree_size + at)) }
  rng.shuffle(edit links)

  (node_count, last) = (tree_size + loop_size, tree_size + loop_size - 1)
  expect preorder(node_count, links + [link(last, tree_size)]) fails :unreachable(tree_size)
  expect preorder(node_count, links + [link(last, 0)]).places.size == node_count
}

test "a refusal says what's wrong" {
  expect "{InvalidTree.wrong_link_count(1, 3)}" == "a tree of that size needs 1 link, not 3"
  expect "{InvalidTree.unknown_node(2, 9)}" == "link 2 ends at node 9, which isn't in the tree"
}

test "links that are both too long and apart are refused as apart" {
  expect preorder(4, [link(0, 1, longest), link(1, 2), link(3, 3)]) fails :unreachable(3)
}
