import random
import ./centers
import ./links { Link, preorder }
import ./pieces
import ./routes { Routes }
import ../tests/shapes { Shape }
import ../tests/walk { Walker }

fn forks_of(node_count: Size, tree: [Link]) -> Forks {
  var forks = Forks.new()
  _ = centers.decompose(
    pieces.whole(preorder(node_count, tree)),
    (take groups) => forks.add_center(groups),
  )
  forks
}

fn expect_each_node_met_once(node_count: Size, tree: [Link]) {
  forks = forks_of(node_count, tree)
  routes = Routes.new(forks, node_count)
  walker = Walker.new(node_count, tree)
  for node in 0..node_count {
    var met: List<(Int, Int)> = [(node, 0)]
    for stop in routes.from(node) {
      expect forks.nodes[forks.starts[stop.side] + stop.position] == node
      for slot in forks.starts[stop.far_side()]..forks.starts[stop.far_side() + 1] {
        met.push((Int(forks.nodes[slot]), stop.distance + forks.distances[slot]))
      }
    }

    distances = walker.distances_from(node)
    expect met.sorted() == List.filled_by(node_count, other => (Int(other), distances[other]))
  }
}

test "a node meets each other once, at its true distance, in every tree of up to seven nodes" {
  node_count = each(0..=7)
  shapes.each_small_tree(node_count, tree => expect_each_node_met_once(node_count, tree))
}

test "a node meets each other once, at its true distance, in larger trees" {
  var rng = random.new(3)
  expect_each_node_met_once(150, shapes.links_of(each(Shape.all), 150, each(0, 2, 999), edit rng))
}

test "no node is in more than 2 log2(n) forks, even around a center with thousands of branches" {
  var rng = random.new(4)
  routes = Routes.new(forks_of(4096, shapes.links_of(each(Shape.all), 4096, 9, edit rng)), 4096)
  for node in 0..4096 { expect routes.from(node).size <= 2 * 12 }
}
