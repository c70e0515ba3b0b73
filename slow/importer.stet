// A user's program that makes every call, with claims of its own that rely on the package's.
// importing.sh releases it from another project.
import nearestmark { Link, Mark, Tree }

fn with_depots(node_count: Size, links: [Link], depots: [Int]) -> Tree {
  claim if succeeds {
    result.node_count == node_count
      and every node in 0..node_count { result.has_mark_at(node) == depots.has(node) }
  }

  var tree = Tree.new(node_count, links)
  for at, depot in depots {
    invariant every node in 0..node_count { tree.has_mark_at(node) == depots[..at].has(node) }

    tree.mark(depot)
  }

  tree
}

fn toggle(edit tree: Tree, node: Int) {
  claim if succeeds { tree.has_mark_at(node) != (old tree).has_mark_at(node) }
  claim every to in 0..tree.node_count { tree.distance(node, to) == (old tree).distance(node, to) }

  if tree.is_marked(node) { tree.unmark(node) } else { tree.mark(node) }
}

fn extremes_after_opening(edit tree: Tree, depot: Int, home: Int) -> (Mark?, Mark?) {
  claim if succeeds {
    result.0 is some(near)
      and result.1 is some(far)
      and near.distance <= (old tree).distance(home, depot) <= far.distance
  }

  tree.mark(depot)
  (tree.nearest(home), tree.farthest(home))
}

fn count_beyond(tree: Tree, home: Int, distance: Int) -> Int {
  claim if succeeds { result <= tree.mark_count }

  tree.mark_count - tree.count_within(home, distance)
}

fn level_of(tree: Tree, node: Int) -> Int {
  claim if succeeds { 1 << result <= tree.node_count }

  tree.centers_above(node).size
}

fn main() {
  var tree = with_depots(2, [Link { from: 0, to: 1, length: 4 }], [0])
  toggle(edit tree, 1)
  (near, far) = extremes_after_opening(edit tree, 0, 1)
  Console.print("{near == far} {count_beyond(tree, 1, 3)} {level_of(tree, 1)}")
}
