// Claims of a user's own code what README.md says of each call on a built tree: that it ends, and
// never panics. importing.sh releases it from another project, and checks that no call is left out.
import nearestmark { Tree }

fn change(edit tree: Tree, node: Int) {
  claim never panics
  claim terminates

  if tree.is_marked(node) { tree.unmark(node) } else { tree.mark(node) }
}

fn ask(tree: Tree, node: Int, distance: Int) {
  claim never panics
  claim terminates

  _ = tree.count_within(node, distance)
  _ = tree.centers_above(node)
}

fn list(tree: Tree, node: Int, limit: Int, bound: Int) {
  claim never panics
  claim terminates

  _ = tree.nearest_first(node, limit, bound)
  _ = tree.farthest_first(node, limit, bound)
}

// The test fails if the other tree has no such node.
fn list_with_test(tree: Tree, node: Int, limit: Int, bound: Int, other: Tree) {
  claim never panics
  claim terminates

  _ = tree.nearest_first(node, limit, bound, mark => other.is_marked(mark.node))
  _ = tree.farthest_first(node, limit, bound, mark => other.is_marked(mark.node))
}

fn ask_recursively(tree: Tree, node: Int, stops: [Int], distance: Int) {
  claim never panics except ["deep recursion"]
  claim terminates

  _ = tree.nearest(node)
  _ = tree.farthest(node)
  _ = tree.nearest_to_round(stops)
  _ = tree.count_within_round(stops, distance)
}

fn main() {
  var tree = Tree.new(1, [])
  change(edit tree, 0)
  ask(tree, 0, 0)
  list(tree, 0, 1, 0)
  list_with_test(tree, 0, 1, 0, tree)
  ask_recursively(tree, 0, [0], 0)
}
