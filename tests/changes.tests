// Examples of asking just after a change, which the index has yet to enter in its tables.
import nearestmark { Mark, Tree }
import ./town { depots, with_marks, written }

test "a copy is independent, even when it's made just after a change" {
  var original = with_marks(depots)
  original.unmark(2)
  var copied = copy original
  copied.mark(3)
  original.unmark(0)

  expect written(original.nearest_first(1)) == "4@4"
  expect original.count_within(1, 5) == 1 and original.farthest(1) == Mark { node: 4, distance: 4 }
  expect written(copied.nearest_first(1)) == "0@4 4@4 3@5"
  expect copied.count_within(1, 5) == 3 and copied.farthest(1) == Mark { node: 3, distance: 5 }
}

fn refusal_to_mark(edit tree: Tree, node: Int) -> Text? {
  tree.mark(node) catch refusal { return "{refusal}" }
  none
}

test "a refused or repeated change doesn't disturb the one before it" {
  var tree = with_marks(depots)
  tree.unmark(2)
  expect refusal_to_mark(edit tree, 7) == "node 7 isn't in the tree"
  expect not tree.unmark(2)
  expect tree.nearest(5) == Mark { node: 0, distance: 7 }
  expect tree.count_within_round([5, 6], 6) == 1

  tree.mark(2)
  expect tree.nearest(5) == Mark { node: 2, distance: 0 }
  expect tree.count_within_round([5, 6], 6) == 2
}
