// Examples of lists. An entry is written node@distance.
import nearestmark { Mark, Tree, UnknownNode }
import ./town { depots, with_marks, written }

fn all_marked_but_1() -> Tree { with_marks([0, 2, 3, 4, 5, 6]) }

test "in both orders, equal distances come lowest number first" {
  tree = all_marked_but_1()
  expect written(tree.nearest_first(1)) == "2@3 5@3 0@4 4@4 3@5 6@10"
  expect written(tree.farthest_first(1)) == "6@10 3@5 0@4 4@4 2@3 5@3"
}

test "a limit cuts a list, even in the middle of a tie" {
  tree = all_marked_but_1()
  expect written(tree.nearest_first(1, limit: 3)) == "2@3 5@3 0@4"
  expect written(tree.farthest_first(1, limit: 3)) == "6@10 3@5 0@4"
}

test "a limit of 0 or less gives an empty list" {
  (tree, limit) = (all_marked_but_1(), each(0, -1, Int.min_value()))
  expect tree.nearest_first(1, limit).is_empty() and tree.farthest_first(1, limit).is_empty()
}

test "a limit beyond the number of entries gives them all" {
  (tree, limit) = (all_marked_but_1(), each(6, 7, Int.max_value()))
  expect tree.nearest_first(1, limit) == tree.nearest_first(1)
  expect tree.farthest_first(1, limit) == tree.farthest_first(1)
}

test "a bound keeps the marks within it, or those strictly beyond it" {
  tree = all_marked_but_1()
  expect written(tree.nearest_first(1, within: 4)) == "2@3 5@3 0@4 4@4"
  expect written(tree.farthest_first(1, beyond: 4)) == "6@10 3@5"
  expect tree.farthest_first(1, beyond: Int.max_value()).is_empty()
}

test "no mark is within a negative bound, and all are beyond it" {
  (tree, bound) = (all_marked_but_1(), each(-1, Int.min_value()))
  expect tree.nearest_first(1, within: bound).is_empty()
  expect written(tree.farthest_first(1, beyond: bound)) == "6@10 3@5 0@4 4@4 2@3 5@3"
}

fn has_part(mark: Mark) -> Bool { mark.node is 1 | 3 | 4 | 6 }

test "an entry that the test turns down doesn't use up the limit" {
  tree = all_marked_but_1()
  expect written(tree.nearest_first(1, limit: 2, keep: has_part)) == "4@4 3@5"
  expect written(tree.nearest_first(1, limit: 2, within: 4, keep: has_part)) == "4@4"
  expect written(tree.farthest_first(1, keep: has_part)) == "6@10 3@5 4@4"
}

test "the test is asked once about each entry on the way, and about nothing else" {
  var tree = all_marked_but_1(), asked = List<Mark>()
  tree.unmark(5)
  (limit, bound) = each((1, 99), (99, 4))
  list = tree.nearest_first(1, limit, within: bound, keep: mark => {
    asked.push(mark)
    has_part(mark)
  })

  expect written(list) == "4@4" and written(asked) == "2@3 0@4 4@4"
}

test "farthest first, the test is asked in that order, and never if the limit is 0" {
  (limit, bound, listed, to_ask) =
    each((1, -1, "4@4", "0@4 4@4"), (9, 3, "4@4", "0@4 4@4"), (0, -1, "", ""))
  var asked = List<Mark>()
  list = with_marks(depots).farthest_first(1, limit, beyond: bound, keep: mark => {
    asked.push(mark)
    mark.node != 0
  })

  expect written(list) == listed and written(asked) == to_ask
}

test "the test can ask the tree its own questions" {
  tree = all_marked_but_1()
  alone = tree.nearest_first(
    1,
    keep: mark => tree.nearest_first(mark.node, within: 6) == [Mark { ..mark, distance: 0 }],
  )
  expect written(alone) == "0@4"
}

data NoReply { node: Int }

fn ask_depot(mark: Mark, silent: Int) -> Bool fails NoReply {
  if mark.node == silent { fail NoReply { node: mark.node } }
  true
}

test "a failure of the test reaches the caller" {
  tree = all_marked_but_1()
  expect tree.nearest_first(1, keep: mark => ask_depot(mark, 0)) fails NoReply { node: 0 }
  expect written(tree.farthest_first(1, limit: 2, keep: mark => ask_depot(mark, 0))) == "6@10 3@5"
}

test "farthest first, the test's failure reaches the caller unless the list fills before it" {
  tree = with_marks(depots)
  expect tree.farthest_first(1, keep: mark => ask_depot(mark, 4)) fails NoReply { node: 4 }
  expect written(tree.farthest_first(1, limit: 1, keep: mark => ask_depot(mark, 4))) == "0@4"
}

test "a node's own mark is an entry like any other" {
  tree = all_marked_but_1()
  expect written(tree.nearest_first(5, limit: 1)) == "2@0"
  expect written(tree.nearest_first(5, within: 0)) == "2@0 5@0"
  expect written(tree.farthest_first(5)) == "6@13 0@7 4@7 3@2 2@0 5@0"
}

test "a list sees every change so far, and makes none" {
  var tree = all_marked_but_1()
  tree.unmark(2)
  expect written(tree.nearest_first(1, limit: 2)) == "5@3 0@4"
  tree.mark(1)
  for _ in 0..2 { expect written(tree.nearest_first(1, limit: 2)) == "1@0 5@3" }
  expect tree.mark_count == 6
}

test "an unknown node is refused, whatever the options" {
  (tree, node, limit) = (all_marked_but_1(), each(7, -1), each(0, 5))
  expect tree.nearest_first(node, limit) fails UnknownNode { node }
  expect tree.farthest_first(node, limit) fails UnknownNode { node }
  expect tree.nearest_first(node, limit, within: -1, keep: has_part) fails UnknownNode { node }
  expect tree.farthest_first(node, limit, beyond: 99, keep: has_part) fails UnknownNode { node }
}

test "with no marks, a list is empty" {
  var tree = all_marked_but_1()
  for node in 0..7 { tree.unmark(node) }
  expect tree.nearest_first(1).is_empty() and tree.farthest_first(1).is_empty()
}
