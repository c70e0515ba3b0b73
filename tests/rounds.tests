// Examples of rounds. The nearest mark is written node@distance, and then its stop.
import nearestmark { Link, Tree, UnknownNode }
import ./town { depots, with_marks }

fn nearest(tree: Tree, stops: [Int]) -> Text {
  mark = tree.nearest_to_round(stops) else return "none"
  "{mark.node}@{mark.distance} from {mark.stop}"
}

fn counts(tree: Tree, stops: [Int], distances: [Int]) -> List<Int> {
  distances.map(distance => tree.count_within_round(stops, distance))
}

test "a round is asked about from all of its stops, in either order" {
  (tree, stops) = (with_marks(depots), each([6, 3], [3, 6]))
  expect nearest(tree, stops) == "2@2 from 3"
  expect counts(tree, stops, [6, 5, 1]) == [2, 1, 0]
}

test "a round may have just one stop" {
  tree = with_marks(depots)
  expect nearest(tree, [1]) == "2@3 from 1"
  expect counts(tree, [1], [3, 4]) == [1, 3]
}

test "a stop may be marked" {
  tree = with_marks(depots)
  expect nearest(tree, [6, 0, 3]) == "0@0 from 0"
  expect counts(tree, [6, 0, 3], [0, 2, 6, -1]) == [1, 2, 3, 0]
}

test "a mark that several stops reach is counted once" {
  tree = with_marks(depots)
  expect counts(tree, [3, 5], [0, 2, 7]) == [1, 1, 3]
  expect counts(tree, [1, 1], [3, 4]) == [1, 3]
  expect counts(tree, [1, 3], [3, 4]) == [1, 3]
  expect counts(tree, [0, 1, 2, 3, 4, 5, 6], [Int.min_value(), 0, Int.max_value()]) == [0, 3, 3]
}

test "a mark on the roads between the stops is no nearer for that" {
  tree = with_marks([1])
  expect nearest(tree, [6, 3]) == "1@5 from 3"
  expect counts(tree, [6, 3], [4, 5]) == [0, 1]
}

test "a distance can be the largest Int" {
  longest = Int.max_value()
  links = [Link { from: 0, to: 1, length: longest }, Link { from: 1, to: 2, length: 0 }]
  var tree = Tree.new(3, links)
  tree.mark(0)
  expect nearest(tree, [2, 1]) == "0@{longest} from 2"
  tree.mark(1)
  expect counts(tree, [2, 1], [0, longest - 1, longest]) == [1, 1, 2]
}

test "of the stops that are equally near to the mark, the first in the round is named" {
  tree = with_marks(depots)
  expect nearest(tree, [5, 2]) == "2@0 from 5"
  expect nearest(tree, [2, 5]) == "2@0 from 2"
}

test "of equally near marks, the lowest number wins, even from a later stop" {
  tree = with_marks(depots)
  expect nearest(tree, each([4, 0], [0, 4])) == "0@0 from 0"
  expect nearest(tree, [4, 5, 2]) == "2@0 from 5"
}

test "a round sees every change so far, and makes none" {
  var tree = with_marks(depots)
  tree.unmark(2)
  expect nearest(tree, [6, 3]) == "4@6 from 6" and tree.count_within_round([6, 3], 6) == 1
  tree.mark(3)
  expect nearest(tree, [6, 3]) == "3@0 from 3" and tree.count_within_round([6, 3], 6) == 2
  expect tree.mark_count == 3
}

test "with no stops or no marks, there's nothing to find" {
  var tree = with_marks(depots)
  expect nearest(tree, []) == "none" and tree.count_within_round([], 100) == 0
  for node in depots { tree.unmark(node) }
  expect nearest(tree, [6, 3]) == "none" and tree.count_within_round([6, 3], 100) == 0
  empty = Tree.new(0, [])
  expect nearest(empty, []) == "none" and empty.count_within_round([], 100) == 0
}

test "the first unknown stop is refused, whatever the marks and the distance" {
  var tree = with_marks(depots)
  if each(false, true) {
    for node in depots { tree.unmark(node) }
  }

  (stops, node) = each(([0, 7, -1], 7), ([0, -1, 7], -1))
  expect tree.nearest_to_round(stops) fails UnknownNode { node }
  expect tree.count_within_round(stops, each(-1, 100)) fails UnknownNode { node }
}
