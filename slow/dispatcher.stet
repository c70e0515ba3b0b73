// A user's program that promises never to panic. importing.sh releases it from another project.
import nearestmark { Link, Mark, RoundMark, Tree }

fn open_depot(edit tree: Tree, depot: Int) {
  claim never panics

  tree.mark(depot)
}

fn close_depot(edit tree: Tree, depot: Int) {
  claim never panics

  tree.unmark(depot)
}

fn nearest_depot(tree: Tree, home: Int) -> Mark? {
  claim never panics except ["deep recursion"]

  tree.nearest(home)
}

fn farthest_depot(tree: Tree, home: Int) -> Mark? {
  claim never panics except ["deep recursion"]

  tree.farthest(home)
}

fn depot_for_round(tree: Tree, stops: [Int]) -> RoundMark? {
  claim never panics except ["deep recursion"]

  tree.nearest_to_round(stops)
}

fn describe(answer: Mark?) -> Text {
  mark = answer else return "none"
  "{mark.node}@{mark.distance}"
}

fn dispatch_in_town() {
  var tree = Tree.new(7, [
    Link { from: 0, to: 1, length: 4 },
    Link { from: 1, to: 2, length: 3 },
    Link { from: 2, to: 3, length: 2 },
    Link { from: 1, to: 4, length: 4 },
    Link { from: 2, to: 5, length: 0 },
    Link { from: 4, to: 6, length: 6 },
  ])

  for depot in [0, 2, 4] { open_depot(edit tree, depot) }
  Console.print("{describe(nearest_depot(tree, 1))} {describe(farthest_depot(tree, 1))}")
  if depot_for_round(tree, [6, 3]) is some(mark) {
    Console.print("{mark.node}@{mark.distance} from {mark.stop}")
  }

  for _ in 0..2 { open_depot(edit tree, 3) }
  for _ in 0..2 { close_depot(edit tree, 2) }
  Console.print("{tree.mark_count} {describe(nearest_depot(tree, 1))}")
}

fn dispatch_along_longest_link() {
  var tree = Tree.new(2, [Link { from: 0, to: 1, length: Int.max_value() }])
  for depot in [0, 1] { open_depot(edit tree, depot) }
  close_depot(edit tree, 0)
  Console.print("{describe(nearest_depot(tree, 0))} {describe(farthest_depot(tree, 0))}")
  Console.print(describe(farthest_depot(tree, 1)))
}

fn main() {
  dispatch_in_town()
  dispatch_along_longest_link()
}
