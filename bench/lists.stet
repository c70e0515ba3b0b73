// Checks the answers and the speed of lists among a million marks, on a star and on a path whose
// links have length 1. test/lists.sh runs this in an optimized build.
import nearestmark { Link, Mark, Tree }

const node_count = 1_000_000
const last = node_count - 1

data WrongList { given: List<Mark>, expected: List<Mark> }
data TooSlow { took: Duration }

fn check(given: [Mark], expected: [Mark]) fails WrongList {
  if given != expected {
    fail WrongList { given: given.first_items(9), expected: expected.first_items(9) }
  }
}

// Makes a list from each of ten thousand nodes, none of which is within 50 of the first or the
// last.
fn check_speed<E>(check_list: fn(Int) fails E) fails E | TooSlow {
  start = Clock.monotonic()
  for at in 0..10_000 { check_list(100 + 99 * at) }
  took = Clock.monotonic() - start
  if took >= 1s { fail TooSlow { took } }
}

fn all_marked(parent_of: fn(Int) -> Int) -> Tree {
  links = List.filled_by(last, at => Link { from: at + 1, to: parent_of(at + 1), length: 1 })
  var tree = Tree.new(node_count, links)
  for node in 0..node_count { tree.mark(node) }
  tree
}

fn in_star(leaf: Int, nodes: [Int]) -> List<Mark> {
  nodes.map(node => Mark {
    node,
    distance: if node == leaf { 0 } else if node == 0 { 1 } else { 2 },
  })
}

fn in_path(from: Int, nodes: [Int]) -> List<Mark> {
  nodes.map(node => Mark { node, distance: (node - from).abs() })
}

fn check_star() {
  tree = all_marked(_ => 0)
  check(tree.nearest_first(last, limit: 5), in_star(last, [last, 0, 1, 2, 3]))
  check(tree.farthest_first(last, limit: 5), in_star(last, [1, 2, 3, 4, 5]))

  ties = List.filled_by(last - 1, at => at + 1)
  check(tree.nearest_first(last), in_star(last, [last, 0] + ties))
  check(tree.farthest_first(last), in_star(last, ties + [0, last]))

  check_speed(at => check(tree.nearest_first(at, limit: 5), in_star(at, [at, 0, 1, 2, 3])))
  check_speed(at => check(tree.farthest_first(at, limit: 5), in_star(at, [1, 2, 3, 4, 5])))
  check_speed(at => check(tree.nearest_first(at, within: 1), in_star(at, [at, 0])))
  check_speed(at => check(tree.farthest_first(at, beyond: 2), []))
  check_speed(at => check(tree.nearest_first(at, within: 1, keep: _ => false), []))
  check_speed(at => {
    check(tree.farthest_first(at, limit: 2, keep: mark => mark.node > 3), in_star(at, [4, 5]))
  })
}

fn check_path() {
  tree = all_marked(node => node - 1)
  nodes = List.filled_by(node_count, node => node)
  check(tree.nearest_first(0), in_path(0, nodes))
  check(tree.farthest_first(last), in_path(last, nodes))

  check_speed(at => {
    check(tree.nearest_first(at, limit: 5), in_path(at, [at, at - 1, at + 1, at - 2, at + 2]))
  })

  check_speed(at => {
    far_end = List.filled_by(5, step => if at > last - at { step } else { last - step })
    check(tree.farthest_first(at, limit: 5), in_path(at, far_end))
  })

  check_speed(at => check(tree.nearest_first(at, within: 1), in_path(at, [at, at - 1, at + 1])))
}

fn main() {
  check_star()
  check_path()
}
