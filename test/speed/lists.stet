// Lists on a star and on a path, where each answer follows from arithmetic.
import nearestmark { Mark, Tree }
import ./million { TooSlow, check_speed, last, node_count }

data WrongList { given: List<Mark>, expected: List<Mark> }

fn check(given: [Mark], expected: [Mark]) fails WrongList {
  if given != expected {
    fail WrongList { given: given.first_items(9), expected: expected.first_items(9) }
  }
}

// Makes a list from each of ten thousand nodes, none of which is within 50 of the first or the
// last.
fn from_many_nodes<E>(check_list: fn(Int) fails E) fails E | TooSlow {
  check_speed(10_000, at => check_list(100 + 99 * at))
}

fn in_star(leaf: Int, nodes: [Int]) -> List<Mark> {
  nodes.map(node => Mark {
    node,
    distance: if node == leaf { 0 } else if node == 0 { 1 } else { 2 },
  })
}

fn in_path(from: Int, nodes: [Int]) -> List<Mark> {
  nodes.map(node => Mark { node, distance: (node - from).abs() })
}

pub fn check_star(tree: Tree) {
  check(tree.nearest_first(last, limit: 5), in_star(last, [last, 0, 1, 2, 3]))
  check(tree.farthest_first(last, limit: 5), in_star(last, [1, 2, 3, 4, 5]))

  ties = List.filled_by(last - 1, at => at + 1)
  check(tree.nearest_first(last), in_star(last, [last, 0] + ties))
  check(tree.farthest_first(last), in_star(last, ties + [0, last]))

  from_many_nodes(at => check(tree.nearest_first(at, limit: 5), in_star(at, [at, 0, 1, 2, 3])))
  from_many_nodes(at => check(tree.farthest_first(at, limit: 5), in_star(at, [1, 2, 3, 4, 5])))
  from_many_nodes(at => check(tree.nearest_first(at, within: 1), in_star(at, [at, 0])))
  from_many_nodes(at => check(tree.farthest_first(at, beyond: 2), []))
  from_many_nodes(at => check(tree.nearest_first(at, within: 1, keep: _ => false), []))
  from_many_nodes(at => {
    check(tree.farthest_first(at, limit: 2, keep: mark => mark.node > 3), in_star(at, [4, 5]))
  })
}

pub fn check_path(tree: Tree) {
  nodes = List.filled_by(node_count, node => node)
  check(tree.nearest_first(0), in_path(0, nodes))
  check(tree.farthest_first(last), in_path(last, nodes))

  from_many_nodes(at => {
    check(tree.nearest_first(at, limit: 5), in_path(at, [at, at - 1, at + 1, at - 2, at + 2]))
  })

  from_many_nodes(at => {
    far_end = List.filled_by(5, step => if at > last - at { step } else { last - step })
    check(tree.farthest_first(at, limit: 5), in_path(at, far_end))
  })

  from_many_nodes(at => check(tree.nearest_first(at, within: 1), in_path(at, [at, at - 1, at + 1])))
}
