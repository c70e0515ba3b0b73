// Checks the two extreme shapes at a million nodes, where each answer follows from arithmetic.
import nearestmark { Link, Mark, Tree }

const node_count = 1_000_000
const last = node_count - 1

data WrongAnswer { question: Text, node: Int }

fn check(is_right: Bool, question: Str, node: Int) fails WrongAnswer {
  if not is_right { fail WrongAnswer { question, node } }
}

// The links have length 1, and every tenth node keeps its mark.
fn check_path() {
  links = List.filled_by(last, at => Link { from: at, to: at + 1, length: 1 })
  var tree = Tree.new(node_count, links)
  for node in 0..node_count { tree.mark(node) }
  for node in 0..node_count {
    if node % 10 != 0 { tree.unmark(node) }
  }

  last_mark = node_count - 10
  for node in 0..node_count {
    near = min((node + 4) / 10 * 10, last_mark)
    far = if node >= last_mark - node { 0 } else { last_mark }
    in_reach = min(node + 12_345, last) / 10 - max(node - 12_345, 0).ceil_div(10) + 1
    check(tree.nearest(node) == Mark { node: near, distance: (node - near).abs() }, "nearest", node)
    check(tree.farthest(node) == Mark { node: far, distance: (node - far).abs() }, "farthest", node)
    check(tree.count_within(node, 12_345) == in_reach, "count_within", node)
    check(tree.centers_above(node).size <= 19, "centers_above", node)
  }
}

// Every leaf ties with every other, and it's always the winner that's unmarked next.
fn check_star() {
  var tree =
    Tree.new(node_count, List.filled_by(last, at => Link { from: last, to: at, length: 3 }))
  for node in 0..last { tree.mark(node) }
  for node in 0..last {
    check(tree.nearest(last) == Mark { node, distance: 3 }, "nearest", node)
    check(tree.farthest(last) == Mark { node, distance: 3 }, "farthest", node)
    check(tree.count_within(node, 5) == 1, "count_within 5", node)
    check(tree.count_within(node, 6) == last - node, "count_within 6", node)
    tree.unmark(node)
  }
}

fn main() {
  check_path()
  check_star()
}
