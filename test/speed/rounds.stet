// Rounds on a path and on a star, where each answer follows from arithmetic.
import nearestmark { RoundMark, Tree }
import ./million { check_speed, last, node_count }

const calls = 1000

data WrongCount { distance: Int, given: Int, expected: Int }
data WrongMark { given: RoundMark?, expected: RoundMark }

fn check_count(tree: Tree, stops: [Int], distance: Int, expected: Int) {
  given = tree.count_within_round(stops, distance)
  if given != expected { fail WrongCount { distance, given, expected } }
}

fn check_nearest(tree: Tree, stops: [Int], expected: RoundMark) {
  given = tree.nearest_to_round(stops)
  if given != expected { fail WrongMark { given, expected } }
}

fn ten_stops() -> List<Int> { List.filled_by(10, at => 50_000 + 100_000 * at) }

fn odd_nodes() -> List<Int> { List.filled_by(node_count / 2, at => last - 2 * at) }

pub fn check_path(tree: Tree) {
  stops = ten_stops()
  check_speed(calls, _ => check_count(tree, stops, 2, 50))
  check_speed(calls, _ => {
    check_nearest(tree, stops, RoundMark { node: 50_000, distance: 0, stop: 50_000 })
  })

  // A count that visited each mark in reach would be far too slow for these.
  check_speed(calls, _ => check_count(tree, stops, 49_999, 999_990))
  check_speed(calls, _ => check_count(tree, stops, Int.max_value(), node_count))
  check_speed(calls, _ => check_count(tree, stops[2..8], 120_000, 740_001))

  check_count(tree, odd_nodes(), 0, node_count / 2)
  check_count(tree, odd_nodes(), 1, node_count)
  check_nearest(tree, odd_nodes(), RoundMark { node: 1, distance: 0, stop: 1 })
}

pub fn check_star(tree: Tree) {
  stops = ten_stops()
  check_speed(calls, _ => check_count(tree, stops, 1, 11))
  check_speed(calls, _ => check_count(tree, stops, 2, node_count))

  check_count(tree, odd_nodes(), 1, node_count / 2 + 1)
  check_count(tree, List.filled(node_count, last), 1, 2)
}
