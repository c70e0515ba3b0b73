// Checks the answers and the speed of rounds among a million marks, on a path and on a star whose
// links have length 1. test/rounds.sh runs this in an optimized build.
import nearestmark { Link, RoundMark, Tree }

const node_count = 1_000_000
const last = node_count - 1

data WrongCount { distance: Int, given: Int, expected: Int }
data WrongMark { given: RoundMark?, expected: RoundMark }
data TooSlow { took: Duration }

fn check_count(tree: Tree, stops: [Int], distance: Int, expected: Int) {
  given = tree.count_within_round(stops, distance)
  if given != expected { fail WrongCount { distance, given, expected } }
}

fn check_nearest(tree: Tree, stops: [Int], expected: RoundMark) {
  given = tree.nearest_to_round(stops)
  if given != expected { fail WrongMark { given, expected } }
}

// Asks a thousand times.
fn check_speed<E>(ask: fn() fails E) fails E | TooSlow {
  start = Clock.monotonic()
  for _ in 0..1000 { ask() }
  took = Clock.monotonic() - start
  if took >= 1s { fail TooSlow { took } }
}

fn all_marked(parent_of: fn(Int) -> Int) -> Tree {
  links = List.filled_by(last, at => Link { from: at + 1, to: parent_of(at + 1), length: 1 })
  var tree = Tree.new(node_count, links)
  for node in 0..node_count { tree.mark(node) }
  tree
}

fn ten_stops() -> List<Int> { List.filled_by(10, at => 50_000 + 100_000 * at) }

fn odd_nodes() -> List<Int> { List.filled_by(node_count / 2, at => last - 2 * at) }

fn check_path() {
  (tree, stops) = (all_marked(node => node - 1), ten_stops())
  check_speed(() => check_count(tree, stops, 2, 50))
  check_speed(() => {
    check_nearest(tree, stops, RoundMark { node: 50_000, distance: 0, stop: 50_000 })
  })

  // A count that visited each mark in reach would be far too slow for these.
  check_speed(() => check_count(tree, stops, 49_999, 999_990))
  check_speed(() => check_count(tree, stops, Int.max_value(), node_count))
  check_speed(() => check_count(tree, stops[2..8], 120_000, 740_001))

  check_count(tree, odd_nodes(), 0, node_count / 2)
  check_count(tree, odd_nodes(), 1, node_count)
  check_nearest(tree, odd_nodes(), RoundMark { node: 1, distance: 0, stop: 1 })
}

fn check_star() {
  (tree, stops) = (all_marked(_ => 0), ten_stops())
  check_speed(() => check_count(tree, stops, 1, 11))
  check_speed(() => check_count(tree, stops, 2, node_count))

  check_count(tree, odd_nodes(), 1, node_count / 2 + 1)
  check_count(tree, List.filled(node_count, last), 1, 2)
}

fn main() {
  check_path()
  check_star()
}
