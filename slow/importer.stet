// A user's program that makes every call, with claims of its own that rely on the package's.
// importing.sh releases it from another project.
import nearestmark { Link, Mark, RoundMark, Tree }

fn with_depots(node_count: Size, links: [Link], depots: [Int]) -> Tree {
  claim if succeeds {
    result.node_count == node_count
      and every node in 0..node_count { result.has_mark_at(node) == depots.has(node) }
  }

  var tree = Tree.new(node_count, links)
  for at, depot in depots {
    invariant every node in 0..node_count { tree.has_mark_at(node) == depots[..at].has(node) }

    tree.mark(depot)
  }

  tree
}

fn toggle(edit tree: Tree, node: Int) {
  claim if succeeds { tree.has_mark_at(node) != (old tree).has_mark_at(node) }
  claim every to in 0..tree.node_count { tree.distance(node, to) == (old tree).distance(node, to) }

  if tree.is_marked(node) { tree.unmark(node) } else { tree.mark(node) }
}

fn extremes_after_opening(edit tree: Tree, depot: Int, home: Int) -> (Mark?, Mark?) {
  claim if succeeds {
    result.0 is some(near)
      and result.1 is some(far)
      and near.distance <= (old tree).distance(home, depot) <= far.distance
  }

  tree.mark(depot)
  (tree.nearest(home), tree.farthest(home))
}

fn count_beyond(tree: Tree, home: Int, distance: Int) -> Int {
  claim if succeeds { result <= tree.mark_count }

  tree.mark_count - tree.count_within(home, distance)
}

fn with_part(tree: Tree, home: Size, reach: Int, stock: [Bool]) -> List<Mark> {
  require home < tree.node_count
  claim succeeds and result.size <= 5 and every depot in result {
    tree.has_mark_at(depot.node)
      and tree.distance(home, depot.node) <= reach
      and stock.get(depot.node) == true
  }

  tree.nearest_first(home, limit: 5, within: reach, keep: depot => stock.get(depot.node) == true)
}

fn out_of_reach(tree: Tree, home: Size, reach: Int) -> List<Mark> {
  require home < tree.node_count
  claim succeeds and every site in 0..tree.node_count {
    result.has(tree.entry_of(site, home))
      == (tree.has_mark_at(site) and tree.distance(home, site) > reach)
  }

  tree.farthest_first(home, beyond: reach)
}

// A test can edit, print and fail, and some of the package's claims still hold.
fn every_other_mark(tree: Tree, home: Int) -> List<Mark> {
  claim if succeeds {
    every mark in result { tree.is_entry(mark, home) }
  }

  var asked = 0
  tree.nearest_first(home, keep: mark => {
    asked += 1
    Log.line("asking about node {mark.node}")
    tree.is_marked(mark.node) and asked % 2 == 0
  })
}

fn turn_off(tree: Tree, stops: [Int]) -> RoundMark? {
  claim if succeeds and result is some(depot) {
    tree.has_mark_at(depot.node)
      and stops.has(depot.stop)
      and every stop in stops { depot.distance <= tree.distance(stop, depot.node) }
  }

  tree.nearest_to_round(stops)
}

fn count_unserved(tree: Tree, stops: [Int], reach: Int) -> Int {
  claim if succeeds { result <= tree.mark_count }

  tree.mark_count - tree.count_within_round(stops, reach)
}

fn level_of(tree: Tree, node: Int) -> Int {
  claim if succeeds { 1 << result <= tree.node_count }

  tree.centers_above(node).size
}

fn main() {
  var tree = with_depots(2, [Link { from: 0, to: 1, length: 4 }], [0])
  toggle(edit tree, 1)
  (near, far) = extremes_after_opening(edit tree, 0, 1)
  Console.print("{near == far} {count_beyond(tree, 1, 3)} {level_of(tree, 1)}")
  for list in [
    with_part(tree, 1, 4, [false, true]),
    out_of_reach(tree, 1, 3),
    every_other_mark(tree, 0),
  ] {
    Console.print(list.map(mark => "{mark.node}@{mark.distance}").join(" "))
  }

  Console.print("{turn_off(tree, [1, 0])?.stop else -1} {count_unserved(tree, [1, 1], 3)}")
}
