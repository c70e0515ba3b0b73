// Laws about lists and rounds. Each is a function that makes the calls, and is only here for its
// proof.
import ./nearestmark { Mark, Tree, UnknownNode }

// A list never panics or hangs, unless its test does. If these claims were on the calls themselves,
// a caller's test would have to meet them too, and so couldn't wait or have an unproved guard.
// This also has the calls' own claims proved for every test, including one that can fail.
pub fn lists_return<E>(
  tree: Tree,
  node: Int,
  limit: Int,
  bound: Int,
  keep: fn(Mark) -> Bool fails E,
) fails UnknownNode | E {
  claim never panics
  claim terminates

  _ = tree.nearest_first(node, limit, bound, keep)
  _ = tree.farthest_first(node, limit, bound, keep)
}

// With no options, the first entry is the nearest mark, or the farthest.
pub fn lists_start_with_extremes(tree: Tree, node: Size) -> Bool {
  require node < tree.node_count
  claim succeeds and result

  tree.nearest_first(node).first() == tree.nearest(node)
    and tree.farthest_first(node).first() == tree.farthest(node)
}

// With only a bound, the nearest-first list is as long as the count within that distance.
pub fn list_is_as_long_as_count(tree: Tree, node: Size, bound: Int) -> Bool {
  require node < tree.node_count
  claim succeeds and result

  near = tree.nearest_first(node, within: bound)
  proof counts_entries(tree, near, node, bound, tree.node_count)
  near.size == tree.count_within(node, bound)
}

// The farthest-first list holds exactly the other marks.
pub fn divide_marks(tree: Tree, node: Size, bound: Int) -> (List<Mark>, List<Mark>) {
  require node < tree.node_count
  claim succeeds and every other in 0..tree.node_count {
    times_listed(result.0, other) + times_listed(result.1, other) == Int(tree.has_mark_at(other))
  }

  near = tree.nearest_first(node, within: bound)
  far = tree.farthest_first(node, beyond: bound)
  proof {
    lists_once(tree, near, node, distance => distance <= bound)
    lists_once(tree, far, node, distance => distance > bound)
  }

  (near, far)
}

// A round of one stop gives the same mark, distance and count as asking from that node.
pub fn one_stop_is_as_its_node(tree: Tree, stop: Size, distance: Int) -> Bool {
  require stop < tree.node_count
  claim succeeds and result

  mark =
    tree.nearest_to_round([stop]).map(near => Mark { node: near.node, distance: near.distance })
  mark == tree.nearest(stop)
    and tree.count_within_round([stop], distance) == tree.count_within(stop, distance)
}

// Adding stops, anywhere in a round, never makes the nearest mark farther or the count smaller.
pub fn more_stops_lose_nothing(tree: Tree, fewer: [Int], more: [Int], distance: Int) -> Bool {
  require fewer.all(stop => more.has(stop)), more.all(stop => 0 <= stop < tree.node_count)
  claim succeeds and result

  if tree.count_within_round(more, distance) < tree.count_within_round(fewer, distance) {
    return false
  }

  before = tree.nearest_to_round(fewer) else return true
  tree.nearest_to_round(more) is some(after) and after.distance <= before.distance
}

// However the stops overlap, a dispatcher is never told of more depots than there are, or of none
// in reach when the nearest one is.
pub fn round_count_is_possible(tree: Tree, stops: [Int], distance: Int) -> Bool {
  require stops.all(stop => 0 <= stop < tree.node_count)
  claim succeeds and result

  count = tree.count_within_round(stops, distance)
  nearest = tree.nearest_to_round(stops)
  proof if nearest is some(near) { prove range_list(0, tree.node_count)[near.node] == near.node }
  count <= tree.mark_count and (count > 0) == (nearest is some(near) and near.distance <= distance)
}

spec fn times_listed(list: [Mark], node: Int) -> Int { list.count(mark => mark.node == node) }

spec fn has_no_repeats(list: [Mark]) -> Bool {
  every at, mark in list {
    every later in at + 1..list.size { mark.node != list[later].node }
  }
}

// Whether a list has just the entries whose distances are wanted.
spec fn has_just(tree: Tree, list: [Mark], from: Int, is_wanted: fn(Int) -> Bool) -> Bool {
  0 <= from < tree.node_count and has_no_repeats(list) and every mark: Mark {
    list.has(mark) == (tree.is_entry(mark, from) and is_wanted(mark.distance))
  }
}

proof fn is_not_repeated(list: [Mark], node: Int) {
  require has_no_repeats(list)
  claim times_listed(list, node) <= 1

  if list.size > 0 { is_not_repeated(list[..list.size - 1], node) }
}

proof fn lists_once(tree: Tree, list: [Mark], from: Int, is_wanted: fn(Int) -> Bool) {
  require has_just(tree, list, from, is_wanted)
  claim every node in 0..tree.node_count {
    times_listed(list, node) == Int(tree.has_mark_at(node) and is_wanted(tree.distance(from, node)))
  } by {
    is_not_repeated(list, node)
    prove list.has(tree.entry_of(node, from))
      == (tree.has_mark_at(node) and is_wanted(tree.distance(from, node)))
  }
}

proof fn counts_next_node(list: [Mark], end: Int) {
  claim list.count(mark => mark.node < end)
    == list.count(mark => mark.node < end - 1) + times_listed(list, end - 1)

  if list.size > 0 { counts_next_node(list[..list.size - 1], end) }
}

proof fn counts_entries(tree: Tree, list: [Mark], from: Int, reach: Int, end: Int) {
  require has_just(tree, list, from, distance => distance <= reach), 0 <= end <= tree.node_count
  claim list.count(mark => mark.node < end) == range_list(0, end)
    .count(node => tree.has_mark_at(node) and tree.distance(from, node) <= reach)

  if end > 0 {
    counts_entries(tree, list, from, reach, end - 1)
    lists_once(tree, list, from, distance => distance <= reach)
    counts_next_node(list, end)
  }
}
