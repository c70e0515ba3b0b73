// Finds the nearest and the farthest marked node of a fixed, weighted tree, and counts the marks
// within a distance, as marks come and go.

pub module

part lemmas/answers

import ./core/centers { Centers }
import ./core/forks { Forks }
import ./core/links as tree_links
import ./core/pieces
import ./core/routes { Routes, Stop }
import ./core/sides { Goal, Sides, is_farther, is_nearer }

// A link has `from`, `to` and `length`. It goes both ways, and its length is 0 or more.
pub type Link = tree_links.Link

// Why Tree.new refused some links.
pub type InvalidTree = tree_links.InvalidTree

// A marked `node`, and its `distance` from the node that was asked about.
pub type Mark = sides.Mark

// A call named a node that the tree doesn't have.
pub data UnknownNode { node: Int }

UnknownNode is Shown {
  fn text(self) -> Text { "node {@node} isn't in the tree" }
}

// A tree whose links never change, and its marks. Nodes are numbered from 0, in the order of the
// caller's own list of them.
pub type Tree {
  pub readonly node_count: Size,
  pub readonly mark_count: Size,
  has_mark: List<Bool>,
  centers: Centers,
  routes: Routes,
  sides: Sides,
}
  claim @centers.node_count() == @node_count
  claim @has_mark.size == @node_count and @mark_count == @has_mark.count(has => has)
  claim @routes.matches(@sides.forks, @node_count)

  // A node's slots are marked when it is, and only then.
  claim every slot, node in @sides.forks.nodes { @sides.marked.holds(slot) == @has_mark_at(node) }

pub spec fn Tree.has_mark_at(self, node: Int) -> Bool { @has_mark.get(node) == true }

// Builds a tree of the nodes 0 to node_count - 1, with no marks.
pub fn Tree.new(node_count: Size, links: [Link]) -> Tree fails InvalidTree {
  claim if succeeds { result.node_count == node_count and result.mark_count == 0 }
  claim if not tree_links.are_well_formed(node_count, links) { fails }

  places = pieces.whole(tree_links.preorder(node_count, links))
  var layout = Forks.new()
  found = centers.decompose(places, (take groups) => layout.add_center(groups))
  routes = Routes.new(layout, node_count)
  has_mark = List.filled(node_count, false)
  Tree { node_count, mark_count: 0, has_mark, centers: found, routes, sides: Sides.new(layout) }
}

pub fn Tree.is_marked(self, node: Int) -> Bool fails UnknownNode {
  claim fails == (node < 0 or node >= @node_count)
  claim if succeeds { result == @has_mark_at(node) }

  @has_mark[@known(node)]
}

// Marks a node. Returns false, and changes nothing, if it's already marked.
pub fn Tree.mark(edit self, node: Int) -> ignorable Bool fails UnknownNode {
  claim fails == (node < 0 or node >= @node_count)
  claim if succeeds {
    @has_mark_at(node) and result != (old self).has_mark_at(node)
  }

  claim if succeeds and result {
    @differs_only_at(node, old self)
  } else {
    identical(self, old self)
  }

  if @is_marked(node) { return false }

  stops = @routes.from(node)
  for at, stop in stops {
    invariant every slot, other in @sides.forks.nodes {
      other == node or @sides.marked.holds(slot) == (old @sides).marked.holds(slot)
    }

    invariant every done in stops[..at] { @sides.marked.holds(done.slot_in(@sides.forks)) }

    @sides.mark(node, stop)
  }

  @has_mark[node] = true
  @mark_count += 1
  true
}

// Removes a node's mark. Returns false, and changes nothing, if it has none.
pub fn Tree.unmark(edit self, node: Int) -> ignorable Bool fails UnknownNode {
  claim fails == (node < 0 or node >= @node_count)
  claim if succeeds {
    not @has_mark_at(node) and result == (old self).has_mark_at(node)
  }

  claim if succeeds and result {
    @differs_only_at(node, old self)
  } else {
    identical(self, old self)
  }

  if not @is_marked(node) { return false }

  stops = @routes.from(node)
  for at, stop in stops {
    invariant every slot, other in @sides.forks.nodes {
      other == node or @sides.marked.holds(slot) == (old @sides).marked.holds(slot)
    }

    invariant every done in stops[..at] { not @sides.marked.holds(done.slot_in(@sides.forks)) }

    @sides.unmark(node, stop)
  }

  @has_mark[node] = false
  @mark_count -= 1
  true
}

// Returns the mark nearest to a node, which may be its own, or none if the tree has no marks. A tie
// goes to the lowest-numbered node.
pub fn Tree.nearest(self, node: Int) -> Mark? fails UnknownNode {
  claim fails == (node < 0 or node >= @node_count)
  claim if succeeds { @is_answer(result, :nearest, @entries_from(node)) }

  var best = @own_mark(node)
  stops = @routes.from(node)
  for at, stop in stops {
    invariant @is_answer(best, :nearest, @entries_along(node, stops[..at]))

    proof entries_match_slots(self, stop)
    beyond = @sides.nearest(stop.far_side()) else continue
    mark = Mark { ..beyond, distance: stop.distance + beyond.distance }
    if best is not some(so_far) or is_nearer(mark, so_far) { best = mark }
  }

  best
}

// Returns the mark farthest from a node, or none if the tree has no marks. A tie goes to the
// lowest-numbered node.
pub fn Tree.farthest(self, node: Int) -> Mark? fails UnknownNode {
  claim fails == (node < 0 or node >= @node_count)
  claim if succeeds { @is_answer(result, :farthest, @entries_from(node)) }

  var best = @own_mark(node)
  stops = @routes.from(node)
  for at, stop in stops {
    invariant @is_answer(best, :farthest, @entries_along(node, stops[..at]))

    proof entries_match_slots(self, stop)
    beyond = @sides.farthest(stop.far_side()) else continue
    mark = Mark { ..beyond, distance: stop.distance + beyond.distance }
    if best is not some(so_far) or is_farther(mark, so_far) { best = mark }
  }

  best
}

// Counts the marks that are no farther than `distance` from a node, including its own.
pub fn Tree.count_within(self, node: Int, distance: Int) -> Int fails UnknownNode {
  claim fails == (node < 0 or node >= @node_count)
  claim if succeeds { result == @count_among(@entries_from(node), distance) }

  var count = Int(@is_marked(node) and distance >= 0)
  stops = @routes.from(node)
  for at, stop in stops {
    invariant count == @count_among(@entries_along(node, stops[..at]), distance)

    proof counts_match_slots(self, stop, distance)
    if stop.distance > distance { continue }
    count += @sides.count_within(stop.far_side(), distance - stop.distance)
  }

  count
}

// Returns the centers above a node, ending with the center of the whole tree.
pub fn Tree.centers_above(self, node: Int) -> List<Int> fails UnknownNode {
  claim fails == (node < 0 or node >= @node_count)
  claim if succeeds { 1 << result.size <= @node_count }

  @centers.above(@known(node))
}

// A node is never on the far side of its own forks, so each question starts with this.
fn Tree.own_mark(self, node: Int) -> Mark? fails UnknownNode {
  if @is_marked(node) { Mark { node, distance: 0 } } else { none }
}

fn Tree.known(self, node: Int) -> Size fails UnknownNode {
  if not 0 <= node < @node_count { fail UnknownNode { node } }
  node
}

// The claims above are written in terms of these definitions, which are never compiled.

pub spec data Entry { node: Int, distance: Int }

// The nodes that the layout lists for a node, with their distances from it. That should be every
// node once, at its true distance, which core/forks.tests checks and no claim says.
pub spec fn Tree.entries_from(self, node: Int) -> [Entry] {
  @entries_along(node, @routes.stops_of(node))
}

spec fn Tree.entries_along(self, node: Int, stops: [Stop]) -> [Entry] {
  stop = stops.last() else return [Entry { node, distance: 0 }]
  @entries_along(node, stops[..stops.size - 1]) + @entries_across(stop)
}

spec fn Tree.entries_across(self, stop: Stop) -> [Entry] {
  spec forks = @sides.forks
  range_list(forks.start_of(stop.far_side()), forks.start_of(stop.far_side() + 1))
    .map(slot => entry_at(forks, slot, stop.distance))
}

spec fn entry_at(forks: Forks, slot: Int, center_distance: Int) -> Entry {
  if not 0 <= slot < forks.nodes.size { return Entry { node: -1, distance: 0 } }
  Entry { node: forks.nodes[slot], distance: center_distance + forks.distances[slot] }
}

// An answer is a marked entry that no other marked entry beats, or none if no entry is marked.
spec fn Tree.is_answer(self, answer: Mark?, goal: Goal, entries: [Entry]) -> Bool {
  mark = answer else return every entry in entries { not @has_mark_at(entry.node) }
  @has_mark_at(mark.node)
    and (any entry in entries { entry.node == mark.node and entry.distance == mark.distance })
    and every entry in entries { not (@has_mark_at(entry.node) and beats(entry, mark, goal)) }
}

spec fn beats(entry: Entry, mark: Mark, goal: Goal) -> Bool {
  if entry.distance == mark.distance { return entry.node < mark.node }
  match goal {
    :nearest => entry.distance < mark.distance
    :farthest => entry.distance > mark.distance
  }
}

spec fn Tree.count_among(self, entries: [Entry], distance: Int) -> Int {
  entries.count(entry => @has_mark_at(entry.node) and entry.distance <= distance)
}

// Whether two trees have the same layout, and the same marks on every other node.
pub spec fn Tree.differs_only_at(self, node: Int, before: Tree) -> Bool {
  @node_count == before.node_count
    and identical(@centers, before.centers)
    and identical(@routes, before.routes)
    and identical(@sides.forks, before.sides.forks)
    and every other in 0..@node_count {
      other == node or @has_mark_at(other) == before.has_mark_at(other)
    }
}
