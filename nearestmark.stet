// Finds the nearest and the farthest marked node of a fixed, weighted tree, counts the marks within
// a distance, and lists them in order of distance, as marks come and go. The nearest and the count
// can also be asked of a whole round of stops.

pub module

part core/proofs/answers

import bitset { BitSet }
import ./core/index
import ./core/links as tree_links
import ./core/model/marks
import ./core/walks
import ./core/widths { AnyIndex }

// A link has `from`, `to` and `length`. It goes both ways, and its length is 0 or more.
pub type Link = tree_links.Link

// Why Tree.new refused some links.
pub type InvalidTree = tree_links.InvalidTree

// A marked `node`, and its `distance` from the node that was asked about.
pub type Mark = index.Mark

// A marked `node`, and its `distance` from the `stop` of a round that's nearest to it. `stop` is a
// node, and not a position in the round.
pub data RoundMark { node: Int, distance: Int, stop: Int }

// A call named a node that the tree doesn't have.
pub data UnknownNode { node: Int }

UnknownNode is Shown {
  fn text(self) -> Text { "node {@node} isn't in the tree" }
}

// A tree whose links never change, and its marks. Nodes are numbered from 0, in the order of the
// caller's own list of them.
pub type Tree {
  pub readonly node_count: Size,
  pub readonly mark_count: Size,
  marked: BitSet,
  has_zero_length: Bool,
  index: AnyIndex,
}
  claim @mark_count == count_below(@marked, @node_count)
  // No center's extremes or counts are stale, once the latest change is allowed for.
  claim @index.is_valid() and @index.atlas().tree.places.size == @node_count
  // The questions see the same marks as is_marked.
  claim every node in 0..@node_count { @index.has_mark_at(node) == @marked.has(node) }
  claim @has_zero_length or @index.atlas().tree.has_no_zero_length()

// A proof's numbers have no limit. A user's proofs need them in range before they reach code such
// as BitSet.has, though the package's own don't (slow/importing.sh).
pub spec fn Tree.has_mark_at(self, node: Int) -> Bool {
  0 <= node < @node_count and @marked.has(node)
}

// Builds a tree of the nodes 0 to node_count - 1, with no marks.
pub fn Tree.new(node_count: Size, links: [Link]) -> Tree fails InvalidTree {
  claim if succeeds { result.node_count == node_count and result.mark_count == 0 }
  claim if succeeds {
    every node in 0..node_count { not result.has_mark_at(node) }
  }

  claim succeeds == walks.is_valid_tree(node_count, links)
  claim if fails fault { walks.is_fault_of(fault, node_count, links) }
  claim if succeeds {
    every from in 0..node_count {
      every to in 0..node_count {
        walks.is_distance(links, from, to, result.distance(from, to))
      }
    }
  }

  listed = tree_links.preorder(node_count, links)
  has_zero_length = listed.shortest_link <= 0
  built = AnyIndex.new(listed)
  Tree { node_count, mark_count: 0, marked: BitSet.new(), has_zero_length, index: built }
}

pub fn Tree.is_marked(self, node: Int) -> Bool fails UnknownNode {
  claim fails == (node < 0 or node >= @node_count)
  claim if succeeds { result == @has_mark_at(node) }
  claim never panics
  claim terminates

  @marked.has(@known(node))
}

// Marks a node. Returns false, and changes nothing, if it's already marked.
pub fn Tree.mark(edit self, node: Int) -> ignorable Bool fails UnknownNode {
  claim fails == (node < 0 or node >= @node_count)
  claim if succeeds {
    @has_mark_at(node) and result != (old self).has_mark_at(node)
  }

  claim if succeeds and result {
    @differs_only_at(node, old self)
  } else {
    identical(self, old self)
  }

  claim never panics
  claim terminates

  if @is_marked(node) { return false }

  @index.mark(u32(node))
  @marked.add(node)
  proof one_more(old @marked, @marked, node, @node_count)
  proof adds_node(@index.current(), (old @index).current(), node)
  @mark_count += 1
  true
}

// Removes a node's mark. Returns false, and changes nothing, if it has none.
pub fn Tree.unmark(edit self, node: Int) -> ignorable Bool fails UnknownNode {
  claim fails == (node < 0 or node >= @node_count)
  claim if succeeds {
    not @has_mark_at(node) and result == (old self).has_mark_at(node)
  }

  claim if succeeds and result {
    @differs_only_at(node, old self)
  } else {
    identical(self, old self)
  }

  claim never panics
  claim terminates

  if not @is_marked(node) { return false }

  @index.unmark(u32(node))
  @marked.remove(node)
  proof one_more(@marked, old @marked, node, @node_count)
  proof adds_node((old @index).current(), @index.current(), node)
  @mark_count -= 1
  true
}

// Returns the mark nearest to a node, which may be its own, or none if the tree has no marks. A tie
// goes to the lowest-numbered node.
pub fn Tree.nearest(self, node: Int) -> Mark? fails UnknownNode {
  claim fails == (node < 0 or node >= @node_count)
  claim if succeeds { @is_answer(result, :nearest, node) }
  claim never panics except ["deep recursion"]
  claim terminates

  // A node's own mark can only lose to a tie.
  if @is_marked(node) and not @has_zero_length {
    proof @is_own_nearest(node)
    return Mark { node, distance: 0 }
  }

  answer = @index.nearest(node)
  proof @has_answer(answer, :nearest, node)
  answer
}

// Returns the mark farthest from a node, or none if the tree has no marks. A tie goes to the
// lowest-numbered node.
pub fn Tree.farthest(self, node: Int) -> Mark? fails UnknownNode {
  claim fails == (node < 0 or node >= @node_count)
  claim if succeeds { @is_answer(result, :farthest, node) }
  claim never panics except ["deep recursion"]
  claim terminates

  answer = @index.farthest(@known(node))
  proof @has_answer(answer, :farthest, node)
  answer
}

// Counts the marks that are no farther than `distance` from a node, including its own.
pub fn Tree.count_within(self, node: Int, distance: Int) -> Int fails UnknownNode {
  claim fails == (node < 0 or node >= @node_count)
  claim if succeeds { result == @count_among(@node_count, node, distance) }
  claim never panics
  claim terminates

  from = @known(node)
  proof @has_count_before(@node_count, from, distance)
  proof @index.current().has_only_nodes()
  @index.count_within(from, distance)
}

// Lists the marks that are no farther than `within` from a node, including its own, nearest first.
// Marks at equal distances come lowest number first. `keep` is asked about each in turn, until it
// has accepted `limit` of them. If it fails, so does this call.
pub fn Tree.nearest_first<E>(
  self,
  node: Int,
  limit: Int = Int.max_value(),
  within: Int = Int.max_value(),
  keep: fn(Mark) -> Bool fails E = keep_all,
) -> List<Mark> fails UnknownNode | E {
  claim if node < 0 or node >= @node_count { fails UnknownNode }
  claim if fails and 0 <= node < @node_count {
    any mark: Mark { @is_entry(mark, node) and keep(mark) fails _ }
  }

  claim if succeeds {
    @is_list(result, :nearest, node, limit) and every mark in result { mark.distance <= within }
  }

  claim if succeeds {
    @has_first_wanted(result, :nearest, node, limit, mark => {
      mark.distance <= within and keep(mark) returns true
    })
  }

  @index.list(@known(node), 1, limit, within, keep)
}

// The same for the marks that are strictly farther than `beyond`, farthest first. Marks at equal
// distances still come lowest number first.
pub fn Tree.farthest_first<E>(
  self,
  node: Int,
  limit: Int = Int.max_value(),
  beyond: Int = -1,
  keep: fn(Mark) -> Bool fails E = keep_all,
) -> List<Mark> fails UnknownNode | E {
  claim if node < 0 or node >= @node_count { fails UnknownNode }
  claim if fails and 0 <= node < @node_count {
    any mark: Mark { @is_entry(mark, node) and keep(mark) fails _ }
  }

  claim if succeeds {
    @is_list(result, :farthest, node, limit) and every mark in result { mark.distance > beyond }
  }

  claim if succeeds {
    @has_first_wanted(result, :farthest, node, limit, mark => {
      mark.distance > beyond and keep(mark) returns true
    })
  }

  @index.list(@known(node), -1, limit, beyond, keep)
}

// The test that a list uses if it's given none.
pub fn keep_all(_mark: Mark) -> Bool { true }

// Returns the mark that's the shortest way from any of the stops, or none if there are no stops or
// no marks. A tie between marks goes to the lowest-numbered node, and then a tie between stops goes
// to the one that comes first in the round.
pub fn Tree.nearest_to_round(self, stops: [Int]) -> RoundMark? fails UnknownNode {
  claim succeeds == every stop in stops { 0 <= stop < @node_count }
  claim if fails fault { @is_first_unknown(fault.node, stops) }
  claim if succeeds { @is_nearest_to(result, stops) }
  claim never panics except ["deep recursion"]
  claim terminates

  var best: RoundMark? = none
  for at, stop in stops {
    // `best` is the answer for the round so far.
    invariant @is_nearest_to(best, stops[..at])

    Mark { node, distance } = @nearest(stop) else continue
    if best is some(other) and (other.distance, other.node) <= (distance, node) { continue }
    best = RoundMark { node, distance, stop }
  }

  best
}

// Counts the marks that are no farther than `distance` from at least one of the stops. A mark that
// several of them reach is counted once.
pub fn Tree.count_within_round(self, stops: [Int], distance: Int) -> Int fails UnknownNode {
  claim succeeds == every stop in stops { 0 <= stop < @node_count }
  claim if fails fault { @is_first_unknown(fault.node, stops) }
  claim if succeeds { result == @count_for_round(@node_count, stops, distance) }
  claim never panics except ["deep recursion"]
  claim terminates

  for stop in stops { _ = @known(stop) }
  proof @has_round_count_before(@node_count, stops, distance)
  proof @index.current().within_any(stops, distance).has_only_nodes()
  @index.count_within_round(stops, distance)
}

// Returns the centers above a node, ending with the center of the whole tree.
pub fn Tree.centers_above(self, node: Int) -> List<Int> fails UnknownNode {
  claim fails == (node < 0 or node >= @node_count)
  claim if succeeds { 1 << result.size <= @node_count }
  claim never panics
  claim terminates

  @index.centers_above(@known(node))
}

fn Tree.known(self, node: Int) -> Size fails UnknownNode {
  if not 0 <= node < @node_count { fail UnknownNode { node } }
  node
}

// The claims above are written in terms of these definitions, which are never compiled.

spec type Goal = nearest | farthest

// Tree.new claims that this is the length of the shortest walk along the caller's links.
pub spec fn Tree.distance(self, from: Int, to: Int) -> Int {
  @index.atlas().tree.between_nodes(from, to)
}

// An answer is a marked node that no other marked node beats, or none if no node is marked.
spec fn Tree.is_answer(self, answer: Mark?, goal: Goal, from: Int) -> Bool {
  mark = answer else return every node in 0..@node_count { not @has_mark_at(node) }
  0 <= mark.node < @node_count
    and @has_mark_at(mark.node)
    and mark.distance == @distance(from, mark.node)
    and every node in 0..@node_count {
      not (@has_mark_at(node) and beats(node, @distance(from, node), mark, goal))
    }
}

spec fn beats(node: Int, distance: Int, mark: Mark, goal: Goal) -> Bool {
  if distance == mark.distance { return node < mark.node }
  match goal {
    :nearest => distance < mark.distance
    :farthest => distance > mark.distance
  }
}

// An entry is a marked node with its distance.
pub spec fn Tree.is_entry(self, mark: Mark, from: Int) -> Bool {
  @has_mark_at(mark.node) and mark.distance == @distance(from, mark.node)
}

// The entry that a node has if it's marked.
pub spec fn Tree.entry_of(self, node: Int, from: Int) -> Mark {
  require 0 <= node < @node_count, 0 <= from < @node_count
  claim result.node == node and result.distance == @distance(from, node) >= 0

  Mark { node, distance: @distance(from, node) }
}

// A list has up to `limit` entries. Each beats all that follow it, so none is there twice.
spec fn Tree.is_list(self, list: [Mark], goal: Goal, from: Int, limit: Int) -> Bool {
  list.size <= max(limit, 0) and every at, mark in list {
    @is_entry(mark, from)
      and every later in at + 1..list.size { beats(mark.node, mark.distance, list[later], goal) }
  }
}

// Each entry is wanted, and a wanted one is left out only if the list is full of ones that beat it.
spec fn Tree.has_first_wanted(
  self,
  list: [Mark],
  goal: Goal,
  from: Int,
  limit: Int,
  is_wanted: fn(Mark) -> Bool,
) -> Bool {
  (every mark in list { is_wanted(mark) }) and every other: Mark {
    if @is_entry(other, from) and is_wanted(other) and not list.has(other) {
      list.size >= limit and every mark in list { beats(mark.node, mark.distance, other, goal) }
    }
  }
}

// How many of the nodes before `end` are marked and within reach.
spec fn Tree.count_among(self, end: Int, from: Int, reach: Int) -> Int {
  range_list(0, end).count(node => @has_mark_at(node) and @distance(from, node) <= reach)
}

// The same for the nodes that are within reach of any stop.
spec fn Tree.count_for_round(self, end: Int, stops: [Int], reach: Int) -> Int {
  range_list(0, end)
    .count(node => @has_mark_at(node) and any stop in stops { @distance(stop, node) <= reach })
}

spec fn Tree.is_first_unknown(self, node: Int, stops: [Int]) -> Bool {
  stops.find_where(stop => not 0 <= stop < @node_count) is some(at) and stops[at] == node
}

// A round's answer is a marked node that no other beats from any stop, and the first stop that's at
// its distance. There's none only if there's no stop or no mark.
spec fn Tree.is_nearest_to(self, answer: RoundMark?, stops: [Int]) -> Bool {
  RoundMark { node, distance, stop } = answer
    else return stops.size == 0 or every node in 0..@node_count { not @has_mark_at(node) }

  @has_mark_at(node)
    and stops.find_where(from => @distance(from, node) == distance) is some(at)
    and stops[at] == stop
    and every from in stops {
      every other in 0..@node_count {
        not (@has_mark_at(other)
          and beats(other, @distance(from, other), Mark { node, distance }, :nearest))
      }
    }
}

// Whether two trees have the same layout, and the same marks on every other node.
pub spec fn Tree.differs_only_at(self, node: Int, before: Tree) -> Bool {
  @node_count == before.node_count
    and @has_zero_length == before.has_zero_length
    and @index.has_layout_of(before.index)
    and every other in 0..@node_count {
      other == node or @has_mark_at(other) == before.has_mark_at(other)
    }
}

spec fn count_below(nodes: BitSet, end: Size) -> Int {
  if end <= 0 { 0 } else { count_below(nodes, end - 1) + Int(nodes.has(end - 1)) }
}

proof fn one_more(fewer: BitSet, more: BitSet, node: Size, end: Size) {
  require more.has(node) and not fewer.has(node)
  require every other in 0..end { other == node or more.has(other) == fewer.has(other) }
  claim count_below(more, end) == count_below(fewer, end) + Int(node < end)

  if end > 0 { one_more(fewer, more, node, end - 1) }
}
