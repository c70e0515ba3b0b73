// The marks on each side of each fork. Every distance here is from the fork's center.
part lemmas/sides

import ./forks { Forks, is_ordered }
import ./routes { Stop }
import ./slot_set { SlotSet }

// A marked node, and how far away it is.
pub data Mark { node: Int, distance: Int }

// Only claims use this, to say which of the two questions they're about.
pub type Goal = nearest | farthest

// Whether a is the better answer to "which is nearest?". A tie goes to the node listed first.
pub fn is_nearer(a: Mark, b: Mark) -> Bool {
  a.distance < b.distance or (a.distance == b.distance and a.node < b.node)
}

// Whether a is the better answer to "which is farthest?". Ties go the same way.
pub fn is_farther(a: Mark, b: Mark) -> Bool {
  a.distance > b.distance or (a.distance == b.distance and a.node < b.node)
}

// A side keeps its answers ready, so that most questions never read its slots.
type Summary { mark_count: Size = 0, nearest: Mark? = none, farthest: Mark? = none }

pub type Sides { pub readonly forks: Forks, pub readonly marked: SlotSet, summaries: List<Summary> }
  // No summary is ever stale.
  claim @summaries.size == @forks.starts.size - 1
  claim every side, summary in @summaries {
    is_current(summary, @forks, @marked, @forks.start_of(side), @forks.start_of(side + 1))
  }

spec fn is_current(summary: Summary, forks: Forks, marked: SlotSet, start: Int, end: Int) -> Bool {
  summary.mark_count == marked.count_in(start, end)
    and is_best(summary.nearest, :nearest, forks, marked, start, end)
    and is_best(summary.farthest, :farthest, forks, marked, start, end)
}

// Whether `best` is the nearest or the farthest mark in a range of slots, with ties going to the
// lowest node. It's none only if they have no marks.
pub spec fn is_best(
  best: Mark?,
  goal: Goal,
  forks: Forks,
  marked: SlotSet,
  start: Int,
  end: Int,
) -> Bool {
  if start < 0 or end > forks.nodes.size { return false }
  mark = best else return every slot in start..end { not marked.holds(slot) }
  (any slot in start..end {
    marked.holds(slot) and forks.nodes[slot] == mark.node and forks.distances[slot] == mark.distance
  })
    and every slot in start..end {
      if marked.holds(slot) {
        if mark.distance == forks.distances[slot] {
          mark.node <= forks.nodes[slot]
        } else {
          (mark.distance < forks.distances[slot]) == (goal is :nearest)
        }
      }
    }
}

pub fn Sides.new(take forks: Forks) -> Sides {
  claim identical(result.forks, old forks)
  claim every slot: Int { not result.marked.holds(slot) }

  summaries = List.filled(forks.starts.size - 1, Summary {})
  marked = SlotSet.new(forks.nodes.size)
  Sides { forks, marked, summaries }
}

// Marks a node at one of its stops. It mustn't be marked there yet.
pub fn Sides.mark(edit self, node: Int, stop: Stop) {
  proved require stop.belongs_to(node, @forks)
  claim identical(@forks, old @forks)
  claim every slot: Int {
    @marked.holds(slot) == ((old @marked).holds(slot) or slot == stop.slot_in(@forks))
  }

  @marked.add(@forks.starts[stop.side] + stop.position)
  proof one_side_changes(@forks, old @marked, @marked, stop.side, stop.slot_in(@forks))

  mark = Mark { node, distance: stop.distance }
  edit summary = @summaries[stop.side]
  summary.mark_count += 1
  if summary.nearest is not some(best) or is_nearer(mark, best) { summary.nearest = mark }
  if summary.farthest is not some(best) or is_farther(mark, best) { summary.farthest = mark }
}

// Removes a node's mark at one of its stops.
pub fn Sides.unmark(edit self, node: Int, stop: Stop) {
  proved require stop.belongs_to(node, @forks)
  claim identical(@forks, old @forks)
  claim every slot: Int {
    @marked.holds(slot) == ((old @marked).holds(slot) and slot != stop.slot_in(@forks))
  }

  (start, end) = (@forks.starts[stop.side], @forks.starts[Int(stop.side) + 1])
  @marked.remove(start + stop.position)
  proof one_side_changes(@forks, old @marked, @marked, stop.side, stop.slot_in(@forks))

  edit summary = @summaries[stop.side]
  summary.mark_count -= 1
  if summary.nearest?.node == node { summary.nearest = first_mark(@forks, @marked, start, end) }
  if summary.farthest?.node == node {
    summary.farthest = farthest_mark(@forks, @marked, start, end)
  }
}

pub fn Sides.nearest(self, side: Size) -> Mark? {
  claim is_best(result, :nearest, @forks, @marked, @forks.start_of(side), @forks.start_of(side + 1))

  @summaries[side].nearest
}

pub fn Sides.farthest(self, side: Size) -> Mark? {
  claim is_best(
    result,
    :farthest,
    @forks,
    @marked,
    @forks.start_of(side),
    @forks.start_of(side + 1),
  )

  @summaries[side].farthest
}

pub spec fn Sides.count_in_reach(self, start: Int, end: Int, reach: Int) -> Int {
  range_list(start, end).count(slot => @is_in_reach(slot, reach))
}

pub spec fn Sides.is_in_reach(self, slot: Int, reach: Int) -> Bool {
  @marked.holds(slot) and @forks.distances.get(slot) is some(distance) and distance <= reach
}

pub fn Sides.count_within(self, side: Size, reach: Int) -> Int {
  claim result == @count_in_reach(@forks.start_of(side), @forks.start_of(side + 1), reach)

  summary = @summaries[side]
  (start, end) = (@forks.starts[side], @forks.starts[side + 1])
  proof count_stops_at(self, start, start, end, reach)
  proof count_stops_at(self, start, end, end, reach)
  if summary.nearest is not some(nearest) or reach < nearest.distance { return 0 }
  if summary.farthest is some(farthest) and farthest.distance <= reach { return summary.mark_count }

  in_reach = @forks.distances[start..end].partition_point(distance => distance <= reach)
  proof count_stops_at(self, start, start + in_reach, end, reach)
  @marked.count_before(start + in_reach) - @marked.count_before(start)
}

fn first_mark(forks: Forks, marked: SlotSet, start: Size, end: Size) -> Mark? {
  proved require is_ordered(forks.nodes, forks.distances, start, end)
  claim is_best(result, :nearest, forks, marked, start, end)

  slot = try marked.first_from(start)
  if slot < end {
    Mark { node: forks.nodes[slot], distance: forks.distances[slot] }
  } else {
    none
  }
}

// The last mark has the greatest distance, but the first mark at that distance wins the tie.
fn farthest_mark(forks: Forks, marked: SlotSet, start: Size, end: Size) -> Mark? {
  proved require is_ordered(forks.nodes, forks.distances, start, end)
  claim is_best(result, :farthest, forks, marked, start, end)

  last = try marked.last_before(end)
  if last < start { return none }

  greatest = forks.distances[last]
  nearer = forks.distances[start..last].partition_point(distance => distance < greatest)
  first_mark(forks, marked, start + nearer, end)
}
