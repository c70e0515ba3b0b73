// The marks on each side of each fork. Every distance here is from the fork's center.
import ./forks { Forks }
import ./routes { Stop }
import ./slot_set { SlotSet }

// A marked node, and how far away it is.
pub data Mark { node: Int, distance: Int }

// Whether a is the better answer to "which is nearest?". A tie goes to the node listed first.
pub fn is_nearer(a: Mark, b: Mark) -> Bool {
  a.distance < b.distance or (a.distance == b.distance and a.node < b.node)
}

// Whether a is the better answer to "which is farthest?". Ties go the same way.
pub fn is_farther(a: Mark, b: Mark) -> Bool {
  a.distance > b.distance or (a.distance == b.distance and a.node < b.node)
}

// A side keeps its answers ready, so that most questions never read its slots.
type Summary { mark_count: Size = 0, nearest: Mark? = none, farthest: Mark? = none }

pub type Sides { pub readonly forks: Forks, marked: SlotSet, summaries: List<Summary> }

pub fn Sides.new(take forks: Forks) -> Sides {
  summaries = List.filled(forks.starts.size - 1, Summary {})
  marked = SlotSet.new(forks.nodes.size)
  Sides { forks, marked, summaries }
}

// Marks a node at one of its stops. It mustn't be marked there yet.
pub fn Sides.mark(edit self, node: Int, stop: Stop) {
  @marked.add(@forks.starts[stop.side] + stop.position)

  mark = Mark { node, distance: stop.distance }
  edit summary = @summaries[stop.side]
  summary.mark_count += 1
  if summary.nearest is not some(best) or is_nearer(mark, best) { summary.nearest = mark }
  if summary.farthest is not some(best) or is_farther(mark, best) { summary.farthest = mark }
}

// Removes a node's mark at one of its stops.
pub fn Sides.unmark(edit self, node: Int, stop: Stop) {
  (start, end) = (@forks.starts[stop.side], @forks.starts[Int(stop.side) + 1])
  @marked.remove(start + stop.position)

  edit summary = @summaries[stop.side]
  summary.mark_count -= 1
  if summary.nearest?.node == node { summary.nearest = first_mark(@forks, @marked, start, end) }
  if summary.farthest?.node == node {
    summary.farthest = farthest_mark(@forks, @marked, start, end)
  }
}

pub fn Sides.nearest(self, side: Size) -> Mark? { @summaries[side].nearest }

pub fn Sides.farthest(self, side: Size) -> Mark? { @summaries[side].farthest }

pub fn Sides.count_within(self, side: Size, reach: Int) -> Int {
  summary = @summaries[side]
  if summary.nearest is not some(nearest) or reach < nearest.distance { return 0 }
  if summary.farthest is some(farthest) and farthest.distance <= reach { return summary.mark_count }

  (start, end) = (@forks.starts[side], @forks.starts[side + 1])
  in_reach = @forks.distances[start..end].partition_point(distance => distance <= reach)
  @marked.count_before(start + in_reach) - @marked.count_before(start)
}

fn first_mark(forks: Forks, marked: SlotSet, start: Size, end: Size) -> Mark? {
  slot = try marked.first_from(start)
  if slot < end {
    Mark { node: forks.nodes[slot], distance: forks.distances[slot] }
  } else {
    none
  }
}

// The last mark has the greatest distance, but the first mark at that distance wins the tie.
fn farthest_mark(forks: Forks, marked: SlotSet, start: Size, end: Size) -> Mark? {
  last = try marked.last_before(end)
  if last < start { return none }

  greatest = forks.distances[last]
  nearer = forks.distances[start..last].partition_point(distance => distance < greatest)
  first_mark(forks, marked, start + nearer, end)
}
