// The marks on each side of each fork. Every distance here is from the fork's center.
import ./forks { Forks }
import ./slot_set { SlotSet }

// A marked node, and how far away it is.
pub data Mark { node: Int, distance: Int }

// Whether a is the better answer to "which is nearest?". A tie goes to the node listed first.
pub fn is_nearer(a: Mark, b: Mark) -> Bool {
  a.distance < b.distance or (a.distance == b.distance and a.node < b.node)
}

// Whether a is the better answer to "which is farthest?". Ties go the same way.
pub fn is_farther(a: Mark, b: Mark) -> Bool {
  a.distance > b.distance or (a.distance == b.distance and a.node < b.node)
}

// A side has the slots from start up to end. It keeps its answers ready, so that most questions
// never read those slots.
type Side {
  start: Size,
  end: Size,
  mark_count: Size = 0,
  nearest: Mark? = none,
  farthest: Mark? = none,
}

// `nodes` and `distances` have an item for each slot, in the order that Forks gives.
pub type Sides { sides: List<Side>, nodes: List<u32>, distances: List<Int>, marked: SlotSet }

pub fn Sides.new(take forks: Forks) -> Sides {
  Forks { starts, nodes, distances } = take forks
  sides = List.filled_by(starts.size - 1, at => Side { start: starts[at], end: starts[at + 1] })
  marked = SlotSet.new(nodes.size)
  Sides { sides, nodes, distances, marked }
}

// Marks the node at a position in a side. It mustn't be marked there yet.
pub fn Sides.mark(edit self, index: Size, position: Size, mark: Mark) {
  edit side = @sides[index]
  @marked.add(side.start + position)
  side.mark_count += 1
  if side.nearest is not some(nearest) or is_nearer(mark, nearest) { side.nearest = mark }
  if side.farthest is not some(farthest) or is_farther(mark, farthest) { side.farthest = mark }
}

// Removes the mark at a position in a side.
pub fn Sides.unmark(edit self, index: Size, position: Size, node: Int) {
  side = @sides[index]
  @marked.remove(side.start + position)
  @sides[index].mark_count -= 1
  if side.nearest?.node == node { @sides[index].nearest = @first_mark_in(side.start, side.end) }
  if side.farthest?.node == node { @sides[index].farthest = @farthest_in(side.start, side.end) }
}

pub fn Sides.nearest(self, index: Size) -> Mark? { @sides[index].nearest }

pub fn Sides.farthest(self, index: Size) -> Mark? { @sides[index].farthest }

pub fn Sides.count_within(self, index: Size, reach: Int) -> Int {
  side = @sides[index]
  if side.nearest is not some(nearest) or reach < nearest.distance { return 0 }
  if side.farthest is some(farthest) and farthest.distance <= reach { return side.mark_count }

  in_reach = @distances[side.start..side.end].partition_point(distance => distance <= reach)
  @marked.count_before(side.start + in_reach) - @marked.count_before(side.start)
}

// The last mark has the greatest distance, but the first mark at that distance wins the tie.
fn Sides.farthest_in(self, start: Size, end: Size) -> Mark? {
  last = try @marked.last_before(end)
  if last < start { return none }

  nearer = @distances[start..last].partition_point(distance => distance < @distances[last])
  @first_mark_in(start + nearer, end)
}

fn Sides.first_mark_in(self, start: Size, end: Size) -> Mark? {
  slot = try @marked.first_from(start)
  if slot < end { Mark { node: @nodes[slot], distance: @distances[slot] } } else { none }
}
