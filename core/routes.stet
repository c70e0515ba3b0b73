// Lists the forks that each node is in.
part lemmas/routes

import ./forks { Forks }

// One fork that a node is in: its side, its position in that side and its distance from the center.
pub data Stop { side: u32, position: u32, distance: Int }

pub fn Stop.far_side(self) -> u32 { @side ^ 1 }

// Each node's stops, side by side, so that a question reads them in one sweep.
pub type Routes { starts: List<Size>, stops: List<Stop> }

pub spec fn Stop.slot_in(self, forks: Forks) -> Int {
  if @side < forks.starts.size { forks.starts[@side] + @position } else { -1 }
}

// Whether a stop gives one of this node's slots, and the distance that's recorded there.
pub spec fn Stop.belongs_to(self, node: Int, forks: Forks) -> Bool {
  spec slot = @slot_in(forks)
  @side + 1 < forks.starts.size
    and slot < forks.starts[@side + 1]
    and forks.nodes[slot] == node
    and forks.distances[slot] == @distance
}

pub spec fn Routes.stops_of(self, node: Int) -> [Stop] {
  if 0 <= node and node + 1 < @starts.size and @starts[node] <= @starts[node + 1] <= @stops.size {
    @stops[@starts[node]..@starts[node + 1]]
  } else {
    []
  }
}

// Each node's stops are its own slots, and all of them.
pub spec fn Routes.matches(self, forks: Forks, node_count: Int) -> Bool {
  (every node in 0..node_count {
    every stop in @stops_of(node) { stop.belongs_to(node, forks) }
  })
    and every slot, node in forks.nodes {
      node >= node_count or any stop in @stops_of(node) { stop.slot_in(forks) == slot }
    }
}

pub fn Routes.new(forks: Forks, node_count: Size) -> Routes {
  claim result.matches(forks, node_count)

  // Each node's number begins as the end of its stops, and moves back as they're filled in.
  var starts = ends_of_stops(forks.nodes, node_count)
  var stops = List.filled(forks.nodes.size, Stop { side: 0, position: 0, distance: 0 })
  for side in 0..forks.starts.size - 1 {
    first = forks.starts[side]
    for slot in first..forks.starts[side + 1] {
      // Each earlier slot has its stop, among those of its own node.
      invariant is_filled(forks, node_count, starts, stops, slot)

      node = forks.nodes[slot]
      stop = Stop { side: u32(side), position: u32(slot - first), distance: forks.distances[slot] }
      spec starts_before = starts
      spec stops_before = stops
      starts[node] -= 1
      stops[starts[node]] = stop
      proof fills_one(forks, node_count, starts_before, stops_before, slot, stop)
    }
  }

  Routes { starts, stops }
}

fn ends_of_stops(nodes: [u32], node_count: Size) -> List<Size> {
  claim result.size == node_count + 1
  claim every node, end in result { end == end_of(nodes, node) }

  var ends = List.filled(node_count + 1, Size(0))
  for slot, node in nodes {
    invariant every other, count in ends { count == times_before(nodes, other, slot) }

    ends[node] += 1
  }

  for node in 0..node_count {
    invariant every done in 0..=node { ends[done] == end_of(nodes, done) }

    ends[node + 1] += ends[node]
  }

  ends
}

// Returns a node's stops, starting with the smallest fork.
pub fn Routes.from(self, node: Size) -> [Stop] {
  claim result == @stops_of(node)

  @stops[@starts[node]..@starts[node + 1]]
}
