// Why the counting sort in Routes.new gives each node exactly its own slots.
part of routes

// How many of the slots before `end` are this node's.
spec fn times_before(nodes: [u32], node: Int, end: Int) -> Int {
  claim result >= 0

  if end <= 0 or end > nodes.size { return 0 }
  times_before(nodes, node, end - 1) + Int(nodes[end - 1] == node)
}

// Where a node's stops end, which is where the next node's begin.
spec fn end_of(nodes: [u32], node: Int) -> Int {
  claim result >= 0

  if node < 0 { return 0 }
  end_of(nodes, node - 1) + times_before(nodes, node, nodes.size)
}

// Where the stop for a slot goes.
spec fn place_of(nodes: [u32], slot: Int) -> Int {
  if 0 <= slot < nodes.size {
    end_of(nodes, nodes[slot]) - times_before(nodes, nodes[slot], slot + 1)
  } else {
    -1
  }
}

// The slots before `done` have their stops.
spec fn is_filled(forks: Forks, node_count: Int, starts: [Size], stops: [Stop], done: Int) -> Bool {
  0 <= done <= forks.nodes.size
    and starts.size == node_count + 1
    and (every node in 0..starts.size {
      starts[node] == end_of(forks.nodes, node) - times_before(forks.nodes, node, done)
    })
    and (every node in 0..starts.size {
      every at in starts[node]..end_of(forks.nodes, node) {
        at < stops.size and stops[at].belongs_to(node, forks)
      }
    })
    and every slot in 0..done {
      0 <= place_of(forks.nodes, slot) < stops.size
        and stops[place_of(forks.nodes, slot)].slot_in(forks) == slot
    }
}

proof fn ends_rise(nodes: [u32], last: Int) {
  claim every later in -1..=last {
    every node in -1..later { end_of(nodes, node) <= end_of(nodes, later) }
  }
}

// A slot's stop is among its node's, and in the part that's filled once the slot is done.
proof fn place_is_inside(nodes: [u32], slot: Int, done: Int) {
  require 0 <= slot < done <= nodes.size

  spec node = nodes[slot]
  claim end_of(nodes, node - 1)
    <= end_of(nodes, node) - times_before(nodes, node, done)
    <= place_of(nodes, slot)
    < end_of(nodes, node)
}

proof fn fills_one(
  forks: Forks,
  node_count: Int,
  starts: [Size],
  stops: [Stop],
  slot: Int,
  stop: Stop,
) {
  require is_filled(forks, node_count, starts, stops, slot), slot < forks.nodes.size
  require stop.belongs_to(forks.nodes[slot], forks), stop.slot_in(forks) == slot
  require forks.nodes[slot] <= node_count, 0 < starts[forks.nodes[slot]] <= stops.size

  spec nodes = forks.nodes
  spec at = starts[nodes[slot]] - 1
  claim is_filled(
    forks,
    node_count,
    starts.with_item_at(nodes[slot], at),
    stops.with_item_at(at, stop),
    slot + 1,
  )

  ends_rise(nodes, node_count)
  place_is_inside(nodes, slot, slot + 1)
  prove every node in 0..starts.size { end_of(nodes, node - 1) <= starts[node] }

  prove every earlier in 0..slot { place_of(nodes, earlier) != at } by {
    place_is_inside(nodes, earlier, slot)
  }
}
