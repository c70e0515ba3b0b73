// Arranges each center's groups of nodes into forks. A fork has two sides, and the path from any
// node on one side to any on the other goes through the center. Any two nodes of the tree face each
// other across exactly one fork. So a question about a node only has to look at the far side of
// each fork that the node is in, where it meets every other node once, at its true distance.
import ./pieces { Member }

// Fork f has the sides 2f and 2f + 1. Side s has the slots from starts[s] up to starts[s + 1],
// and a slot is a position in the other two lists. A side is in order of distance from its center,
// and then of node.
pub data Forks { starts: List<Size>, nodes: List<u32>, distances: List<Int> }

pub fn Forks.new() -> Forks { Forks { starts: [0], nodes: [], distances: [] } }

// Makes a fork of the two smallest groups and joins them, until one group is left. As in a Huffman
// code, a large group is then in few forks, so that even a center with a million branches puts each
// node in only logarithmically many.
pub fn Forks.add_center(edit self, take groups: List<List<Member>>) {
  for edit group in groups { group.sort_with(comes_before) }

  var unjoined = Heap.of(groups, is_smaller)
  while unjoined.pop(is_smaller) is some(first) and unjoined.pop(is_smaller) is some(second) {
    @add_side(first)
    @add_side(second)
    if not unjoined.is_empty() { unjoined.push(merged(first, second), is_smaller) }
  }
}

fn Forks.add_side(edit self, members: [Member]) {
  for member in members {
    @nodes.push(member.node)
    @distances.push(member.distance)
  }

  @starts.push(@nodes.size)
}

fn is_smaller(a: List<Member>, b: List<Member>) -> Bool { a.size < b.size }

fn comes_before(a: Member, b: Member) -> Bool { (a.distance, a.node) < (b.distance, b.node) }

fn merged(first: [Member], second: [Member]) -> List<Member> {
  var all = List<Member>(), i = 0, j = 0
  all.reserve(first.size + second.size)
  while i < first.size and j < second.size {
    if comes_before(second[j], first[i]) {
      all.push(second[j])
      j += 1
    } else {
      all.push(first[i])
      i += 1
    }
  }

  all.extend(first[i..])
  all.extend(second[j..])
  all
}

// One fork that a node is in: its side, its position in that side and its distance from the center.
pub data Stop { side: u32, position: u32, distance: Int }

pub fn Stop.far_side(self) -> u32 { @side ^ 1 }

// Each node's stops, side by side, so that a question reads them in one sweep.
pub type Routes { starts: List<Size>, stops: List<Stop> }

pub fn Routes.new(forks: Forks, node_count: Size) -> Routes {
  // Each node's number begins as the end of its stops, and moves back as they're filled in.
  var starts = List.filled(node_count + 1, Size(0))
  for node in forks.nodes { starts[node] += 1 }
  for node in 0..node_count { starts[node + 1] += starts[node] }

  var stops = List.filled(forks.nodes.size, Stop { side: 0, position: 0, distance: 0 })
  for side in 0..forks.starts.size - 1 {
    first = forks.starts[side]
    for slot in first..forks.starts[side + 1] {
      edit start = starts[forks.nodes[slot]]
      start -= 1
      stops[start] = Stop {
        side: u32(side),
        position: u32(slot - first),
        distance: forks.distances[slot],
      }
    }
  }

  Routes { starts, stops }
}

// Returns a node's stops, starting with the smallest fork.
pub fn Routes.from(self, node: Size) -> [Stop] { @stops[@starts[node]..@starts[node + 1]] }
