// Arranges each center's groups of nodes into forks. A fork has two sides, and the path from any
// node on one side to any on the other goes through the center. Any two nodes of the tree face each
// other across exactly one fork. So a question about a node only has to look at the far side of
// each fork that the node is in, where it meets every other node once, at its true distance.
import ./pieces { Distance, Member }

// Fork f has the sides 2f and 2f + 1. Side s has the slots from starts[s] up to starts[s + 1],
// and a slot is a position in the other two lists. A side is in order of distance from its center,
// and then of node.
pub type Forks {
  pub readonly starts: List<Size>,
  pub readonly nodes: List<u32>,
  pub readonly distances: List<Distance>,
}
  claim @distances.size == @nodes.size
  claim @starts.size >= 1 and @starts[0] == 0 and @starts[@starts.size - 1] == @nodes.size
  claim every later in 0..@starts.size {
    every side in 0..later { @starts[side] <= @starts[later] }
  }
  claim every side in 0..@starts.size - 1 {
    is_ordered(@nodes, @distances, @starts[side], @starts[side + 1])
  }

pub spec fn Forks.start_of(self, side: Int) -> Int {
  if side < 0 { 0 } else { @starts.get(side) else @nodes.size }
}

pub spec fn is_ordered(nodes: [u32], distances: [Distance], start: Int, end: Int) -> Bool {
  0 <= start and end <= nodes.size and end <= distances.size and every b in start..end {
    every a in start..b {
      distances[a] < distances[b] or (distances[a] == distances[b] and nodes[a] <= nodes[b])
    }
  }
}

spec fn is_sorted(members: [Member]) -> Bool {
  every b in 0..members.size {
    every a in 0..b { not comes_before(members[b], members[a]) }
  }
}

pub fn Forks.new() -> Forks { Forks { starts: [0], nodes: [], distances: [] } }

// Makes a fork of the two smallest groups and joins them, until one group is left. As in a Huffman
// code, a large group is then in few forks, so that even a center with a million branches puts each
// node in only logarithmically many.
pub fn Forks.add_center(edit self, take groups: List<List<Member>>) {
  for edit group in groups { group.sort_with(comes_before) }

  var unjoined = Heap.of(groups, is_smaller)
  while unjoined.pop(is_smaller) is some(first) and unjoined.pop(is_smaller) is some(second) {
    invariant every group in unjoined.items() { is_sorted(group) }
    decreases unjoined.size

    @add_side(first)
    @add_side(second)
    if not unjoined.is_empty() { unjoined.push(merged(first, second), is_smaller) }
  }
}

fn Forks.add_side(edit self, members: [Member]) {
  proved require is_sorted(members)

  for member in members {
    @nodes.push(member.node)
    @distances.push(member.distance)
  }

  @starts.push(@nodes.size)
}

fn is_smaller(a: List<Member>, b: List<Member>) -> Bool { a.size < b.size }

fn comes_before(a: Member, b: Member) -> Bool { (a.distance, a.node) < (b.distance, b.node) }

fn merged(first: [Member], second: [Member]) -> List<Member> {
  proved require is_sorted(first) and is_sorted(second)
  claim is_sorted(result) and is_permutation(result, first + second)

  var all = List<Member>(), i = 0, j = 0
  all.reserve(first.size + second.size)
  while i < first.size and j < second.size {
    invariant is_sorted(all) and is_permutation(all, first[..i] + second[..j])
    invariant every member in all {
      (i == first.size or not comes_before(first[i], member))
        and (j == second.size or not comes_before(second[j], member))
    }

    if comes_before(second[j], first[i]) {
      all.push(second[j])
      j += 1
    } else {
      all.push(first[i])
      i += 1
    }
  }

  all.extend(first[i..])
  all.extend(second[j..])
  all
}
