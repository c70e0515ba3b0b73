// Splits a tree at its center, then each piece at its own, and so on until every node is a center.
import ./pieces { Member, Place }

// `above` is the position of the center whose removal left this one's piece.
type Center { node: u32, above: u32?, piece_size: ProofOnly<Int> }

// The centers in the order that they were found, and each node's position in that list.
pub type Centers { found: List<Center>, positions: List<u32> }
  claim every center in @found { 1 <= center.piece_size <= @positions.size }
  claim every center in @found { is_halved(center.piece_size, center.above, @found) }

// A piece is at most half the size of the one that it was split from.
spec fn is_halved(piece_size: Int, above: u32?, found: [Center]) -> Bool {
  if above is some(at) { at < found.size and 2 * piece_size <= found[at].piece_size }
}

pub spec fn Centers.node_count(self) -> Int { @positions.size }

type Unsplit { piece: List<Place>, above: u32? }

// Calls visit for each center, with the nodes of its piece in groups: the center by itself, and
// then each branch. The path between nodes of different groups goes through that center.
pub fn decompose(take tree: List<Place>, visit: fn(take List<List<Member>>)) -> Centers {
  claim result.node_count() == (old tree).size

  var found = List<Center>(), positions = List.filled(tree.size, u32(0))
  var waiting = List<Unsplit>()
  if not tree.is_empty() { waiting.push(Unsplit { piece: tree, above: none }) }

  while waiting.pop() is some(Unsplit { piece, above }) {
    invariant every center in found { 1 <= center.piece_size <= positions.size }
    invariant every center in found { is_halved(center.piece_size, center.above, found) }
    invariant every next in waiting {
      next.piece.size <= positions.size and is_halved(next.piece.size, next.above, found)
    }

    center = pieces.find_center(piece)
    position = u32(found.size)
    found.push(Center { node: piece[center].node, above, piece_size: proof_only(piece.size) })
    positions[piece[center].node] = position

    var groups: List<List<Member>> = [[Member { node: piece[center].node, distance: 0 }]]
    for branch in pieces.branches(piece, center) {
      groups.push(branch.members)
      waiting.push(Unsplit { piece: branch.piece, above: position })
    }

    visit(groups)
  }

  Centers { found, positions }
}

// Returns the centers of the larger pieces that a node was in, starting with the smallest piece.
pub fn Centers.above(self, node: Size) -> List<Int> {
  claim 1 << result.size <= @node_count()

  var nodes = List<Int>(), at = @positions[node]
  while @found[at].above is some(next) {
    invariant if at < @found.size { 1 << nodes.size <= @found[at].piece_size }

    nodes.push(@found[next].node)
    at = next
  }

  nodes
}
