// Splits a tree at its center, then each piece at its own, and so on until every node is a center.
import ./links { Place }
import ./pieces { Member }

// `above` is the position of the center whose removal left this one's piece.
type Center { node: u32, above: u32? }

// The centers in the order that they were found, and each node's position in that list.
pub type Centers { found: List<Center>, positions: List<u32> }

type Unsplit { piece: List<Place>, above: u32? }

// Calls visit for each center, with the nodes of its piece in groups: the center by itself, and
// then each branch. The path between nodes of different groups goes through that center.
pub fn decompose(take tree: List<Place>, visit: fn(take List<List<Member>>)) -> Centers {
  var found = List<Center>(), positions = List.filled(tree.size, u32(0))
  var waiting = List<Unsplit>()
  if not tree.is_empty() { waiting.push(Unsplit { piece: tree, above: none }) }

  while waiting.pop() is some(Unsplit { piece, above }) {
    center = pieces.find_center(piece)
    position = u32(found.size)
    found.push(Center { node: piece[center].node, above })
    positions[piece[center].node] = position

    var groups: List<List<Member>> = [[Member { node: piece[center].node, distance: 0 }]]
    for branch in pieces.branches(piece, center) {
      groups.push(branch.members)
      waiting.push(Unsplit { piece: branch.piece, above: position })
    }

    visit(groups)
  }

  Centers { found, positions }
}

// Returns the centers of the larger pieces that a node was in, starting with the smallest piece.
pub fn Centers.above(self, node: Size) -> List<Int> {
  var nodes = List<Int>(), at = @positions[node]
  while @found[at].above is some(next) {
    nodes.push(@found[next].node)
    at = next
  }

  nodes
}
