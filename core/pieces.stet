// Splits one connected piece of the tree at its center. A piece is a list of places in preorder,
// whose subtree sizes count only the piece's own nodes.
import ./links { Preorder }

pub data Place { node: u32, subtree_size: u32, depth: Int, parent_depth: Int }

pub fn whole(tree: Preorder) -> List<Place> {
  List.filled_by(tree.places.size, at => {
    place = tree.places[at]
    (depth, parent_depth) = (tree.depths[at], tree.depths[place.parent])
    Place { node: place.node, subtree_size: place.end - u32(at), depth, parent_depth }
  })
}

pub type Distance = Int where it >= 0

// A node, and its distance from a center.
pub data Member { node: u32, distance: Distance }

// One of the smaller pieces around a center, with the distance of each of its nodes from there.
pub data Branch { piece: List<Place>, members: List<Member> }

// Less than half of the piece is outside this node's subtree, and no later subtree has over half.
pub spec fn is_center(piece: [Place], at: Int) -> Bool {
  0 <= at < piece.size
    and 2 * piece[at].subtree_size > piece.size
    and every later in at + 1..piece.size { 2 * piece[later].subtree_size <= piece.size }
}

// Returns the position of a centroid.
pub fn find_center(piece: [Place]) -> Size {
  claim is_center(piece, result)

  piece.find_last_where(place => 2 * Int(place.subtree_size) > piece.size)
    else panic("the subtree of a piece's first node is the whole piece")
}

// Returns the branches that are left when the center is removed.
pub fn branches(piece: [Place], center: Size) -> List<Branch> {
  proved require is_center(piece, center)
  claim every branch in result { 2 * branch.piece.size <= piece.size }

  // Nothing but the center is left out. That the first subtree is the whole piece is only tested.
  claim if piece[0].subtree_size == piece.size {
    result.sum(branch => branch.piece.size) >= piece.size - 1
  }

  members = measure_from(piece, center)
  end = center + Int(piece[center].subtree_size)
  var found = List<Branch>()
  if center > 0 {
    rest = without_subtree(piece, center, end)
    found.push(Branch { piece: rest, members: members[..center] + members[end..] })
  }

  var child = center + 1
  while child < end {
    invariant if center > 0 or end == piece.size {
      found.sum(branch => branch.piece.size) == piece.size - 1 - (end - child)
    }

    next = child + Int(piece[child].subtree_size)
    found.push(Branch { piece: piece[child..next], members: members[child..next] })
    child = next
  }

  found
}

// The path between two places turns at their deepest common ancestor. In preorder, that's the
// shallowest parent of the places after the first, up to and including the second.
fn measure_from(piece: [Place], center: Size) -> List<Member> {
  var members = piece.map(place => Member { node: place.node, distance: 0 })
  center_depth = piece[center].depth

  var turn = center_depth
  for at in reverse 0..center {
    turn = min(turn, piece[at + 1].parent_depth)
    members[at].distance = (center_depth - turn) + (piece[at].depth - turn)
  }

  turn = center_depth
  for at in center + 1..piece.size {
    turn = min(turn, piece[at].parent_depth)
    members[at].distance = (center_depth - turn) + (piece[at].depth - turn)
  }

  members
}

fn without_subtree(piece: [Place], start: Size, end: Size) -> List<Place> {
  var rest = piece[..start] + piece[end..]
  for at in 0..start {
    is_ancestor = at + Int(rest[at].subtree_size) > start
    if is_ancestor { rest[at].subtree_size -= u32(end - start) }
  }

  rest
}
