// Splits one connected piece of the tree at its center. A piece is a list of places in preorder,
// whose subtree sizes count only the piece's own nodes.
import ./links { Place }

// Returns the position of a centroid: the last node whose subtree has over half of the piece. So
// less than half is outside its subtree, and no subtree below it has more than half.
pub fn find_center(piece: [Place]) -> Size {
  piece.find_last_where(place => 2 * Int(place.subtree_size) > piece.size)
    else panic("the subtree of a piece's first node is the whole piece")
}

// Returns the pieces that are left when the center is removed.
pub fn branches(piece: [Place], center: Size) -> List<List<Place>> {
  end = center + Int(piece[center].subtree_size)
  var found = List<List<Place>>()
  if center > 0 { found.push(without_subtree(piece, center, end)) }

  var child = center + 1
  while child < end {
    next_child = child + Int(piece[child].subtree_size)
    found.push(copy piece[child..next_child])
    child = next_child
  }

  found
}

fn without_subtree(piece: [Place], start: Size, end: Size) -> List<Place> {
  var rest = piece[..start] + piece[end..]
  for at in 0..start {
    is_ancestor = at + Int(rest[at].subtree_size) > start
    if is_ancestor { rest[at].subtree_size -= u32(end - start) }
  }

  rest
}
