// Connected sets of places, and how a center divides one. None of this is compiled.
import ../runs { Run, are_sorted, held, holds, place_limit, size_of, starts_at_top, top_of }
import ./rooted { Rooted }

// The places of one part of a plan. `path` has the parts that lead down to it, apart from the whole
// tree, and `centers` has the center above each of those. `block` is -1 for a piece.
pub spec data Region {
  runs: List<Run>,
  path: List<Int> = [],
  centers: List<Int> = [],
  parent: Int = 0,
  entrance: Int = 0,
  block: Int = -1,
  borrows_center: Bool = false,
}

pub spec fn Region.above(self) -> Int { @centers.last() else 0 }

pub spec fn Region.has(self, place: Int) -> Bool {
  holds(@runs, place) and not (@borrows_center and place == @entrance)
}

pub spec fn is_connected(tree: Rooted, runs: [Run]) -> Bool {
  opaque

  claim if result { tree.is_preorder() and are_sorted(runs) and runs.size > 0 }

  tree.is_preorder() and are_sorted(runs) and runs.size > 0 and every at in 0..place_limit {
    if holds(runs, at) {
      tree.has(at) and (at == top_of(runs) or holds(runs, tree.parent(at)))
    }
  }
}

pub proof fn connects(tree: Rooted, runs: [Run], at: Int) {
  require is_connected(tree, runs), holds(runs, at)
  decreases at
  claim tree.has(at) and tree.has(top_of(runs)) and tree.covers(top_of(runs), at)
  claim at == top_of(runs) or holds(runs, tree.parent(at))

  if at != top_of(runs) {
    connects(tree, runs, tree.parent(at))
    tree.covers_parent(top_of(runs), at)
  }
}

// A connected set has every place between one of its own and its top.
pub proof fn holds_above(tree: Rooted, runs: [Run], above: Int, at: Int) {
  require is_connected(tree, runs), holds(runs, at), top_of(runs) <= above, tree.covers(above, at)
  decreases at
  claim holds(runs, above)

  tree.covers_parent(above, at)
  if at != above { holds_above(tree, runs, above, tree.parent(at)) }
}

pub proof fn is_all_under_top(tree: Rooted, runs: [Run]) {
  spec top = top_of(runs)

  require is_connected(tree, runs)

  claim held(runs, top, tree.end(top)) == size_of(runs)
    and held(runs, 0, tree.end(top)) == size_of(runs)

  prove every at in tree.end(top)..place_limit { not holds(runs, at) } by {
    connects(tree, runs, at)
  }
}

pub spec fn has_light_children(tree: Rooted, piece: [Run], center: Int) -> Bool {
  opaque
  every child in 1..tree.places.size {
    if tree.parent(child) == center { 2 * held(piece, child, tree.end(child)) <= size_of(piece) }
  }
}

// Removing a centroid leaves no branch, below it or above, with over half of the piece.
pub spec fn is_centroid(tree: Rooted, piece: [Run], center: Int) -> Bool {
  holds(piece, center)
    and has_light_children(tree, piece, center)
    and 2 * (size_of(piece) - held(piece, center, tree.end(center))) <= size_of(piece)
}

// Whether `runs` is made of whole branches of a piece's center, and perhaps the center itself.
pub spec fn has_whole_branches(tree: Rooted, piece: [Run], center: Int, runs: [Run]) -> Bool {
  opaque
  every at in 0..place_limit {
    holds(runs, at) == (holds(piece, at) and holds(runs, tree.way(center, at)))
  }
}

pub spec fn is_branch(tree: Rooted, piece: [Run], center: Int, runs: [Run], entrance: Int) -> Bool {
  opaque
  every at in 0..place_limit {
    holds(runs, at) == (holds(piece, at) and tree.way(center, at) == entrance)
  }
}

pub proof fn branch_is_connected(
  tree: Rooted,
  piece: [Run],
  center: Int,
  runs: [Run],
  entrance: Int,
) {
  require is_connected(tree, piece), holds(piece, center), holds(piece, entrance), are_sorted(runs)
  require is_branch(tree, piece, center, runs, entrance),
    tree.way(center, entrance) == entrance,
    entrance != center
  claim is_connected(tree, runs) and has_whole_branches(tree, piece, center, runs)
  claim holds(runs, entrance) and not holds(runs, center)

  prove every at in 0..place_limit {
    holds(runs, at) == (holds(piece, at) and holds(runs, tree.way(center, at)))
  } by {
    tree.keeps_way(center, at)
  }

  starts_at_top(runs)
  prove every at in 0..place_limit {
    if holds(runs, at) {
      tree.has(at) and (at == top_of(runs) or holds(runs, tree.parent(at)))
    }
  } by {
    tree.keeps_way(center, at)
  }
}

pub proof fn block_is_connected(tree: Rooted, piece: [Run], center: Int, runs: [Run]) {
  require is_connected(tree, piece), are_sorted(runs), holds(runs, center)
  require has_whole_branches(tree, piece, center, runs)
  claim is_connected(tree, runs)

  starts_at_top(runs)
  prove every at in 0..place_limit {
    if holds(runs, at) {
      tree.has(at) and (at == top_of(runs) or holds(runs, tree.parent(at)))
    }
  } by {
    tree.keeps_way(center, at)
  }
}

// The way from some whole branches to the rest of their piece is through its center.
pub proof fn leaves_by_center(
  tree: Rooted,
  piece: [Run],
  center: Int,
  runs: [Run],
  inside: Int,
  outside: Int,
) {
  require is_connected(tree, piece),
    holds(piece, center),
    has_whole_branches(tree, piece, center, runs)
  require holds(runs, inside), holds(piece, outside), outside == center or not holds(runs, outside)
  claim tree.distance(outside, inside)
    == tree.distance(outside, center) + tree.distance(center, inside)

  tree.is_symmetric(center, outside)
  if outside != center { tree.passes_center(center, outside, inside) }
}

pub proof fn comes_by_entrance(
  tree: Rooted,
  piece: [Run],
  center: Int,
  runs: [Run],
  entrance: Int,
  at: Int,
) {
  require is_connected(tree, piece), holds(piece, center), holds(runs, at)
  require is_branch(tree, piece, center, runs, entrance)
  claim tree.distance(center, at) == tree.distance(center, entrance) + tree.distance(entrance, at)
  claim tree.distance(center, entrance) == (tree.depth(entrance) - tree.depth(center)).abs()

  tree.follows_way(center, at)
}

pub spec fn Region.is_child(self, tree: Rooted, piece: Region, center: Int, part: Int) -> Bool {
  opaque
  is_connected(tree, @runs)
    and has_whole_branches(tree, piece.runs, center, @runs)
    and @path == piece.path + [part]
    and @centers == piece.centers + [center]
    and holds(@runs, @entrance)
    and if @block >= 0 {
      @entrance == center
    } else {
      not @borrows_center
        and not holds(@runs, center)
        and is_branch(tree, piece.runs, center, @runs, @entrance)
        and 2 * size_of(@runs) <= size_of(piece.runs)
    }
}

// Each of a piece's places goes to just one of its children, which are the parts from `first`.
pub spec fn Region.is_divided(
  self,
  tree: Rooted,
  center: Int,
  children: [Region],
  first: Int,
) -> Bool {
  opaque
  is_centroid(tree, @runs, center)
    and (every at, child in children { child.is_child(tree, self, center, first + at) })
    and every place in 0..place_limit {
      children.count(child => child.has(place)) == Int(holds(@runs, place))
    }
}
