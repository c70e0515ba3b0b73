// Why a piece's center is a centroid, and why its branches and blocks share out its places.
part of plan

spec fn is_middle(piece: [Run], at: Int) -> Bool {
  holds(piece, at) and held(piece, 0, at) == (size_of(piece) - 1) / 2
}

// A subtree that doesn't have the middle place is all on one side of it.
proof fn is_light(tree: Rooted, piece: [Run], middle: Int, at: Int) {
  require tree.is_preorder(), is_middle(piece, middle), tree.has(at), not tree.covers(at, middle)
  claim 2 * held(piece, at, tree.end(at)) <= size_of(piece)

  is_held(piece, 0, middle, place_limit)
  (start, end) = if at > middle { (middle + 1, place_limit) } else { (0, middle) }
  held_splits(piece, start, at, end)
}

proof fn starts_light(tree: Rooted, piece: [Run], middle: Int) {
  require is_connected(tree, piece), is_middle(piece, middle)
  claim has_light_children(tree, piece, middle) and tree.covers(middle, middle)

  prove every child in 1..tree.places.size {
    if tree.parent(child) == middle { 2 * held(piece, child, tree.end(child)) <= size_of(piece) }
  } by {
    is_light(tree, piece, middle, child)
  }
}

proof fn stays_light(tree: Rooted, piece: [Run], middle: Int, at: Int) {
  spec parent = tree.parent(at)

  require is_connected(tree, piece),
    is_middle(piece, middle),
    holds(piece, at),
    tree.covers(at, middle)
  require 2 * held(piece, at, tree.end(at)) <= size_of(piece)

  claim parent < at and holds(piece, parent) and tree.covers(parent, middle)
  claim has_light_children(tree, piece, parent)

  is_all_under_top(tree, piece)
  starts_at_top(piece)
  tree.nests(at)
  tree.goes_down(at, middle)
  prove every child in 1..tree.places.size {
    if tree.parent(child) == parent { 2 * held(piece, child, tree.end(child)) <= size_of(piece) }
  } by {
    is_light(tree, piece, middle, child)
  }
}

spec fn is_half_branch(
  tree: Rooted,
  piece: [Run],
  center: Int,
  runs: [Run],
  entrance: Int,
) -> Bool {
  is_branch(tree, piece, center, runs, entrance)
    and is_connected(tree, runs)
    and has_whole_branches(tree, piece, center, runs)
    and holds(runs, entrance)
    and not holds(runs, center)
    and 2 * size_of(runs) <= size_of(piece)
}

spec fn Branch.is_good(self, tree: Rooted, piece: [Run], center: Int) -> Bool {
  @size == size_of(@runs) and is_half_branch(tree, piece, center, @runs, @entrance)
}

spec fn Draft.is_good(self, tree: Rooted, piece: [Run], center: Int) -> Bool {
  @size == size_of(@runs) <= slot_count
    and are_sorted(@runs)
    and holds(@runs, center)
    and has_whole_branches(tree, piece, center, @runs)
}

// Gates that have run out of room count as having every place.
spec fn Gates.has(self, place: Int) -> Bool {
  @count > lower_gate_count
    or @count > 0 and @places[0] == place
    or @count > 1 and @places[1] == place
}

// Whether a path could leave a block at this place, if the block has it.
spec fn Draft.has_door(self, place: Int) -> Bool {
  not holds(@runs, place)
    or @gates.count <= lower_gate_count and @gates.has(place)
    or every at in 0..place { not holds(@runs, at) }
}

spec fn Draft.holds_gates(self) -> Bool {
  every place in @gates.places { place == 0 or holds(@runs, place) }
}

spec fn Draft.has_doors(self, center: Int, doors: [u32]) -> Bool {
  @gates.count <= lower_gate_count
    and @has_door(center)
    and @holds_gates()
    and every door in doors { @has_door(door) }
}

spec fn Draft.has_exits(self, center: Int, exits: [Exit]) -> Bool {
  @has_door(center) and @holds_gates() and every exit in exits { @has_door(exit.place) }
}

spec fn holders(branches: [Branch], drafts: [Draft], at: Int) -> Int {
  branches.count(branch => holds(branch.runs, at)) + drafts.count(draft => holds(draft.runs, at))
}

spec fn is_division(
  tree: Rooted,
  piece: [Run],
  center: Int,
  branches: [Branch],
  drafts: [Draft],
) -> Bool {
  is_connected(tree, piece)
    and is_centroid(tree, piece, center)
    and drafts.size > 0
    and (every branch in branches { branch.is_good(tree, piece, center) })
    and (every draft in drafts { draft.is_good(tree, piece, center) })
    and every at in 0..place_limit {
      at == center or holders(branches, drafts, at) == Int(holds(piece, at))
    }
}

proof fn is_branch_below(tree: Rooted, piece: [Run], child: Int, runs: [Run]) {
  spec center = tree.parent(child)

  require is_connected(tree, piece), is_centroid(tree, piece, center), tree.has(child), child > 0
  require are_sorted(runs), size_of(runs) == held(piece, child, tree.end(child)), size_of(runs) > 0
  require every at in 0..place_limit {
    holds(runs, at) == (holds(piece, at) and tree.covers(child, at))
  }

  claim is_half_branch(tree, piece, center, runs, child)

  tree.nests(child)
  if not holds(piece, child) {
    prove every at in child..tree.end(child) { not holds(piece, at) } by {
      holds_above(tree, piece, child, at)
    }
  }

  prove every at in 0..place_limit {
    holds(runs, at) == (holds(piece, at) and tree.way(center, at) == child)
  } by {
    tree.goes_down(child, at)
  }

  branch_is_connected(tree, piece, center, runs, child)
}

proof fn is_branch_above(tree: Rooted, piece: [Run], center: Int, runs: [Run]) {
  require is_connected(tree, piece), holds(piece, center), center != top_of(piece)
  require are_sorted(runs), 2 * size_of(runs) <= size_of(piece)
  require every at in 0..place_limit {
    holds(runs, at) == (holds(piece, at) and not tree.covers(center, at))
  }

  claim is_half_branch(tree, piece, center, runs, tree.parent(center))

  tree.nests(center)

  branch_is_connected(tree, piece, center, runs, tree.parent(center))
}

proof fn adds_center(tree: Rooted, piece: [Run], center: Int, before: [Run], after: [Run]) {
  require is_connected(tree, piece),
    holds(piece, center),
    has_whole_branches(tree, piece, center, before)
  require every at in 0..place_limit { holds(after, at) == (holds(before, at) or at == center) }
  claim has_whole_branches(tree, piece, center, after)

  prove every at in 0..place_limit {
    holds(after, at) == (holds(piece, at) and holds(after, tree.way(center, at)))
  }
}

proof fn starts_draft(tree: Rooted, piece: [Run], center: Int, draft: Draft) {
  require is_connected(tree, piece), holds(piece, center)
  require every at in 0..place_limit { holds(draft.runs, at) == (at == center) }
  claim has_whole_branches(tree, piece, center, draft.runs)

  adds_center(tree, piece, center, [], draft.runs)
}

proof fn grows_draft(tree: Rooted, piece: [Run], child: Int, before: [Run], after: [Run]) {
  spec center = tree.parent(child)

  require is_connected(tree, piece), holds(piece, center), tree.has(child), child > 0
  require has_whole_branches(tree, piece, center, before)
  require every at in 0..place_limit {
    holds(after, at) == (holds(before, at) or holds(piece, at) and tree.covers(child, at))
  }

  claim has_whole_branches(tree, piece, center, after)

  prove every at in 0..place_limit {
    holds(after, at) == (holds(piece, at) and holds(after, tree.way(center, at)))
  } by {
    connects(tree, piece, at)
    tree.finds_way(center, at)
    tree.keeps_way(center, at)
    tree.goes_down(child, at)
  }
}

// The regions of a piece's children, which will be the parts from `first`.
spec fn regions_of(
  tree: Rooted,
  piece: Region,
  parent: Int,
  center: Int,
  branches: [Branch],
  drafts: [Draft],
  first: Int,
  first_block: Int,
) -> [Region] {
  opaque

  require is_division(tree, piece.runs, center, branches, drafts), first_block >= 0
  claim result.size == branches.size + drafts.size and piece.is_divided(tree, center, result, first)
  claim every at, child in result {
    child.is_child(tree, piece, center, first + at)
      and child.parent == parent
      and child.above() == center
  }

  claim every at, branch in branches { branch.is_of(result[at]) }
  claim every at, draft in drafts {
    spec child = result[branches.size + at]
    child.runs == draft.runs
      and child.block == first_block + at
      and child.borrows_center == (at > 0)
  }

  centers = piece.centers + [center]
  pieces = range_list(0, branches.size).map(at => Region {
    runs: branches[at].runs,
    path: piece.path + [first + at],
    centers,
    parent,
    entrance: branches[at].entrance,
  })

  blocks = range_list(0, drafts.size).map(at => Region {
    runs: drafts[at].runs,
    path: piece.path + [first + branches.size + at],
    centers,
    parent,
    entrance: center,
    block: first_block + at,
    borrows_center: at > 0,
  })

  prove every at, child in pieces { child.is_child(tree, piece, center, first + at) } by {
    unfold child.is_child(tree, piece, center, first + at)
  }

  prove every at, child in blocks {
    child.is_child(tree, piece, center, first + branches.size + at)
  } by {
    block_is_connected(tree, piece.runs, center, drafts[at].runs)
    unfold child.is_child(tree, piece, center, first + branches.size + at)
  }

  prove every at in 0..place_limit {
    (pieces + blocks).count(child => child.has(at)) == Int(holds(piece.runs, at))
  } by {
    counts_alike(pieces, branches, child => child.has(at), branch => holds(branch.runs, at))
    if at == center {
      prove blocks[1..].count(child => child.has(at)) == 0 and blocks[0].has(at)
    } else {
      counts_alike(blocks, drafts, child => child.has(at), draft => holds(draft.runs, at))
    }
  }

  unfold piece.is_divided(tree, center, pieces + blocks, first)
  pieces + blocks
}

proof fn counts_alike<A: Exact, B: Exact>(a: [A], b: [B], f: fn(A) -> Bool, g: fn(B) -> Bool) {
  require a.size == b.size, every at in 0..a.size { f(a[at]) == g(b[at]) }
  claim a.count(f) == b.count(g)

  if a.size > 0 { counts_alike(a[..a.size - 1], b[..a.size - 1], f, g) }
}
