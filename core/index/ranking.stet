// The nearest mark and the farthest.
part of index

pub simd fn Index.nearest(self, node: Int) -> Mark? {
  home = @layout.home_of(node)
  @answer(@nearest_in(0, 0, home), 1, home)
}

pub simd fn Index.farthest(self, node: Int) -> Mark? {
  home = @layout.home_of(node)
  @answer(@farthest_in(0, 0, home), -1, home)
}

// Allows for the latest change. `sign` is what the ranks' distances have been multiplied by.
inline fn Index.answer(self, entered: W.Rank, sign: i8, home: Home<W>) -> Mark? {
  var rank = entered
  match @latest {
    :nothing => {}
    :marked(node) => rank = min(rank, W.rank(sign * @distance_to(node, home), node))
    :unmarked(node) => if W.node_of(rank) == node {
      rank = @best_without(@layout.home_of(node), sign, 0, 0, home)
    }
  }

  if W.is_absent(rank) { return none }
  Mark { node: W.node_of(rank), distance: sign * W.distance_of(rank) }
}

// Ranks the mark of a part that's nearest to one of its homes. `level` is the part's.
inline fn Index.nearest_in(self, part: Int, level: Size, home: Home<W>) -> W.Rank {
  block = @layout.blocks[home.block()]
  detours = home.detours()
  var best = W.absent(), at = part

  @layout.prefetch_route(home.block())
  marks = @marks[home.block()] & home.neighborhood()
  if marks != 0 { block.prefetch(home.neighborhood()) }

  // A mark in the node's own branch seems farther by way of the center, which does no harm.
  for step in @layout.route(home.block())[level..] {
    best = min(best, @nearest_ranks[at] + W.rank(step.distance(detours), 0))
    at = step.part()
  }

  block.each_mark(home.slot(), marks, (distance, node) => {
    best = min(best, W.rank(distance, node))
  })

  best
}

// The same for the farthest, whose rank has its distance negated.
inline fn Index.farthest_in(self, part: Int, level: Size, home: Home<W>) -> W.Rank {
  block = @layout.blocks[home.block()]
  detours = home.detours()
  var best = W.absent(), at = part
  for step in @layout.route(home.block())[level..] {
    (piece, child, away) = (@parts[at], step.part(), W.rank(step.distance(detours), 0))
    own = @outer.at(child).farthest
    if own != piece.inner.farthest { return min(best, piece.inner.farthest - away) }

    var others = @outer.over(piece.first_child.int(), child)
    others.add(@outer.over(child + 1, piece.end_child.int()))
    best = min(best, others.farthest - away)

    // No mark in the node's own branch is farther than it would be by way of the center.
    if best <= own - away { return best }
    at = child
  }

  block.each_mark(home.slot(), @marks[home.block()], (distance, node) => {
    best = min(best, W.rank(-distance, node))
  })

  best
}

// Ranks the best mark of a part from one of its homes, apart from the mark at `gone`.
// allow(may-not-terminate): each call is a level further down the route to `gone`
fn Index.best_without(
  self,
  gone: Home<W>,
  sign: i8,
  part: Int,
  first_level: Size,
  home: Home<W>,
) -> W.Rank {
  route = @layout.route(home.block())
  var best = W.absent(), at = part
  for level in first_level..route.size {
    (start, end) = (@parts[at].first_child.int(), @parts[at].end_child.int())
    own = route[level].part()
    var stale = @layout.step_at(gone.block(), level).part()
    if not start <= stale < end { stale = own }

    var others = @outer.over(start, min(own, stale))
    others.add(@outer.over(max(own, stale) + 1, end))
    away = W.rank(sign * route[level].distance(home.detours()), 0)
    if stale != own {
      others.add(@outer.over(min(own, stale) + 1, max(own, stale)))
      beyond = @best_without(gone, sign, stale, level + 1, @parts[stale].entry)
      best = min(best, away + W.rank(sign * @parts[stale].entry_length.int(), 0) + beyond)
    }

    best = min(best, away + if sign > 0 { others.nearest } else { others.farthest })
    at = own
  }

  var marks = @marks[home.block()]
  if gone.block() == home.block() { marks &= ~(u64(1) << gone.slot()) }
  @layout.blocks[home.block()].each_mark(home.slot(), marks, (distance, node) => {
    best = min(best, W.rank(sign * distance, node))
  })

  best
}
