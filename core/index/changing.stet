// Marking and unmarking. A change only starts to load its node's home, and is entered when the next
// one is made, so that neither has to wait for it. Each question allows for the latest change.
part of index

// Marks a node that has no mark.
pub fn Index.mark(edit self, node: u32) {
  @layout.prefetch_home(node)
  @enter(replace(edit @latest, :marked(node)))
}

// Removes the mark of a node that has one.
pub fn Index.unmark(edit self, node: u32) {
  @layout.prefetch_home(node)
  @enter(replace(edit @latest, :unmarked(node)))
}

fn Index.enter(edit self, change: Change) {
  match change {
    :nothing => {}
    :marked(node) => @enter_mark(node)
    :unmarked(node) => @enter_unmark(node)
  }
}

simd fn Index.enter_mark(edit self, node: u32) {
  home = @begin_change(node, 1)
  (route, detours) = (@layout.route(home.block()), home.detours())

  var improved: u64 = 0
  for level, step in reverse route {
    @census.prefetch(step.part())
    @parts.prefetch(step.part())
    (seen, before) = (Extremes<W>.of(step.distance(detours), node), @outer.at(step.part()))
    improved |= bit_if((seen.nearest < before.nearest) | (seen.farthest < before.farthest), level)
  }

  each_bit(improved, level => {
    (parent, part) = (parent_at(route, level), route[level].part())
    var seen = Extremes<W>.of(route[level].distance(detours), node)
    seen.add(@outer.at(part))
    edit piece = @parts[parent]
    piece.inner.add(seen)
    @nearest_ranks[parent] = piece.inner.nearest
    @outer.set(part, seen, piece.first_child.int(), piece.end_child.int())
  })
}

simd fn Index.enter_unmark(edit self, node: u32) {
  home = @begin_change(node, -1)
  var stale: u64 = 0
  for level, step in reverse @layout.route(home.block()) {
    @census.prefetch(step.part())
    @parts.prefetch(step.part())
    before = @outer.at(step.part())
    was_extreme = (W.node_of(before.nearest) == node) | (W.node_of(before.farthest) == node)
    stale |= bit_if(was_extreme, level)
  }

  // A part's extremes are found from those below it, so the lowest are replaced first.
  while stale != 0 {
    level = stale.bit_width() - 1
    stale ^= u64(1) << level
    route = @layout.route(home.block())
    (parent, part) = (parent_at(route, level), route[level].part())
    @replace_extremes(parent, part, level + 1, node)
  }
}

// Changes a node's bit and its counts. The census works while the node's route is loading.
inline fn Index.begin_change(edit self, node: u32, amount: i8) -> Home<W> {
  home = @layout.home_of(node)
  @layout.prefetch_route(home.block())
  @marks.prefetch(home.block())
  @census.catch_up(@layout)
  @marks[home.block()] ^= u64(1) << home.slot()
  @census.note(home, amount)
  home
}

// Finds the extremes of part `at` again, now that one of them has gone.
inline fn Index.replace_extremes(edit self, parent: Int, at: Int, level: Size, gone: u32) {
  var seen = Extremes<W>.absent()
  part = @parts[at]
  is_empty = if part.is_block() {
    @marks[part.entry.block()] == 0
  } else {
    W.is_absent(part.inner.nearest)
  }

  if not is_empty {
    seen = @outer.at(at)
    length = W.rank(part.entry_length.int(), 0)
    if W.node_of(seen.nearest) == gone {
      seen.nearest = @nearest_in(at, level, part.entry) + length
    }

    if W.node_of(seen.farthest) == gone {
      seen.farthest = @farthest_in(at, level, part.entry) - length
    }
  }

  edit piece = @parts[parent]
  @outer.set(at, seen, piece.first_child.int(), piece.end_child.int())
  piece.inner = @outer.over(piece.first_child.int(), piece.end_child.int())
  @nearest_ranks[parent] = piece.inner.nearest
}
