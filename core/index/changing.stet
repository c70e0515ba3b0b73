// Marking and unmarking. A change only starts to load its node's home, and is entered when the next
// one is made, so that neither has to wait for it. Each question allows for the latest change.
part of index

// Marks a node that has no mark.
pub fn Index.mark(edit self, node: u32) {
  proved require @is_valid() and @atlas().tree.has(node) and not @current().has(@position_of(node))
  claim @is_valid() and @current().adds((old self).current(), @position_of(node))

  @layout.prefetch_home(node)
  @enter(replace(edit @latest, :marked(node)))
  proof toggles(@atlas(), @bits, @position_of(node))
}

// Removes the mark of a node that has one.
pub fn Index.unmark(edit self, node: u32) {
  proved require @is_valid() and @atlas().tree.has(node) and @current().has(@position_of(node))
  claim @is_valid() and (old self).current().adds(@current(), @position_of(node))

  @layout.prefetch_home(node)
  @enter(replace(edit @latest, :unmarked(node)))
  proof toggles(@atlas(), @bits, @position_of(node))
}

fn Index.enter(edit self, change: Change) {
  proved require @is_entered() and @allows(change)
  claim @is_entered() and @bits == (old self).bits_after(change)

  match change {
    :nothing => {}
    :marked(node) => @enter_mark(node)
    :unmarked(node) => @enter_unmark(node)
  }
}

simd fn Index.enter_mark(edit self, node: u32) {
  proved require @is_entered() and @allows(:marked(node))
  claim never panics
  claim @is_entered() and @bits == toggled(old @bits, @position_of(node))

  spec before = @entered()
  home = @begin_change(node, 1)
  detours = home.detours()
  spec (after, block) = (@entered(), home.block())

  var improved: u64 = 0
  proof {
    zero_has_no_bits()
    @atlas().has_short_route(block)
  }

  for level, step in reverse @layout.route(home.block()) {
    invariant are_noted(@outer, after, block, improved, level)

    proof @atlas().knows_route(block, level)
    @census.prefetch(step.part())
    @parts.prefetch(step.part())
    (seen, known) = (Extremes<W>.of(step.distance(detours), node), @outer.at(step.part()))
    set_bit_if(
      edit improved,
      (seen.nearest < known.nearest) | (seen.farthest < known.farthest),
      level,
    )
    proof {
      changes_part(after, before, home.position(), level)
      is_fresh(@outer, before, 0, step.part())
    }
  }

  proof starts_pending(@outer, before, after, home.position(), improved)
  while improved != 0 {
    invariant @has_summaries() and are_fresh_or_pending(@outer, before, after, block, improved)
    invariant every unused in @atlas().route_size(block)..bit_count {
      not has_bit(improved, unused)
    }

    decreases improved

    spec (earlier, pending) = (self, improved)
    level = take_first_bit(edit improved)
    route = @layout.route(home.block())
    (parent, part) = (parent_at(route, level), route[level].part())
    proof {
      changes_part(after, before, home.position(), level)
      is_pending(@outer, before, after, block, pending, level)
    }

    @improve_extremes(parent, part, Extremes<W>.of(route[level].distance(detours), node))
    proof settles(earlier.outer, @outer, before, after, block, pending, improved, level)
  }

  proof ends_pending(@outer, before, after, block, improved, 0)
}

inline fn Index.improve_extremes(edit self, parent: Int, part: Int, added: Extremes<W>) {
  proved require @has_summaries() and @atlas().has_child(parent, part)
  claim @has_summaries() and keeps_others(old @outer, @outer, @atlas(), part)
  claim @outer.rank(part, 1) == min((old @outer).rank(part, 1), added.rank(1))
  claim @outer.rank(part, -1) == min((old @outer).rank(part, -1), added.rank(-1))

  proof @opens(parent)
  var seen = added
  seen.add(@outer.at(part))
  edit piece = @parts[parent]
  piece.inner.add(seen)
  @nearest_ranks[parent] = piece.inner.nearest
  (first, end) = (piece.first_child.int(), piece.end_child.int())
  @outer.set(part, seen, first, end)
  proof {
    @outer.improves(old @outer, first, part, end, 1)
    @outer.improves(old @outer, first, part, end, -1)
    @keeps_summaries(old self, parent, part)
  }
}

simd fn Index.enter_unmark(edit self, node: u32) {
  proved require @is_entered() and @allows(:unmarked(node))
  claim never panics
  claim @is_entered() and @bits == toggled(old @bits, @position_of(node))

  spec before = @entered()
  home = @begin_change(node, -1)
  spec (after, block) = (@entered(), home.block())

  var stale: u64 = 0
  proof {
    zero_has_no_bits()
    @atlas().has_short_route(block)
  }

  for level, step in reverse @layout.route(home.block()) {
    invariant are_noted(@outer, after, block, stale, level)

    proof @atlas().knows_route(block, level)
    @census.prefetch(step.part())
    @parts.prefetch(step.part())
    known = @outer.at(step.part())
    was_extreme = (W.node_of(known.nearest) == node) | (W.node_of(known.farthest) == node)
    set_bit_if(edit stale, was_extreme, level)
    proof {
      changes_part(before, after, home.position(), level)
      is_fresh(@outer, before, 0, step.part())
    }
  }

  // A part's extremes are found from those below it, so the lowest are replaced first.
  proof starts_pending(@outer, before, after, home.position(), stale)
  while stale != 0 {
    invariant @has_summaries() and are_fresh_or_pending(@outer, before, after, block, stale)
    invariant every unused in @atlas().route_size(block)..bit_count { not has_bit(stale, unused) }
    decreases stale

    spec (earlier, pending) = (self, stale)
    level = take_last_bit(edit stale)
    route = @layout.route(home.block())
    (parent, part) = (parent_at(route, level), route[level].part())
    proof {
      changes_part(before, after, home.position(), level)
      is_pending(@outer, before, after, block, pending, level)
      ends_pending(@outer, before, after, block, pending, level + 1)
    }

    @replace_extremes(parent, part, @extremes_without(part, level + 1, node))
    proof settles(earlier.outer, @outer, before, after, block, pending, stale, level)
  }

  proof ends_pending(@outer, before, after, block, stale, 0)
}

// Changes a node's bit and its counts. The census works while the node's route is loading.
inline fn Index.begin_change(edit self, node: u32, amount: Sign) -> Home<W> {
  spec before = (old self).entered()
  proved require are_member_bits(@atlas(), @bits)
    and @entered().has(@position_of(node)) == (amount < 0)
  proved require @atlas().tree.has(node)
  proved require @census.is_valid(@atlas(), @bits)
  claim @census.is_valid(@atlas(), @bits)
  claim result.is_of(@atlas())
    and result.position() == @position_of(node)
    and @atlas().node(result.position()) == node
  claim @bits == toggled(old @bits, result.position()) and are_member_bits(@atlas(), @bits)
  claim if amount > 0 {
    @entered().adds(before, result.position())
  } else {
    before.adds(@entered(), result.position())
  }

  home = @layout.home_of(node)
  @layout.prefetch_route(home.block())
  @bits.prefetch(home.block())
  @census.note(home, amount, @layout, proof_only(@bits))
  proof toggles(@atlas(), @bits, home.position())

  @bits[home.block()] ^= u64(1) << home.slot()
  home
}

// Finds the extremes of part `at` again, now that one of them has gone.
inline fn Index.extremes_without(self, at: Int, level: Size, gone: u32) -> Extremes<W> {
  spec model = @atlas()
  spec inside = @entered().in_part(at)
  spec nearest = inside.best(model.above(at), 1)
  spec farthest = inside.best(model.above(at), -1)
  proved require @is_ready_below(level)
    and model.has_part(at)
    and at > 0
    and model.level(at) == level
  proved require @outer.rank(at, 1) == nearest
    or @outer.rank(at, 1).floor_mod(scaled(W.bits, 1)) == gone
  proved require @outer.rank(at, -1) == farthest
    or @outer.rank(at, -1).floor_mod(scaled(W.bits, 1)) == gone
  claim result.rank(1) == nearest and result.rank(-1) == farthest

  part = @parts[at]
  proof {
    @opens(at)
    @entered().go_by_entrance(at)
    inside.has_no_best(model.entrance(at), 1)
    inside.has_no_best(model.entrance(at), -1)
  }

  if @is_empty(at) { return Extremes<W>.absent() }

  var seen = @outer.at(at)
  length = part.entrance_length.int()
  if W.node_of(seen.nearest) == gone {
    seen.nearest = farther<W>(@nearest_in(at, level, part.entrance), 1, length)
  }

  if W.node_of(seen.farthest) == gone {
    seen.farthest = farther<W>(@farthest_in(at, level, part.entrance), -1, length)
  }

  seen
}

inline fn Index.is_empty(self, at: Size) -> Bool {
  spec model = @atlas()
  proved require @is_ready_below(model.level(at)) and 0 < at < @parts.size
  claim result == @entered().in_part(at).is_empty()

  proof @opens(at)
  part = @parts[at]
  if part.is_block() {
    proof {
      model.opens(at)
      model.spans_blocks(at, part.entrance.block())
      marks.is_empty_word(model, @bits, part.entrance.block())
    }

    return @bits[part.entrance.block()] == 0
  }

  proof {
    @knows_inner(model.level(at), at, 1)
    @entered().in_part(at).has_no_best(model.center(at), 1)
  }

  W.is_absent(part.inner.nearest)
}

inline fn Index.replace_extremes(edit self, parent: Int, part: Int, seen: Extremes<W>) {
  proved require @has_summaries() and @atlas().has_child(parent, part)
  claim @has_summaries() and keeps_others(old @outer, @outer, @atlas(), part)
  claim @outer.rank(part, 1) == seen.rank(1) and @outer.rank(part, -1) == seen.rank(-1)

  proof @opens(parent)
  edit piece = @parts[parent]
  @outer.set(part, seen, piece.first_child.int(), piece.end_child.int())
  piece.inner = @outer.over(piece.first_child.int(), piece.end_child.int())
  @nearest_ranks[parent] = piece.inner.nearest
  proof @keeps_summaries(old self, parent, part)
}
