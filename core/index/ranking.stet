// The nearest mark and the farthest.
part of index

pub simd fn Index.nearest(self, node: Int) -> Mark? {
  proved require @is_valid() and @atlas().tree.has(node)
  claim is_best(result, @current(), @atlas().tree.place_of(node), 1)

  home = @layout.home_of(node)
  proof @starts_at_root(home)
  @answer(@nearest_in(0, 0, home), 1, home)
}

pub simd fn Index.farthest(self, node: Int) -> Mark? {
  proved require @is_valid() and @atlas().tree.has(node)
  claim is_best(result, @current(), @atlas().tree.place_of(node), -1)

  home = @layout.home_of(node)
  @answer(@farthest_in(0, 0, home), -1, home)
}

// Allows for the latest change. `sign` is what the ranks' distances have been multiplied by.
inline fn Index.answer(self, entered: W.Rank, sign: Sign, home: Home<W>) -> Mark? {
  spec place = home.place(@atlas())
  proved require @is_valid()
    and home.is_of(@atlas())
    and stands_for<W>(entered, @entered().in_part(0).best(place, sign))
  claim is_best(result, @current(), place, sign)

  proof {
    @starts_at_root(home)
    @entered().is_all_in_root()
    @current().is_all_in_root()
  }

  var rank = entered
  match @latest {
    :nothing => {}
    :marked(node) => {
      proof @knows_change(node)
      rank = min(rank, W.rank(signed(sign, @distance_to(node, home)), node))
    }
    :unmarked(node) => {
      proof @knows_change(node)
      if W.node_of(rank) == node {
        rank = @best_without(@layout.home_of(node), sign, 0, 0, home)
      }
    }
  }

  prove stands_for<W>(rank, @current().best(place, sign))
  if W.is_absent(rank) { return none }
  Mark { node: W.node_of(rank), distance: signed(sign, W.distance_of(rank)) }
}

// Ranks the mark of a part that's nearest to one of its homes. `level` is the part's.
inline fn Index.nearest_in(self, part: Int, first_level: Size, home: Home<W>) -> W.Rank {
  spec model = @atlas()
  spec all = @entered()
  spec place = home.place(@atlas())
  spec wanted = all.in_part(part).best(place, 1)
  proved require @is_ready_below(first_level) and @is_on_route(home, first_level, part)
  proved require first_level < model.route_size(home.block()) or home.spread() == slot_count - 1
  claim stands_for<W>(result, wanted)

  (detours, neighborhood) = (home.detours(), home.neighborhood())
  var best = W.absent(), at = part

  @layout.prefetch_route(home.block())
  near_marks = @bits[home.block()] & neighborhood
  if near_marks != 0 { @layout.blocks[home.block()].prefetch(neighborhood) }

  // A mark in the node's own branch seems farther by way of the center, which does no harm.
  route = @layout.route(home.block())
  for level in first_level..route.size {
    spec inside = all.in_part(at)

    invariant at == model.part_at(home.block(), level)
    invariant min(settled<W>(best), inside.best(place, 1)) == wanted
    invariant level == first_level
      or settled<W>(best) <= moved(
        model,
        inside.best(model.above(at), 1),
        1,
        model.tree.distance(model.above(at), place),
      )

    proof @consults(first_level, home, level, 1)
    best = min(best, farther<W>(@nearest_ranks[at], 1, route[level].distance(detours)))
    at = route[level].part()
  }

  proof @ends_near(home, neighborhood)
  min(best, @layout.best_in_block(home, near_marks, 1))
}

// The same for the farthest, whose rank has its distance negated.
inline fn Index.farthest_in(self, part: Int, first_level: Size, home: Home<W>) -> W.Rank {
  spec model = @atlas()
  spec all = @entered()
  spec place = home.place(@atlas())
  spec wanted = all.in_part(part).best(place, -1)
  proved require @is_ready_below(first_level) and @is_on_route(home, first_level, part)
  claim stands_for<W>(result, wanted)

  (route, detours) = (@layout.route(home.block()), home.detours())
  var best = W.absent(), at = part
  for level in first_level..route.size {
    invariant at == model.part_at(home.block(), level)
    invariant min(settled<W>(best), all.in_part(at).best(place, -1)) == wanted

    proof @consults(first_level, home, level, -1)
    (piece, child, away) = (@parts[at], route[level].part(), route[level].distance(detours))
    own = @outer.at(child).farthest
    if own != piece.inner.farthest { return min(best, farther<W>(piece.inner.farthest, -1, away)) }

    var others = @outer.over(piece.first_child.int(), child)
    others.add(@outer.over(child + 1, piece.end_child.int()))
    best = min(best, farther<W>(others.farthest, -1, away))

    // No mark in the node's own branch is farther than it would be by way of the center.
    if best <= farther<W>(own, -1, away) { return best }
    at = child
  }

  proof {
    model.knows_block(home.block())
    is_one_word(model, @bits, home.block())
  }

  min(best, @layout.best_in_block(home, @bits[home.block()], -1))
}

// Ranks the best mark of a part from one of its homes, apart from the mark at `gone`.
fn Index.best_without(
  self,
  gone: Home<W>,
  sign: Sign,
  part: Int,
  first_level: u8,
  home: Home<W>,
) -> W.Rank {
  spec model = @atlas()
  spec place = home.place(@atlas())
  spec rest = Marks.of(model, toggled(@bits, gone.position()))
  spec wanted = rest.in_part(part).best(place, sign)
  decreases u8.max_value() - first_level
  proved require @is_ready_below(0) and @is_on_route(home, first_level, part)
  proved require gone.is_of(model) and @entered().has(gone.position())
  claim stands_for<W>(result, wanted)

  proof {
    toggles(model, @bits, gone.position())
    @layout.has_route(home.block())
  }

  route = @layout.route(home.block())
  var best = W.absent(), at = part
  for level in Int(first_level)..route.size {
    invariant at == model.part_at(home.block(), level)
    invariant min(settled<W>(best), rest.in_part(at).best(place, sign)) == wanted

    proof {
      model.knows_route(home.block(), level)
      @opens(at)
    }

    (start, end) = (@parts[at].first_child.int(), @parts[at].end_child.int())
    own = route[level].part()
    var stale = @layout.step_at(gone.block(), level).part()
    if not start <= stale < end { stale = own }
    proof @consults_without(rest, gone.position(), home, level, stale, sign)

    var others = @outer.over(start, min(own, stale))
    others.add(@outer.over(max(own, stale) + 1, end))
    if stale != own {
      others.add(@outer.over(min(own, stale) + 1, max(own, stale)))
    }

    var seen = if sign > 0 { others.nearest } else { others.farthest }
    if stale != own {
      proof {
        model.knows_child(at, stale)
        @opens(stale)
        rest.go_by_entrance(stale)
      }

      beyond = @best_without(gone, sign, stale, u8(level + 1), @parts[stale].entrance)
      if not W.is_absent(beyond) {
        seen = min(seen, farther<W>(beyond, sign, @parts[stale].entrance_length.int()))
      }
    }

    prove exact<W>(seen) == @seen_without(rest, at, own, stale, sign)
    best = min(best, farther<W>(seen, sign, route[level].distance(home.detours())))
    at = own
  }

  var own_marks = @bits[home.block()]
  if gone.block() == home.block() { own_marks ^= u64(1) << gone.slot() }
  prove own_marks == toggled(@bits, gone.position())[home.block()] by {
    unfold toggled(@bits, gone.position())
  }

  proof {
    model.knows_block(home.block())
    is_one_word(model, toggled(@bits, gone.position()), home.block())
  }

  min(best, @layout.best_in_block(home, own_marks, sign))
}
