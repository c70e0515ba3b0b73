// Why consulting the centers on a route finds the best mark.
part of index

// An absent rank may have had a distance added to it, which this takes off again.
spec fn settled<W: Word>(rank: W.Rank) -> Int {
  if W.is_absent(rank) { absent_rank(W.bits) } else { exact<W>(rank) }
}

spec fn stands_for<W: Word>(rank: W.Rank, wanted: Int) -> Bool { settled<W>(rank) == wanted }

proof fn Index.starts_at_root(self, home: Home<W>) {
  require home.is_of(@atlas())
  claim @is_on_route(home, 0, 0) and @atlas().route_size(home.block()) > 0

  @atlas().knows_block(home.block())
}

proof fn Index.knows_change(self, node: Int) {
  spec position = @position_of(node)
  spec changed = Marks.of(@atlas(), toggled(@bits, position))

  require are_member_bits(@atlas(), @bits), @atlas().tree.has(node)

  claim @atlas().node(position) == node
  claim if @entered().has(position) {
    @entered().adds(changed, position)
  } else {
    changed.adds(@entered(), position)
  }

  toggles(@atlas(), @bits, position)
}

proof fn Index.knows_run(self, fresh_level: Int, piece: Int, first: Int, end: Int, sign: Sign) {
  spec model = @atlas()

  require @is_ready_below(fresh_level), model.has_part(piece), fresh_level <= model.level(piece)
  require model.first_child(piece) <= first <= end <= model.end_child(piece)
  decreases end - first

  claim @outer.least(first, end, sign)
    == @entered().under(first, end).best(model.center(piece), sign)
  claim @outer.is_summed(first, end) and end <= @outer.size

  @outer.is_summed_inside(model.first_child(piece), model.end_child(piece), first, end)
  if first < end {
    @knows_run(fresh_level, piece, first, end - 1, sign)
    model.knows_child(piece, end - 1)
    is_fresh(@outer, @entered(), fresh_level, end - 1)
    @entered().splits_at(piece, first, end - 1, end)
  }
}

proof fn Index.knows_inner(self, fresh_level: Int, piece: Int, sign: Sign) {
  spec model = @atlas()

  require @is_ready_below(fresh_level), model.is_piece(piece), fresh_level <= model.level(piece)

  claim @parts[piece].inner.rank(sign) == @entered().in_part(piece).best(model.center(piece), sign)

  @opens(piece)
  @knows_run(fresh_level, piece, model.first_child(piece), model.end_child(piece), sign)
  @entered().is_in_children(piece)
}

// The best of a piece's marks is in a position's own child, or else beyond the center.
proof fn splits_around(all: Marks, position: Int, level: Int, sign: Int) {
  spec model = all.atlas
  spec block = position / slot_count
  spec piece = model.part_at(block, level)
  spec own = model.part_at(block, level + 1)
  spec place = model.place(position)
  spec first = model.first_child(piece)
  spec end = model.end_child(piece)
  spec center = model.center(piece)
  spec others =
    min(all.under(first, own).best(center, sign), all.under(own + 1, end).best(center, sign))

  require model.is_slot(position), 0 <= level < model.route_size(block)

  claim all.in_part(piece).best(place, sign) == min(
    all.in_part(own).best(place, sign),
    moved(model, others, sign, model.away(position, level)),
  )
  claim all.in_part(piece).best(center, sign) == min(all.in_part(own).best(center, sign), others)
  claim model.away(position, level) == marks.gap(model, center, position)

  model.knows_route(block, level)
  all.is_in_children(piece)
  all.splits_at(piece, first, own, end)
  all.splits_at(piece, own, own + 1, end)
  all.go_by_center(position, level, first, own)
  all.go_by_center(position, level, own + 1, end)
}

proof fn Index.consults(self, fresh_level: Int, home: Home<W>, level: Int, sign: Sign) {
  spec model = @atlas()
  spec all = @entered()
  spec place = home.place(@atlas())
  spec away = @atlas().away(home.position(), level)
  spec piece = model.part_at(home.block(), level)
  spec own = model.part_at(home.block(), level + 1)
  spec first = model.first_child(piece)
  spec end = model.end_child(piece)
  spec others = min(@outer.least(first, own, sign), @outer.least(own + 1, end, sign))
  spec inside = all.in_part(own).best(place, sign)
  spec around = moved(model, @outer.rank(own, sign), sign, away)

  require @is_ready_below(fresh_level),
    home.is_of(model),
    0 <= fresh_level <= level < model.route_size(home.block())

  claim 0 <= piece < @parts.size
    and @parts[piece].first_child.int() == first
    and @parts[piece].end_child.int() == end
  claim first <= own < end <= @outer.size
    and @outer.is_summed(first, own)
    and @outer.is_summed(own + 1, end)
  claim @parts[piece].inner.rank(sign) == min(others, @outer.rank(own, sign))
    and @nearest_ranks[piece] == @parts[piece].inner.nearest
  claim all.in_part(piece).best(place, sign) == min(inside, moved(model, others, sign, away))
  claim if sign > 0 { inside <= around } else { inside >= around }
  claim model.parent(own) == piece
    and @outer.rank(own, sign) == all.in_part(own).best(model.above(own), sign)
  claim (others == absent_rank(W.bits) or is_rank(model, sign, others))
    and away <= greatest_distance(W.bits)

  model.knows_route(home.block(), level)
  @opens(piece)
  @knows_inner(fresh_level, piece, sign)
  @knows_run(fresh_level, piece, first, own, sign)
  @knows_run(fresh_level, piece, own + 1, end, sign)
  is_fresh(@outer, all, fresh_level, own)
  splits_around(all, home.position(), level, sign)
  all.in_part(own).best_by_way_of(place, model.center(piece), sign)
}

// The nearest mark of a home's block is in its neighborhood, or else beyond the block's center.
proof fn Index.ends_near(self, home: Home<W>, neighborhood: u64) {
  spec model = @atlas()
  spec block = home.block()
  spec place = home.place(@atlas())
  spec part = model.part_at(block, model.route_size(block))
  spec inside = @entered().in_part(part)
  spec above = model.above(part)
  spec near = Marks.in_block(model, block, @bits[block] & neighborhood).best(place, 1)

  require home.is_of(model), are_member_bits(model, @bits)
  require every slot in 0..slot_count {
    has_bit(neighborhood, slot) or (slot - home.slot()).abs() > home.spread()
  }

  claim inside.best(place, 1)
    == min(near, moved(model, inside.best(above, 1), 1, model.tree.distance(above, place)))
  claim home.spread() < slot_count - 1 or inside.best(place, 1) == near
  claim marks.has_only_members(model, block, @bits[block] & neighborhood)

  model.knows_block(block)
  model.knows_part(part)
  is_one_word(model, @bits, block)
  home.splits_block(model, @bits[block], neighborhood)
  inside.best_by_way_of(place, above, 1)
}

// The best of the rest, as a piece's center sees them, in all of its children but `own`.
spec fn Index.seen_without(self, rest: Marks, piece: Int, own: Int, stale: Int, sign: Int) -> Int {
  (model, low, high) = (@atlas(), min(own, stale), max(own, stale))
  sides = min(
    @outer.least(model.first_child(piece), low, sign),
    @outer.least(high + 1, model.end_child(piece), sign),
  )
  if own == stale { return sides }
  min(
    min(sides, @outer.least(low + 1, high, sign)),
    rest.in_part(stale).best(model.center(piece), sign),
  )
}

proof fn Index.knows_run_without(
  self,
  rest: Marks,
  gone: Int,
  piece: Int,
  first: Int,
  end: Int,
  sign: Sign,
) {
  spec model = @atlas()

  require @is_ready_below(0), model.has_part(piece), @entered().adds(rest, gone)
  require model.first_child(piece) <= first <= end <= model.end_child(piece)
  require not first <= model.part_at(gone / slot_count, model.level(piece) + 1) < end

  claim @outer.least(first, end, sign) == rest.under(first, end).best(model.center(piece), sign)
  claim @outer.is_summed(first, end) and end <= @outer.size

  @knows_run(0, piece, first, end, sign)
  if first < end { model.knows_child(piece, first) }
  @entered().adds_under(rest, gone, first, end)
}

proof fn Index.consults_without(
  self,
  rest: Marks,
  gone: Int,
  home: Home<W>,
  level: Int,
  stale: Int,
  sign: Sign,
) {
  spec model = @atlas()
  spec place = home.place(@atlas())
  spec away = @atlas().away(home.position(), level)
  spec piece = model.part_at(home.block(), level)
  spec own = model.part_at(home.block(), level + 1)
  spec first = model.first_child(piece)
  spec end = model.end_child(piece)
  spec low = min(own, stale)
  spec high = max(own, stale)
  spec seen = @seen_without(rest, piece, own, stale, sign)
  spec changed = model.part_at(gone / slot_count, level + 1)

  require @is_ready_below(0),
    home.is_of(model),
    0 <= level < model.route_size(home.block()),
    @entered().adds(rest, gone)
  require stale == if first <= changed < end { changed } else { own }

  claim rest.in_part(piece).best(place, sign)
    == min(rest.in_part(own).best(place, sign), moved(model, seen, sign, away))
  claim (seen == absent_rank(W.bits) or is_rank(model, sign, seen))
    and away <= greatest_distance(W.bits)
  claim @outer.is_summed(first, low)
    and @outer.is_summed(high + 1, end)
    and (low == high or @outer.is_summed(low + 1, high))

  model.knows_route(home.block(), level)
  splits_around(rest, home.position(), level, sign)
  @knows_run_without(rest, gone, piece, first, low, sign)
  @knows_run_without(rest, gone, piece, high + 1, end, sign)
  if low < high {
    (from, to) = if stale < own { (first, own) } else { (own + 1, end) }
    @knows_run_without(rest, gone, piece, low + 1, high, sign)
    rest.splits_at(piece, from, stale, to)
    rest.splits_at(piece, stale, stale + 1, to)
  }
}
