// Why consulting the centers on a route counts each mark once.
part of index

spec fn Index.can_add_to(self, sum: Sum<W>) -> Bool {
  @is_entered() and @census.can_answer(sum, @atlas())
}

// The marks within reach of a home, in the part that it's in at some level.
spec fn Index.count_inside(self, home: Home<W>, reach: Int, level: Int) -> Int {
  @entered().in_part(@atlas().part_at(home.block(), level)).count(home.place(@atlas()), reach)
}

// Whether the bits are all for levels from `first` up to `end`, and the others there add nothing.
spec fn Index.are_reached(
  self,
  home: Home<W>,
  reach: Int,
  levels: u64,
  first: Int,
  end: Int,
) -> Bool {
  (every level in 0..bit_count { first <= level < end or not has_bit(levels, level) })
    and every level in first..end { has_bit(levels, level) or @adds_nothing(home, reach, level) }
}

spec fn Index.adds_nothing(self, home: Home<W>, reach: Int, level: Int) -> Bool {
  opaque
  @count_inside(home, reach, level) == @count_inside(home, reach, level + 1)
}

proof fn Index.skips(self, home: Home<W>, reach: Int, first: Int, end: Int) {
  require first <= end, every level in first..end { @adds_nothing(home, reach, level) }
  decreases end - first
  claim @count_inside(home, reach, first) == @count_inside(home, reach, end)

  unfold @adds_nothing(home, reach, first)
  if first < end { @skips(home, reach, first + 1, end) }
}

proof fn Index.splits_count(self, home: Home<W>, reach: Int, level: Int) {
  spec model = @atlas()
  spec all = @entered()
  spec piece = model.part_at(home.block(), level)
  spec own = model.part_at(home.block(), level + 1)
  spec center = model.center(piece)
  spec left = reach - model.away(home.position(), level)
  spec around = all.in_part(own).count(center, left)
  spec inside = @count_inside(home, reach, level + 1)

  require @is_entered(), home.is_of(model), 0 <= level < model.route_size(home.block())

  claim @count_inside(home, reach, level)
    == inside + all.in_part(piece).count(center, left) - around
  claim around <= all.in_part(piece).count(center, left)
  claim if @outer.rank(own, -1) >= scaled(W.bits, -left) {
    inside == around and inside == all.in_part(own).count(center, Int.max_value())
  }

  claim @census.can_ask(@layout, own, level)
    and model.parent(own) == piece
    and model.level(piece) == level

  (first, end, place) = (model.first_child(piece), model.end_child(piece), home.place(model))
  model.knows_route(home.block(), level)
  @layout.has_route(home.block())
  is_fresh(@outer, all, 0, own)
  all.is_in_children(piece)
  all.splits_at(piece, first, own, end)
  all.splits_at(piece, own, own + 1, end)
  all.go_by_center(home.position(), level, first, own)
  all.go_by_center(home.position(), level, own + 1, end)
  all.under(first, own).count_beyond(place, center, reach)
  all.under(own + 1, end).count_beyond(place, center, reach)
  if @outer.rank(own, -1) >= scaled(W.bits, -left) {
    all.in_part(own).count_if_farthest_is_in(place, center, reach)
  }
}

proof fn Index.may_skip(self, home: Home<W>, reach: Int, level: Int) {
  spec model = @atlas()
  spec piece = model.part_at(home.block(), level)
  spec left = reach - model.away(home.position(), level)

  require @is_entered(), home.is_of(model), 0 <= level < model.route_size(home.block())

  claim 0 <= piece < @nearest_ranks.size
  claim exact<W>(@nearest_ranks[piece]) < scaled(W.bits, left + 1)
    or @adds_nothing(home, reach, level)

  model.knows_route(home.block(), level)
  @opens(piece)
  @knows_inner(0, piece, 1)
  @splits_count(home, reach, level)
  @entered().in_part(piece).count_if_nearest_is_out(model.center(piece), left)
}

proof fn Index.knows_count(self, part: Int, reach: Int) {
  spec model = @atlas()
  spec inside = @entered().in_part(part)
  spec above = model.above(part)
  spec span = model.plan.parts[part].blocks
  spec level = model.level(part) - 1

  require @is_entered(), model.has_part(part), part > 0

  claim @outer.rank(part, 1) >= 0
  claim @outer.rank(part, 1) < scaled(W.bits, reach + 1) or inside.count(above, reach) == 0
  claim @outer.rank(part, -1) < scaled(W.bits, -reach)
    or inside.count(above, reach) == inside.count(above, Int.max_value())
  claim inside.count(above, reach) == @entered().in_blocks(span.start, span.end).count(above, reach)
  claim every block in span.start..span.end {
    model.part_at(block, level) == model.parent(part) and level < model.route_size(block)
  }

  model.knows_part(part)
  model.knows_part(model.parent(part))
  model.has_span(part)
  is_fresh(@outer, @entered(), 0, part)
  inside.count_if_nearest_is_out(above, reach)
  if @outer.rank(part, -1) >= scaled(W.bits, -reach) {
    inside.count_if_farthest_is_in(above, above, reach)
  }

  @entered().is_in_blocks(part)
  prove every block in span.start..span.end {
    model.part_at(block, level) == model.parent(part) and level < model.route_size(block)
  } by {
    model.spans_blocks(part, block)
    census.is_under_parent(model, block, part, part + 1)
  }
}

proof fn Index.corrects_near(self, home: Home<W>, neighborhood: u64, reach: Int) {
  spec model = @atlas()
  spec block = home.block()
  spec place = home.place(@atlas())
  spec part = model.part_at(block, model.route_size(block))
  spec inside = @entered().in_part(part)
  spec above = model.above(part)
  spec door = block * slot_count + @parts[part].entrance.slot()
  spec near = Marks.in_block(model, block, @bits[block] & neighborhood)
  spec left = reach - model.tree.distance(above, place)

  require @is_entered(), home.is_of(model)
  require every slot in 0..slot_count {
    has_bit(neighborhood, slot) or (slot - home.slot()).abs() > home.spread()
  }

  claim model.has_part(part) and model.is_slot(door) and model.place(door) == above
  claim inside.count(place, reach)
    == inside.count(above, left) + near.count(place, reach) - near.count(above, left)
  claim marks.has_only_members(model, block, @bits[block] & neighborhood)
    and (@bits[block] & neighborhood != 0 or near.is_empty())

  model.knows_block(block)
  model.knows_part(part)
  model.opens(part)
  @opens(part)
  model.spans_blocks(part, @parts[part].entrance.block())
  is_one_word(model, @bits, block)
  home.splits_block(model, @bits[block], neighborhood)
  Marks.in_block(model, block, @bits[block] & ~neighborhood).count_beyond(place, above, reach)
}
