// Why following some searches down their routes counts each mark that they find once.
part of index

spec fn Search.finds(self, model: Atlas, position: Int) -> Bool {
  marks.gap(model, @home.place(model), position) <= @reach
}

spec fn Search.child(self, model: Atlas, level: Int) -> Int {
  model.part_at(@home.block(), level + 1)
}

spec fn Search.left(self, model: Atlas, level: Int) -> Int {
  @reach - model.away(@home.position(), level)
}

spec fn Index.starts_in(self, search: Search<W>, level: Int, part: Int) -> Bool {
  @is_on_route(search.home, level, part) and 0 <= search.reach <= greatest_distance(W.bits)
}

spec fn Index.start_in(self, searches: [Search<W>], level: Int, part: Int) -> Bool {
  @atlas().has_part(part)
    and @atlas().level(part) == level
    and searches.size > 0
    and every search in searches { @starts_in(search, level, part) }
}

// The marks that any of the searches finds.
spec fn covered<W: Word>(all: Marks, searches: [Search<W>]) -> Marks {
  opaque

  claim result.atlas == all.atlas and every position in 0..all.atlas.position_limit() {
    result.has(position)
      == (all.has(position) and any search in searches { search.finds(all.atlas, position) })
  }

  all.such_that(position => any search in searches { search.finds(all.atlas, position) })
}

proof fn covers_one_more<W: Word>(more: Marks, fewer: Marks, added: Int, searches: [Search<W>]) {
  require more.adds(fewer, added)

  about more.adds(fewer, added), covered(more, searches)
  claim if any search in searches { search.finds(more.atlas, added) } {
    covered(more, searches).adds(covered(fewer, searches), added)
  } else {
    covered(more, searches).is_same_as(covered(fewer, searches))
  }
}

proof fn covers_none<W: Word>(all: Marks, searches: [Search<W>]) {
  require all.is_empty()
  claim covered(all, searches).is_empty()
}

proof fn Index.starts_round(self, stops: [Int], reach: Int, searches: [Search<W>]) {
  spec model = @atlas()

  require searches.size == stops.size > 0, 0 <= reach <= greatest_distance(W.bits)
  require every at, search in searches {
    search.home.is_of(model)
      and search.home.place(model) == model.tree.place_of(stops[at])
      and search.reach == reach
  }

  claim @start_in(searches, 0, 0)
  claim covered(@entered().in_part(0), searches).is_same_as(covered(@entered(), searches))
  claim @current().within_any(stops, reach).is_same_as(covered(@current(), searches))
}

// Searches go on from a piece to its children, and those in a block all have their homes there.
proof fn Index.knows_searches(self, searches: [Search<W>], level: Int, part: Int) {
  spec model = @atlas()

  require @has_summaries(), @start_in(searches, level, part)

  claim part < @parts.size and @parts[part].is_block() != model.is_piece(part)
  claim if model.is_piece(part) { level < max_route_size and @layout.has_level(level) }
  claim every search in searches {
    if model.is_piece(part) {
      level < model.route_size(search.home.block())
    } else {
      search.home.block() == model.plan.parts[part].blocks.start
        and model.part_of(search.home.block()) == part
    }
  } by {
    model.opens(part)
    model.spans_blocks(part, search.home.block())
  }

  block = searches[0].home.block()
  model.knows_block(block)
  model.has_short_route(block)
}

// A search finds what's in reach by way of a center, and outside its own child finds nothing else.
proof fn Index.finds_by_center(self, search: Search<W>, piece: Int, level: Int, position: Int) {
  spec model = @atlas()
  spec is_near = marks.gap(model, model.center(piece), position) <= search.left(model, level)

  require @starts_in(search, level, piece), model.is_piece(piece)
  require model.is_member(position), model.part_at(position / slot_count, level) == piece
  require model.level(piece) == level

  claim if is_near { search.finds(model, position) }
  claim if search.child(model, level) != model.part_at(position / slot_count, level + 1) {
    search.finds(model, position) == is_near
  }

  block = position / slot_count
  model.knows_block(block)
  model.knows_block(search.home.block())
  model.tree.has_no_shortcut(search.home.place(model), model.center(piece), model.place(position))
  if search.child(model, level) != model.part_at(block, level + 1) {
    model.parts_at(search.home.position(), position, level)
  }
}

// No search in a piece has more than `best` has left at its center.
spec fn Index.is_best_of(
  self,
  best: Search<W>,
  searches: [Search<W>],
  piece: Int,
  level: Int,
) -> Bool {
  model = @atlas()
  model.is_piece(piece)
    and model.level(piece) == level
    and (any search in searches { identical(search, best) })
    and every search in searches {
      @starts_in(search, level, piece) and search.left(model, level) <= best.left(model, level)
    }
}

// A mark is found by the best search, by way of the center, or else by one from its own child.
proof fn Index.splits_searches(
  self,
  best: Search<W>,
  searches: [Search<W>],
  piece: Int,
  level: Int,
) {
  spec model = @atlas()
  spec inside = @entered().in_part(piece)

  require @is_best_of(best, searches, piece, level)

  claim every position in 0..model.position_limit() {
    if inside.has(position) {
      covered(inside, searches).has(position)
        == (marks.gap(model, model.center(piece), position) <= best.left(model, level)
          or any search in searches {
            search.child(model, level) == model.part_at(position / slot_count, level + 1)
              and search.finds(model, position)
          })
    }
  } by {
    @finds_by_center(best, piece, level, position)
    prove every search in searches {
      if search.finds(model, position) {
        search.child(model, level) == model.part_at(position / slot_count, level + 1)
          or marks.gap(model, model.center(piece), position) <= best.left(model, level)
      }
    } by {
      @finds_by_center(search, piece, level, position)
    }
  }
}

// Whether a group has just the searches that start in one child.
spec fn is_group_of<W: Word>(
  model: Atlas,
  group: [Search<W>],
  searches: [Search<W>],
  level: Int,
  child: Int,
) -> Bool {
  (every member in group {
    member.child(model, level) == child and any search in searches { identical(search, member) }
  })
    and every search in searches {
      if search.child(model, level) == child {
        any member in group { identical(member, search) }
      }
    }
}

proof fn Index.starts_in_child(
  self,
  searches: [Search<W>],
  piece: Int,
  level: Int,
  child: Int,
  group: [Search<W>],
) {
  spec model = @atlas()

  require @has_summaries(), model.is_piece(piece), @start_in(searches, level, piece)
  require group.size > 0, is_group_of(model, group, searches, level, child)

  claim model.has_child(piece, child) and model.parent(child) == piece and child > 0
  claim @start_in(group, level + 1, child)

  @knows_searches(searches, level, piece)
  model.knows_route(group[0].home.block(), level)
}

// What the searches find in a child is what its group finds, or is in reach of the center.
proof fn Index.knows_group(
  self,
  best: Search<W>,
  searches: [Search<W>],
  piece: Int,
  level: Int,
  child: Int,
  group: [Search<W>],
) {
  spec model = @atlas()
  spec inside = @entered().in_part(child)
  spec wanted = covered(@entered().in_part(piece), searches)
  spec near = inside.within(model.center(piece), best.left(model, level))

  require @is_best_of(best, searches, piece, level), model.has_child(piece, child)
  require is_group_of(model, group, searches, level, child)

  claim every position in 0..model.position_limit() {
    wanted.in_part(child).has(position)
      == (near.has(position) or covered(inside, group).has(position))
  }

  claim if child == best.child(model, level) {
    wanted.in_part(child).is_same_as(covered(inside, group))
  }

  model.knows_child(piece, child)
  @is_inside_parent(piece, child)
  @splits_searches(best, searches, piece, level)
  prove every position in 0..model.position_limit() {
    if child == best.child(model, level) and near.has(position) {
      covered(inside, group).has(position)
    }
  } by {
    @finds_by_center(best, piece, level, position)
  }
}

proof fn Index.is_inside_parent(self, piece: Int, child: Int) {
  spec model = @atlas()

  require model.has_child(piece, child)

  claim every position in 0..model.position_limit() {
    if @entered().in_part(child).has(position) { @entered().in_part(piece).has(position) }
  }

  model.knows_child(piece, model.first_child(piece))
  @entered().is_in_children(piece)
}

// What it does to a count if a child's marks in reach of the center give way to the wanted ones.
proof fn Index.recounts(self, counted: Marks, wanted: Marks, piece: Int, child: Int, reach: Int) {
  spec model = @atlas()
  spec center = model.center(piece)
  spec inside = @entered().in_part(child)
  spec near = inside.within(center, reach)

  require @is_entered(),
    model.has_child(piece, child),
    counted.atlas == model,
    wanted.atlas == model
  require every position in 0..model.position_limit() {
    if model.is_in(position, child) {
      counted.has(position) == @entered().in_part(piece).within(center, reach).has(position)
        and (wanted.has(position) or not near.has(position))
        and (@entered().has(position) or not wanted.has(position))
    }
  }

  claim counted.with_part(child, wanted).size()
    == counted.size() + wanted.in_part(child).size() - inside.count(center, reach)
  claim if @outer.rank(child, -1) >= scaled(W.bits, -reach) {
    wanted.in_part(child).size() == inside.count(center, reach)
  }

  model.knows_child(piece, child)
  @is_inside_parent(piece, child)
  counted.size_with_part(child, wanted)
  inside.size_within(center, reach)
  prove counted.in_part(child).is_same_as(near)
  if @outer.rank(child, -1) >= scaled(W.bits, -reach) {
    is_fresh(@outer, @entered(), 0, child)
    inside.finds_best(center, -1)
    prove every position in 0..model.position_limit() {
      near.has(position) == inside.has(position)
    } by {
      if inside.has(position) { model.knows_slot(position) }
    }

    prove wanted.in_part(child).is_same_as(near)
  }
}
