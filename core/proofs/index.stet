// What it means for an index to be up to date, and why a change leaves it so.
part of index

pub spec fn Index.atlas(self) -> Atlas { @layout.atlas }

pub spec fn Index.position_of(self, node: Int) -> Int { @atlas().position_of_node(node) }

spec fn Index.entered(self) -> Marks { Marks.of(@atlas(), @bits) }

// The marks that the questions see, which include the latest change.
pub spec fn Index.current(self) -> Marks { Marks.of(@atlas(), @bits_after(@latest)) }

spec fn Index.bits_after(self, change: Change) -> [u64] {
  match change {
    :nothing => @bits
    :marked(node) | :unmarked(node) => toggled(@bits, @position_of(node))
  }
}

spec fn Index.allows(self, change: Change) -> Bool {
  match change {
    :nothing => true
    :marked(node) => @atlas().tree.has(node) and not @entered().has(@position_of(node))
    :unmarked(node) => @atlas().tree.has(node) and @entered().has(@position_of(node))
  }
}

pub spec fn Index.is_valid(self) -> Bool { @is_entered() and @allows(@latest) }

// Every center's extremes and counts are those of the marks in `bits`.
spec fn Index.is_entered(self) -> Bool { @is_ready_below(0) and @census.is_valid(@atlas(), @bits) }

spec fn Index.is_ready_below(self, level: Int) -> Bool {
  @has_summaries() and are_member_bits(@atlas(), @bits) and are_fresh(@outer, @entered(), level)
}

spec fn Index.has_summaries(self) -> Bool {
  are_summaries(@atlas(), @parts, @nearest_ranks, @outer)
    and have_pools(@atlas(), @parts, @census.pools)
}

spec fn have_pools<W: Word>(model: Atlas, parts: [Part<W>], pools: [census.Pool]) -> Bool {
  opaque
  every at, part in parts {
    pools.get(at)?.first == part.first_pooled.int()
      and model.first_child(at) <= part.first_pooled.int() <= model.end_child(at)
  }
}

spec fn are_summaries<W: Word>(
  model: Atlas,
  parts: [Part<W>],
  nearest_ranks: [W.Rank],
  outer: ExtremesTable<W>,
) -> Bool {
  opaque

  claim if result {
    parts.size == model.plan.parts.size and nearest_ranks.size == parts.size <= outer.size
  }

  parts.size == model.plan.parts.size
    and nearest_ranks.size == parts.size <= outer.size
    and every at, part in parts {
      part.is_of(model, at) and nearest_ranks[at] == part.inner.nearest and part.sums_up(outer)
    }
}

// A piece's extremes are the best of its children's.
spec fn Part.sums_up(self, outer: ExtremesTable<W>) -> Bool {
  (first, end) = (@first_child.int(), @end_child.int())
  outer.is_summed(first, end)
    and @inner.rank(1) == outer.least(first, end, 1)
    and @inner.rank(-1) == outer.least(first, end, -1)
}

spec fn Part.is_of(self, model: Atlas, at: Int) -> Bool {
  model.has_part(at)
    and @first_child.int() == model.first_child(at)
    and @end_child.int() == model.end_child(at)
    and @entrance_length.int() == model.plan.parts[at].entrance_length
    and (at == 0 or is_entrance(model, at, @entrance))
}

spec fn is_entrance<W: Word>(model: Atlas, at: Int, home: Home<W>) -> Bool {
  opaque
  home.is_of(model)
    and home.place(model) == model.entrance(at)
    and model.is_in(home.position(), at)
    and (model.is_piece(at) or home.spread() == slot_count - 1)
}

spec fn has_extremes_of<W: Word>(outer: ExtremesTable<W>, all: Marks, part: Int) -> Bool {
  above = all.atlas.above(part)
  outer.rank(part, 1) == all.in_part(part).best(above, 1)
    and outer.rank(part, -1) == all.in_part(part).best(above, -1)
}

spec fn are_fresh<W: Word>(outer: ExtremesTable<W>, all: Marks, level: Int) -> Bool {
  opaque
  every part in 1..all.atlas.plan.parts.size {
    all.atlas.level(part) <= level or has_extremes_of(outer, all, part)
  }
}

proof fn is_fresh<W: Word>(outer: ExtremesTable<W>, all: Marks, level: Int, part: Int) {
  require are_fresh(outer, all, level),
    0 < part < all.atlas.plan.parts.size,
    all.atlas.level(part) > level
  claim has_extremes_of(outer, all, part)
}

proof fn Index.opens(self, at: Int) {
  spec model = @atlas()

  require @has_summaries(), model.has_part(at)

  claim @parts[at].is_of(model, at)
    and @nearest_ranks[at] == @parts[at].inner.nearest
    and @parts[at].sums_up(@outer)
  claim model.first_child(at) <= model.end_child(at) <= @parts.size
  claim at == 0
    or @is_on_route(@parts[at].entrance, model.level(at), at)
      and @parts[at].entrance.place(model) == model.entrance(at)
  claim model.is_piece(at) or @parts[at].entrance.spread() == slot_count - 1
  claim at == 0
    or model.is_piece(at) == (model.level(at) < model.route_size(@parts[at].entrance.block()))

  unfold are_summaries(model, @parts, @nearest_ranks, @outer)
  model.knows_part(at)
  if at > 0 {
    model.knows_route(@parts[at].entrance.block(), model.level(at) - 1)
  }
}

spec fn Index.is_on_route(self, home: Home<W>, level: Int, part: Int) -> Bool {
  home.is_of(@atlas())
    and 0 <= level <= @atlas().route_size(home.block())
    and @atlas().part_at(home.block(), level) == part
}

proof fn has_entrance(model: Atlas, at: Int, most: Int) {
  spec part = model.plan.parts[at]
  spec position = if part.is_block() {
    part.blocks.start * slot_count + layout.center_slot(model, part.blocks.start)
  } else {
    model.position_of(model.tree.place_of(part.entrance))
  }

  require model.has_part(at), fits_words(model.tree, model.plan, most)

  claim model.tree.has(part.entrance)
    and (not part.is_block() or layout.center_slot(model, part.blocks.start) < slot_count)
  claim part.children.start <= part.children.end <= most and 0 <= part.entrance_length <= most
  claim at == 0
    or model.is_slot(position)
      and model.place(position) == model.entrance(at)
      and model.is_in(position, at)

  model.knows_part(at)
  if at == 0 { return }

  (parent, above, entrance) = (model.parent(at), model.above(at), model.entrance(at))
  if part.is_block() {
    layout.opens_block(model, part.blocks.start)
  } else {
    model.finds_part(position, at)
    prove part.entrance_length <= most by {
      model.opens_child(parent, at)
      model.tree.finds_way(above, entrance)
      model.tree.follows_way(above, entrance)
    }
  }
}

proof fn Index.starts_valid(self) {
  spec model = @atlas()
  spec absent = absent_rank(W.bits)

  require @latest is :nothing,
    @bits.size == model.plan.blocks.size,
    every bits in @bits { bits == 0 }
  require @parts.size == model.plan.parts.size, @nearest_ranks.size == @parts.size <= @outer.size
  require every at, part in @parts {
    part.is_of(model, at)
      and part.inner == Extremes<W>.absent()
      and @nearest_ranks[at] == W.absent()
  }

  require every part in 0..@outer.size {
    @outer.rank(part, 1) == absent and @outer.rank(part, -1) == absent
  }

  require every first: Size {
    every end: Size { @outer.is_summed(first, end) }
  }

  require have_pools(model, @parts, @census.pools)

  claim @is_ready_below(0) and @current().is_empty()

  prove are_member_bits(model, @bits) and @entered().is_empty()
  prove every part in 1..@parts.size { has_extremes_of(@outer, @entered(), part) }

  prove every at, part in @parts { part.sums_up(@outer) } by {
    @outer.is_all_absent(model.first_child(at), model.end_child(at))
  }
}

spec fn keeps_others<W: Word>(
  before: ExtremesTable<W>,
  after: ExtremesTable<W>,
  model: Atlas,
  part: Int,
) -> Bool {
  every other in 0..model.plan.parts.size { other == part or after.has_cell_of(before, other) }
}

proof fn Index.keeps_summaries(self, before: Index<W>, parent: Int, part: Int) {
  spec model = @atlas()

  require before.atlas() == model, before.has_summaries(), model.has_child(parent, part)
  require @parts.size == before.parts.size,
    @outer.size == before.outer.size,
    @census.pools == before.census.pools
  require @parts == before.parts.with_item_at(parent, Part {
    ..before.parts[parent],
    inner: @parts[parent].inner,
  })

  require @nearest_ranks == before.nearest_ranks.with_item_at(parent, @parts[parent].inner.nearest)
  require @parts[parent].sums_up(@outer), keeps_others(before.outer, @outer, model, part)
  require every start: Size {
    every end: Size {
      if before.outer.is_summed(start, end) and end <= @outer.size and not start <= part < end {
        @outer.is_summed(start, end)
      }
    }
  }

  claim @has_summaries()

  prove every at, other in @parts {
    other.is_of(model, at) and @nearest_ranks[at] == other.inner.nearest and other.sums_up(@outer)
  } by {
    before.opens(at)
    model.knows_child(parent, part)
    if model.has_child(at, part) {
      model.knows_child(at, part)
    } else {
      @outer.has_least_of(before.outer, model.first_child(at), model.end_child(at))
    }
  }
}

// What one more mark does to the extremes of a part on its route.
proof fn changes_part(more: Marks, fewer: Marks, position: Int, level: Int) {
  spec model = more.atlas
  spec block = position / slot_count
  spec part = model.part_at(block, level + 1)
  spec above = model.above(part)
  spec away = model.away(position, level)
  spec node = model.node(position)

  require more.adds(fewer, position), 0 <= level < model.route_size(block)

  claim model.has_child(model.part_at(block, level), part) and 0 < part < model.plan.parts.size
  claim model.level(part) == level + 1 and 0 <= node < scaled(model.bits, 1)
  claim more.in_part(part).best(above, 1)
    == min(fewer.in_part(part).best(above, 1), rank_of(model, 1, away) + node)
  claim more.in_part(part).best(above, -1)
    == min(fewer.in_part(part).best(above, -1), rank_of(model, -1, away) + node)

  model.knows_route(block, level)
  more.adds_under(fewer, position, part, part + 1)
}

// Each level of a block's route, from `first` on, either has its bit set or is right already.
spec fn are_noted<W: Word>(
  outer: ExtremesTable<W>,
  all: Marks,
  block: Int,
  levels: u64,
  first: Int,
) -> Bool {
  (every level in all.atlas.route_size(block)..bit_count { not has_bit(levels, level) })
    and every level in first..all.atlas.route_size(block) {
      has_bit(levels, level) or has_extremes_of(outer, all, all.atlas.part_at(block, level + 1))
    }
}

spec fn waits(model: Atlas, block: Int, levels: u64, part: Int) -> Bool {
  model.part_at(block, model.level(part)) == part and has_bit(levels, model.level(part) - 1)
}

spec fn is_fresh_or_pending<W: Word>(
  outer: ExtremesTable<W>,
  before: Marks,
  after: Marks,
  block: Int,
  levels: u64,
  part: Int,
) -> Bool {
  if waits(after.atlas, block, levels, part) {
    has_extremes_of(outer, before, part)
  } else {
    has_extremes_of(outer, after, part)
  }
}

spec fn are_fresh_or_pending<W: Word>(
  outer: ExtremesTable<W>,
  before: Marks,
  after: Marks,
  block: Int,
  levels: u64,
) -> Bool {
  opaque
  every part in 1..after.atlas.plan.parts.size {
    is_fresh_or_pending(outer, before, after, block, levels, part)
  }
}

proof fn starts_pending<W: Word>(
  outer: ExtremesTable<W>,
  before: Marks,
  after: Marks,
  position: Int,
  levels: u64,
) {
  spec block = position / slot_count

  require after.adds(before, position) or before.adds(after, position)
  require are_fresh(outer, before, 0), are_noted(outer, after, block, levels, 0)

  claim are_fresh_or_pending(outer, before, after, block, levels)

  prove every part in 1..after.atlas.plan.parts.size {
    is_fresh_or_pending(outer, before, after, block, levels, part)
  } by {
    if after.has(position) { after.adds_under(before, position, part, part + 1) }
  }
}

proof fn is_pending<W: Word>(
  outer: ExtremesTable<W>,
  before: Marks,
  after: Marks,
  block: Int,
  levels: u64,
  level: Int,
) {
  spec part = after.atlas.part_at(block, level + 1)

  require are_fresh_or_pending(outer, before, after, block, levels), has_bit(levels, level)
  require 0 < part < after.atlas.plan.parts.size, after.atlas.level(part) == level + 1

  claim has_extremes_of(outer, before, part)
}

proof fn settles<W: Word>(
  earlier: ExtremesTable<W>,
  outer: ExtremesTable<W>,
  before: Marks,
  after: Marks,
  block: Int,
  more: u64,
  fewer: u64,
  level: Int,
) {
  spec part = after.atlas.part_at(block, level + 1)

  require are_fresh_or_pending(earlier, before, after, block, more),
    after.atlas.level(part) == level + 1
  require every at in 0..bit_count { has_bit(fewer, at) == (has_bit(more, at) and at != level) }
  require keeps_others(earlier, outer, after.atlas, part), has_extremes_of(outer, after, part)

  claim are_fresh_or_pending(outer, before, after, block, fewer)
}

proof fn ends_pending<W: Word>(
  outer: ExtremesTable<W>,
  before: Marks,
  after: Marks,
  block: Int,
  levels: u64,
  level: Int,
) {
  require are_fresh_or_pending(outer, before, after, block, levels),
    every at in 0..bit_count { at < level or not has_bit(levels, at) }
  claim are_fresh(outer, after, level)
}

proof fn adds_levels(count: Int, inside: Int, outside: Int, size: Int) {
  require 0 <= inside, 0 <= outside, 0 <= count <= inside + outside, 1 << inside <= size
  claim 1 << count <= size << outside
}
