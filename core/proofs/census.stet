// Why no part's counts go stale, though the census runs one change behind.
part of census

// The children before a piece's pool are pieces themselves.
spec fn is_first_pooled(model: Atlas, part: Int, first: Int) -> Bool {
  model.first_child(part) <= first <= model.end_child(part)
    and (first == model.first_child(part)
      or first == model.end_child(part)
      or model.is_piece(first - 1))
}

pub spec fn are_first_pooled(model: Atlas, pooled: [Size]) -> Bool {
  pooled.size == model.plan.parts.size
    and every part, first in pooled { is_first_pooled(model, part, first) }
}

// A piece's first pooled child, and the number of the tally that it shares with the later ones.
pub spec data Pool { first: Int, number: Int }

// Whether a group has just the blocks of the siblings from `first` up to `end`.
spec fn covers(model: Atlas, group: Group, first: Int, end: Int) -> Bool {
  opaque

  claim if result { group.level == model.level(first) - 1 }

  group.level == model.level(first) - 1
    and group.blocks.end <= model.plan.blocks.size
    and every block in 0..model.plan.blocks.size {
      group.has_block(block) == (first <= model.part_at(block, model.level(first)) < end)
    }
}

proof fn spans_pool(model: Atlas, piece: Int, first: Int, block: Int) {
  spec parts = model.plan.parts
  spec end = if first > model.first_child(piece) {
    parts[first - 1].blocks.start
  } else {
    parts[piece].blocks.end
  }

  spec child = model.part_at(block, model.level(piece) + 1)

  require is_first_pooled(model, piece, first),
    model.has_child(piece, first),
    first < parts.size,
    model.has_block(block)

  claim (parts[piece].blocks.start <= block < end) == (first <= child < model.end_child(piece))

  model.spans_blocks(piece, block)
  if model.part_at(block, model.level(piece)) == piece {
    model.knows_route(block, model.level(piece))
  }

  if model.has_child(piece, child) {
    model.nests_blocks(piece, child, max(first - 1, model.first_child(piece)))
  }
}

spec fn Choice.is_of(self, model: Atlas, part: Int, pooled: Int, wanted: [Group]) -> Bool {
  (if @own is some(which) {
    part > 0 and which < wanted.size and covers(model, wanted[which], part, part + 1)
  })
    and if @pool is some(which) {
      which < wanted.size and covers(model, wanted[which], pooled, model.end_child(part))
    } else {
      pooled == model.end_child(part)
    }
}

spec fn serves<W: Word>(
  model: Atlas,
  all: Tallies<W>,
  tally: Tally<W>,
  first: Int,
  end: Int,
) -> Bool {
  all.group_of(tally) is some(group) and covers(model, group, first, end)
}

spec fn Share.is_of(self, model: Atlas, part: Int, pools: [Pool], all: Tallies<W>) -> Bool {
  Pool { first, number } = pools.get(model.parent(part)) else return false
  model.has_part(part)
    and @first_block.int() == model.plan.parts[part].blocks.start
    and @end_block.int() == model.plan.parts[part].blocks.end
    and (if @own.is_used() { part > 0 and serves(model, all, @own, part, part + 1) })
    and first >= model.first_child(model.parent(part))
    and @pool.is_used() == (part >= first)
    and (if @pool.is_used() {
      part > 0
        and @pool.number() == number
        and serves(model, all, @pool, first, model.end_child(model.parent(part)))
    })
    and not (@own.is_used() and @pool.is_used() and @own.number() == @pool.number())
}

spec fn has_counted<W: Word>(all: Tallies<W>, tally: Tally<W>, bits: [u64]) -> Bool {
  not tally.is_used() or all.counts(tally, bits)
}

spec fn Share.starts_with(self, all: Tallies<W>) -> Bool {
  @mark_count == 0 and has_counted(all, @own, all.bits) and has_counted(all, @pool, all.bits)
}

spec fn Share.has_own_counts(self, model: Atlas, part: Int, all: Tallies<W>, bits: [u64]) -> Bool {
  has_counted(all, @own, bits)
    and @mark_count == Marks.of(model, bits).in_part(part).count(model.above(part), Int.max_value())
}

spec fn is_caught_up<W: Word>(
  model: Atlas,
  shares: [Share<W>],
  all: Tallies<W>,
  pools: [Pool],
) -> Bool {
  opaque

  claim if result { all.is_valid(model) and shares.size == model.plan.parts.size }

  all.is_valid(model)
    and are_member_bits(model, all.bits)
    and shares.size == model.plan.parts.size
    and every part in 1..shares.size {
      shares[part].is_of(model, part, pools, all)
        and shares[part].has_own_counts(model, part, all, all.bits)
        and has_counted(all, shares[part].pool, all.bits)
    }
}

pub spec fn is_change<W: Word>(model: Atlas, bits: [u64], home: Home<W>, amount: Int) -> Bool {
  home.is_of(model)
    and model.is_member(home.position())
    and amount == if Marks.of(model, bits).has(home.position()) { -1 } else { 1 }
}

// The marks that the census knows of, including the change that it has yet to enter.
pub spec fn Census.bits(self) -> [u64] {
  if @late_amount == 0 { @tallies.bits } else { toggled(@tallies.bits, @late.position()) }
}

pub spec fn Census.marks(self, model: Atlas) -> Marks { Marks.of(model, @bits()) }

pub spec fn Census.is_valid(self, model: Atlas, bits: [u64]) -> Bool {
  opaque

  claim if result {
    bits == @bits()
      and @tallies.is_valid(model)
      and (model.has_block(@late.block()) or not model.has_part(0))
  }

  is_caught_up(model, @shares, @tallies, @pools)
    and (model.has_block(@late.block()) or not model.has_part(0))
    and bits == @bits()
    and (@late_amount == 0 or is_change(model, @tallies.bits, @late, @late_amount))
}

pub spec fn Census.can_ask(self, laid_out: Layout<W>, part: Int, level: Int) -> Bool {
  model = laid_out.atlas
  @is_valid(model, @bits())
    and model.has_child(model.parent(part), part)
    and 0 < part < model.plan.parts.size
    and model.level(part) == level + 1
    and laid_out.has_level(level)
}

pub spec fn Census.has_tally(self, part: Int) -> Bool {
  @shares.get(part) is some(share) and share.own.is_used()
}

pub spec fn Census.can_answer(self, sum: Sum<W>, model: Atlas) -> Bool {
  @tallies.can_answer(sum, model)
}

pub spec fn Census.value_of(self, sum: Sum<W>) -> Int { @tallies.value_of(sum) }

proof fn Census.starts_valid(self, model: Atlas) {
  require @tallies.is_valid(model), every bits in @tallies.bits { bits == 0 }, @late_amount == 0
  require @shares.size == model.plan.parts.size, @late.block() == 0
  require every part, share in @shares {
    share.is_of(model, part, @pools, @tallies) and share.starts_with(@tallies)
  }

  claim every bits: List<u64> {
    if bits.size == model.plan.blocks.size and bits.all(one => one == 0) {
      bits == @tallies.bits and @is_valid(model, bits)
    }
  }

  prove every part, share in @shares {
    share.has_own_counts(model, part, @tallies, @tallies.bits)
  } by {
    prove Marks.of(model, @tallies.bits).in_part(part).is_empty()
  }

  prove not model.has_part(0) or model.is_member(model.position_of(0))
}

proof fn Census.opens(self, model: Atlas, part: Int) {
  require @is_valid(model, @bits()), 0 < part < model.plan.parts.size
  claim part < @shares.size and @shares[part].is_of(model, part, @pools, @tallies)
  claim @shares[part].has_own_counts(model, part, @tallies, @tallies.bits)
    and has_counted(@tallies, @shares[part].pool, @tallies.bits)
}

// A block that's under some siblings is under their piece.
pub proof fn is_under_parent(model: Atlas, block: Int, first: Int, end: Int) {
  spec piece = model.parent(first)
  spec level = model.level(first)

  require model.has_block(block), model.has_child(piece, first), end <= model.end_child(piece)
  require first <= model.part_at(block, level) < end

  claim model.part_at(block, level - 1) == piece
    and level <= model.route_size(block)
    and model.tree.has(model.center(piece))

  model.knows_child(piece, model.part_at(block, level))
  model.knows_route(block, level - 1)
}

proof fn Census.counts_parts(
  self,
  model: Atlas,
  tally: Tally<W>,
  first: Int,
  end: Int,
  reach: Int,
) {
  spec all = Marks.of(model, @tallies.bits)

  require @tallies.is_valid(model), serves(model, @tallies, tally, first, end)
  require model.has_child(model.parent(first), first), end <= model.end_child(model.parent(first))

  claim @tallies.exact_count(tally, reach) == all.under(first, end).count(model.above(first), reach)

  if @tallies.group_of(tally) is some(group) {
    @tallies.counts_group(model, tally, group, reach)
    prove every block in group.blocks.start..group.blocks.end {
      model.part_at(block, group.level) == model.parent(first)
    } by {
      is_under_parent(model, block, first, end)
    }

    group.counts_marks(model, @tallies.bits, model.parent(first), reach)
    prove all.under(first, end).is_same_as(all.in_blocks(group.blocks.start, group.blocks.end))
  }
}

proof fn Census.allows_for_late(self, model: Atlas, first: Int, end: Int, reach: Int) {
  spec above = model.above(first)
  spec level = model.level(first)
  spec is_under = @late_amount != 0 and first <= model.part_at(@late.block(), level) < end

  require @is_valid(model, @bits()),
    model.has_child(model.parent(first), first),
    end <= model.end_child(model.parent(first))

  claim (@late_amount == 0 or @late.is_of(model))
    and (not is_under or level <= model.route_size(@late.block()))
  claim @marks(model).under(first, end).count(above, reach)
    == Marks.of(model, @tallies.bits).under(first, end).count(above, reach)
      + if is_under and model.away(@late.position(), level - 1) <= reach {
        Int(@late_amount)
      } else {
        0
      }

  unfold @is_valid(model, @bits())
  if @late_amount == 0 { return }

  (before, after) = (Marks.of(model, @tallies.bits), @marks(model))

  toggles(model, @tallies.bits, @late.position())
  if @late_amount > 0 {
    after.adds_under(before, @late.position(), first, end)
  } else {
    before.adds_under(after, @late.position(), first, end)
  }

  if is_under { is_under_parent(model, @late.block(), first, end) }
}

// The marks that some siblings' counts have, when a change has yet to reach the first few levels.
spec fn bits_seen(change: Recount, levels: Int, level: Int, first: Int, end: Int) -> [u64] {
  waits =
    level <= levels and first <= change.model.part_at(change.position / slot_count, level) < end
  if waits { change.before } else { change.after() }
}

spec fn Census.is_entering_at(self, change: Recount, levels: Int, part: Int) -> Bool {
  opaque
  share = @shares.get(part) else return false
  (model, level, parent) = (change.model, change.model.level(part), change.model.parent(part))
  share.is_of(model, part, @pools, @tallies)
    and share.has_own_counts(
      model,
      part,
      @tallies,
      bits_seen(change, levels, level, part, part + 1),
    )
    and has_counted(
      @tallies,
      share.pool,
      bits_seen(change, levels, level, @pools.get(parent)?.first else 0, model.end_child(parent)),
    )
}

spec fn Census.is_entering(self, change: Recount, levels: Int) -> Bool {
  opaque

  claim if result { @tallies.is_valid(change.model) and change.is_valid() }

  @tallies.is_valid(change.model)
    and change.is_valid()
    and are_member_bits(change.model, change.before)
    and @shares.size == change.model.plan.parts.size
    and every part in 1..@shares.size { @is_entering_at(change, levels, part) }
}

proof fn changes_count(change: Recount, part: Int) {
  spec model = change.model
  spec position = change.position
  spec above = change.model.above(part)
  spec before = Marks.of(model, change.before)
  spec after = Marks.of(model, change.after())

  require change.is_valid(), are_member_bits(model, change.before)

  claim after.in_part(part).count(above, Int.max_value())
      - before.in_part(part).count(above, Int.max_value())
    == if model.is_in(position, part) { change.amount() } else { 0 }

  toggles(model, change.before, position)
  if after.has(position) {
    after.adds_under(before, position, part, part + 1)
  } else {
    before.adds_under(after, position, part, part + 1)
  }
}

proof fn Census.starts_entering(self, earlier: Tallies<W>, change: Recount) {
  spec model = change.model
  spec block = change.position / slot_count

  require is_caught_up(model, @shares, earlier, @pools),
    earlier.bits == change.before,
    change.is_valid()
  require @tallies.has_counters_of(earlier), @tallies.bits == change.after()

  claim @is_entering(change, model.route_size(block))

  prove every part in 1..@shares.size {
    @is_entering_at(change, model.route_size(block), part)
  } by {
    (share, parent) = (@shares[part], model.parent(part))
    model.knows_part(part)
    changes_count(change, part)
    if share.own.is_used() { starts_tally(@tallies, share.own, change, part, part + 1) }
    if share.pool.is_used() {
      model.knows_child(parent, @pools[parent].first)
      starts_tally(@tallies, share.pool, change, @pools[parent].first, model.end_child(parent))
    }
  }
}

proof fn starts_tally<W: Word>(
  all: Tallies<W>,
  tally: Tally<W>,
  change: Recount,
  first: Int,
  end: Int,
) {
  spec model = change.model
  spec block = change.position / slot_count

  require all.is_valid(model),
    change.is_valid(),
    serves(model, all, tally, first, end),
    all.counts(tally, change.before),
    first > 0

  claim all.counts(
    tally,
    bits_seen(change, model.route_size(block), model.level(first), first, end),
  )

  if all.group_of(tally) is some(group) {
    if not group.has_block(block) { all.ignores(tally, change) }
  }
}

proof fn Census.awaits(self, change: Recount, level: Int) {
  spec model = change.model
  spec block = change.position / slot_count
  spec part = model.part_at(block, level + 1)
  spec share = @shares[part]
  spec distance = change.item(level).distance

  require @is_entering(change, level + 1), 0 <= level < model.route_size(block)

  claim 0 < part < @shares.size and share.is_of(model, part, @pools, @tallies)
  claim 0 <= share.mark_count + change.amount() <= u32.max_value()
  claim if share.own.is_used() {
    @tallies.can_add(share.own, distance, change.amount(), change)
  }

  claim if share.pool.is_used() {
    @tallies.can_add(share.pool, distance, change.amount(), change)
  }

  model.knows_route(block, level)
  prove @is_entering_at(change, level + 1, part)
  unfold @is_entering_at(change, level + 1, part)
  changes_count(change, part)
  Marks.of(model, change.after()).in_part(part).has_small_count(model.above(part), Int.max_value())
  parent = model.parent(part)
  if share.pool.is_used() and @tallies.group_of(share.pool) is some(group) {
    model.knows_child(parent, @pools[parent].first)
  }
}

proof fn Census.has_entered(self, earlier: Census<W>, change: Recount, level: Int) {
  spec model = change.model
  spec block = change.position / slot_count
  spec part = model.part_at(block, level + 1)
  spec share = earlier.shares[part]

  require earlier.is_entering(change, level + 1),
    0 <= level < model.route_size(block),
    @pools == earlier.pools
  require 0 < part < @shares.size == earlier.shares.size,
    @shares[part].mark_count == share.mark_count + change.amount()
  require identical(@shares, earlier.shares.with_item_at(part, Share {
    ..share,
    mark_count: @shares[part].mark_count,
  }))

  require @tallies.is_valid(model), @tallies.has_shape_of(earlier.tallies)
  require has_counted(@tallies, share.own, change.after()),
    has_counted(@tallies, share.pool, change.after())
  require every other: Tally<W> {
    share.own.is_used() and other.number() == share.own.number()
      or share.pool.is_used() and other.number() == share.pool.number()
      or @tallies.keeps(earlier.tallies, other, change)
  }

  claim @is_entering(change, level)

  model.knows_route(block, level)
  earlier.awaits(change, level)
  if share.pool.is_used() {
    model.knows_child(model.parent(part), @pools[model.parent(part)].first)
  }

  unfold earlier.is_entering(change, level + 1)
  changes_count(change, part)
  prove every other in 1..@shares.size { @is_entering_at(change, level, other) } by {
    (theirs, parent) = (earlier.shares[other], model.parent(other))
    model.knows_part(other)
    if theirs.pool.is_used() { model.knows_child(parent, @pools[parent].first) }
    if model.has_child(parent, part) { model.knows_child(parent, part) }
    prove @shares[other].is_of(model, other, @pools, @tallies)
    prove @shares[other].has_own_counts(
      model,
      other,
      @tallies,
      bits_seen(change, level, model.level(other), other, other + 1),
    )
  }
}

proof fn Census.ends_entering(self, change: Recount) {
  spec model = change.model

  require @is_entering(change, 0), @tallies.bits == change.after()

  claim is_caught_up(model, @shares, @tallies, @pools)

  unfold @is_entering(change, 0)
}

pub proof fn Census.knows_most(self, sum: Sum<W>, model: Atlas) {
  require @can_answer(sum, model)
  claim (@value_of(sum) - sum.known).abs() <= 1 << 35

  @tallies.knows_most(sum, model)
}
