// Which nodes a group has, and why a walk over its blocks meets each of them once.
part of groups

pub spec fn is_item(model: Atlas, level: Int, item: Item) -> Bool {
  model.is_member(item.position)
    and level < model.route_size(item.position / slot_count)
    and item.distance == model.away(item.position, level)
}

pub spec fn Group.is_of(self, model: Atlas) -> Bool {
  @blocks.start <= @blocks.end <= model.plan.blocks.size
    and @items(model).size <= @size
    and every block in @blocks.start..@blocks.end { @level < model.route_size(block) }
}

pub spec fn Group.has_block(self, block: Int) -> Bool { @blocks.start <= block < @blocks.end }

pub spec fn Group.has(self, model: Atlas, item: Item) -> Bool {
  @has_block(item.position / slot_count) and is_item(model, @level, item)
}

pub spec fn Group.items(self, model: Atlas) -> [Item] {
  @items_before(model, @blocks.end * slot_count)
}

pub spec fn Group.items_before(self, model: Atlas, end: Int) -> [Item] {
  opaque

  claim result.size == member_count(model, @blocks.start * slot_count, end)

  if end <= @blocks.start * slot_count { return [] }
  if not model.is_member(end - 1) { return @items_before(model, end - 1) }
  @items_before(model, end - 1)
    + [Item { position: end - 1, distance: model.away(end - 1, @level) }]
}

spec fn member_count(model: Atlas, start: Int, end: Int) -> Int {
  decreases max(end - start, 0)

  claim 0 <= result <= max(end - start, 0)

  if end <= start {
    0
  } else {
    member_count(model, start, end - 1) + Int(model.is_member(end - 1))
  }
}

proof fn has_few_members(model: Atlas, start: Int, end: Int) {
  require 0 <= start, 0 <= end <= model.position_limit()
  claim member_count(model, start, end) <= u32.max_value()

  all = Marks.everywhere(model)
  all.has_small_count(0, Int.max_value())
  prove every done in 0..=model.position_limit() {
    member_count(model, start, min(done, end)) <= all.count_before(0, Int.max_value(), done)
  }
}

proof fn counts_members(model: Atlas, first: Int, block: Int, members: u64, end: Int) {
  spec start = first * slot_count
  spec here = block * slot_count

  require first <= block, 0 <= end <= slot_count
  require every slot in 0..slot_count { has_bit(members, slot) == model.is_member(here + slot) }

  claim member_count(model, start, here + end)
    == member_count(model, start, here) + bitmasks.ones_before(members, end)

  if end > 0 { counts_members(model, first, block, members, end - 1) }
}

pub proof fn Group.lists_once(self, model: Atlas, end: Int, item: Item) {
  require end <= @blocks.end * slot_count, @is_of(model)
  claim @items_before(model, end).count_of(item) == Int(@has(model, item) and item.position < end)

  if end > @blocks.start * slot_count { @lists_once(model, end - 1, item) }
}

// Whether a pass has dealt with the first few items.
spec fn Pass.has_done<W: Word>(
  self,
  done: Int,
  sorted: Buckets,
  tokens: [W],
  format: Packing<W>,
) -> Bool {
  match self {
    :counting => sorted.has_counted(done)
    :placing => sorted.has_placed(done) and sorted.has_tokens(tokens, format, done)
  }
}

// Whether `left` has a block's last few members, and `done` items come before them.
spec fn Group.has_left(self, model: Atlas, block: Int, left: u64, done: Int) -> Bool {
  opaque

  claim if result and left == 0 { done == @items_before(model, (block + 1) * slot_count).size }

  first = masks.first_set_bit(left)
  done == @items_before(model, block * slot_count + first).size
    and every slot in first..slot_count {
      has_bit(left, slot) == model.is_member(block * slot_count + slot)
    }
}

proof fn Group.skips_others(self, model: Atlas, start: Int, end: Int) {
  require start <= end, every position in start..end { not model.is_member(position) }
  decreases end - start
  claim @items_before(model, end) == @items_before(model, start)

  if start < end { @skips_others(model, start, end - 1) }
}

proof fn Group.skips_to_member(self, model: Atlas, block: Int, left: u64, from: Int) {
  spec start = block * slot_count

  require 0 <= from <= slot_count
  require every slot in 0..slot_count {
    has_bit(left, slot) == (slot >= from and model.is_member(start + slot))
  }

  claim @has_left(model, block, left, @items_before(model, start + from).size)

  first = masks.first_set_bit(left)
  prove every position in start + from..start + first { not model.is_member(position) }
}

proof fn Group.keeps_items(self, model: Atlas, start: Int, end: Int) {
  require start <= end
  decreases end - start
  claim @items_before(model, start).is_prefix_of(@items_before(model, end))

  if start < end { @keeps_items(model, start, end - 1) }
}

proof fn Group.takes_item(
  self,
  model: Atlas,
  block: Int,
  more: u64,
  fewer: u64,
  slot: Int,
  done: Int,
) {
  spec position = block * slot_count + slot

  require @has_block(block), @has_left(model, block, more, done)
  require has_bit(more, slot), every at in 0..slot { not has_bit(more, at) }
  require every at in 0..slot_count { has_bit(fewer, at) == (has_bit(more, at) and at != slot) }

  claim model.is_member(position) and @has_left(model, block, fewer, done + 1)
  claim @items(model).get(done) == Item { position, distance: model.away(position, @level) }

  @keeps_items(model, position + 1, @blocks.end * slot_count)
  @skips_to_member(model, block, fewer, slot + 1)
}

proof fn Group.counts_before(self, model: Atlas, bits: [u64], piece: Int, reach: Int, end: Int) {
  spec inside = Marks.of(model, bits).in_blocks(@blocks.start, @blocks.end)

  require model.tree.has(model.center(piece)),
    every block in @blocks.start..@blocks.end { model.part_at(block, @level) == piece }

  claim inside.count_before(model.center(piece), reach, end)
    == @items_before(model, min(end, @blocks.end * slot_count))
      .count(item => item.is_marked(bits) and item.distance <= reach)

  unfold @items_before(model, end)
  unfold Item { position: end - 1, distance: model.away(end - 1, @level) }.is_marked(bits)
  if end > 0 { @counts_before(model, bits, piece, reach, end - 1) }
}

// Counting a group's items gives the same as counting the marks of its blocks.
pub proof fn Group.counts_marks(self, model: Atlas, bits: [u64], piece: Int, reach: Int) {
  spec inside = Marks.of(model, bits).in_blocks(@blocks.start, @blocks.end)

  require model.is_piece(piece),
    every block in @blocks.start..@blocks.end { model.part_at(block, @level) == piece }

  claim marked_within(@items(model), bits, reach) == inside.count(model.center(piece), reach)

  @counts_before(model, bits, piece, reach, model.position_limit())
  if model.position_limit() < @blocks.end * slot_count {
    @skips_others(model, model.position_limit(), @blocks.end * slot_count)
  }
}
