// Sets of marks, and the answers that a look at every one of them would give. None of this is
// compiled.
part proofs/counts, proofs/ranks, proofs/subsets

import masks
import ../blocks { slot_count }
import ../index { Mark }
import ../words { absent_rank, greatest_distance, scaled }
import ./atlas { Atlas }

// Some of an atlas's members.
pub spec type Marks { pub readonly atlas: Atlas, flags: List<Bool> }

pub spec fn Marks.has(self, position: Int) -> Bool {
  opaque

  claim if result { @atlas.is_member(position) }

  @atlas.is_member(position) and @flags.get(position) == true
}

spec fn marks_where(model: Atlas, is_wanted: fn(Int) -> Bool) -> Marks {
  Marks {
    atlas: model,
    flags: range_list(0, model.position_limit()).map(position => is_wanted(position)),
  }
}

pub spec fn Marks.everywhere(model: Atlas) -> Marks {
  opaque

  claim result.atlas == model and every position in 0..model.position_limit() {
    result.has(position) == model.is_member(position)
  }

  marks_where(model, _ => true)
}

// The marks that have a bit in their block's word.
pub spec fn Marks.of(model: Atlas, bits: [u64]) -> Marks {
  opaque

  claim result.atlas == model and every position in 0..model.position_limit() {
    result.has(position)
      == (model.is_member(position)
        and has_bit(bits.get(position / slot_count) else 0, position % slot_count))
  }

  marks_where(
    model,
    position => has_bit(bits.get(position / slot_count) else 0, position % slot_count),
  )
}

pub spec fn Marks.in_block(model: Atlas, block: Int, bits: u64) -> Marks {
  opaque

  claim result.atlas == model and every position in 0..model.position_limit() {
    result.has(position)
      == (model.is_member(position)
        and position / slot_count == block
        and has_bit(bits, position % slot_count))
  }

  marks_where(
    model,
    position => position / slot_count == block and has_bit(bits, position % slot_count),
  )
}

// Those that are in the siblings from `first` up to `end`.
pub spec fn Marks.under(self, first: Int, end: Int) -> Marks {
  opaque

  claim result.atlas == @atlas and every position in 0..@atlas.position_limit() {
    result.has(position)
      == (@has(position)
        and first <= @atlas.part_at(position / slot_count, @atlas.level(first)) < end)
  }

  marks_where(
    @atlas,
    position => @has(position)
      and first <= @atlas.part_at(position / slot_count, @atlas.level(first)) < end,
  )
}

pub spec fn Marks.in_part(self, part: Int) -> Marks { @under(part, part + 1) }

pub spec fn Marks.in_blocks(self, start: Int, end: Int) -> Marks {
  opaque

  claim result.atlas == @atlas and every position in 0..@atlas.position_limit() {
    result.has(position) == (@has(position) and start <= position / slot_count < end)
  }

  marks_where(@atlas, position => @has(position) and start <= position / slot_count < end)
}

pub spec fn Marks.before_node(self, end: Int) -> Marks {
  opaque

  claim result.atlas == @atlas and every position in 0..@atlas.position_limit() {
    result.has(position) == (@has(position) and @atlas.node(position) < end)
  }

  marks_where(@atlas, position => @has(position) and @atlas.node(position) < end)
}

pub spec fn Marks.is_empty(self) -> Bool {
  opaque
  every position in 0..@atlas.position_limit() { not @has(position) }
}

pub spec fn Marks.is_same_as(self, other: Marks) -> Bool {
  opaque
  @atlas == other.atlas
    and every position in 0..@atlas.position_limit() { @has(position) == other.has(position) }
}

pub spec fn Marks.splits_into(self, a: Marks, b: Marks) -> Bool {
  opaque
  @atlas == a.atlas and @atlas == b.atlas and every position in 0..@atlas.position_limit() {
    Int(@has(position)) == Int(a.has(position)) + Int(b.has(position))
  }
}

pub spec fn Marks.adds(self, fewer: Marks, added: Int) -> Bool {
  opaque

  claim if result {
    @atlas == fewer.atlas and @has(added) and not fewer.has(added)
  }

  @atlas == fewer.atlas and @has(added) and every position in 0..@atlas.position_limit() {
    fewer.has(position) == (@has(position) and position != added)
  }
}

// Whether the way from one place to each of these is through another.
pub spec fn Marks.are_beyond(self, from: Int, via: Int) -> Bool {
  opaque
  every position in 0..@atlas.position_limit() {
    if @has(position) {
      gap(@atlas, from, position) == @atlas.tree.distance(via, from) + gap(@atlas, via, position)
    }
  }
}

// The distance from a place to a position.
pub spec fn gap(model: Atlas, from: Int, position: Int) -> Int {
  opaque

  claim 0 <= result <= greatest_distance(model.bits)
  claim if model.tree.has(from) and model.is_slot(position) {
    result == model.tree.distance(from, model.place(position))
  }

  if not (model.tree.has(from) and model.is_slot(position)) { return 0 }
  model.knows_slot(position)
  model.tree.spans(from, model.place(position), greatest_distance(model.bits))
  model.tree.distance(from, model.place(position))
}

pub proof fn Marks.has_no_part(self, first: Int, end: Int) {
  require first >= end

  about @under(first, end)
  claim @under(first, end).is_empty()
}

pub proof fn Marks.is_all_in_root(self) { claim @in_part(0).is_same_as(self) }

pub proof fn Marks.splits_at(self, piece: Int, first: Int, middle: Int, end: Int) {
  require @atlas.first_child(piece) <= first <= middle <= end <= @atlas.end_child(piece)
  claim @under(first, end).splits_into(@under(first, middle), @under(middle, end))

  if first < end { @atlas.knows_child(piece, first) }
  if middle < end { @atlas.knows_child(piece, middle) }
}

pub proof fn Marks.is_in_children(self, piece: Int) {
  spec children = @under(@atlas.first_child(piece), @atlas.end_child(piece))

  require @atlas.is_piece(piece)

  claim @in_part(piece).is_same_as(children)

  level = @atlas.level(piece)
  @atlas.knows_child(piece, @atlas.first_child(piece))
  prove every position in 0..@atlas.position_limit() {
    @in_part(piece).has(position) == children.has(position)
  } by {
    block = position / slot_count
    @atlas.knows_block(block)
    @atlas.knows_route(block, level)
    if children.has(position) { @atlas.knows_child(piece, @atlas.part_at(block, level + 1)) }
  }
}

pub proof fn Marks.is_in_blocks(self, part: Int) {
  spec span = @atlas.plan.parts[part].blocks

  require @atlas.has_part(part)

  claim @in_part(part).is_same_as(@in_blocks(span.start, span.end))

  prove every position in 0..@atlas.position_limit() {
    @in_part(part).has(position) == @in_blocks(span.start, span.end).has(position)
  } by {
    @atlas.spans_blocks(part, position / slot_count)
  }
}

pub proof fn is_one_word(model: Atlas, bits: [u64], block: Int) {
  spec in_part = Marks.of(model, bits).in_part(model.part_of(block))

  require model.has_block(block), block < bits.size

  claim in_part.is_same_as(Marks.in_block(model, block, bits[block]))

  prove every position in 0..model.position_limit() {
    in_part.has(position) == Marks.in_block(model, block, bits[block]).has(position)
  } by {
    model.spans_blocks(model.part_of(block), position / slot_count)
  }
}

// The way to the children that a position isn't in is through their piece's center.
pub proof fn Marks.go_by_center(self, from: Int, level: Int, first: Int, end: Int) {
  spec (block, piece) = (from / slot_count, @atlas.part_at(from / slot_count, level))

  require @atlas.is_slot(from), 0 <= level < @atlas.route_size(block)
  require @atlas.first_child(piece) <= first, end <= @atlas.end_child(piece)
  require not first <= @atlas.part_at(block, level + 1) < end

  claim @under(first, end).are_beyond(@atlas.place(from), @atlas.center(piece))

  @atlas.knows_slot(from)
  @atlas.knows_route(block, level)
  prove every to in 0..@atlas.position_limit() {
    if @under(first, end).has(to) {
      gap(@atlas, @atlas.place(from), to)
        == @atlas.away(from, level) + gap(@atlas, @atlas.center(piece), to)
    }
  } by {
    @atlas.knows_child(piece, first)
    @atlas.knows_child(piece, @atlas.part_at(to / slot_count, level + 1))
    @atlas.knows_route(to / slot_count, level)
    @atlas.parts_at(from, to, level)
  }
}

pub proof fn Marks.go_by_entrance(self, part: Int) {
  spec (above, entrance) = (@atlas.above(part), @atlas.entrance(part))

  require @atlas.has_part(part), part > 0

  claim @in_part(part).are_beyond(above, entrance)
  claim @atlas.tree.distance(entrance, above)
    == @atlas.plan.parts[part].entrance_length
    <= greatest_distance(@atlas.bits)

  @atlas.knows_part(part)
  @atlas.knows_part(@atlas.parent(part))
  @atlas.tree.is_symmetric(above, entrance)
  prove every to in 0..@atlas.position_limit() {
    if @in_part(part).has(to) {
      gap(@atlas, above, to) == @atlas.tree.distance(entrance, above) + gap(@atlas, entrance, to)
    }
  } by {
    @atlas.enters(part, to)
  }
}

pub proof fn Marks.adds_under(self, fewer: Marks, added: Int, first: Int, end: Int) {
  require @adds(fewer, added)
  claim if first <= @atlas.part_at(added / slot_count, @atlas.level(first)) < end {
    @under(first, end).adds(fewer.under(first, end), added)
  } else {
    @under(first, end).is_same_as(fewer.under(first, end))
  }
}

proof fn takes_no_shortcut(model: Atlas, from: Int, via: Int) {
  require model.tree.has(from), model.tree.has(via)
  claim every to in 0..model.position_limit() {
    if model.is_member(to) {
      gap(model, from, to) <= model.tree.distance(via, from) + gap(model, via, to)
    }
  } by {
    model.tree.has_no_shortcut(from, via, model.place(to))
  }
}

pub spec fn has_only_members(model: Atlas, block: Int, bits: u64) -> Bool {
  opaque
  every slot in 0..slot_count {
    if has_bit(bits, slot) { model.is_member(block * slot_count + slot) }
  }
}

pub spec fn are_member_bits(model: Atlas, bits: [u64]) -> Bool {
  bits.size == model.plan.blocks.size
    and every block, word in bits { has_only_members(model, block, word) }
}

pub proof fn has_no_bits(model: Atlas, block: Int) {
  claim Marks.in_block(model, block, 0).is_empty() and has_only_members(model, block, 0)
}

pub proof fn takes_bit(model: Atlas, block: Int, more: u64, fewer: u64, slot: Int) {
  require has_only_members(model, block, more), has_bit(more, slot)
  require every at in 0..slot_count { has_bit(fewer, at) == (has_bit(more, at) and at != slot) }
  claim has_only_members(model, block, fewer)
  claim Marks.in_block(model, block, more)
    .adds(Marks.in_block(model, block, fewer), block * slot_count + slot)
}

pub proof fn adds_block(model: Atlas, bits: [u64], start: Int, block: Int) {
  spec all = Marks.of(model, bits)

  require 0 <= start <= block < bits.size

  claim all.in_blocks(start, block + 1)
    .splits_into(all.in_blocks(start, block), Marks.in_block(model, block, bits[block]))
}

pub spec fn toggled(bits: [u64], position: Int) -> [u64] {
  opaque

  claim result.size == bits.size

  block = position / slot_count
  if position < 0 or block >= bits.size { return bits }
  bits.with_item_at(block, bits[block] ^ (u64(1) <<% (position % slot_count)))
}

pub proof fn toggles(model: Atlas, bits: [u64], position: Int) {
  spec before = Marks.of(model, bits)
  spec after = Marks.of(model, toggled(bits, position))

  require are_member_bits(model, bits), model.is_member(position)

  claim if before.has(position) {
    before.adds(after, position)
  } else {
    after.adds(before, position)
  }

  claim are_member_bits(model, toggled(bits, position))

  prove every other in 0..model.position_limit() {
    after.has(other) == (before.has(other) != (other == position))
  }
}

pub proof fn is_empty_word(model: Atlas, bits: [u64], block: Int) {
  spec inside = Marks.of(model, bits).in_part(model.part_of(block))

  require are_member_bits(model, bits), model.has_block(block)

  claim inside.is_empty() == (bits[block] == 0)

  is_one_word(model, bits, block)
  prove bits[block] == 0 or inside.has(block * slot_count + masks.first_set_bit(bits[block]))
}
