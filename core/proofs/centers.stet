// Why the pieces inside a block halve too. Each is a set of slots, as the bits of a word.
part of blocks

spec fn Block.end(self, slot: Int) -> Int { @ends.get(slot) else 0 }

pub spec fn Block.is_nested(self) -> Bool {
  opaque
  @size() <= slot_count and every slot in 0..@size() {
    slot < @end(slot) <= @size() and every below in slot..@end(slot) { @end(below) <= @end(slot) }
  }
}

// Whether no branch of a center in this block has over half of `size` nodes.
pub spec fn Block.is_halved_by(self, center: Int, size: Int) -> Bool {
  size > 0
    and 2 * (@size() - (@end(center) - center)) <= size
    and every below in center + 1..@end(center) { 2 * (@end(below) - below) <= size }
}

// The number of a piece's slots that are at or below one slot.
spec fn Block.weight(self, piece: u64, slot: Int) -> Int {
  ones_before(piece, @end(slot)) - ones_before(piece, slot)
}

spec fn Block.is_heavy(self, piece: u64, slot: Int) -> Bool {
  2 * @weight(piece, slot) > ones(piece)
}

spec fn Block.halves(self, piece: u64, center: Int, size: Int) -> Bool {
  opaque
  2 * (ones(piece) - @weight(piece, center)) <= size
    and every below in center + 1..@end(center) { 2 * @weight(piece, below) <= size }
}

spec fn Block.is_piece(self, piece: u64, top: Int) -> Bool {
  opaque

  claim if result { has_bit(piece, top) and top < @size() }

  has_bit(piece, top) and top < @size() and every slot in 0..slot_count {
    if has_bit(piece, slot) {
      top <= slot < @end(top)
        and every above in top..slot { has_bit(piece, above) or @end(above) <= slot }
    }
  }
}

proof fn Block.splits_piece(self, piece: u64, slot: Slot) {
  spec inside = piece & @subtree(slot)
  spec outside = piece & ~@subtree(slot)

  require @is_nested(), slot < @size()

  claim ones(inside) == @weight(piece, slot) and ones(outside) == ones(piece) - @weight(piece, slot)
  claim every at in 0..slot_count {
    has_bit(inside, at) == (has_bit(piece, at) and slot <= at < @end(slot))
      and has_bit(outside, at) == (has_bit(piece, at) and not slot <= at < @end(slot))
  }

  splits_ones(piece, inside, outside, slot, @end(slot), slot_count)
}

proof fn Block.starts_whole(self, piece: u64, center: Slot, size: Int) {
  require @is_nested(), center < @size(), @is_halved_by(center, size)
  require every at in 0..slot_count { has_bit(piece, at) == (at < @size()) }
  claim @is_piece(piece, 0) and @halves(piece, center, size)

  prove every end in 0..=slot_count { ones_before(piece, end) == min(end, @size()) }
}

proof fn Block.goes_below(
  self,
  whole: u64,
  piece: u64,
  top: Int,
  center: Slot,
  child: Slot,
  slot: Slot,
  size: Int,
) {
  require @is_nested(),
    @is_piece(whole, top),
    @halves(whole, center, size),
    piece == whole & @subtree(child)
  require has_bit(whole, center),
    has_bit(whole, slot),
    center < child <= slot < min(min(@end(child), @end(center)), @size())
  claim @is_piece(piece, child) and has_bit(piece, slot) and 2 * ones(piece) <= size

  @splits_piece(whole, child)
}

proof fn Block.goes_above(
  self,
  whole: u64,
  piece: u64,
  top: Int,
  center: Slot,
  slot: Slot,
  size: Int,
) {
  require @is_nested(),
    @is_piece(whole, top),
    @halves(whole, center, size),
    piece == whole & ~@subtree(center)
  require has_bit(whole, center),
    has_bit(whole, slot),
    not center < slot < @end(center),
    slot != center
  claim @is_piece(piece, top) and has_bit(piece, slot) and 2 * ones(piece) <= size

  @splits_piece(whole, center)
}

proof fn Block.has_heavy_top(self, piece: u64, top: Int) {
  require @is_nested(), @is_piece(piece, top)
  claim @is_heavy(piece, top)
    and ones(piece) > 0
    and every at in @size()..slot_count { not has_bit(piece, at) }

  has_no_ones(piece, 0, top)
}

proof fn Block.is_centered(self, piece: u64, top: Int, center: Slot) {
  require @is_nested(), @is_piece(piece, top), has_bit(piece, center), @is_heavy(piece, center)
  require every at in center + 1..slot_count { not (has_bit(piece, at) and @is_heavy(piece, at)) }
  claim @halves(piece, center, ones(piece))
}

proof fn holds_fewer(fewer: [Run], more: [Run], start: Int, end: Int) {
  require every at in 0..place_limit {
    if holds(fewer, at) { holds(more, at) }
  }

  decreases max(end - start, 0)
  claim held(fewer, start, end) <= held(more, start, end)

  if start < end { holds_fewer(fewer, more, start, end - 1) }
}

// A block's branches are some of those of its piece's centroid.
pub proof fn Block.is_from_centroid(self, tree: Rooted, runs: [Run], piece: [Run], center: Int) {
  require @is_of(tree, runs),
    0 <= center < @size(),
    is_centroid(tree, piece, nth_place(runs, center))
  require every at in 0..place_limit {
    if holds(runs, at) { holds(piece, at) }
  }

  claim @is_nested() and @is_halved_by(center, size_of(piece))

  prove every slot in 0..@size() { slot < @end(slot) <= @size() } by {
    @compares(tree, runs, slot, slot)
  }

  prove every slot in 0..@size() {
    every below in slot..@end(slot) { @end(below) <= @end(slot) }
  } by {
    tree.covers_parent(nth_place(runs, slot), nth_place(runs, below))
  }

  middle = nth_place(runs, center)
  prove every below in center + 1..@end(center) { 2 * (@end(below) - below) <= size_of(piece) } by {
    (place, child) = (nth_place(runs, below), tree.way(middle, nth_place(runs, below)))
    @compares(tree, runs, center, below)
    tree.finds_way(middle, place)
    tree.covers_parent(child, place)
    held_splits(runs, 0, place, tree.end(place))
    holds_fewer(runs, piece, place, tree.end(place))
    held_splits(piece, child, place, tree.end(child))
    held_splits(piece, place, tree.end(place), tree.end(child))
  }

  holds_fewer(runs, piece, 0, middle)
  holds_fewer(runs, piece, tree.end(middle), place_limit)
  held_splits(runs, 0, tree.end(middle), place_limit)
  held_splits(piece, 0, tree.end(middle), place_limit)
  held_splits(piece, 0, middle, tree.end(middle))
}
