// A block is a connected part of the tree that's small enough for its marks to be the bits of one
// word. Within it, measuring the way to each mark is quicker than keeping tables for more centers.
part proofs/blocks, proofs/centers

import masks
import ./bitmasks {
  bits_between, counts_ones, has_no_ones, last_bit_up_to, ones, ones_before, splits_ones,
  take_first_bit,
}
import ./links { Preorder }
import ./runs {
  Run, count_before, counts_all, counts_up_to, held, held_splits, place_limit, holds, is_nth,
  keeps_order, nth_place, size_of, starts_at_top, top_of,
}
import ./words { Word, cache_line_size, u32s_per_line, word }
import ./model/atlas
import ./model/regions { connects, is_all_under_top, is_centroid, is_connected }
import ./model/rooted { Rooted }

// A block has a slot for each bit of a u64.
pub const slot_bits = 6
pub const slot_count = 1 << slot_bits
pub const last_slot = slot_count - 1

// A node's number in its block, in preorder. Slot 0 is the block's top.
pub type Slot = Int where 0 <= it < slot_count

// Every path out of a block leaves by one of three gates. Gate 0 is its top.
pub const lower_gate_count = 2

// The slots below a slot are those up to its end, and a depth is a distance from the top. A turn is
// where the path from a slot to a lower gate stops climbing.
pub type Block<W: Word> {
  ends: [u8; slot_count],
  turns: [[u8; lower_gate_count]; slot_count],
  depths: [W; slot_count],
  pub readonly nodes: [u32; slot_count],
}

pub fn Block.new(tree: Preorder, runs: [Run], lower_gates: [u8; lower_gate_count]) -> Block<W> {
  spec model = tree.model
  proved require is_connected(model, runs) and size_of(runs) <= slot_count
  proved require has_short_blocks(model, W.most) and every gate in lower_gates { gate < slot_count }
  claim result.is_of(model, runs)
    and result.has_turns(0, lower_gates[0])
    and result.has_turns(1, lower_gates[1])

  var block = Block<W> {
    ends: [0; slot_count],
    turns: [[0; lower_gate_count]; slot_count],
    depths: [W.zero(); slot_count],
    nodes: [0; slot_count],
  }

  top_depth = tree.depths[runs[0].start]
  var size = 0
  for which, run in runs {
    invariant size == runs[..which].sum(done => done.end - done.start)
    invariant size <= slot_count and every slot in 0..size { block.has_slot(model, runs, slot) }

    for at in run.start..run.end {
      invariant size == runs[..which].sum(done => done.end - done.start) + at - run.start

      proof {
        counts_up_to(runs, which, at)
        is_nth(runs, at)
        knows_slot(model, runs, size)
        model.nests(at)
        is_shallow(model, runs, at, W.most)
        if model.end(at) <= run.end { counts_up_to(runs, which, model.end(at)) }
      }

      place = tree.places[at]
      block.ends[size] = u8(
        if place.end <= run.end { size + (place.end - at) } else { count_before(runs, place.end) }
      )
      block.depths[size] = word<W>(tree.depths[at] - top_depth)
      block.nodes[size] = place.node
      size += 1
    }
  }

  proof {
    counts_all(runs)
    knows_slot(model, runs, 0)
    is_all_under_top(model, runs)
  }

  if lower_gates[0] != 0 { block.find_turns(0, lower_gates[0], size) }
  if lower_gates[1] != 0 { block.find_turns(1, lower_gates[1], size) }
  block
}

pub fn Block.size(self) -> Size { @ends[0] }

simd fn Block.find_turns(edit self, which: Size, gate: Slot, size: Size) {
  require which < lower_gate_count and size <= slot_count
  claim every slot in 0..size {
    @turns[slot][which] == turn_of(@ends, min(slot, gate), max(slot, gate))
      and @turns[slot][1 - which] == (old @turns)[slot][1 - which]
  }

  for slot in 0..size { @turns[slot][which] = u8(@turn_between(slot, gate)) }
}

// Returns the deepest slot that has both of these at or below it.
inline fn Block.turn_between(self, a: Slot, b: Slot) -> Slot {
  claim result == turn_of(@ends, min(a, b), max(a, b))

  last = u8(max(a, b))
  reaching = masks.bitmask_x64(slot => @ends[slot] > last)
  turn = last_bit_up_to(reaching, min(a, b))
  proof finds_turn(@ends, min(a, b), last, turn)
  turn
}

pub inline fn Block.distance(self, a: Slot, b: Slot) -> Int {
  claim result == @gap(a, b)

  turn = @depths[@turn_between(a, b)].int()
  (@depths[a].int() - turn) + (@depths[b].int() - turn)
}

// Returns how much farther a slot is than the top from whatever lies beyond a gate. That's
// negative if it's nearer.
pub inline fn Block.detour(self, slot: Slot, gate: Int) -> Int {
  claim result == @exact_detour(slot, gate)

  if gate == 0 { return @depths[slot].int() }

  turn = @depths[@turns[slot][gate - 1]].int()
  (@depths[slot].int() - turn) - turn
}

// Goes on splitting the branch of `first_center` that a slot is in, until that slot is the center,
// and adds the nodes of the centers in between. `piece_size` is that of the first center's piece.
pub fn Block.add_centers(
  self,
  first_center: Slot,
  slot: Slot,
  edit found: List<Int>,
  piece_size: ProofOnly<Int>,
) {
  proved require @is_nested()
    and max(first_center, slot) < @size()
    and @is_halved_by(first_center, piece_size)
  claim found.size >= old found.size
  claim if slot == first_center {
    found == old found
  } else {
    2 << (found.size - old found.size) <= piece_size
  }

  var piece = @subtree(0), center = first_center
  spec var top = 0
  spec var size = piece_size
  spec var splits = 0
  proof @starts_whole(piece, center, size)
  while center != slot {
    invariant splits >= 0 and size > 0 and size << splits <= piece_size
    invariant if splits == 0 {
      center == first_center and found == old found
    } else {
      slot != first_center and found.size == old found.size + splits - Int(center == slot)
    }

    decreases size

    spec whole = piece
    if center < slot < @ends[center] {
      child = @child_toward(center, slot)
      piece &= @subtree(child)
      proof @goes_below(whole, piece, top, center, child, slot, size)
      spec top = child
    } else {
      piece &= ~@subtree(center)
      proof @goes_above(whole, piece, top, center, slot, size)
    }

    spec size = ones(piece)
    spec splits += 1
    center = @center_of(piece, proof_only(top))
    if center != slot { found.push(@nodes[center]) }
  }
}

inline fn Block.child_toward(self, center: Slot, slot: Slot) -> Slot {
  proved require @is_nested() and center < slot < @size()
  claim center < result <= slot < @ends[result]

  var child = center + 1
  while @ends[child] <= slot {
    decreases slot - child

    child = @ends[child]
  }

  child
}

// Returns the deepest slot with over half of a piece at or below it.
inline fn Block.center_of(self, piece: u64, top: ProofOnly<Int>) -> Slot {
  proved require @is_nested() and @is_piece(piece, top)
  claim has_bit(piece, result) and @halves(piece, result, ones(piece)) and ones(piece) > 0

  var center: Slot = 0, left = piece
  proof {
    counts_ones(piece)
    @has_heavy_top(piece, top)
  }

  while left != 0 {
    invariant has_bit(left, top) or has_bit(piece, center) and @is_heavy(piece, center)
    invariant every at in 0..slot_count {
      if has_bit(left, at) {
        has_bit(piece, at) and at >= center
      } else {
        at <= center or not (has_bit(piece, at) and @is_heavy(piece, at))
      }
    }

    decreases left

    at = take_first_bit(edit left)
    below = piece & @subtree(at)
    proof {
      counts_ones(below)
      @splits_piece(piece, at)
    }

    if 2 * below.count_ones() > piece.count_ones() { center = at }
  }

  proof @is_centered(piece, top, center)

  center
}

fn Block.subtree(self, slot: Slot) -> u64 { bits_between(slot, @ends[slot]) }

// Returns a slot's depth, and that of its turn for each lower gate.
pub inline fn Block.depths_at(self, slot: Slot) -> (W, [W; 2]) {
  (@depths[slot], [@depths[@turns[slot][0]], @depths[@turns[slot][1]]])
}

// Starts to load what it takes to rank these slots' marks, in as few cache lines as cover them.
pub inline fn Block.prefetch(self, slots: u64) {
  @prefetch_distances(slots)
  (first, last) = (slots.trailing_zeros(), slots.bit_width() - 1)
  for ahead in 0..slot_count by u32s_per_line { @nodes.prefetch(min(first + ahead, last)) }
}

pub inline fn Block.prefetch_distances(self, slots: u64) {
  @ends.prefetch(0)
  @depths.prefetch(0)
  (first, last) = (slots.trailing_zeros(), slots.bit_width() - 1)
  for ahead in 0..slot_count by u32s_per_line { @depths.prefetch(min(first + ahead, last)) }
}

// A slot's turns take a byte for each lower gate.
const turns_per_line = cache_line_size / lower_gate_count

pub inline fn Block.prefetch_detours(self) {
  for slot in 0..slot_count by turns_per_line { @turns.prefetch(slot) }
  for slot in 0..slot_count by u32s_per_line { @depths.prefetch(slot) }
}

// Returns how many slots either way each slot's branch of the center goes.
pub inline fn Block.spreads(
  self,
  center: Slot,
  tree: ProofOnly<Rooted>,
  runs: ProofOnly<List<Run>>,
) -> [u8; slot_count] {
  proved require @is_of(tree, runs) and center < size_of(runs)
  claim every slot in 0..size_of(runs) { is_spread(tree, runs, center, slot, result[slot]) }

  var spreads = [u8(slot_count - 1); slot_count]
  spreads[center] = 0
  proof @has_spreads_to_start(tree, runs, center)

  var start = center, end = center + 1
  for slot in center + 1..@ends[center] {
    invariant center <= start < slot <= end and @is_branch_run(tree, runs, center, start, end)

    proof if slot == end { @has_next_branch(tree, runs, center, start, end) }
    if slot == end { (start, end) = (slot, @ends[slot]) }
    proof @has_spread(tree, runs, center, start, slot)
    spreads[slot] = u8(max(slot - start, end - 1 - slot))
  }

  spreads
}
