// A block is a connected part of the tree that's small enough for its marks to be the bits of one
// word. Within it, measuring the way to each mark is quicker than keeping tables for more centers.
import masks
import ./links { Preorder }
import ./runs { Run, count_before }
import ./words { Word }

pub const slot_count = 64

// A node's position in its block, in preorder. Slot 0 is the block's top.
pub type Slot = Int where 0 <= it < slot_count

// Every path out of a block leaves by one of three gates. Gate 0 is its top.
pub const lower_gate_count = 2

// The slots below a slot are those up to its end, and a depth is a distance from the top. A turn is
// where the path from a slot to a lower gate stops climbing.
pub type Block<W: Word> {
  ends: [u8; slot_count],
  turns: [[u8; lower_gate_count]; slot_count],
  depths: [W; slot_count],
  pub readonly nodes: [u32; slot_count],
}

pub fn Block.new(tree: Preorder, runs: [Run], lower_gates: [u8; lower_gate_count]) -> Block<W> {
  var block = Block<W> {
    ends: [0; slot_count],
    turns: [[0; lower_gate_count]; slot_count],
    depths: [W.of(0); slot_count],
    nodes: [0; slot_count],
  }

  top_depth = tree.depths[runs[0].start]
  var size = 0
  for run in runs {
    for at in run.start..run.end {
      place = tree.places[at]
      block.ends[size] = u8(
        if place.end <= run.end { size + (place.end - at) } else { count_before(runs, place.end) }
      )
      block.depths[size] = W.of(tree.depths[at] - top_depth)
      block.nodes[size] = place.node
      size += 1
    }
  }

  for which, gate in lower_gates {
    if gate != 0 { block.find_turns(which, gate, size) }
  }

  block
}

simd fn Block.find_turns(edit self, which: Size, gate: Slot, size: Size) {
  for slot in 0..size { @turns[slot][which] = u8(@turn_between(slot, gate)) }
}

// Returns the deepest slot that has both of these at or below it.
inline fn Block.turn_between(self, a: Slot, b: Slot) -> Slot {
  last = u8(max(a, b))
  reaching = masks.bitmask_x64(slot => @ends[slot] > last)
  (reaching & (u64.max_value() >> (63 - min(a, b)))).bit_width() - 1
}

pub inline fn Block.distance(self, a: Slot, b: Slot) -> Int {
  turn = @depths[@turn_between(a, b)].int()
  (@depths[a].int() - turn) + (@depths[b].int() - turn)
}

// Calls visit with each of the marked nodes, after its distance from a slot.
pub inline fn Block.each_mark(self, from: Slot, marks: u64, visit: fn(Int, u32)) {
  if marks == 0 { return }  // The loop alone would still read the block, and wait for it.
  each_bit(marks, slot => visit(@distance(from, slot), @nodes[slot]))
}

// Calls visit with the position of each bit that's set, from the lowest.
pub inline fn each_bit(bits: u64, visit: fn(Slot)) {
  var left = bits
  while left != 0 {
    visit(left.trailing_zeros())
    left = masks.clear_first_set_bit(left)
  }
}

// Returns how much farther a slot is than the top from whatever lies beyond a gate. That's
// negative if it's nearer.
pub inline fn Block.detour(self, slot: Slot, gate: Int) -> Int {
  if gate == 0 { return @depths[slot].int() }

  turn = @depths[@turns[slot][gate - 1]].int()
  (@depths[slot].int() - turn) - turn
}

// Returns the detour for each gate, and a spare, so that any two bits are an index.
pub inline fn Block.detours(self, slot: Slot) -> [Int; 4] {
  [@detour(slot, 0), @detour(slot, 1), @detour(slot, 2), 0]
}

// Goes on splitting the branch of `first_center` that a slot is in, until that slot is the center,
// and adds the nodes of the centers in between.
pub fn Block.add_centers(self, first_center: Slot, slot: Slot, edit found: List<Int>) {
  var piece = @subtree(0), center = first_center
  while center != slot {
    if @subtree(center) & (u64(1) << slot) == 0 {
      piece &= ~@subtree(center)
    } else {
      var child = center + 1
      while @ends[child] <= slot { child = @ends[child] }
      piece &= @subtree(child)
    }

    each_bit(piece, at => {
      if 2 * (piece & @subtree(at)).count_ones() > piece.count_ones() { center = at }
    })

    if center != slot { found.push(@nodes[center]) }
  }
}

fn Block.subtree(self, slot: Slot) -> u64 {
  (u64.max_value() >> (slot_count - (@ends[slot] - slot))) << slot
}

// Returns a slot's depth, and that of its turn for each lower gate.
pub inline fn Block.depths_at(self, slot: Slot) -> (W, [W; 2]) {
  (@depths[slot], [@depths[@turns[slot][0]], @depths[@turns[slot][1]]])
}

// Starts to load what each_mark reads for these slots, in as few cache lines as cover them.
pub inline fn Block.prefetch(self, slots: u64) {
  @prefetch_distances(slots)
  (first, last) = (slots.trailing_zeros(), slots.bit_width() - 1)
  for ahead in 0..slot_count by 16 { @nodes.prefetch(min(first + ahead, last)) }
}

pub inline fn Block.prefetch_distances(self, slots: u64) {
  @ends.prefetch(0)
  @depths.prefetch(0)
  (first, last) = (slots.trailing_zeros(), slots.bit_width() - 1)
  for ahead in 0..slot_count by 16 { @depths.prefetch(min(first + ahead, last)) }
}

pub inline fn Block.prefetch_detours(self) {
  for slot in 0..slot_count by 32 { @turns.prefetch(slot) }
  for slot in 0..slot_count by 16 { @depths.prefetch(slot) }
}

// Calls visit with each slot but the center's, and how many slots either way its branch goes.
pub inline fn Block.each_spread(self, center: Slot, visit: fn(Slot, Slot)) {
  for slot in 0..center { visit(slot, slot_count - 1) }

  var start = center, end = center + 1
  for slot in center + 1..@ends[center] {
    if slot == end { (start, end) = (slot, @ends[slot]) }
    visit(slot, max(slot - start, end - 1 - slot))
  }

  for slot in @ends[center]..@ends[0] { visit(slot, slot_count - 1) }
}

pub simd fn Block.count_within(self, from: Slot, marks: u64, reach: Int) -> Int {
  if marks == 0 { return 0 }

  var count = 0
  each_bit(marks, slot => { count += Int(@distance(from, slot) <= reach) })
  count
}
