// Why a block has the tree's distances.
part of blocks

pub spec fn Block.is_of(self, tree: Rooted, runs: [Run]) -> Bool {
  opaque

  claim if result {
    is_connected(tree, runs) and @size() == size_of(runs) <= slot_count
  }

  is_connected(tree, runs)
    and @size() == size_of(runs) <= slot_count
    and every slot in 0..size_of(runs) { @has_slot(tree, runs, slot) }
}

spec fn Block.has_slot(self, tree: Rooted, runs: [Run], slot: Int) -> Bool {
  place = nth_place(runs, slot)
  0 <= slot < slot_count
    and @nodes[slot] == tree.node(place)
    and @ends[slot] == held(runs, 0, tree.end(place))
    and @depths[slot].int() == tree.depth(place) - tree.depth(top_of(runs))
}

pub spec fn Block.has_turns(self, which: Int, gate: Int) -> Bool {
  0 <= which < lower_gate_count and every slot in 0..min(@size(), slot_count) {
    @turns[slot][which] == turn_of(@ends, min(slot, gate), max(slot, gate))
  }
}

// The last slot up to `first` that has `last` below it.
spec fn turn_of(ends: [u8; slot_count], first: Int, last: Int) -> Int {
  decreases max(first, 0)
  claim 0 <= result <= max(first, 0) and result < slot_count

  if not 0 < first < slot_count { return 0 }
  if ends[first] > last { first } else { turn_of(ends, first - 1, last) }
}

proof fn finds_turn(ends: [u8; slot_count], first: Int, last: Int, turn: Int) {
  require 0 <= turn <= first < slot_count, every slot in turn + 1..first + 1 { ends[slot] <= last }
  decreases first
  claim turn_of(ends, first, last) == turn_of(ends, turn, last)

  if turn < first { finds_turn(ends, first - 1, last, turn) }
}

spec fn Block.depth(self, slot: Int) -> Int {
  if 0 <= slot < slot_count { @depths[slot].int() } else { 0 }
}

pub spec fn Block.gap(self, a: Int, b: Int) -> Int {
  @depth(a) + @depth(b) - 2 * @depth(turn_of(@ends, min(a, b), max(a, b)))
}

pub spec fn Block.turn(self, slot: Slot, gate: Int) -> Int {
  if 0 < gate <= lower_gate_count { @turns[slot][gate - 1] } else { 0 }
}

pub spec fn Block.exact_detour(self, slot: Slot, gate: Int) -> Int {
  @depth(slot) - if 0 < gate <= lower_gate_count { 2 * @depth(@turns[slot][gate - 1]) } else { 0 }
}

// Whether no way down within any block can be longer than `most`.
pub spec fn has_short_blocks(tree: Rooted, most: Int) -> Bool {
  opaque
  (every at in 0..tree.places.size { tree.depth(at) <= most })
    or every at in 1..tree.places.size { tree.length(at) <= most / slot_count }
}

proof fn is_shallow(tree: Rooted, runs: [Run], at: Int, most: Int) {
  spec depth = tree.depth(at) - tree.depth(top_of(runs))

  require is_connected(tree, runs), size_of(runs) <= slot_count, holds(runs, at)
  require has_short_blocks(tree, most), most >= 0
  decreases at

  claim 0 <= depth <= most
  claim if every link in 1..tree.places.size { tree.length(link) <= most / slot_count } {
    depth <= held(runs, 0, at) * (most / slot_count)
  }

  is_nth(runs, at)
  unfold has_short_blocks(tree, most)
  if at != top_of(runs) {
    tree.crosses_link(0, at)
    keeps_order(runs, tree.parent(at), at)
    is_shallow(tree, runs, tree.parent(at), most)
  }
}

proof fn knows_slot(tree: Rooted, runs: [Run], slot: Int) {
  spec place = nth_place(runs, slot)

  require is_connected(tree, runs), slot == 0 or 0 < slot < size_of(runs)

  claim tree.has(place) and holds(runs, place) and held(runs, 0, place) == slot
  claim (slot == 0) == (place == top_of(runs)) and tree.covers(top_of(runs), place)
  claim slot < held(runs, 0, tree.end(place)) <= size_of(runs)

  starts_at_top(runs)
  connects(tree, runs, place)
}

proof fn Block.compares(self, tree: Rooted, runs: [Run], a: Int, b: Int) {
  require @is_of(tree, runs), 0 <= a < size_of(runs), 0 <= b < size_of(runs)
  claim @has_slot(tree, runs, a) and @has_slot(tree, runs, b) and a < @ends[a] <= size_of(runs)
  claim tree.has(nth_place(runs, a)) and tree.has(nth_place(runs, b))
  claim (a < b) == (nth_place(runs, a) < nth_place(runs, b))
    and (a == b) == (nth_place(runs, a) == nth_place(runs, b))
  claim (b < @ends[a]) == (nth_place(runs, b) < tree.end(nth_place(runs, a)))

  knows_slot(tree, runs, a)
  keeps_order(runs, nth_place(runs, a), nth_place(runs, b))
}

spec fn parent_slot(tree: Rooted, runs: [Run], slot: Int) -> Int {
  opaque

  require is_connected(tree, runs), 0 < slot < size_of(runs)
  claim 0 <= result < slot and nth_place(runs, result) == tree.parent(nth_place(runs, slot))

  place = nth_place(runs, slot)
  knows_slot(tree, runs, slot)
  connects(tree, runs, place)
  tree.nests(place)
  is_nth(runs, tree.parent(place))
  keeps_order(runs, tree.parent(place), place)
  held(runs, 0, tree.parent(place))
}

pub proof fn Block.measures(self, tree: Rooted, runs: [Run], a: Int, b: Int) {
  require @is_of(tree, runs), 0 <= a < size_of(runs), 0 <= b < size_of(runs)
  decreases a + b
  claim @gap(a, b) == tree.distance(nth_place(runs, a), nth_place(runs, b))
  claim @nodes[b] == tree.node(nth_place(runs, b))

  (first, last) = (min(a, b), max(a, b))
  (upper, lower) = (nth_place(runs, first), nth_place(runs, last))
  @compares(tree, runs, first, last)
  tree.is_symmetric(upper, lower)
  if last < @ends[first] {
    tree.descends(upper, lower)
  } else {
    prove first > 0 by {
      knows_slot(tree, runs, first)
      knows_slot(tree, runs, last)
    }

    parent = parent_slot(tree, runs, first)
    prove every slot in parent + 1..first { @ends[slot] <= last } by {
      @compares(tree, runs, slot, first)
      @compares(tree, runs, parent, slot)
      tree.covers_parent(nth_place(runs, slot), upper)
    }

    finds_turn(@ends, first, last, parent)
    @compares(tree, runs, parent, first)
    @measures(tree, runs, last, parent)
    tree.crosses_link(lower, upper)
  }
}

pub proof fn Block.has_detour(self, tree: Rooted, runs: [Run], slot: Slot, gate: Int, door: Int) {
  require @is_of(tree, runs), slot < size_of(runs), 0 <= door < size_of(runs)
  require if gate == 0 { door == 0 } else { @has_turns(gate - 1, door) }
  claim gate == 0 or @turn(slot, gate) < slot_count
  claim @exact_detour(slot, gate)
    == tree.distance(nth_place(runs, door), nth_place(runs, slot))
      - tree.distance(nth_place(runs, door), top_of(runs))

  knows_slot(tree, runs, 0)
  @measures(tree, runs, door, slot)
  @measures(tree, runs, door, 0)
}

// Whether the way to each slot that's more than `spread` away is through the center.
pub spec fn is_spread(tree: Rooted, runs: [Run], center: Int, slot: Int, spread: Int) -> Bool {
  opaque

  claim if result { 0 <= spread < slot_count }

  (middle, place) = (nth_place(runs, center), nth_place(runs, slot))
  0 <= spread < slot_count and every other in 0..size_of(runs) {
    (other - slot).abs() <= spread
      or tree.way(middle, place) != tree.way(middle, nth_place(runs, other))
  }
}

// Whether some slots are a branch below the center, or else the center alone.
spec fn Block.is_branch_run(
  self,
  tree: Rooted,
  runs: [Run],
  center: Int,
  start: Int,
  end: Int,
) -> Bool {
  if start == center { return end == center + 1 }
  @ends.get(start) == end and tree.parent(nth_place(runs, start)) == nth_place(runs, center)
}

proof fn Block.has_spreads_to_start(self, tree: Rooted, runs: [Run], center: Slot) {
  require @is_of(tree, runs), center < size_of(runs)
  claim center < @ends[center] <= size_of(runs) and is_spread(tree, runs, center, center, 0)
  claim every slot in 0..size_of(runs) { is_spread(tree, runs, center, slot, slot_count - 1) }

  middle = nth_place(runs, center)
  @compares(tree, runs, center, center)
  prove every other in 0..size_of(runs) {
    (tree.way(middle, nth_place(runs, other)) == middle) == (other == center)
  } by {
    tree.finds_way(middle, nth_place(runs, other))
  }
}

proof fn Block.has_next_branch(
  self,
  tree: Rooted,
  runs: [Run],
  center: Slot,
  start: Int,
  end: Int,
) {
  require @is_of(tree, runs), center <= start < end < @ends[center] <= size_of(runs)
  require @is_branch_run(tree, runs, center, start, end)
  claim tree.parent(nth_place(runs, end)) == nth_place(runs, center)

  parent = parent_slot(tree, runs, end)
  @compares(tree, runs, center, end)
  @compares(tree, runs, start, end)
  @compares(tree, runs, start, parent)
  tree.nests(nth_place(runs, end))
  tree.covers_parent(nth_place(runs, center), nth_place(runs, end))
  tree.covers_parent(nth_place(runs, start), nth_place(runs, end))
  tree.covers_parent(nth_place(runs, parent), nth_place(runs, start))
}

proof fn Block.has_spread(self, tree: Rooted, runs: [Run], center: Slot, start: Slot, slot: Int) {
  require @is_of(tree, runs),
    center < start <= slot < size_of(runs),
    slot == start or slot < @ends[start]
  require tree.parent(nth_place(runs, start)) == nth_place(runs, center)
  claim slot < @ends[start]
    and is_spread(tree, runs, center, slot, max(slot - start, @ends[start] - 1 - slot))

  child = nth_place(runs, start)
  @compares(tree, runs, start, start)
  prove every other in 0..size_of(runs) {
    (tree.way(nth_place(runs, center), nth_place(runs, other)) == child)
      == (start <= other < @ends[start])
  } by {
    @compares(tree, runs, start, other)
    tree.goes_down(child, nth_place(runs, other))
  }
}
