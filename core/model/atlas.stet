// What the index's proofs know of a tree and its plan: which place each position stands for, which
// parts it's in, and which centers the way between two of them passes. None of this is compiled.
//
// A position is a block's number times slot_count, plus a slot.
part proofs/atlas

import ../blocks { slot_count }
import ../plan { Plan, is_step, max_route_size }
import ../runs { Run, held, holds, is_nth, nth_place, size_of, starts_at_top, top_of }
import ../words
import ./regions { Region, comes_by_entrance, is_connected, leaves_by_center }
import ./rooted { Rooted }

// `bits` is the width of the index's words.
pub spec type Atlas { pub readonly tree: Rooted, pub readonly plan: Plan, pub readonly bits: Int }
  claim can_rank(@tree, @bits)
  claim @tree.is_preorder() and @tree.lists_each_node() and @plan.is_plan_of(@tree)

pub spec fn Atlas.of(tree: Rooted, splits: Plan, bits: Int) -> Atlas {
  require tree.is_preorder() and tree.lists_each_node() and splits.is_plan_of(tree)
  require can_rank(tree, bits)

  Atlas { tree, plan: splits, bits }
}

// Whether the ranks that go with words of this many bits have room for every node and distance.
pub spec fn can_rank(tree: Rooted, bits: Int) -> Bool {
  tree.places.size <= words.scaled(bits, 1) and tree.spans_at_most(words.greatest_distance(bits))
}

pub spec fn Atlas.has_part(self, part: Int) -> Bool { 0 <= part < @plan.parts.size }

pub spec fn Atlas.has_block(self, block: Int) -> Bool { 0 <= block < @plan.blocks.size }

pub spec fn Atlas.position_limit(self) -> Int { @plan.blocks.size * slot_count }

pub spec fn Atlas.region(self, part: Int) -> Region {
  opaque
  @plan.regions.get(part) else Region { runs: [] }
}

pub spec fn Atlas.level(self, part: Int) -> Int { @region(part).path.size }

pub spec fn Atlas.parent(self, part: Int) -> Int { @region(part).parent }

pub spec fn Atlas.entrance(self, part: Int) -> Int { @region(part).entrance }

pub spec fn Atlas.first_child(self, part: Int) -> Int {
  if @has_part(part) { @plan.parts[part].children.start } else { 0 }
}

pub spec fn Atlas.end_child(self, part: Int) -> Int {
  if @has_part(part) { @plan.parts[part].children.end } else { 0 }
}

pub spec fn Atlas.is_piece(self, part: Int) -> Bool { @first_child(part) < @end_child(part) }

pub spec fn Atlas.has_child(self, piece: Int, child: Int) -> Bool {
  @first_child(piece) <= child < @end_child(piece)
}

// The place of a piece's center.
pub spec fn Atlas.center(self, piece: Int) -> Int {
  opaque
  @region(@first_child(piece)).above()
}

pub spec fn Atlas.above(self, part: Int) -> Int { @center(@parent(part)) }

pub spec fn Atlas.part_of(self, block: Int) -> Int {
  opaque
  @plan.block_parts.get(block) else 0
}

pub spec fn Atlas.runs(self, block: Int) -> [Run] { @region(@part_of(block)).runs }

pub spec fn Atlas.route_size(self, block: Int) -> Int { @level(@part_of(block)) }

// The part at this level that a block is in. Past the end of its route, that's 0 again.
pub spec fn Atlas.part_at(self, block: Int, level: Int) -> Int {
  opaque

  claim if not 0 < level <= @route_size(block) { result == 0 }

  @region(@part_of(block)).path.get(level - 1) else 0
}

pub spec fn Atlas.is_slot(self, position: Int) -> Bool {
  0 <= position < @position_limit()
    and position % slot_count < size_of(@runs(position / slot_count))
}

pub spec fn Atlas.place(self, position: Int) -> Int {
  nth_place(@runs(position / slot_count), position % slot_count)
}

pub spec fn Atlas.node(self, position: Int) -> Int { @tree.node(@place(position)) }

// A center has a slot in several blocks, but is a member of just one.
pub spec fn Atlas.is_member(self, position: Int) -> Bool {
  opaque

  claim if result { @is_slot(position) }

  @is_slot(position) and @region(@part_of(position / slot_count)).has(@place(position))
}

pub spec fn Atlas.is_in(self, position: Int, part: Int) -> Bool {
  @part_at(position / slot_count, @level(part)) == part
}

// The position where a place is a member.
pub spec fn Atlas.position_of(self, place: Int) -> Int {
  opaque

  claim if @tree.has(place) { @is_member(result) and @place(result) == place }

  if not @tree.has(place) { return 0 }
  @knows_root()
  @position_under(0, place)
}

pub spec fn Atlas.position_of_node(self, node: Int) -> Int { @position_of(@tree.place_of(node)) }

// The slot of one of a block's gates.
pub spec fn Atlas.gate_slot(self, block: Int, gate: Int) -> Int {
  if @has_block(block) and 0 < gate <= 2 { @plan.blocks[block].lower_gates[gate - 1] } else { 0 }
}

pub spec fn Atlas.has_gate(self, block: Int, gate: Int) -> Bool {
  0 <= gate <= 2 and @gate_slot(block, gate) < size_of(@runs(block))
}

// How much farther a position is than its block's top from whatever lies beyond a gate.
pub spec fn Atlas.detour(self, position: Int, gate: Int) -> Int {
  opaque
  block = position / slot_count
  door = nth_place(@runs(block), @gate_slot(block, gate))
  @tree.distance(door, @place(position)) - @tree.distance(door, top_of(@runs(block)))
}

// The distance to a position from the center that its route reaches at `level`.
pub spec fn Atlas.away(self, position: Int, level: Int) -> Int {
  @tree.distance(@center(@part_at(position / slot_count, level)), @place(position))
}

pub spec fn Atlas.is_measured_by(self, block: Int, level: Int, gate: Int, from_top: Int) -> Bool {
  opaque

  claim if result { @has_gate(block, gate) }

  @has_gate(block, gate) and every position in block * slot_count..(block + 1) * slot_count {
    if @is_slot(position) { @away(position, level) == from_top + @detour(position, gate) }
  }
}
