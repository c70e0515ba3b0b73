// Where each node is, and how far it is from each center above it. Marks change none of this.
part proofs/layout

import parallel
import ./bitmasks { first_bits, take_first_bit }
import ./blocks { Block, Slot, has_short_blocks, is_spread, last_slot, slot_bits, slot_count }
import ./links { Preorder }
import ./plan { Plan, Span, max_route_size }
import ./runs { count_before, held, is_nth, nth_place, size_of }
import ./words { Sign, Word, absent_rank, exact, signed, word }
import ./model/atlas { Atlas, can_rank }
import ./model/marks { Marks, gap, has_only_members, takes_bit }
import ./model/regions
import ./model/rooted

// A node's position is its block's number times slot_count, plus its slot.
pub fn block_of(position: Int) -> Int { position >> slot_bits }

pub fn slot_of(position: Int) -> Slot { position & last_slot }

// A step of a plan's route, in two words.
pub type Step<W: Word> { part_and_gate: W, from_top: W }

pub fn Step.part(self) -> Int { @part_and_gate.int() >> 2 }

pub fn Step.gate(self) -> Int { @part_and_gate.int() & 3 }

// A node's depth in its block, and the depth at which its path to each gate turns. There's a spare,
// so that any two bits are an index.
pub type Detours<W: Word> { depth: W, turn_depths: [W; 4] }

// Returns the distance from a node to the step's center.
pub inline fn Step.distance(self, detours: Detours<W>) -> Int {
  proved require 0 <= @exact_distance(detours) <= Int.max_value()
  claim result == @exact_distance(detours)

  turn = detours.turn_depths[@gate()].int()
  (@from_top.int() - turn) + (detours.depth.int() - turn)
}

// All that a question has to know about a node to measure its route. `code` is its position times
// slot_count, plus its spread: how many slots either way its own branch of the block goes.
pub type Home<W: Word> { code: W, depth: W, turn_depths: [W; 2] }

pub fn Home.of_first_slot() -> Home<W> {
  Home { code: W.zero(), depth: W.zero(), turn_depths: [W.zero(); 2] }
}

pub fn Home.position(self) -> Int { @code.int() >> slot_bits }

pub fn Home.block(self) -> Int { block_of(@position()) }

pub fn Home.slot(self) -> Slot { slot_of(@position()) }

pub fn Home.spread(self) -> Slot { @code.int() & last_slot }

// Returns some of the block's slots. The way to any of the others is through the block's center.
pub inline fn Home.neighborhood(self) -> u64 {
  claim every slot in 0..slot_count { has_bit(result, slot) or (slot - @slot()).abs() > @spread() }

  spread = @spread()
  (u64.max_value() <<% max(@slot() - spread, 0))
    & (u64.max_value() >> max(last_slot - @slot() - spread, 0))
}

pub inline fn Home.detours(self) -> Detours<W> {
  Detours { depth: @depth, turn_depths: [W.zero(), @turn_depths[0], @turn_depths[1], W.zero()] }
}

// Every block has room for the longest route, so that finding a route takes no read from memory.
// `members` has a bit for each slot whose node belongs to the block.
pub type Layout<W: Word> {
  pub readonly blocks: List<Block<W>>,
  members: List<u64>,
  homes: List<Home<W>>,
  steps: List<Step<W>>,
  route_sizes: List<u8>,
  longest_route: u8,
  pub readonly atlas: ProofOnly<Atlas>,
}
  claim @atlas.bits == W.bits and fits_words(@atlas.tree, @atlas.plan, W.most)
  claim @blocks.size == @atlas.plan.blocks.size and @homes.size == @atlas.tree.places.size
  claim are_blocks(@atlas, @blocks)
    and are_members(@atlas, @members)
    and are_homes(@atlas, @homes, @blocks.size * slot_count)
  claim are_routes(@atlas, @steps, @route_sizes, @longest_route)

pub fn Layout.new(take tree: Preorder, plan: Plan) -> Layout<W> {
  proved require plan.is_plan_of(tree.model) and can_rank(tree.model, W.bits)
  proved require fits_words(tree.model, plan, W.most)
  claim never panics
  claim result.atlas.tree == tree.model and result.atlas.plan == plan

  model: ProofOnly<Atlas> = proof_only(Atlas.of(tree.model, plan, W.bits))
  prove every at, block in plan.blocks {
    0 <= block.route.end - block.route.start <= max_route_size
  } by {
    opens_block(model, at)
    model.has_short_route(at)
  }

  route_sizes = plan.blocks.map(block => u8(block.route.end - block.route.start))
  longest_route = route_sizes.max() else 0
  prove every at, size in route_sizes { size == model.route_size(at) } by { opens_block(model, at) }
  steps = steps_of<W>(plan, route_sizes, longest_route, model)
  members = members_of(plan, model)
  blocks = parallel.filled_by(plan.blocks.size, at => block_at<W>(tree, plan, at, model))

  homes = homes_of(blocks, plan, tree.places.size, model)
  Layout { blocks, members, homes, steps, route_sizes, longest_route, atlas: model }
}

fn steps_of<W: Word>(
  plan: Plan,
  sizes: [u8],
  longest: u8,
  model: ProofOnly<Atlas>,
) -> List<Step<W>> {
  proved require model.plan == plan
    and fits_words(model.tree, plan, W.most)
    and sizes.size == plan.blocks.size
  proved require every at, size in sizes { size == model.route_size(at) and size <= longest }
  claim are_routes(model, result, sizes, longest)

  var steps = List<Step<W>>()
  steps.reserve_exact(sizes.size * longest)
  for block, size in sizes {
    invariant steps.size == block * longest
      and every at, step in steps { step.is_of(model, at / longest, at % longest) }

    for level in 0..longest { steps.push(step_of<W>(plan, block, level, size, model)) }
  }

  steps
}

inline fn step_of<W: Word>(
  plan: Plan,
  block: Size,
  level: Size,
  size: u8,
  model: ProofOnly<Atlas>,
) -> Step<W> {
  proved require model.plan == plan and fits_words(model.tree, plan, W.most)
  proved require model.has_block(block) and size == model.route_size(block)
  claim result.is_of(model, block, level)

  if level >= size { return Step { part_and_gate: W.zero(), from_top: W.zero() } }

  proof model.knows_step(block, level)

  step = plan.steps[plan.blocks[block].route.start + level]
  Step { part_and_gate: word<W>(4 * step.part + step.gate), from_top: word<W>(step.distance) }
}

fn members_of(plan: Plan, model: ProofOnly<Atlas>) -> List<u64> {
  proved require model.plan == plan
  claim are_members(model, result)

  var members = List<u64>()
  for block, planned in plan.blocks {
    invariant members.size == block and every at, bits in members { has_members(model, at, bits) }

    proof opens_block(model, block)
    size = count_before(plan.runs[planned.runs.start..planned.runs.end], u32.max_value())
    bits = first_bits(size, planned.center_slot, planned.owns_center)
    prove every slot in 0..slot_count {
      has_bit(bits, slot) == model.is_member(block * slot_count + slot)
    } by {
      unfold model.is_member(block * slot_count + slot)
    }

    members.push(bits)
  }

  members
}

inline fn block_at<W: Word>(
  tree: Preorder,
  plan: Plan,
  at: Size,
  model: ProofOnly<Atlas>,
) -> Block<W> {
  require at < plan.blocks.size
  proved require model.tree == tree.model
    and model.plan == plan
    and fits_words(model.tree, plan, W.most)
  claim is_block(model, at, result)

  planned = plan.blocks[at]
  proof opens_block(model, at)
  Block<W>.new(tree, plan.runs[planned.runs.start..planned.runs.end], planned.lower_gates)
}

fn homes_of<W: Word>(
  blocks: [Block<W>],
  plan: Plan,
  node_count: Size,
  model: ProofOnly<Atlas>,
) -> List<Home<W>> {
  proved require model.plan == plan
    and fits_words(model.tree, plan, W.most)
    and are_blocks(model, blocks)
  proved require node_count == model.tree.places.size
  claim result.size == node_count and are_homes(model, result, blocks.size * slot_count)

  var homes = List.filled(node_count, Home<W>.of_first_slot())
  for at, block in blocks {
    invariant homes.size == node_count and are_homes(model, homes, at * slot_count)

    planned = plan.blocks[at]
    proof opens_block(model, at)

    spreads = block.spreads(planned.center_slot, proof_only(model.tree), proof_only(model.runs(at)))
    for slot in 0..block.size() {
      invariant homes.size == node_count and are_homes(model, homes, at * slot_count + slot)

      home = home_in(block, at, slot, spreads[slot], model)
      proof adds_home(model, homes, block, home)
      if planned.owns_center or slot != planned.center_slot { homes[block.nodes[slot]] = home }
    }
  }

  homes
}

inline fn home_in<W: Word>(
  block: Block<W>,
  at: Int,
  slot: Slot,
  spread: Slot,
  model: ProofOnly<Atlas>,
) -> Home<W> {
  proved require is_block(model, at, block)
    and slot < block.size()
    and fits_words(model.tree, model.plan, W.most)
  claim result.position() == at * slot_count + slot
  claim if is_spread(model.tree, model.runs(at), center_slot(model, at), slot, spread) {
    result.is_of(model)
  }

  (depth, turn_depths) = block.depths_at(slot)
  home = Home { code: word<W>((at * slot_count + slot) * slot_count + spread), depth, turn_depths }
  prove every gate in 0..3 {
    if model.has_gate(at, gate) {
      home.detours().by(gate) == model.detour(home.position(), gate)
    }
  } by {
    has_detour(model, at, block, slot, gate)
  }

  home
}

pub fn Layout.home_of(self, node: Int) -> Home<W> {
  proved require @atlas.tree.has(node)
  claim result.is_of(@atlas) and result.position() == @atlas.position_of(@atlas.tree.place_of(node))
  claim @atlas.is_member(result.position()) and @atlas.node(result.position()) == node
  claim result.place(@atlas) == @atlas.tree.place_of(node)

  @homes[node]
}

pub fn Layout.prefetch_home(self, node: Int) { @homes.prefetch(node) }

// The home of any slot, whose neighborhood is its whole block.
pub fn Layout.home_at(self, block: Int, slot: Slot) -> Home<W> {
  proved require @atlas.is_slot(block * slot_count + slot)
  claim result.position() == block * slot_count + slot and result.spread() == slot_count - 1
  claim result.is_of(@atlas)

  home_in(@blocks[block], block, slot, slot_count - 1, @atlas)
}

pub fn Layout.position_limit(self) -> Int { @blocks.size * slot_count }

pub inline fn Layout.route(self, block: Int) -> [Step<W>] {
  proved require @atlas.has_block(block)
  claim result.size == @atlas.route_size(block)
  claim every level, step in result { step.is_of(@atlas, block, level) }

  start = block * @longest_route
  size = @route_sizes[block]
  @steps[start..start + size]
}

// Past the end of a route, this gives a step to part 0, which no real step goes to.
pub fn Layout.step_at(self, block: Int, level: Size) -> Step<W> {
  proved require @atlas.has_block(block) and @has_level(level)
  claim result.is_of(@atlas, block, level)

  @steps[block * @longest_route + level]
}

pub inline fn Layout.prefetch_route(self, block: Int) {
  proved require 0 <= block < @blocks.size

  start = block * @longest_route
  @steps.prefetch(start)
  @steps.prefetch(start + @longest_route / 2)
  @steps.prefetch(start + @longest_route - 1)
}

// Returns the distance to a position from the center that its route reaches at `level`.
pub fn Layout.distance_to(self, position: Int, level: Size) -> Int {
  proved require @atlas.is_slot(position) and level < @atlas.route_size(position / slot_count)
  claim result == @atlas.away(position, level)

  home = @home_at(block_of(position), slot_of(position))
  @route(home.block())[level].distance(home.detours())
}

// Returns a bit for each of a block's own nodes.
pub fn Layout.members_in(self, block: Int) -> u64 {
  proved require @atlas.has_block(block)
  claim every slot in 0..slot_count {
    has_bit(result, slot) == @atlas.is_member(block * slot_count + slot)
  }

  @members[block]
}

// Returns the distance to one of its block's slots from the step's center.
pub inline fn Step.distance_in(self, contents: Block<W>, slot: Slot) -> Int {
  @from_top.int() + contents.detour(slot, @gate())
}

// Counts the marks of a few blocks that are within reach of that center. `bits` is by block.
pub simd fn Layout.count_within(
  self,
  few: Span,
  level: Size,
  reach: Int,
  bits: [u64],
  piece: ProofOnly<Int>,
) -> Int {
  spec all = Marks.of(@atlas, bits)
  spec center = @atlas.center(piece)
  proved require marks.are_member_bits(@atlas, bits) and @atlas.is_piece(piece) and reach >= 0
  proved require every block in few.start..few.end {
    @atlas.part_at(block, level) == piece and level < @atlas.route_size(block)
  }

  claim never panics
  claim result == all.in_blocks(few.start, few.end).count(center, reach)

  for block in few.start..few.end {
    if bits[block] == 0 { continue }
    @steps.prefetch(block * @longest_route + level)
    @blocks[block].prefetch_detours()
  }

  var count = 0
  prove all.in_blocks(few.start, min(few.start, few.end)).is_empty()
    and all.in_blocks(few.start, few.start).is_empty()
  for block in few.start..few.end {
    invariant count == all.in_blocks(few.start, block).count(center, reach)

    count += @count_block_within(block, level, reach, bits[block])
    proof marks.adds_block(@atlas, bits, few.start, block)
  }

  count
}

// The same for one block, whose marks are `bits`.
inline fn Layout.count_block_within(self, block: Size, level: Size, reach: Int, bits: u64) -> Int {
  spec center = @atlas.center(@atlas.part_at(block, level))
  proved require @atlas.has_block(block)
    and level < @atlas.route_size(block)
    and has_only_members(@atlas, block, bits)
  proved require reach >= 0
  claim result == Marks.in_block(@atlas, block, bits).count(center, reach)

  proof marks.has_no_bits(@atlas, block)

  if bits == 0 { return 0 }

  step = @step_at(block, level)
  contents = @blocks[block]
  (gate, spare) = (step.gate(), reach - step.from_top.int())
  var count = 0, left = bits
  while left != 0 {
    invariant count + Marks.in_block(@atlas, block, left).count(center, reach)
      == Marks.in_block(@atlas, block, bits).count(center, reach)
    decreases left

    spec before = left
    slot = take_first_bit(edit left)
    proof {
      takes_bit(@atlas, block, before, left, slot)
      @measures_slot(step, block, level, slot)
    }

    count += Int(contents.detour(slot, gate) <= spare)
  }

  count
}

// Counts the marks of one block that are within reach of one of its slots.
pub simd fn Layout.count_in_block(self, block: Int, from: Slot, bits: u64, reach: Int) -> Int {
  spec place = @atlas.place(block * slot_count + from)
  proved require @atlas.is_slot(block * slot_count + from) and has_only_members(@atlas, block, bits)
  claim never panics
  claim result == Marks.in_block(@atlas, block, bits).count(place, reach)

  proof {
    marks.has_no_bits(@atlas, block)
    @atlas.knows_slot(block * slot_count + from)
  }

  if bits == 0 { return 0 }

  contents = @blocks[block]
  var count = 0, left = bits
  while left != 0 {
    invariant count + Marks.in_block(@atlas, block, left).count(place, reach)
      == Marks.in_block(@atlas, block, bits).count(place, reach)
    decreases left

    spec before = left
    slot = take_first_bit(edit left)
    proof {
      takes_bit(@atlas, block, before, left, slot)
      @measures(block, from, slot)
    }

    count += Int(contents.distance(from, slot) <= reach)
  }

  count
}

// Ranks the best of some marks in a home's own block. `sign` is 1 for the nearest and -1 for the
// farthest.
pub inline fn Layout.best_in_block(self, home: Home<W>, bits: u64, sign: Sign) -> W.Rank {
  spec block = home.block()
  spec place = home.place(@atlas)
  proved require home.is_of(@atlas) and has_only_members(@atlas, block, bits)
  claim exact<W>(result) == Marks.in_block(@atlas, block, bits).best(place, sign)

  proof marks.has_no_bits(@atlas, block)
  if bits == 0 { return W.absent() }  // The loop alone would still read the block, and wait for it.

  contents = @blocks[home.block()]
  var best = W.absent(), left = bits
  while left != 0 {
    invariant has_only_members(@atlas, block, left) and exact<W>(best) <= absent_rank(W.bits)
    invariant min(exact<W>(best), Marks.in_block(@atlas, block, left).best(place, sign))
      == Marks.in_block(@atlas, block, bits).best(place, sign)
    decreases left

    spec before = left
    slot = take_first_bit(edit left)
    proof {
      takes_bit(@atlas, block, before, left, slot)
      @measures(block, home.slot(), slot)
    }

    best =
      min(best, W.rank(signed(sign, contents.distance(home.slot(), slot)), contents.nodes[slot]))
  }

  best
}

// Returns the greatest detour for each gate among a block's own nodes.
pub fn Layout.greatest_detours(self, block: Size) -> [Int; 3] {
  require block < @blocks.size
  claim are_greatest(@atlas, block, result)

  contents = @blocks[block]
  var greatest = [Int.min_value(); 3], left = @members_in(block)

  while left != 0 {
    invariant every slot in 0..slot_count {
      if has_bit(left, slot) {
        slot < contents.size()
      } else {
        is_within(@atlas, block * slot_count + slot, greatest)
      }
    }

    decreases left

    slot = take_first_bit(edit left)
    proof {
      @has_small_detour(block, slot, 0)
      @has_small_detour(block, slot, 1)
      @has_small_detour(block, slot, 2)
    }

    greatest[0] = max(greatest[0], contents.detour(slot, 0))
    greatest[1] = max(greatest[1], contents.detour(slot, 1))
    greatest[2] = max(greatest[2], contents.detour(slot, 2))
  }

  greatest
}

// Returns a bound on the distance from a center to a block's nodes, given the block's greatest
// detours.
pub fn Layout.greatest_distance(self, block: Int, level: Size, greatest: [Int; 3]) -> Int {
  proved require @atlas.has_block(block)
    and level < @atlas.route_size(block)
    and are_greatest(@atlas, block, greatest)
  claim every position in block * slot_count..(block + 1) * slot_count {
    if @atlas.is_member(position) { @atlas.away(position, level) <= result }
  }

  step = @route(block)[level]
  proof @atlas.knows_route(block, level)

  prove every position in block * slot_count..(block + 1) * slot_count {
    if @atlas.is_member(position) {
      @atlas.away(position, level)
        <= min(step.from_top.int() + greatest[step.gate()], Int.max_value())
    }
  } by {
    prove @atlas.away(position, level)
      == gap(@atlas, @atlas.center(@atlas.part_at(block, level)), position)
  }

  step.from_top.int().saturating_add(greatest[step.gate()])
}

// Returns the distance between two homes, by way of the center where their routes part.
pub inline fn Layout.distance_between(self, a: Home<W>, b: Home<W>) -> Int {
  proved require a.is_of(@atlas) and b.is_of(@atlas) and @atlas.is_member(b.position())
  claim result == @atlas.tree.distance(a.place(@atlas), b.place(@atlas))

  if a.block() == b.block() {
    proof @measures(a.block(), a.slot(), b.slot())
    return @blocks[a.block()].distance(a.slot(), b.slot())
  }

  proof {
    @has_route(a.block())
    @has_route(b.block())
  }

  var level = 0
  while @step_at(a.block(), level).part() == @step_at(b.block(), level).part() {
    invariant 0 <= level < min(@atlas.route_size(a.block()), @atlas.route_size(b.block()))
    invariant @atlas.part_at(a.block(), level) == @atlas.part_at(b.block(), level)

    proof {
      @atlas.knows_route(a.block(), level)
      @atlas.knows_route(b.block(), level)
      @atlas.knows_block(a.block())
      @atlas.knows_block(b.block())
    }

    level += 1
  }

  proof @atlas.parts_at(a.position(), b.position(), level)
  prove gap(@atlas, a.place(@atlas), b.position())
    == @atlas.tree.distance(a.place(@atlas), b.place(@atlas))
  @step_at(a.block(), level).distance(a.detours())
    + @step_at(b.block(), level).distance(b.detours())
}
