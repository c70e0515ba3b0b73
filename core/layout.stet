// Where each node is, and how far it is from each center above it. Marks change none of this.
import parallel
import ./blocks { Block, Slot, each_bit, slot_count }
import ./links { Preorder }
import ./plan { Plan, Span }
import ./runs { count_before }
import ./words { Word }

// A node's position is its block's number times slot_count, plus its slot.
pub fn block_of(position: Int) -> Int { position >> 6 }

pub fn slot_of(position: Int) -> Slot { position & 63 }

// A step of a plan's route, in two words.
pub type Step<W: Word> { part_and_gate: W, from_top: W }

pub fn Step.part(self) -> Int { @part_and_gate.int() >> 2 }

pub fn Step.gate(self) -> Int { @part_and_gate.int() & 3 }

// A node's depth in its block, and the depth at which its path to each gate turns. There's a spare,
// so that any two bits are an index.
pub type Detours<W: Word> { depth: W, turn_depths: [W; 4] }

// Returns the distance from a node to the step's center.
pub inline fn Step.distance(self, detours: Detours<W>) -> Int {
  turn = detours.turn_depths[@gate()].int()
  (@from_top.int() - turn) + (detours.depth.int() - turn)
}

// All that a question has to know about a node to measure its route. `code` is its position times
// slot_count, plus its spread: how many slots either way its own branch of the block goes.
pub type Home<W: Word> { code: W, depth: W, turn_depths: [W; 2] }

pub fn Home.of_first_slot() -> Home<W> {
  Home { code: W.of(0), depth: W.of(0), turn_depths: [W.of(0); 2] }
}

pub fn Home.position(self) -> Int { @code.int() >> 6 }

pub fn Home.block(self) -> Int { block_of(@position()) }

pub fn Home.slot(self) -> Slot { slot_of(@position()) }

// Returns some of the block's slots. The way to any of the others is through the block's center.
pub inline fn Home.neighborhood(self) -> u64 {
  spread = @code.int() & 63
  (u64.max_value() <<% max(@slot() - spread, 0))
    & (u64.max_value() >> max(63 - @slot() - spread, 0))
}

pub inline fn Home.detours(self) -> Detours<W> {
  Detours { depth: @depth, turn_depths: [W.of(0), @turn_depths[0], @turn_depths[1], W.of(0)] }
}

// Every block has room for the longest route, so that finding a route takes no read from memory.
// `members` has a bit for each slot whose node belongs to the block.
pub type Layout<W: Word> {
  pub readonly blocks: List<Block<W>>,
  members: List<u64>,
  homes: List<Home<W>>,
  steps: List<Step<W>>,
  route_sizes: List<u8>,
  longest_route: u8,
}

pub fn Layout.new(take tree: Preorder, plan: Plan) -> Layout<W> {
  route_sizes = plan.blocks.map(block => u8(block.route.end - block.route.start))
  longest_route = route_sizes.max() else 0
  no_step = Step { part_and_gate: W.of(0), from_top: W.of(0) }
  var steps = List.filled(plan.blocks.size * longest_route, no_step), members = List<u64>()
  for block, planned in plan.blocks {
    for at, step in plan.steps[planned.route.start..planned.route.end] {
      steps[block * longest_route + at] = Step {
        part_and_gate: W.of(4 * step.part + step.gate),
        from_top: W.of(step.distance),
      }
    }

    size = count_before(plan.runs[planned.runs.start..planned.runs.end], u32.max_value())
    borrowed_center = u64(Int(not planned.owns_center)) << planned.center_slot
    members.push((u64.max_value() >> (slot_count - size)) & ~borrowed_center)
  }

  blocks = parallel.map(plan.blocks, planned => {
    Block<W>.new(tree, plan.runs[planned.runs.start..planned.runs.end], planned.lower_gates)
  })

  var homes = List.filled(tree.places.size, Home<W>.of_first_slot())
  for at, block in blocks {
    block.each_spread(plan.blocks[at].center_slot, (slot, spread) => {
      homes[block.nodes[slot]] = home_in(block, at, slot, spread)
    })

    center = plan.blocks[at].center_slot
    if plan.blocks[at].owns_center { homes[block.nodes[center]] = home_in(block, at, center, 0) }
  }

  Layout { blocks, members, homes, steps, route_sizes, longest_route }
}

inline fn home_in<W: Word>(block: Block<W>, at: Int, slot: Slot, spread: Slot) -> Home<W> {
  (depth, turn_depths) = block.depths_at(slot)
  Home { code: W.of((at * slot_count + slot) * slot_count + spread), depth, turn_depths }
}

pub fn Layout.home_of(self, node: Int) -> Home<W> { @homes[node] }

pub fn Layout.prefetch_home(self, node: Int) { @homes.prefetch(node) }

// The home of any slot, whose neighborhood is its whole block.
pub fn Layout.home_at(self, block: Int, slot: Slot) -> Home<W> {
  home_in(@blocks[block], block, slot, slot_count - 1)
}

pub fn Layout.position_of(self, node: Int) -> Int { @homes[node].position() }

pub fn Layout.position_limit(self) -> Int { @blocks.size * slot_count }

pub inline fn Layout.route(self, block: Int) -> [Step<W>] {
  start = block * @longest_route
  @steps[start..start + @route_sizes[block]]
}

// Past the end of a route, this gives a step to part 0, which no real step goes to.
pub fn Layout.step_at(self, block: Int, level: Size) -> Step<W> {
  @steps[block * @longest_route + level]
}

pub inline fn Layout.prefetch_route(self, block: Int) {
  start = block * @longest_route
  @steps.prefetch(start)
  @steps.prefetch(start + @longest_route / 2)
  @steps.prefetch(start + @longest_route - 1)
}

// Returns the distance to a position from the center that its route reaches at `level`.
pub fn Layout.distance_to(self, position: Int, level: Size) -> Int {
  home = @home_at(block_of(position), slot_of(position))
  @route(home.block())[level].distance(home.detours())
}

// Calls visit with that distance and the position, for each of a block's own nodes.
pub inline fn Layout.each_member(self, block: Int, level: Size, visit: fn(Int, Int)) {
  step = @route(block)[level]
  contents = @blocks[block]
  each_bit(@members[block], slot => {
    visit(step.from_top.int() + contents.detour(slot, step.gate()), block * slot_count + slot)
  })
}

// Counts the marks of a few blocks that are within reach of that center. `marks` is by block.
pub simd fn Layout.count_within(self, few: Span, level: Size, reach: Int, marks: [u64]) -> Int {
  for block in few.start..few.end {
    if marks[block] == 0 { continue }
    @steps.prefetch(block * @longest_route + level)
    @blocks[block].prefetch_detours()
  }

  var count = 0
  for block in few.start..few.end {
    if marks[block] == 0 { continue }

    step = @step_at(block, level)
    contents = @blocks[block]
    (gate, left) = (step.gate(), reach - step.from_top.int())
    each_bit(marks[block], slot => { count += Int(contents.detour(slot, gate) <= left) })
  }

  count
}

// Returns the greatest detour for each gate among a block's own nodes.
pub fn Layout.greatest_detours(self, block: Int) -> [Int; 4] {
  var greatest = [Int.min_value(); 4]
  each_bit(@members[block], slot => {
    for gate, detour in @blocks[block].detours(slot) {
      greatest[gate] = max(greatest[gate], detour)
    }
  })

  greatest
}

// Returns the greatest distance from a center to a block's nodes, given the block's greatest
// detours.
pub fn Layout.greatest_distance(self, block: Int, level: Size, greatest: [Int; 4]) -> Int {
  step = @step_at(block, level)
  step.from_top.int() + greatest[step.gate()]
}

// Returns the distance between two homes, by way of the center where their routes part.
pub inline fn Layout.distance_between(self, a: Home<W>, b: Home<W>) -> Int {
  if a.block() == b.block() { return @blocks[a.block()].distance(a.slot(), b.slot()) }

  var level = 0
  while @step_at(a.block(), level).part() == @step_at(b.block(), level).part() { level += 1 }
  @step_at(a.block(), level).distance(a.detours())
    + @step_at(b.block(), level).distance(b.detours())
}

// The same for two nodes, as the claims define it.
pub spec fn Layout.distance(self, from: Int, to: Int) -> Int {
  (a, b) = (@position_of(from), @position_of(to))
  if block_of(a) == block_of(b) { return @blocks[block_of(a)].distance(slot_of(a), slot_of(b)) }

  parts = @route(block_of(a)).map(step => step.part())
  level = @route(block_of(b)).count(step => parts.has(step.part()))
  @distance_to(a, level) + @distance_to(b, level)
}
