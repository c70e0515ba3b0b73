// Splits a tree at its center, then each large branch at its own, and so on. The branches that are
// small enough are packed into blocks. A plan only says where things go, and finding it doesn't
// visit most nodes.
part proofs/dividing, proofs/plan

import ./blocks { lower_gate_count, slot_count }
import ./links { Preorder }
import ./runs { Run, add_from, count_before, count_in, place_after }
import ./runs {
  are_sorted, counts_all, held, held_splits, holds, is_held, is_nth, nth_place, place_limit,
  size_of, starts_at_top, top_of,
}
import ./model/atlas
import ./model/regions {
  Region, block_is_connected, branch_is_connected, comes_by_entrance, connects, has_light_children,
  has_whole_branches, holds_above, is_all_under_top, is_branch, is_centroid, is_connected,
  leaves_by_center,
}
import ./model/rooted { Rooted }

// A part is a piece, which has a center, or a block. A piece's children are its large branches,
// largest first, and then its blocks. The center itself belongs to the first of those blocks.
pub data PartPlan {
  size: u32,
  level: u8,  // The number of pieces that this is inside.
  center: u32 = 0,
  children: Span = Span {},
  blocks: Span = Span {},

  // Every path from the center above comes in by this node, which is `entrance_length` from there.
  entrance: u32,
  entrance_length: Int,
}

pub fn PartPlan.is_block(self) -> Bool { @children.start == @children.end }

pub data Span { start: Size = 0, end: Size = 0 }

// Every block has a slot for its piece's center, since that's what joins its branches.
pub data BlockPlan {
  runs: Span,
  route: Span,
  lower_gates: [u8; lower_gate_count],
  center_slot: u8,
  owns_center: Bool,
}

// A block's route has a step for each center above it, starting with the whole tree's. It gives the
// child of that center's piece that the block is in, the gate that leads to the center, and the
// distance to it from the block's top.
pub data StepPlan { part: Size, gate: u8, distance: Int }

// A tree's size fits in 32 bits, and each piece has at most half the nodes of the one that it's in.
// So no piece is at a deeper level than this.
const max_piece_level = 32

// A route has a step for each level from 0 to that of its block's piece.
pub const max_route_size = max_piece_level + 1

// Part 0 is the whole tree.
pub data Plan {
  parts: List<PartPlan> = [],
  blocks: List<BlockPlan> = [],
  runs: List<Run> = [],
  steps: List<StepPlan> = [],
  regions: ProofOnly<List<Region>> = proof_only([]),
  block_parts: ProofOnly<List<Size>> = proof_only([]),
}

// Tests use small blocks, so that small trees have many levels.
pub type BlockSize = Int where 2 <= it <= slot_count

pub fn Plan.of(tree: Preorder, block_size: BlockSize) -> Plan {
  // Each piece is split at a centroid, each of its nodes goes to just one child, and every route
  // has true distances.
  claim never panics except ["deep recursion"]
  claim result.is_plan_of(tree.model)
  claim terminates

  var planner = Planner { tree, block_size }
  size = u32(tree.places.size)
  if size > 0 {
    whole = Piece { runs: [Run { start: 0, end: size }], size, exits: [] }
    proof is_whole(tree.model, whole.runs)
    planner.plan.parts.push(PartPlan { size, level: 0, entrance: 0, entrance_length: 0 })
    planner.plan.regions = proof_only([Region { runs: whole.runs }])
    planner.split(0, whole)
  }

  planner.plan
}

type Planner { tree: read Preorder, block_size: BlockSize, plan: Plan = Plan {} }

// A piece has an exit for each center above it: the last place on the way there, the distance
// that's left, and the child of that center's piece that this piece is in.
type Exit { place: u32, distance: Int, part: Size }
type Piece { runs: List<Run>, size: Int, exits: List<Exit> }

// The places that have to be lower gates. `count` may be more than a block has room for.
type Gates { places: [u32; lower_gate_count] = [0; lower_gate_count], count: Size = 0 }

fn Gates.add(edit self, place: u32) {
  if @count < lower_gate_count { @places[@count] = place }
  @count += 1
}

// Adds the doors that are in a range, or those that aren't.
inline fn Gates.add_doors(edit self, doors: [u32], range: Run, are_inside: Bool) {
  proved require @count <= lower_gate_count
  claim every at, place in @places {
    place == (old @places)[at] or doors.has(place) and range.has(place) == are_inside
  }

  claim @count == old @count + doors.count(door => range.has(door) == are_inside)
  claim every place: u32 {
    if (old self).has(place) or doors.has(place) and range.has(place) == are_inside { @has(place) }
  }

  for door in doors {
    if range.has(door) == are_inside { @add(door) }
  }
}

// A block that's being filled. Its size includes the center.
type Draft { runs: List<Run>, size: Int = 1, gates: Gates = Gates {} }

fn Draft.new(center: u32) -> Draft {
  claim result.size == 1 and are_sorted(result.runs) and size_of(result.runs) == 1
  claim holds(result.runs, center)
    and every at in 0..place_limit { holds(result.runs, at) == (at == center) }

  runs: List<Run> = [Run { start: center, end: center + 1 }]
  proof counts_all(runs)
  Draft { runs }
}

// `entrance` is the center's neighbor in the branch.
type Branch { runs: List<Run>, size: Int, entrance: u32 }

// Splits a part's piece, and adds all of the parts and blocks inside it.
// allow(may-not-terminate): a branch is smaller than its piece, which takes `stet prove` to see
fn Planner.split(edit self, part: Size, piece: Piece) {
  spec tree = (old self).tree.model
  decreases piece.size
  proved require @plan.is_consistent() and @plan.awaits(tree, part, piece)
  proved require piece.size << piece.exits.size <= 1 << max_piece_level
  claim @plan.is_consistent() and @plan.extends(old @plan, part) and @plan.is_done(tree, part)
  claim @plan.parts[part].blocks == Span { start: (old @plan).blocks.size, end: @plan.blocks.size }
  claim not @plan.parts[part].is_block()
  claim every at in (old @plan).parts.size..@plan.parts.size {
    @plan.is_done(tree, at) and @plan.is_adopted(at, part, (old @plan).parts.size)
  }

  spec region = @plan.regions[part]
  proof starts_at_top(piece.runs)
  center = find_center(@tree, piece)
  var (branches, drafts) = @divide(piece, center)
  (first_child, first_block) = (@plan.parts.size, @plan.blocks.size)
  beyond = distances_beyond(@tree, center, piece, proof_only(region))
  @add_children(part, piece, center, branches, drafts, beyond)

  spec added = @plan
  spec all = branches
  spec end_child = added.parts.size
  @plan.parts[part].center = @tree.places[center].node
  @plan.parts[part].children = Span { start: first_child, end: @plan.parts.size }
  spec parent = @plan.parts[part]
  proof stay_done(tree, added, @plan, part)

  // Going from the smallest branch puts the blocks of any last few children side by side.
  while branches.pop() is some(branch) {
    spec done = first_child + branches.size

    invariant @plan.is_consistent() and @plan.grows_from(added) and @plan.parts[part] == parent
    invariant every at in done..@plan.parts.size { @plan.is_done(tree, at) }
    invariant every at in end_child..@plan.parts.size { @plan.is_adopted(at, part, done) }
    invariant are_nested(@plan.parts, done, end_child, first_block, @plan.blocks.size)

    child = first_child + branches.size
    prove branch == all[branches.size] and added.has_branch(tree, region, center, child, branch)
    way_in = Exit {
      place: branch.entrance,
      distance: @plan.parts[child].entrance_length,
      part: child,
    }

    proof fits_exits(tree, piece, region, center, beyond, added.regions[child], child)
    exits = exits_of(branch.runs, way_in, piece.exits, beyond)
    proof keeps_exits(tree, piece, region, center, beyond, added.regions[child], way_in, exits)
    proof atlas.doubles(branch.size, piece.size, piece.exits.size)
    spec before = @plan
    @split(child, Piece { runs: branch.runs, size: branch.size, exits })
    proof stay_done(tree, before, @plan, child)
  }

  spec last = @plan
  @plan.parts[part].blocks = Span { start: first_block, end: @plan.blocks.size }
  proof stay_done(tree, last, @plan, part)
}

// Adds a part for each branch, which is yet to be split, and then for each block.
fn Planner.add_children(
  edit self,
  part: Size,
  piece: Piece,
  center: u32,
  branches: [Branch],
  drafts: [Draft],
  beyond: [Int],
) {
  spec tree = (old self).tree.model
  spec before = old @plan
  spec first = before.parts.size
  proved require before.is_consistent() and before.awaits(tree, part, piece)
  proved require is_division(tree, piece.runs, center, branches, drafts)
  proved require every draft in drafts { draft.has_exits(center, piece.exits) }
  proved require piece.exits.size <= max_piece_level
  proved require are_beyond(tree, before.regions[part], center, beyond)
  claim never panics
  claim @plan.is_consistent() and @plan.extends(before, -1)
  claim @plan.parts.size == first + branches.size + drafts.size
  claim before.regions[part].is_divided(tree, center, @plan.regions[first..], first)
  claim every at in first..@plan.parts.size {
    @plan.regions[at].parent == part and @plan.regions[at].above() == center
  }

  claim every at, branch in branches {
    @plan.has_branch(tree, before.regions[part], center, first + at, branch)
  }

  claim every at in first + branches.size..@plan.parts.size { @plan.is_done(tree, at) }
  claim are_nested(
    @plan.parts,
    first + branches.size,
    @plan.parts.size,
    before.blocks.size,
    @plan.blocks.size,
  )

  spec region = before.regions[part]
  spec children =
    regions_of(tree, region, part, center, branches, drafts, first, before.blocks.size)
  @plan.regions = proof_only(before.regions + children)
  level = u8(piece.exits.size + 1)
  for at, branch in branches {
    invariant @plan.parts.size == first + at and @plan.parts[..first] == before.parts
    invariant every done in 0..at {
      @plan.has_branch(tree, region, center, first + done, branches[done])
    }

    proof comes_by_entrance(tree, piece.runs, center, branch.runs, branch.entrance, branch.entrance)
    entrance = @tree.places[branch.entrance].node
    entrance_length = (@tree.depths[branch.entrance] - @tree.depths[center]).abs()
    @plan.parts.push(PartPlan { size: u32(branch.size), level, entrance, entrance_length })
  }

  spec between = @plan
  for at, draft in drafts {
    invariant @plan.parts.size == between.parts.size + at
      and @plan.blocks.size == before.blocks.size + at
    invariant every done in between.parts.size..@plan.parts.size {
      @plan.is_done(tree, done) and @plan.parts[done].is_block()
    }

    spec earlier = @plan
    prove @plan.regions[@plan.parts.size] == children[branches.size + at]
    @add_block(draft, center, piece, proof_only(region), beyond, owns_center: at == 0)
    proof stay_done(tree, earlier, @plan, -1)
  }
}

// Returns a centroid: the deepest place with over half of the piece at or below it. Any such place
// is at or above the middle one of the preorder.
fn find_center(tree: Preorder, piece: Piece) -> u32 {
  proved require is_connected(tree.model, piece.runs) and piece.size == size_of(piece.runs)
  claim never panics
  claim is_centroid(tree.model, piece.runs, result)

  proof starts_at_top(piece.runs)
  var at = place_after(piece.runs, (piece.size - 1) / 2)
  spec middle = at
  proof starts_light(tree.model, piece.runs, middle)
  while 2 * count_in(piece.runs, subtree(tree, at)) <= piece.size {
    decreases at

    proof stays_light(tree.model, piece.runs, middle, at)
    at = tree.places[at].parent
  }

  at
}

fn subtree(tree: Preorder, place: u32) -> Run { Run { start: place, end: tree.places[place].end } }

// Returns the branches that need centers of their own, and blocks that hold all of the others.
fn Planner.divide(self, piece: Piece, center: u32) -> (List<Branch>, List<Draft>) {
  spec tree = @tree.model
  proved require is_connected(tree, piece.runs) and piece.size == size_of(piece.runs)
  proved require is_centroid(tree, piece.runs, center)
  claim never panics
  claim is_division(tree, piece.runs, center, result.0, result.1)
  proved require every exit in piece.exits { holds(piece.runs, exit.place) }
  claim every draft in result.1 { draft.has_exits(center, piece.exits) }

  top = piece.runs[0].start
  var doors = List<u32>()
  for at, exit in piece.exits {
    invariant every door in doors { holds(piece.runs, door) }
    invariant every done in piece.exits[..at] {
      done.place == top or done.place == center or doors.has(done.place)
    }

    if exit.place != top and exit.place != center { doors.push_unique(exit.place) }
  }

  proof {
    connects(tree, piece.runs, center)
    tree.has_next_child(center)
  }

  var (branches, draft) = @divide_above(piece, center, doors)
  var drafts = List<Draft>(), child = center + 1
  below = subtree(@tree, center)
  while child < below.end {
    invariant center < child <= below.end and (child == below.end or tree.parent(child) == center)
    invariant every branch in branches { branch.is_good(tree, piece.runs, center) }
    invariant draft.is_good(tree, piece.runs, center)
      and every full in drafts { full.is_good(tree, piece.runs, center) }
    invariant every at in 0..place_limit {
      at == center
        or holders(branches, drafts, at) + Int(holds(draft.runs, at))
          == Int(holds(piece.runs, at) and not child <= at < below.end)
    }

    invariant draft.has_doors(center, doors)
      and every full in drafts { full.has_doors(center, doors) }
    decreases below.end - child

    range = subtree(@tree, child)
    size = count_in(piece.runs, range)
    gate_count = doors.count(door => range.has(door))
    proof {
      tree.has_next_child(child)
      tree.nests(child)
    }

    if size == 0 {
      prove every at in Int(child)..range.end { not holds(piece.runs, at) } by {
        is_held(piece.runs, child, at, range.end)
      }
    } else if @fits(1 + size, gate_count) {
      if not @fits(draft.size + size, draft.gates.count + gate_count) {
        drafts.push(replace(edit draft, Draft.new(center)))
        proof starts_draft(tree, piece.runs, center, draft)
      }

      spec smaller = draft
      add_from(edit draft.runs, piece.runs, range)
      draft.size += size
      draft.gates.add_doors(doors, range, are_inside: true)

      proof grows_draft(tree, piece.runs, child, smaller.runs, draft.runs)
    } else {
      var runs = List<Run>()
      proof counts_all(runs)
      add_from(edit runs, piece.runs, range)
      proof is_branch_below(tree, piece.runs, child, runs)
      branches.push(Branch { runs, size, entrance: child })
    }

    child = range.end
  }

  drafts.push(draft)
  prove every full in drafts { full.has_door(top) } by {
    starts_at_top(piece.runs)
    unfold has_whole_branches(tree, piece.runs, center, full.runs)
  }

  spec unsorted = branches
  prove every at in 0..place_limit {
    at == center or holders(branches, drafts, at) == Int(holds(piece.runs, at))
  }

  branches.sort_by(branch => -branch.size)
  prove every at in 0..place_limit {
    holders(branches, drafts, at) == holders(unsorted, drafts, at)
  }

  (branches, drafts)
}

// Returns the branch above the center, if it needs a center of its own, and the first block.
inline fn Planner.divide_above(
  self,
  piece: Piece,
  center: u32,
  doors: [u32],
) -> (List<Branch>, Draft) {
  spec tree = @tree.model
  proved require is_connected(tree, piece.runs) and piece.size == size_of(piece.runs)
  proved require is_centroid(tree, piece.runs, center)
  proved require every door in doors { holds(piece.runs, door) }
  claim result.1.has_doors(center, doors)
  claim result.1.is_good(tree, piece.runs, center)
    and every branch in result.0 { branch.is_good(tree, piece.runs, center) }
  claim every at in 0..place_limit {
    at == center
      or holders(result.0, [], at) + Int(holds(result.1.runs, at))
        == Int(holds(piece.runs, at) and not tree.covers(center, at))
  }

  alone = Draft.new(center)
  proof starts_draft(tree, piece.runs, center, alone)
  if center == piece.runs[0].start {
    prove every at in 0..place_limit {
      if holds(piece.runs, at) { tree.covers(center, at) }
    } by {
      connects(tree, piece.runs, at)
    }

    return ([], alone)
  }

  below = subtree(@tree, center)
  size = piece.size - count_in(piece.runs, below)
  var runs = List<Run>(), gates = Gates {}
  proof {
    counts_all(runs)
    held_splits(piece.runs, 0, center, below.end)
    held_splits(piece.runs, 0, below.end, place_limit)
  }

  add_from(edit runs, piece.runs, Run { start: 0, end: center })
  add_from(edit runs, piece.runs, Run { start: below.end, end: u32.max_value() })
  proof is_branch_above(tree, piece.runs, center, runs)
  gates.add(center)
  gates.add_doors(doors, below, are_inside: false)

  if not @fits(1 + size, gates.count) {
    return ([Branch { runs, size, entrance: @tree.places[center].parent }], alone)
  }

  spec above = runs
  add_from(edit runs, alone.runs, Run { start: 0, end: u32.max_value() })
  proof adds_center(tree, piece.runs, center, above, runs)
  ([], Draft { runs, size: 1 + size, gates })
}

fn Planner.fits(self, size: Int, gate_count: Int) -> Bool {
  size <= @block_size and gate_count <= lower_gate_count
}

// Adds the next part and its block. `beyond` has the distance from its center to each one above.
fn Planner.add_block(
  edit self,
  draft: Draft,
  center: u32,
  piece: Piece,
  outer: ProofOnly<Region>,
  beyond: [Int],
  owns_center: Bool,
) {
  spec tree = (old self).tree.model
  spec before = old @plan
  spec part = before.parts.size
  spec region = before.regions.get(part) else outer
  proved require piece.is_of(tree, outer) and are_beyond(tree, outer, center, beyond)
  proved require part < before.regions.size and region.is_child(tree, outer, center, part)
  proved require region.runs == draft.runs and draft.size == size_of(draft.runs) <= slot_count
  proved require region.block == before.blocks.size and region.borrows_center != owns_center
  proved require before.has_block_parts()
    and draft.has_exits(center, piece.exits)
    and piece.exits.size <= max_piece_level
  claim never panics
  claim @plan.extends(before, -1) and @plan.regions == before.regions and @plan.has_block_parts()
  claim @plan.parts.size == part + 1 and @plan.blocks.size == before.blocks.size + 1
  claim @plan.is_done(tree, part) and @plan.parts[part].is_block()
  claim @plan.parts[part].blocks == Span { start: before.blocks.size, end: @plan.blocks.size }

  first_step = @plan.steps.size
  var lower_gates = [u8(0); lower_gate_count]
  for at, place in draft.gates.places {
    proof if place != 0 { is_nth(draft.runs, place) }
    lower_gates[at] = u8(count_before(draft.runs, place))
  }

  way_in = Exit { place: center, distance: 0, part: @plan.parts.size }
  proof fits_exits(tree, piece, outer, center, beyond, region, part)

  exits = exits_of(draft.runs, way_in, piece.exits, beyond)
  proof {
    keeps_exits(tree, piece, outer, center, beyond, region, way_in, exits)
  }

  for level, exit in exits {
    invariant @plan.steps.size == first_step + level and @plan.steps[..first_step] == before.steps
    invariant every done in 0..level {
      is_step(tree, region, lower_gates, done, @plan.steps[first_step + done])
    }

    proof {
      exits_by(tree, draft.runs, exit, region.centers[level], top_of(draft.runs))
    }

    step = draft.step_to(exit, @tree)
    proof takes_step(tree, region, lower_gates, level, exit, step)
    @plan.steps.push(step)
  }

  node = @tree.places[center].node
  @plan.block_parts = proof_only(@plan.block_parts + [@plan.parts.size])
  @plan.parts.push(PartPlan {
    size: u32(draft.size - Int(not owns_center)),
    level: u8(exits.size),
    center: node,
    blocks: Span { start: @plan.blocks.size, end: @plan.blocks.size + 1 },
    entrance: node,
    entrance_length: 0,
  })

  @plan.blocks.push(BlockPlan {
    runs: Span { start: @plan.runs.size, end: @plan.runs.size + draft.runs.size },
    route: Span { start: first_step, end: @plan.steps.size },
    lower_gates,
    center_slot: u8(count_before(draft.runs, center)),
    owns_center,
  })

  @plan.runs.extend(draft.runs)
}

fn Draft.step_to(self, exit: Exit, tree: Preorder) -> StepPlan {
  proved require is_connected(tree.model, @runs)
    and holds(@runs, exit.place)
    and @has_door(exit.place)
  proved require 0
    <= tree.model.distance(exit.place, top_of(@runs)) + exit.distance
    <= Int.max_value()
  claim result.part == exit.part and result.gate <= lower_gate_count
  claim exit.place == if result.gate == 0 { top_of(@runs) } else { @gates.places[result.gate - 1] }
  claim result.distance
    == tree.model.depth(exit.place) - tree.model.depth(top_of(@runs)) + exit.distance

  proof {
    connects(tree.model, @runs, exit.place)
    tree.model.descends(top_of(@runs), exit.place)
  }

  top = @runs[0].start
  if exit.place == top {
    return StepPlan { part: exit.part, gate: 0, distance: exit.distance }
  }

  lower_gate = @gates.places.find(exit.place) else panic("each exit from a block is a gate")
  distance = (tree.depths[exit.place] - tree.depths[top]) + exit.distance
  StepPlan { part: exit.part, gate: u8(1 + lower_gate), distance }
}

// A child keeps the exits that are in it, and reaches the others by its way in.
fn exits_of(runs: [Run], way_in: Exit, outer: [Exit], beyond: [Int]) -> List<Exit> {
  require beyond.size == outer.size
  proved require every at, exit in outer {
    holds(runs, exit.place) or 0 <= way_in.distance + beyond[at] <= Int.max_value()
  }

  claim are_exits_of(runs, way_in, outer, beyond, result)

  List.filled_by(outer.size + 1, at => {
    exit = outer.get(at) else return way_in
    if runs.any(run => run.has(exit.place)) { return exit }
    Exit { ..exit, place: way_in.place, distance: way_in.distance + beyond[at] }
  })
}

// Returns the distance from a piece's center to each center above it.
fn distances_beyond(
  tree: Preorder,
  center: u32,
  piece: Piece,
  region: ProofOnly<Region>,
) -> List<Int> {
  proved require piece.is_of(tree.model, region) and holds(piece.runs, center)
  claim never panics
  claim are_beyond(tree.model, region, center, result)

  var beyond = List.filled(piece.exits.size, 0), place = center, to_place = 0
  for level, exit in piece.exits {
    invariant to_place == tree.model.distance(place, center)
    invariant every done in 0..level {
      beyond[done] == tree.model.distance(region.centers[done], center)
    }

    proof exits_by(tree.model, piece.runs, exit, region.centers[level], center)
    if exit.place != place {
      (place, to_place) = (exit.place, distance(tree, exit.place, center))
    }

    beyond[level] = to_place + exit.distance
  }

  beyond
}

fn distance(tree: Preorder, a: u32, b: u32) -> Int {
  spec model = tree.model
  require max(a, b) < tree.places.size
  claim result == model.distance(a, b)

  (first, last) = (min(a, b), max(a, b))
  var turn = first
  while tree.places[turn].end <= last {
    invariant turn <= first
    invariant model.distance(last, first)
      == model.distance(last, turn) + model.depth(first) - model.depth(turn)
    decreases turn

    proof {
      model.nests(turn)
      model.crosses_link(last, turn)
    }

    turn = tree.places[turn].parent
  }

  proof {
    model.descends(turn, last)
    model.is_symmetric(a, b)
  }

  (tree.depths[a] - tree.depths[turn]) + (tree.depths[b] - tree.depths[turn])
}
