// What makes a plan right, and the lemmas that the planner's proofs use.
part of plan

pub spec fn Plan.is_plan_of(self, tree: Rooted) -> Bool {
  opaque
  if tree.places.is_empty() { return @parts.is_empty() and @blocks.is_empty() }

  @is_consistent()
    and @regions.size > 0
    and @regions[0] == Region { runs: @regions[0].runs }
    and size_of(@regions[0].runs) == tree.places.size
    and (every at in 0..tree.places.size { holds(@regions[0].runs, at) })
    and every at in 0..@parts.size { @is_done(tree, at) and (at == 0 or @is_adopted(at, 0, 0)) }
}

pub spec fn Plan.is_consistent(self) -> Bool { @regions.size == @parts.size and @has_block_parts() }

pub spec fn Plan.has_block_parts(self) -> Bool {
  @block_parts.size == @blocks.size
    and every block, part in @block_parts { part < @regions.size and @regions[part].block == block }
}

// Whether a part's parent has it as a child. That's `top`, or one of the parts from `first`.
pub spec fn Plan.is_adopted(self, at: Int, top: Int, first: Int) -> Bool {
  parent = @regions.get(at)?.parent else return false
  0 <= parent < min(at, @parts.size)
    and (parent == top or parent >= first)
    and @parts[parent].children.start <= at < @parts[parent].children.end
}

pub spec fn Plan.is_done(self, tree: Rooted, at: Int) -> Bool {
  opaque
  if not 0 <= at < @parts.size <= @regions.size { return false }

  (part, region) = (@parts[at], @regions[at])
  Span { start, end } = part.children
  part.describes(tree, region)
    and if region.block >= 0 {
      part.children == Span {}
        and part.blocks.start == region.block
        and part.blocks.end == region.block + 1
        and @block_parts.get(region.block) == at
        and @has_block(tree, region)
    } else {
      at < start < end <= @parts.size
        and part.center == tree.node(@regions[start].above())
        and region.is_divided(tree, @regions[start].above(), @regions[start..end], start)
        and part.blocks.end <= @blocks.size
        and are_nested(@parts, start, end, part.blocks.start, part.blocks.end)
    }
}

pub spec fn PartPlan.describes(self, tree: Rooted, region: Region) -> Bool {
  is_connected(tree, region.runs)
    and @size == size_of(region.runs) - Int(region.borrows_center)
    and @level == region.path.size
    and @level == region.centers.size
    and if @level > 0 {
      @entrance == tree.node(region.entrance)
        and @entrance_length == tree.distance(region.above(), region.entrance)
    } else {
      @entrance == 0 and @entrance_length == 0
    }
}

// Whether the blocks of the siblings from `start` up to `end` are in their order, within some
// bounds.
pub spec fn are_nested(
  parts: [PartPlan],
  start: Int,
  end: Int,
  first_block: Int,
  end_block: Int,
) -> Bool {
  0 <= start and end <= parts.size and every at in start..end {
    first_block <= parts[at].blocks.start <= parts[at].blocks.end <= end_block
      and every other in start..at { parts[other].is_before(parts[at]) }
  }
}

pub spec fn PartPlan.is_before(self, sibling: PartPlan) -> Bool {
  if @is_block() {
    sibling.is_block() and @blocks.end <= sibling.blocks.start
  } else {
    sibling.blocks.end <= @blocks.start
  }
}

pub spec fn Plan.has_block(self, tree: Rooted, region: Region) -> Bool {
  opaque
  block = @blocks.get(region.block) else return false
  block.runs.start <= block.runs.end <= @runs.size
    and @runs[block.runs.start..block.runs.end] == region.runs
    and size_of(region.runs) <= slot_count
    and (every gate in block.lower_gates { gate < size_of(region.runs) })
    and block.center_slot == held(region.runs, 0, region.entrance)
    and block.owns_center != region.borrows_center
    and block.route.start + region.path.size == block.route.end
    and block.route.end <= @steps.size
    and every level in 0..region.path.size {
      is_step(tree, region, block.lower_gates, level, @steps[block.route.start + level])
    }
}

// Whether a step and its gate give the distance to each of a block's places from its center.
pub spec fn is_step(
  tree: Rooted,
  region: Region,
  lower_gates: [u8; lower_gate_count],
  level: Int,
  step: StepPlan,
) -> Bool {
  opaque
  if step.gate > lower_gate_count or region.path.get(level) != step.part { return false }

  center = region.centers.get(level) else return false
  slot = if step.gate == 0 { 0 } else { Int(lower_gates[step.gate - 1]) }
  gate = nth_place(region.runs, slot)
  slot < size_of(region.runs) and every at in 0..place_limit {
    if holds(region.runs, at) {
      tree.distance(center, at)
        == step.distance + tree.distance(gate, at) - tree.distance(gate, top_of(region.runs))
    }
  }
}

spec fn Plan.grows_from(self, before: Plan) -> Bool {
  before.parts.size <= @parts.size
    and before.regions.is_prefix_of(@regions)
    and before.block_parts.is_prefix_of(@block_parts)
    and before.blocks.is_prefix_of(@blocks)
    and before.runs.is_prefix_of(@runs)
    and before.steps.is_prefix_of(@steps)
}

spec fn Plan.extends(self, before: Plan, changed: Int) -> Bool {
  @grows_from(before)
    and every at in 0..before.parts.size { at == changed or @parts[at] == before.parts[at] }
}

// A part's children come after it, so no change to an earlier part undoes it.
proof fn stay_done(tree: Rooted, before: Plan, after: Plan, changed: Int) {
  require after.extends(before, changed), after.parts.size <= after.regions.size
  claim every at in changed + 1..before.parts.size {
    if before.is_done(tree, at) { after.is_done(tree, at) }
  }
}

spec fn Plan.awaits(self, tree: Rooted, at: Int, piece: Piece) -> Bool {
  0 <= at < min(@parts.size, @regions.size)
    and @regions[at].block < 0
    and @parts[at].describes(tree, @regions[at])
    and piece.is_of(tree, @regions[at])
}

spec fn Plan.has_branch(
  self,
  tree: Rooted,
  piece: Region,
  center: Int,
  at: Int,
  branch: Branch,
) -> Bool {
  0 <= at < min(@parts.size, @regions.size)
    and @parts[at].describes(tree, @regions[at])
    and @regions[at].is_child(tree, piece, center, at)
    and branch.is_of(@regions[at])
}

spec fn Branch.is_of(self, region: Region) -> Bool {
  region.block < 0
    and region.runs == @runs
    and region.entrance == @entrance
    and @size == size_of(@runs)
}

spec fn Piece.is_of(self, tree: Rooted, region: Region) -> Bool {
  @runs == region.runs
    and is_connected(tree, @runs)
    and @size == size_of(@runs)
    and are_exits(tree, region, @exits)
}

spec fn are_exits(tree: Rooted, region: Region, exits: [Exit]) -> Bool {
  exits.size == region.path.size
    and exits.size == region.centers.size
    and every level, exit in exits {
      exit.part == region.path[level] and is_exit(tree, region.runs, exit, region.centers[level])
    }
}

spec fn is_exit(tree: Rooted, runs: [Run], exit: Exit, center: Int) -> Bool {
  opaque

  claim if result { holds(runs, exit.place) }

  tree.has(center) and holds(runs, exit.place) and every at in 0..place_limit {
    if holds(runs, at) {
      tree.distance(center, at) == exit.distance + tree.distance(exit.place, at)
    }
  }
}

proof fn exits_by(tree: Rooted, runs: [Run], exit: Exit, center: Int, at: Int) {
  require is_connected(tree, runs), is_exit(tree, runs, exit, center), holds(runs, at)
  claim holds(runs, exit.place)
    and tree.distance(center, at) == exit.distance + tree.distance(exit.place, at)
  claim if tree.spans_at_most(Int.max_value()) { tree.distance(center, at) <= Int.max_value() }
}

proof fn fits_exits(
  tree: Rooted,
  piece: Piece,
  outer: Region,
  center: Int,
  beyond: [Int],
  child: Region,
  part: Int,
) {
  require piece.is_of(tree, outer),
    holds(piece.runs, center),
    are_beyond(tree, outer, center, beyond)
  require child.is_child(tree, outer, center, part), tree.spans_at_most(Int.max_value())
  claim every level, exit in piece.exits {
    holds(child.runs, exit.place)
      or tree.distance(center, child.entrance) + beyond[level] <= Int.max_value()
  } by {
    exits_by(tree, piece.runs, exit, outer.centers[level], child.entrance)
    leaves_by_center(tree, piece.runs, center, child.runs, child.entrance, exit.place)
  }
}

spec fn are_beyond(tree: Rooted, piece: Region, center: Int, beyond: [Int]) -> Bool {
  beyond.size == piece.centers.size and every level in 0..beyond.size {
    beyond[level] == tree.distance(piece.centers[level], center)
  }
}

spec fn are_exits_of(
  runs: [Run],
  way_in: Exit,
  outer: [Exit],
  beyond: [Int],
  exits: [Exit],
) -> Bool {
  exits.size == outer.size + 1
    and beyond.size == outer.size
    and exits[outer.size] == way_in
    and every at, exit in outer {
      if holds(runs, exit.place) {
        exits[at] == exit
      } else {
        exits[at].part == exit.part
          and exits[at].place == way_in.place
          and exits[at].distance == way_in.distance + beyond[at]
      }
    }
}

proof fn keeps_exits(
  tree: Rooted,
  piece: Piece,
  outer: Region,
  center: Int,
  beyond: [Int],
  child: Region,
  way_in: Exit,
  exits: [Exit],
) {
  require piece.is_of(tree, outer),
    holds(piece.runs, center),
    are_beyond(tree, outer, center, beyond)
  require child.is_child(tree, outer, center, way_in.part)
  require way_in.place == child.entrance, way_in.distance == tree.distance(center, child.entrance)
  require are_exits_of(child.runs, way_in, piece.exits, beyond, exits)
  claim are_exits(tree, child, exits)

  prove every at in 0..place_limit {
    if holds(child.runs, at) {
      tree.distance(center, at) == way_in.distance + tree.distance(child.entrance, at)
    }
  } by {
    if child.block < 0 {
      comes_by_entrance(tree, piece.runs, center, child.runs, child.entrance, at)
    }
  }

  prove every level, exit in piece.exits {
    is_exit(tree, child.runs, exits[level], outer.centers[level])
  } by {
    prove every at in 0..place_limit {
      if holds(child.runs, at) {
        tree.distance(outer.centers[level], at)
          == exits[level].distance + tree.distance(exits[level].place, at)
      }
    } by {
      leaves_by_center(tree, piece.runs, center, child.runs, at, exit.place)
    }
  }
}

proof fn takes_step(
  tree: Rooted,
  region: Region,
  lower_gates: [u8; lower_gate_count],
  level: Int,
  exit: Exit,
  step: StepPlan,
) {
  spec top = top_of(region.runs)

  require is_connected(tree, region.runs), 0 <= level < region.centers.size
  require is_exit(tree, region.runs, exit, region.centers[level]),
    region.path.get(level) == step.part
  require step.gate <= lower_gate_count
  require if step.gate == 0 {
    exit.place == top
  } else {
    lower_gates[step.gate - 1] == held(region.runs, 0, exit.place)
  }

  require step.distance == tree.depth(exit.place) - tree.depth(top) + exit.distance

  claim is_step(tree, region, lower_gates, level, step)

  starts_at_top(region.runs)
  is_nth(region.runs, exit.place)
  connects(tree, region.runs, exit.place)
  tree.descends(top, exit.place)
}

proof fn is_whole(tree: Rooted, runs: [Run]) {
  require tree.is_preorder(),
    runs.size == 1,
    runs[0].start == 0,
    0 < runs[0].end == tree.places.size
  claim is_connected(tree, runs) and size_of(runs) == tree.places.size
  claim every at in 0..tree.places.size { holds(runs, at) }

  counts_all(runs)
}
