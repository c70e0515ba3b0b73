// Splits a tree at its center, then each large branch at its own, and so on. The branches that are
// small enough are packed into blocks. A plan only says where things go, and finding it doesn't
// visit most nodes.
import ./blocks { Slot, lower_gate_count, slot_count }
import ./links { Preorder }
import ./runs { Run, add_from, count_before, count_in, place_after }

// A part is a piece, which has a center, or a block. A piece's children are its large branches,
// largest first, and then its blocks. The center itself belongs to the first of those blocks.
pub data Part {
  size: u32,
  level: u8,  // The number of pieces that this is inside.
  center: u32 = 0,
  children: Span = Span {},
  blocks: Span = Span {},

  // Every path from the center above comes in by this node, which is `entry_length` from there.
  entry: u32,
  entry_length: Int,
}

pub fn Part.is_block(self) -> Bool { @children.start == @children.end }

pub data Span { start: Size = 0, end: Size = 0 }

// Every block has a slot for its piece's center, since that's what joins its branches.
pub data BlockPlan {
  runs: Span,
  route: Span,
  lower_gates: [u8; lower_gate_count],
  center_slot: u8,
  owns_center: Bool,
}

// A block's route has a step for each center above it, starting with the whole tree's. It gives the
// child of that center's piece that the block is in, the gate that leads to the center, and the
// distance to it from the block's top.
pub data Step { part: Size, gate: u8, distance: Int }

// Part 0 is the whole tree.
pub data Plan {
  parts: List<Part> = [],
  blocks: List<BlockPlan> = [],
  runs: List<Run> = [],
  steps: List<Step> = [],
}

// Tests use small blocks, so that small trees have many levels.
pub type BlockSize = Int where 2 <= it <= slot_count

pub fn Plan.of(tree: Preorder, block_size: BlockSize) -> Plan {
  // A branch that's split again has at most half of its piece, and no node is left out.
  tested claim every part in result.parts {
    spec children = result.parts[part.children.start..part.children.end]
    children.all(child => child.is_block() or 2 * child.size <= part.size)
      and (part.is_block() or children.sum(child => child.size) == part.size)
  }

  var planner = Planner { tree, block_size }
  size = u32(tree.places.size)
  if size > 0 {
    planner.plan.parts.push(Part { size, level: 0, entry: 0, entry_length: 0 })
    planner.split(0, Piece { runs: [Run { start: 0, end: size }], size, exits: [] })
  }

  planner.plan
}

type Planner { tree: read Preorder, block_size: BlockSize, plan: Plan = Plan {} }

// A piece has an exit for each center above it: the last place on the way there, the distance
// that's left, and the child of that center's piece that this piece is in.
type Exit { place: u32, distance: Int, part: Size }
type Piece { runs: List<Run>, size: Int, exits: List<Exit> }

// The places that have to be lower gates. `count` may be more than a block has room for.
type Gates { places: [u32; lower_gate_count] = [0; lower_gate_count], count: Size = 0 }

fn Gates.add(edit self, place: u32) {
  if @count < lower_gate_count { @places[@count] = place }
  @count += 1
}

// A block that's being filled. Its size includes the center.
type Draft { runs: List<Run>, size: Int = 1, gates: Gates = Gates {} }

fn Draft.new(center: u32) -> Draft { Draft { runs: [Run { start: center, end: center + 1 }] } }

// `entry` is the center's neighbor in the branch.
type Branch { runs: List<Run>, size: Int, entry: u32 }

// allow(may-not-terminate): each branch is at most half of its piece
fn Planner.split(edit self, part: Size, piece: Piece) {
  center = find_center(@tree, piece)
  var (branches, drafts) = @divide(piece, center)
  node = @tree.places[center].node
  level = u8(piece.exits.size + 1)
  first_child = @plan.parts.size
  first_block = @plan.blocks.size

  for branch in branches {
    entry = @tree.places[branch.entry].node
    entry_length = (@tree.depths[branch.entry] - @tree.depths[center]).abs()
    @plan.parts.push(Part { size: u32(branch.size), level, entry, entry_length })
  }

  beyond = distances_beyond(@tree, center, piece.exits)
  for at, draft in drafts {
    blocks = Span { start: @plan.blocks.size, end: @plan.blocks.size + 1 }
    @add_block(draft, center, piece.exits, beyond, owns_center: at == 0)
    size = u32(draft.size - Int(at > 0))
    @plan.parts.push(Part { size, level, center: node, blocks, entry: node, entry_length: 0 })
  }

  @plan.parts[part].center = node
  @plan.parts[part].children = Span { start: first_child, end: @plan.parts.size }

  // Going from the smallest branch puts the blocks of any last few children side by side.
  while branches.pop() is some(branch) {
    child = first_child + branches.size
    way_in = Exit { place: branch.entry, distance: @plan.parts[child].entry_length, part: child }
    exits = exits_of(branch, way_in, piece.exits, beyond)
    @split(child, Piece { runs: branch.runs, size: branch.size, exits })
  }

  @plan.parts[part].blocks = Span { start: first_block, end: @plan.blocks.size }
}

// Returns a centroid: the deepest place with over half of the piece at or below it. Any such place
// is at or above the middle one of the preorder.
fn find_center(tree: Preorder, piece: Piece) -> u32 {
  var at = place_after(piece.runs, (piece.size - 1) / 2)
  while 2 * count_in(piece.runs, subtree(tree, at)) <= piece.size { at = tree.places[at].parent }
  at
}

fn subtree(tree: Preorder, place: u32) -> Run { Run { start: place, end: tree.places[place].end } }

// Returns the branches that need centers of their own, and blocks that hold all of the others.
fn Planner.divide(self, piece: Piece, center: u32) -> (List<Branch>, List<Draft>) {
  top = piece.runs[0].start
  var doors = List<u32>()
  for exit in piece.exits {
    if exit.place != top and exit.place != center { doors.push_unique(exit.place) }
  }

  var branches = List<Branch>(), drafts = List<Draft>(), draft = Draft.new(center)
  below = subtree(@tree, center)
  if center != top {
    size = piece.size - count_in(piece.runs, below)
    var runs = List<Run>(), gates = Gates {}
    add_from(edit runs, piece.runs, Run { start: 0, end: center })
    add_from(edit runs, piece.runs, Run { start: below.end, end: u32.max_value() })
    gates.add(center)
    for door in doors {
      if not below.has(door) { gates.add(door) }
    }

    if @fits(1 + size, gates.count) {
      add_from(edit runs, draft.runs, below)
      draft = Draft { runs, size: 1 + size, gates }
    } else {
      branches.push(Branch { runs, size, entry: @tree.places[center].parent })
    }
  }

  var child = center + 1
  while child < below.end {
    range = subtree(@tree, child)
    size = count_in(piece.runs, range)
    gate_count = doors.count(door => range.has(door))
    if @fits(1 + size, gate_count) {
      if not @fits(draft.size + size, draft.gates.count + gate_count) {
        drafts.push(replace(edit draft, Draft.new(center)))
      }

      add_from(edit draft.runs, piece.runs, range)
      draft.size += size
      for door in doors {
        if range.has(door) { draft.gates.add(door) }
      }
    } else {
      var runs = List<Run>()
      add_from(edit runs, piece.runs, range)
      branches.push(Branch { runs, size, entry: child })
    }

    child = range.end
  }

  drafts.push(draft)
  branches.sort_by(branch => -branch.size)
  (branches, drafts)
}

fn Planner.fits(self, size: Int, gate_count: Int) -> Bool {
  size <= @block_size and gate_count <= lower_gate_count
}

// Adds the block for the next part. `beyond` has the distance from its center to each one above.
fn Planner.add_block(
  edit self,
  draft: Draft,
  center: u32,
  exits: [Exit],
  beyond: [Int],
  owns_center: Bool,
) {
  first_step = @plan.steps.size
  for at, exit in exits {
    is_inside = draft.runs.any(run => run.has(exit.place))
    own_exit = if is_inside { exit } else { Exit { ..exit, place: center, distance: beyond[at] } }
    @plan.steps.push(draft.step_to(own_exit, @tree))
  }

  @plan.steps.push(
    draft.step_to(Exit { place: center, distance: 0, part: @plan.parts.size }, @tree)
  )

  var lower_gates = [u8(0); lower_gate_count]
  for at in 0..draft.gates.count {
    lower_gates[at] = u8(count_before(draft.runs, draft.gates.places[at]))
  }

  @plan.blocks.push(BlockPlan {
    runs: Span { start: @plan.runs.size, end: @plan.runs.size + draft.runs.size },
    route: Span { start: first_step, end: @plan.steps.size },
    lower_gates,
    center_slot: u8(count_before(draft.runs, center)),
    owns_center,
  })

  @plan.runs.extend(draft.runs)
}

fn Draft.step_to(self, exit: Exit, tree: Preorder) -> Step {
  top = @runs[0].start
  if exit.place == top {
    return Step { part: exit.part, gate: 0, distance: exit.distance }
  }

  lower_gate = @gates.places.find(exit.place) else panic("each exit from a block is a gate")
  distance = (tree.depths[exit.place] - tree.depths[top]) + exit.distance
  Step { part: exit.part, gate: u8(1 + lower_gate), distance }
}

// A branch keeps the exits that are in it, and reaches the others by its way in.
fn exits_of(branch: Branch, way_in: Exit, outer: [Exit], beyond: [Int]) -> List<Exit> {
  List.filled_by(outer.size + 1, at => {
    exit = outer.get(at) else return way_in
    if branch.runs.any(run => run.has(exit.place)) { return exit }
    Exit { ..exit, place: way_in.place, distance: way_in.distance + beyond[at] }
  })
}

// Returns the distance from a piece's center to each center above it.
fn distances_beyond(tree: Preorder, center: u32, exits: [Exit]) -> List<Int> {
  var place = center, to_place = 0
  exits.map(exit => {
    if exit.place != place {
      (place, to_place) = (exit.place, distance(tree, center, exit.place))
    }

    to_place + exit.distance
  })
}

fn distance(tree: Preorder, a: u32, b: u32) -> Int {
  var turn = min(a, b)
  while tree.places[turn].end <= max(a, b) { turn = tree.places[turn].parent }
  (tree.depths[a] - tree.depths[turn]) + (tree.depths[b] - tree.depths[turn])
}
