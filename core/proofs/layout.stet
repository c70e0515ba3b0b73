// What a layout's tables have to say of its atlas.
part of layout

// A word has to hold any home's code, any distance within a block or along a link, and any step.
pub spec fn fits_words(tree: rooted.Rooted, plan: Plan, most: Int) -> Bool {
  opaque

  claim if result {
    plan.blocks.size * slot_count * slot_count <= most
      and 4 * plan.parts.size <= most
      and has_short_blocks(tree, most)
  }

  plan.blocks.size * slot_count * slot_count <= most
    and 4 * plan.parts.size <= most
    and has_short_blocks(tree, most)
    and every step in plan.steps { step.distance <= most }
}

pub spec fn Step.is_of(self, model: Atlas, block: Int, level: Int) -> Bool {
  opaque

  claim if result { @part() == model.part_at(block, level + 1) }

  @part() == model.part_at(block, level + 1)
    and (level >= model.route_size(block)
      or model.is_measured_by(block, level, @gate(), @from_top.int()))
}

spec fn Detours.by(self, gate: Int) -> Int {
  @depth.int() - 2 * @turn_depths[gate.floor_mod(4)].int()
}

pub spec fn Step.exact_distance(self, detours: Detours<W>) -> Int {
  opaque
  @from_top.int() + detours.by(@gate())
}

pub spec fn Step.exact_distance_in(self, contents: Block<W>, slot: Slot) -> Int {
  @from_top.int() + contents.exact_detour(slot, @gate())
}

pub spec fn Home.place(self, model: Atlas) -> Int { model.place(@position()) }

pub spec fn Home.is_of(self, model: Atlas) -> Bool {
  opaque

  claim if result { model.is_slot(@position()) and model.tree.has(@place(model)) }
  claim @block() == @position() / slot_count and @slot() == @position() % slot_count

  if not model.is_slot(@position()) { return false }
  model.knows_slot(@position())
  is_spread(model.tree, model.runs(@block()), center_slot(model, @block()), @slot(), @spread())
    and every gate in 0..3 {
      if model.has_gate(@block(), gate) { @detours().by(gate) == model.detour(@position(), gate) }
    }
}

pub proof fn measures_step<W: Word>(
  model: Atlas,
  step: Step<W>,
  home: Home<W>,
  block: Int,
  level: Int,
  detours: Detours<W>,
) {
  require step.is_of(model, block, level),
    home.is_of(model),
    block == home.block(),
    0 <= level < model.route_size(block)
  require identical(detours, home.detours())

  about step.is_of(model, block, level), home.is_of(model), step.exact_distance(detours)
  claim step.exact_distance(detours) == model.away(home.position(), level)
  claim model.away(home.position(), level) <= words.greatest_distance(model.bits)

  model.knows_route(block, level)
}

pub spec fn center_slot(model: Atlas, block: Int) -> Int {
  model.plan.blocks.get(block)?.center_slot else 0
}

pub proof fn opens_block(model: Atlas, block: Int) {
  spec (planned, region) = (model.plan.blocks[block], model.region(model.part_of(block)))

  require model.has_block(block)

  claim planned.runs.start <= planned.runs.end <= model.plan.runs.size
    and model.plan.runs[planned.runs.start..planned.runs.end] == region.runs
  claim regions.is_connected(model.tree, region.runs)
    and planned.center_slot < size_of(region.runs) <= slot_count
  claim nth_place(region.runs, planned.center_slot) == region.entrance
    and held(region.runs, 0, region.entrance) == planned.center_slot
  claim planned.owns_center != region.borrows_center
    and every gate in planned.lower_gates { gate < size_of(region.runs) }
  claim planned.route.end - planned.route.start == model.route_size(block)

  model.knows_block(block)
  is_nth(region.runs, region.entrance)
}

spec fn is_block<W: Word>(model: Atlas, at: Int, block: Block<W>) -> Bool {
  opaque

  claim if result {
    model.has_block(at) and block.is_of(model.tree, model.runs(at))
  }

  model.has_block(at)
    and block.is_of(model.tree, model.runs(at))
    and block.has_turns(0, model.gate_slot(at, 1))
    and block.has_turns(1, model.gate_slot(at, 2))
}

spec fn are_blocks<W: Word>(model: Atlas, blocks: [Block<W>]) -> Bool {
  opaque

  claim if result { blocks.size == model.plan.blocks.size }

  blocks.size == model.plan.blocks.size and every at, block in blocks { is_block(model, at, block) }
}

proof fn has_detour<W: Word>(model: Atlas, at: Int, block: Block<W>, slot: Slot, gate: Int) {
  require is_block(model, at, block), slot < block.size(), model.has_gate(at, gate)
  claim block.turn(slot, gate) < slot_count
  claim block.exact_detour(slot, gate) == model.detour(at * slot_count + slot, gate)

  block.has_detour(model.tree, model.runs(at), slot, gate, model.gate_slot(at, gate))
}

pub proof fn Layout.measures(self, block: Int, a: Slot, b: Slot) {
  spec (from, to) = (block * slot_count + a, block * slot_count + b)

  require @atlas.is_slot(from), @atlas.is_slot(to)

  claim @blocks[block].gap(a, b) == @atlas.tree.distance(@atlas.place(from), @atlas.place(to))
  claim @blocks[block].nodes[b] == @atlas.node(to)

  @blocks[block].measures(@atlas.tree, @atlas.runs(block), a, b)
}

spec fn has_members(model: Atlas, block: Int, bits: u64) -> Bool {
  opaque
  every slot in 0..slot_count {
    has_bit(bits, slot) == model.is_member(block * slot_count + slot)
  }
}

spec fn are_members(model: Atlas, members: [u64]) -> Bool {
  members.size == model.plan.blocks.size
    and every at, bits in members { has_members(model, at, bits) }
}

spec fn are_routes<W: Word>(model: Atlas, steps: [Step<W>], sizes: [u8], longest: u8) -> Bool {
  opaque

  claim if result { sizes.size == model.plan.blocks.size }

  sizes.size == model.plan.blocks.size
    and steps.size == sizes.size * longest
    and (every at, size in sizes { size == model.route_size(at) and size <= longest })
    and every at, step in steps { step.is_of(model, at / longest, at % longest) }
}

pub spec fn Layout.has_level(self, level: Int) -> Bool { level < @longest_route }

pub proof fn Layout.has_route(self, block: Int) {
  require @atlas.has_block(block)
  claim @atlas.route_size(block) == @route_sizes[block]
    and 0 < @route_sizes[block] <= @longest_route
  claim (block + 1) * @longest_route <= @steps.size
  claim every level in 0..Int(@longest_route) {
    @steps[block * @longest_route + level].is_of(@atlas, block, level)
  }

  @atlas.knows_block(block)
}

// Whether each node whose position is before `end` has its home.
spec fn are_homes<W: Word>(model: Atlas, homes: [Home<W>], end: Int) -> Bool {
  opaque
  every node, home in homes {
    spec position = model.position_of(model.tree.place_of(node))
    position >= end or home.is_of(model) and home.position() == position
  }
}

proof fn adds_home<W: Word>(model: Atlas, homes: [Home<W>], block: Block<W>, home: Home<W>) {
  spec (position, planned, node) =
    (home.position(), model.plan.blocks[home.block()], block.nodes[home.slot()])

  require homes.size == model.tree.places.size,
    home.is_of(model),
    is_block(model, home.block(), block)
  require are_homes(model, homes, position)

  claim node < homes.size
    and if planned.owns_center or home.slot() != planned.center_slot {
      are_homes(model, homes.with_item_at(node, home), position + 1)
    } else {
      are_homes(model, homes, position + 1)
    }

  opens_block(model, home.block())
  model.knows_slot(position)
  if model.is_member(position) { model.has_one_position(position) }
}

pub proof fn Layout.measures_slot(self, step: Step<W>, block: Int, level: Int, slot: Slot) {
  spec position = block * slot_count + slot

  require @atlas.is_slot(position),
    0 <= level < @atlas.route_size(block),
    step.is_of(@atlas, block, level)

  claim step.exact_distance_in(@blocks[block], slot) == @atlas.away(position, level)
  claim @atlas.tree.has(@atlas.center(@atlas.part_at(block, level)))
  claim @atlas.away(position, level)
    == gap(@atlas, @atlas.center(@atlas.part_at(block, level)), position)
  claim step.gate() <= blocks.lower_gate_count
    and @blocks[block].turn(slot, step.gate()) < slot_count

  @atlas.knows_route(block, level)
  has_detour(@atlas, block, @blocks[block], slot, step.gate())
}

pub proof fn Home.splits_block(self, model: Atlas, bits: u64, neighborhood: u64) {
  spec near = Marks.in_block(model, @block(), bits & neighborhood)
  spec far = Marks.in_block(model, @block(), bits & ~neighborhood)

  require @is_of(model),
    every slot in 0..slot_count {
      has_bit(neighborhood, slot) or (slot - @slot()).abs() > @spread()
    }

  require has_only_members(model, @block(), bits)

  claim Marks.in_block(model, @block(), bits).splits_into(near, far)
    and has_only_members(model, @block(), bits & neighborhood)
  claim far.are_beyond(@place(model), model.above(model.part_of(@block())))
  claim @spread() < slot_count - 1 or far.is_empty()

  bitmasks.masks_bits(bits, neighborhood)
  center = model.above(model.part_of(@block()))
  opens_block(model, @block())
  model.knows_block(@block())
  model.knows_part(model.part_of(@block()))
  prove every position in 0..model.position_limit() {
    if far.has(position) {
      gap(model, @place(model), position)
        == model.tree.distance(center, @place(model)) + gap(model, center, position)
    }
  } by {
    model.tree.passes_center(center, @place(model), model.place(position))
  }
}

pub proof fn Layout.has_centroid(self, block: Int, center: Slot) {
  spec part = @atlas.part_of(block)
  spec piece = @atlas.region(@atlas.parent(part))

  require @atlas.is_slot(block * slot_count + center),
    @atlas.place(block * slot_count + center) == @atlas.above(part)

  claim @blocks[block].is_nested() and @blocks[block].is_halved_by(center, size_of(piece.runs))
  claim @blocks[block].size() == size_of(@atlas.runs(block))

  @atlas.opens_child(@atlas.parent(part), part)

  @blocks[block].is_from_centroid(@atlas.tree, @atlas.runs(block), piece.runs, center)
}

spec fn is_within(model: Atlas, position: Int, greatest: [Int; 3]) -> Bool {
  not model.is_member(position)
    or model.detour(position, 0) <= greatest[0]
      and model.detour(position, 1) <= greatest[1]
      and model.detour(position, 2) <= greatest[2]
}

pub spec fn are_greatest(model: Atlas, block: Int, greatest: [Int; 3]) -> Bool {
  opaque
  every slot in 0..slot_count { is_within(model, block * slot_count + slot, greatest) }
}

proof fn Layout.has_small_detour(self, block: Int, slot: Slot, gate: Int) {
  spec detour = @atlas.detour(block * slot_count + slot, gate)

  require @atlas.is_slot(block * slot_count + slot), 0 <= gate < 3

  claim @blocks[block].turn(slot, gate) < slot_count
    and @blocks[block].exact_detour(slot, gate) == detour
  claim detour >= -Int.max_value()

  opens_block(@atlas, block)
  has_detour(@atlas, block, @blocks[block], slot, gate)
}
