// What follows from a plan's claim about its parts, routes and positions.
part of atlas

spec fn Atlas.position_under(self, part: Int, place: Int) -> Int {
  opaque

  require @has_part(part), @region(part).has(place)
  decreases @plan.parts.size - part
  claim @is_member(result) and @place(result) == place

  @opens(part)
  region = @region(part)
  if region.block >= 0 {
    @knows_part(part)
    @knows_block(region.block)
    is_nth(region.runs, place)
    return region.block * slot_count + held(region.runs, 0, place)
  }

  children = @plan.regions[@first_child(part)..@end_child(part)]
  unfold region.is_divided(@tree, @center(part), children, @first_child(part))
  prove children.count(child => child.has(place)) == 1
  child = @first_child(part) + (children.find_where(child => child.has(place)) else 0)
  @opens(child)
  @position_under(child, place)
}

pub proof fn Atlas.knows_root(self) {
  claim @has_part(0) == @tree.has(0) and (@has_part(0) or not @has_block(0))
  claim if @has_part(0) {
    @region(0) == Region { runs: @region(0).runs }
      and size_of(@region(0).runs) == @tree.places.size
      and every at in 0..@tree.places.size { holds(@region(0).runs, at) }
  }
}

// What the plan says of one part.
pub proof fn Atlas.opens(self, at: Int) {
  spec region = @region(at)
  spec first = @first_child(at)

  require @has_part(at)

  claim @plan.regions.size == @plan.parts.size and region == @plan.regions[at]
  claim @plan.parts[at].describes(@tree, region) and (at == 0 or @plan.is_adopted(at, 0, 0))
  claim if region.block >= 0 {
    first == 0
      and @end_child(at) == 0
      and @plan.parts[at].blocks.start == region.block
      and @plan.parts[at].blocks.end == region.block + 1
      and @has_block(region.block)
      and @part_of(region.block) == at
      and @plan.has_block(@tree, region)
  } else {
    at < first < @end_child(at) <= @plan.parts.size
      and @plan.parts[at].center == @tree.node(@center(at))
      and @plan.parts[at].blocks.end <= @plan.blocks.size
      and region.is_divided(@tree, @center(at), @plan.regions[first..@end_child(at)], first)
  }
}

pub proof fn Atlas.opens_child(self, piece: Int, child: Int) {
  require @has_child(piece, child)
  claim 0 <= piece < child < @plan.parts.size
    and @region(child).is_child(@tree, @region(piece), @center(piece), child)
  claim @region(child).path == @region(piece).path + [child]
    and @region(child).centers == @region(piece).centers + [@center(piece)]
  claim is_connected(@tree, @region(piece).runs)
    and regions.is_centroid(@tree, @region(piece).runs, @center(piece))
}

pub proof fn Atlas.knows_part(self, part: Int) {
  spec parent = @parent(part)

  require @has_part(part)

  claim @first_child(part) <= @end_child(part) <= @plan.parts.size
    and @plan.parts[part].level == @level(part)
  claim if part == 0 {
    @level(part) == 0 and @is_piece(part)
  } else {
    @has_child(parent, part) and parent < part and @level(part) == @level(parent) + 1
  }

  claim if @is_piece(part) {
    part < @first_child(part) and @tree.has(@center(part)) and not @region(part).borrows_center
  } else {
    @has_block(@plan.parts[part].blocks.start)
      and @part_of(@plan.parts[part].blocks.start) == part
      and @entrance(part) == @above(part)
  }

  claim part == 0
    or @tree.has(@entrance(part))
      and holds(@region(part).runs, @entrance(part))
      and @plan.parts[part].entrance == @tree.node(@entrance(part))
      and @plan.parts[part].entrance_length == @tree.distance(@above(part), @entrance(part))

  @opens(part)
  if part > 0 { @opens_child(parent, part) }
}

pub proof fn Atlas.knows_child(self, piece: Int, child: Int) {
  require @has_child(piece, child)
  claim 0 <= piece < child < @plan.parts.size
    and @parent(child) == piece
    and @level(child) == @level(piece) + 1

  @opens_child(piece, child)
  parent = @parent(child)
  @opens_child(parent, child)
  @ends_its_path(piece)
}

proof fn Atlas.ends_its_path(self, part: Int) {
  require @has_part(part)
  claim (@region(part).path.last() else 0) == part

  if part > 0 { @opens_child(@parent(part), part) }
}

pub proof fn Atlas.knows_block(self, block: Int) {
  spec part = @part_of(block)

  require @has_block(block)

  claim 0 < part < @plan.parts.size
    and not @is_piece(part)
    and @plan.parts[part].blocks.start == block
  claim is_connected(@tree, @runs(block)) and 0 < size_of(@runs(block)) <= slot_count
  claim @region(part).block == block and @plan.has_block(@tree, @region(part))
  claim @route_size(block) > 0 and @part_at(block, @route_size(block)) == part

  @opens(part)
  @ends_its_path(part)
}

pub proof fn Atlas.follows_path(self, block: Int, level: Int) {
  spec (whole, part) = (@region(@part_of(block)), @part_at(block, level))

  require @has_block(block), 0 <= level <= @route_size(block)
  decreases @route_size(block) - level

  claim @has_part(part) and @region(part).path == whole.path[..level]
  claim whole.centers.size == whole.path.size and @region(part).centers == whole.centers[..level]
  claim level == @route_size(block)
    or @has_child(part, @part_at(block, level + 1)) and whole.centers[level] == @center(part)

  if level < @route_size(block) {
    child = @part_at(block, level + 1)
    @follows_path(block, level + 1)
    @opens_child(@parent(child), child)
    @ends_its_path(@parent(child))
  }
}

pub proof fn Atlas.knows_route(self, block: Int, level: Int) {
  spec (part, child) = (@part_at(block, level), @part_at(block, level + 1))

  require @has_block(block), 0 <= level < @route_size(block)

  claim @has_child(part, child)
    and 0 <= part < @first_child(part)
    and @end_child(part) <= @plan.parts.size
  claim @level(part) == level and @level(child) == level + 1 and @parent(child) == part
  claim @is_piece(child) == (level + 1 < @route_size(block)) and @tree.has(@center(part))
  claim @is_piece(child) or child == @part_of(block)

  @follows_path(block, level)
  @follows_path(block, level + 1)
  @knows_child(part, child)
}

pub proof fn Atlas.knows_slot(self, position: Int) {
  spec (place, runs) = (@place(position), @runs(position / slot_count))

  require @is_slot(position)

  claim @tree.has(place) and @tree.has(@node(position)) and @tree.place_of(@node(position)) == place
  claim holds(runs, place) and held(runs, 0, place) == position % slot_count

  @knows_block(position / slot_count)
}

// Each part on a block's route has the block's places.
proof fn Atlas.holds_place(self, position: Int, level: Int) {
  spec block = position / slot_count
  spec region = @region(@part_at(block, level))

  require @is_slot(position), 0 <= level <= @route_size(block)
  decreases @route_size(block) - level

  claim holds(region.runs, @place(position))
    and if @is_member(position) { region.has(@place(position)) }

  if level < @route_size(block) {
    (piece, child) = (@part_at(block, level), @part_at(block, level + 1))
    @holds_place(position, level + 1)
    @knows_route(block, level)
    @knows_part(piece)
    @opens_child(piece, child)
  }
}

proof fn Atlas.shares_nothing(self, piece: Int, a: Int, b: Int, place: Int) {
  require @has_child(piece, a), @has_child(piece, b), @region(a).has(place), @region(b).has(place)
  claim a == b

  first = @first_child(piece)
  children = @plan.regions[first..@end_child(piece)]
  if a != b {
    counts_both(children, min(a, b) - first, max(a, b) - first, child => child.has(place))
  }
}

proof fn counts_both<T: Exact>(items: [T], a: Int, b: Int, f: fn(T) -> Bool) {
  require 0 <= a < b < items.size, f(items[a]), f(items[b])
  claim items.count(f) >= 2
}

// A member whose place is in a part is in one of that part's blocks.
pub proof fn Atlas.finds_part(self, position: Int, part: Int) {
  spec block = position / slot_count

  require @is_member(position), @has_part(part), @region(part).has(@place(position))
  decreases part

  claim @is_in(position, part) and @level(part) <= @route_size(block)

  if part == 0 { return }

  (piece, level) = (@parent(part), @level(part) - 1)
  @knows_part(piece)
  @opens_child(piece, part)
  @finds_part(position, piece)
  @knows_route(block, level)
  @holds_place(position, level + 1)
  @shares_nothing(piece, part, @part_at(block, level + 1), @place(position))
}

pub proof fn Atlas.has_one_position(self, position: Int) {
  require @is_member(position)
  claim @position_of(@place(position)) == position

  @knows_slot(position)
  other = @position_of(@place(position))
  (block, part) = (other / slot_count, @part_of(position / slot_count))
  @finds_part(other, part)
  if @level(part) < @route_size(block) { @knows_route(block, @level(part)) }
}

// The way between two positions is through the center where their routes part.
pub proof fn Atlas.parts_at(self, from: Int, to: Int, level: Int) {
  spec (a, b) = (from / slot_count, to / slot_count)
  spec center = @center(@part_at(a, level))

  require @is_slot(from), @is_member(to), 0 <= level < min(@route_size(a), @route_size(b))
  require @part_at(a, level) == @part_at(b, level), @part_at(a, level + 1) != @part_at(b, level + 1)

  claim @tree.distance(@place(from), @place(to))
    == @tree.distance(center, @place(from)) + @tree.distance(center, @place(to))

  (piece, own) = (@part_at(a, level), @part_at(a, level + 1))
  @knows_route(a, level)
  @knows_route(b, level)
  @holds_place(from, level + 1)
  @holds_place(to, level + 1)
  @holds_place(to, level)
  @opens_child(piece, own)
  if @region(own).has(@place(to)) {
    @shares_nothing(piece, own, @part_at(b, level + 1), @place(to))
  }

  leaves_by_center(@tree, @region(piece).runs, center, @region(own).runs, @place(from), @place(to))
  @tree.is_symmetric(@place(from), @place(to))
}

// The way from the center above a part is through its entrance.
pub proof fn Atlas.enters(self, part: Int, position: Int) {
  spec (above, entrance, place) = (@above(part), @entrance(part), @place(position))

  require @has_part(part), part > 0, @is_slot(position), @is_in(position, part)

  claim @tree.distance(above, place)
    == @tree.distance(above, entrance) + @tree.distance(entrance, place)

  piece = @parent(part)
  @opens_child(piece, part)
  @holds_place(position, @level(part))
  if entrance != above {
    comes_by_entrance(@tree, @region(piece).runs, above, @region(part).runs, entrance, place)
  }
}

pub proof fn Atlas.nests_blocks(self, piece: Int, a: Int, b: Int) {
  spec parts = @plan.parts

  require @has_child(piece, a), @has_child(piece, b)

  claim max(a, b) < parts.size and parts[piece].blocks.end <= @plan.blocks.size
  claim parts[piece].blocks.start
    <= parts[a].blocks.start
    <= parts[a].blocks.end
    <= parts[piece].blocks.end
  claim a == b or parts[min(a, b)].is_before(parts[max(a, b)])
}

proof fn Atlas.spans_route(self, block: Int, level: Int) {
  spec part = @part_at(block, level)

  require @has_block(block), 0 <= level <= @route_size(block)
  decreases @route_size(block) - level

  claim @has_part(part) and @plan.parts[part].blocks.start <= block < @plan.parts[part].blocks.end

  if level < @route_size(block) {
    @spans_route(block, level + 1)
    @knows_route(block, level)
  }
}

// A part's blocks are just those whose routes go through it.
pub proof fn Atlas.spans_blocks(self, part: Int, block: Int) {
  require @has_part(part), @has_block(block)
  decreases part
  claim (@plan.parts[part].blocks.start <= block < @plan.parts[part].blocks.end)
    == (@part_at(block, @level(part)) == part)

  (piece, level) = (@parent(part), @level(part))
  if level <= @route_size(block) { @spans_route(block, level) }
  if part == 0 { return }

  @spans_blocks(piece, block)
  @nests_blocks(piece, part, part)
  if @part_at(block, level - 1) == piece {
    @knows_route(block, level - 1)
    @nests_blocks(piece, part, @part_at(block, level))
  }
}

// Each piece has at most half of the nodes of the one that it's in.
pub proof fn Atlas.halves(self, piece: Int) {
  require @is_piece(piece)
  decreases piece
  claim 0 < size_of(@region(piece).runs)
    and size_of(@region(piece).runs) << @level(piece) <= @tree.places.size

  starts_at_top(@region(piece).runs)
  if piece > 0 {
    parent = @parent(piece)
    @halves(parent)
    @opens_child(parent, piece)
    doubles(size_of(@region(piece).runs), size_of(@region(parent).runs), @level(parent))
  }
}

pub proof fn doubles(half: Int, whole: Int, times: Int) {
  require 2 * half <= whole, times >= 0
  claim half << (times + 1) <= whole << times
}

pub proof fn Atlas.knows_step(self, block: Int, level: Int) {
  require @has_block(block), 0 <= level < @route_size(block)
  claim @plan.steps.get(@plan.blocks[block].route.start + level) is some(step)
    and step.part == @part_at(block, level + 1)
    and step.part < @plan.parts.size
    and step.distance >= 0
    and @is_measured_by(block, level, step.gate, step.distance)

  @knows_block(block)
  @follows_path(block, level)
  (region, planned) = (@region(@part_of(block)), @plan.blocks[block])
  taken = @plan.steps[planned.route.start + level]
  unfold is_step(@tree, region, planned.lower_gates, level, taken)
}

pub proof fn Atlas.has_span(self, part: Int) {
  require @has_part(part)
  claim @plan.parts[part].blocks.start <= @plan.parts[part].blocks.end <= @plan.blocks.size
}

pub proof fn Atlas.has_short_route(self, block: Int) {
  require @has_block(block)
  claim @route_size(block) <= max_route_size

  @knows_part(@part_of(block))
  piece = @parent(@part_of(block))
  @halves(piece)
}
