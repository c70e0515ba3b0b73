// Keeps what each center knows about the marks in its piece, and answers questions from that. A
// question about a node goes down its route, asks each center about the children that the node
// isn't in, and ends by looking at the marks in the node's own block.
import ./blocks { each_slot, slot_count }
import ./extremes { Extremes, ExtremesTable }
import ./layout { Home, Layout, block_of, slot_of }
import ./links { Preorder }
import ./plan { Plan, Span }
import ./tallies { BucketSize, Group, Tallies, Tally }
import ./words { Word }

// A marked node, and how far away it is.
pub data Mark { node: Int, distance: Int }

// A part of the plan. `entry` is a position, and `inner` is seen from the part's own center.
//
// `tally` has a piece's marks as they're seen from the center above it. A center can't ask each of
// a great many children, so those from `first_pooled` are also counted together, in `pool`.
type Part<W: Word> {
  inner: Extremes<W>,
  first_child: W,
  first_pooled: W,
  end_child: W,
  tally: Tally<W>,
  pool: Tally<W>,
  entry: Home<W>,
  entry_length: W,
}

// `marks` has a word for each block. `mark_counts` and `outer` are by part, and `outer` is seen
// from the center above the part.
pub type Index<W: Word> {
  pub readonly layout: Layout<W>,
  parts: List<Part<W>>,
  centers: List<u32>,
  marks: List<u64>,
  mark_counts: List<u32>,
  outer: ExtremesTable<W>,
  tallies: Tallies<W>,
}

pub fn Index.new(take tree: Preorder, splits: Plan, bucket_size: BucketSize) -> Index<W> {
  laid_out = Layout<W>.new(tree, splits)
  var groups = List<Group>()
  for part in splits.parts {
    if tally_group(part) is some(group) { groups.push(group) }
    if pool_group(part, splits) is some(group) { groups.push(group) }
  }

  var (all, found) = Tallies<W>.new(laid_out, groups, bucket_size)
  var parts = List<Part<W>>(), next = 0
  parts.reserve_exact(splits.parts.size)
  for part in splits.parts {
    var tally = Tally<W>.unused(), pool = Tally<W>.unused()
    if tally_group(part) is not none { (tally, next) = (found[next], next + 1) }
    if pool_group(part, splits) is not none { (pool, next) = (found[next], next + 1) }
    entry = if part.is_block() {
      part.blocks.start * slot_count + splits.blocks[part.blocks.start].center_slot
    } else {
      laid_out.position_of(part.entry)
    }

    parts.push(Part {
      inner: Extremes<W>.absent(),
      first_child: W.of(part.children.start),
      first_pooled: W.of(first_pooled(part, splits)),
      end_child: W.of(part.children.end),
      tally,
      pool,
      entry: laid_out.home_at(entry),
      entry_length: W.of(part.entry_length),
    })
  }

  Index {
    centers: splits.parts.map(part => part.center),
    marks: List.filled(splits.blocks.size, u64(0)),
    mark_counts: List.filled(splits.parts.size, u32(0)),
    outer: ExtremesTable<W>.new(splits.parts.size),
    layout: laid_out,
    parts,
    tallies: all,
  }
}

const few_children = 4

fn first_pooled(piece: plan.Part, splits: Plan) -> Size {
  Span { start, end } = piece.children
  if end - start <= few_children { return end }

  start + splits.parts[start..end].partition_point(child => {
    not child.is_block() and (few_children + 1) * Int(child.size) >= piece.size
  })
}

fn tally_group(part: plan.Part) -> Group? {
  if part.is_block() or part.level == 0 { return none }
  Group { blocks: part.blocks, size: part.size, level: part.level - 1 }
}

fn pool_group(piece: plan.Part, splits: Plan) -> Group? {
  first = first_pooled(piece, splits)
  if first == piece.children.end { return none }

  apart = splits.parts[piece.children.start..first]
  end = apart.last()?.blocks.start else piece.blocks.end
  size = piece.size - u32(apart.sum(child => child.size))
  Group { blocks: Span { start: piece.blocks.start, end }, size, level: piece.level }
}

// Marks a node that has no mark.
pub simd fn Index.mark(edit self, node: u32) {
  home = @layout.home_of(node)
  (block, detours) = (home.block(), home.detours())
  @marks[block] |= u64(1) << home.slot()
  @mark_counts[0] += 1

  var at = 0, from_above = 0
  for step in @layout.route(block) {
    (child, distance) = (step.part(), step.distance(detours))
    edit piece = @parts[at]
    if piece.tally.is_used() { @tallies.add(piece.tally, from_above, 1) }
    if child >= piece.first_pooled.int() { @tallies.add(piece.pool, distance, 1) }
    @mark_counts[child] += 1

    var seen = Extremes<W>.of(distance, node)
    before = @outer.at(child)
    if (seen.nearest < before.nearest) | (seen.farthest < before.farthest) {
      seen.add(before)
      piece.inner.add(seen)
      @outer.set(child, seen, piece.first_child.int(), piece.end_child.int())
    }

    (at, from_above) = (child, distance)
  }
}

// Removes the mark of a node that has one.
pub simd fn Index.unmark(edit self, node: u32) {
  home = @layout.home_of(node)
  (block, detours) = (home.block(), home.detours())
  @marks[block] &= ~(u64(1) << home.slot())
  @mark_counts[0] -= 1

  var at = 0, from_above = 0, stale: u64 = 0
  for level, step in @layout.route(block) {
    (child, distance) = (step.part(), step.distance(detours))
    piece = @parts[at]
    if piece.tally.is_used() { @tallies.add(piece.tally, from_above, -1) }
    if child >= piece.first_pooled.int() { @tallies.add(piece.pool, distance, -1) }
    @mark_counts[child] -= 1

    (seen, before) = (Extremes<W>.of(distance, node), @outer.at(child))
    stale |= u64(Int((seen.nearest == before.nearest) | (seen.farthest == before.farthest)))
      << level
    (at, from_above) = (child, distance)
  }

  // A part's extremes are found from those below it, so the lowest are replaced first.
  while stale != 0 {
    level = stale.bit_width() - 1
    stale ^= u64(1) << level
    route = @layout.route(block)
    @replace_extremes(
      if level == 0 { 0 } else { route[level - 1].part() },
      route[level].part(),
      level + 1,
      node,
    )
  }
}

inline fn Index.replace_extremes(edit self, parent: Int, part: Int, level: Size, gone: u32) {
  var seen = Extremes<W>.absent()
  if @mark_counts[part] > 0 {
    seen = @outer.at(part)
    (entry, length) = (@parts[part].entry, W.rank(@parts[part].entry_length.int(), 0))
    if W.node_of(seen.nearest) == gone { seen.nearest = @nearest_in(part, level, entry) + length }
    if W.node_of(seen.farthest) == gone {
      seen.farthest = @farthest_in(part, level, entry) - length
    }
  }

  edit piece = @parts[parent]
  @outer.set(part, seen, piece.first_child.int(), piece.end_child.int())
  piece.inner = @outer.over(piece.first_child.int(), piece.end_child.int())
}

pub fn Index.nearest(self, node: Int) -> Mark? {
  rank = @nearest_in(0, 0, @layout.home_of(node))
  if W.is_absent(rank) {
    none
  } else {
    Mark { node: W.node_of(rank), distance: W.distance_of(rank) }
  }
}

pub fn Index.farthest(self, node: Int) -> Mark? {
  rank = @farthest_in(0, 0, @layout.home_of(node))
  if W.is_absent(rank) {
    none
  } else {
    Mark { node: W.node_of(rank), distance: -W.distance_of(rank) }
  }
}

// Ranks the mark of a part that's nearest to one of its positions. `level` is the part's.
simd fn Index.nearest_in(self, part: Int, level: Size, home: Home<W>) -> W.Rank {
  block = @layout.blocks[home.block()]
  detours = home.detours()
  var best = W.absent(), at = part

  if @marks[home.block()] != 0 { block.prefetch() }

  // A mark in the node's own branch seems farther by way of the center, which does no harm.
  for step in @layout.route(home.block())[level..] {
    best = min(best, @parts[at].inner.nearest + W.rank(step.distance(detours), 0))
    at = step.part()
  }

  block.each_mark(home.slot(), @marks[home.block()], (distance, node) => {
    best = min(best, W.rank(distance, node))
  })

  best
}

simd fn Index.farthest_in(self, part: Int, level: Size, home: Home<W>) -> W.Rank {
  block = @layout.blocks[home.block()]
  detours = home.detours()
  var best = W.absent(), at = part
  for step in @layout.route(home.block())[level..] {
    (piece, child, away) = (@parts[at], step.part(), W.rank(step.distance(detours), 0))
    own = @outer.at(child).farthest
    if own != piece.inner.farthest { return min(best, piece.inner.farthest - away) }

    var others = @outer.over(piece.first_child.int(), child)
    others.add(@outer.over(child + 1, piece.end_child.int()))
    best = min(best, others.farthest - away)

    // No mark in the node's own branch is farther than it would be by way of the center.
    if best <= own - away { return best }
    at = child
  }

  block.each_mark(home.slot(), @marks[home.block()], (distance, node) => {
    best = min(best, W.rank(-distance, node))
  })

  best
}

pub fn Index.count_within(self, node: Int, reach: Int) -> Int {
  @count_in(0, 0, @layout.home_of(node), reach)
}

simd fn Index.count_in(self, part: Int, level: Size, home: Home<W>, reach: Int) -> Int {
  block = @layout.blocks[home.block()]
  detours = home.detours()
  var count = 0, at = part
  for down, step in @layout.route(home.block())[level..] {
    (parent, child, left) = (at, step.part(), reach - step.distance(detours))
    at = child
    piece = @parts[parent]
    if left < 0 or not piece.inner.has_any_within(left) { continue }
    if piece.inner.are_all_within(left) { return count + @mark_counts[parent] }

    for other in piece.first_child.int()..piece.first_pooled.int() {
      if other != child { count += @count_from_above(other, level + down + 1, left) }
    }

    if piece.pool.is_used() {
      count += @tallies.count_within(piece.pool, left, @marks, @layout)
    }

    if child >= piece.first_pooled.int() {
      count -= @count_from_above(child, level + down + 1, left)
    }

    if @outer.at(child).are_all_within(left) { return count + @mark_counts[child] }
  }

  block.each_mark(home.slot(), @marks[home.block()], (distance, _) => {
    count += Int(distance <= reach)
  })

  count
}

// Counts a part's marks that are within reach of the center above it.
inline fn Index.count_from_above(self, at: Int, level: Size, reach: Int) -> Int {
  seen = @outer.at(at)
  if not seen.has_any_within(reach) { return 0 }
  if seen.are_all_within(reach) { return @mark_counts[at] }

  part = @parts[at]
  if part.tally.is_used() {
    return @tallies.count_within(part.tally, reach, @marks, @layout)
  }

  @count_in(at, level, part.entry, reach - part.entry_length.int())
}

// Returns the centers above a node, starting with the smallest piece's.
pub fn Index.centers_above(self, node: Int) -> List<Int> {
  position = @layout.position_of(node)
  var found = List<Int>(), at = 0
  for step in @layout.route(block_of(position)) {
    if @centers[at] != node { found.push(@centers[at]) }
    at = step.part()
  }

  center = @parts[at].entry.slot()
  @layout.blocks[block_of(position)].add_centers(center, slot_of(position), edit found)
  found.reverse()
  found
}
