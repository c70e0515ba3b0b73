// Keeps what each center knows about the marks in its piece, and answers questions from that. A
// question about a node goes down its route, asks each center about the children that the node
// isn't in, and ends by looking at the marks in the node's own block.
import ./blocks { each_slot }
import ./census { Census, first_pooled }
import ./extremes { Extremes, ExtremesTable }
import ./layout { Home, Layout, Step, block_of, slot_of }
import ./links { Preorder }
import ./plan { Plan }
import ./tallies { BucketSize, Sum }
import ./words { Word }

// A marked node, and how far away it is.
pub data Mark { node: Int, distance: Int }

// A part of the plan. `inner` is seen from the part's own center.
type Part<W: Word> {
  inner: Extremes<W>,
  first_child: W,
  first_pooled: W,
  end_child: W,
  entry_length: W,
  entry: Home<W>,
}

type Change = nothing | marked(u32) | unmarked(u32)

// `marks` has a word for each block. `outer` is by part, and is seen from the center above the
// part.
pub type Index<W: Word> {
  pub readonly layout: Layout<W>,
  parts: List<Part<W>>,
  nearest_ranks: List<W.Rank>,
  centers: List<u32>,
  marks: List<u64>,
  outer: ExtremesTable<W>,
  census: Census<W>,
  latest: Change = :nothing,
}

pub fn Index.new(take tree: Preorder, splits: Plan, bucket_size: BucketSize) -> Index<W> {
  laid_out = Layout<W>.new(tree, splits)
  parts = splits.parts.map(part => {
    entry = if part.is_block() {
      laid_out.home_at(part.blocks.start, splits.blocks[part.blocks.start].center_slot)
    } else {
      laid_out.home_of(part.entry)
    }

    Part {
      inner: Extremes<W>.absent(),
      first_child: W.of(part.children.start),
      first_pooled: W.of(first_pooled(part, splits)),
      end_child: W.of(part.children.end),
      entry_length: W.of(part.entry_length),
      entry,
    }
  })

  Index {
    centers: splits.parts.map(part => part.center),
    marks: List.filled(splits.blocks.size, u64(0)),
    nearest_ranks: List.filled(splits.parts.size, W.absent()),
    outer: ExtremesTable<W>.new(splits.parts.size),
    census: Census<W>.new(laid_out, splits, bucket_size),
    layout: laid_out,
    parts,
  }
}

// Marks a node that has no mark.
pub fn Index.mark(edit self, node: u32) {
  @layout.prefetch_home(node)
  @enter(replace(edit @latest, :marked(node)))
}

// Removes the mark of a node that has one.
pub fn Index.unmark(edit self, node: u32) {
  @layout.prefetch_home(node)
  @enter(replace(edit @latest, :unmarked(node)))
}

fn Index.enter(edit self, change: Change) {
  match change {
    :nothing => {}
    :marked(node) => @enter_mark(node)
    :unmarked(node) => @enter_unmark(node)
  }
}

simd fn Index.enter_mark(edit self, node: u32) {
  home = @begin_change(node, 1)
  (route, detours) = (@layout.route(home.block()), home.detours())

  var improved: u64 = 0
  for level, step in reverse route {
    @census.prefetch(step.part())
    @parts.prefetch(step.part())
    (seen, before) = (Extremes<W>.of(step.distance(detours), node), @outer.at(step.part()))
    improved |= u64(Int((seen.nearest < before.nearest) | (seen.farthest < before.farthest)))
      << level
  }

  each_slot(improved, level => {
    (parent, part) = (parent_at(route, level), route[level].part())
    var seen = Extremes<W>.of(route[level].distance(detours), node)
    seen.add(@outer.at(part))
    edit piece = @parts[parent]
    piece.inner.add(seen)
    @nearest_ranks[parent] = piece.inner.nearest
    @outer.set(part, seen, piece.first_child.int(), piece.end_child.int())
  })
}

simd fn Index.enter_unmark(edit self, node: u32) {
  home = @begin_change(node, -1)
  var stale: u64 = 0
  for level, step in reverse @layout.route(home.block()) {
    @census.prefetch(step.part())
    @parts.prefetch(step.part())
    before = @outer.at(step.part())
    stale |= u64(Int((W.node_of(before.nearest) == node) | (W.node_of(before.farthest) == node)))
      << level
  }

  each_slot(stale, level => @parts.prefetch(parent_at(@layout.route(home.block()), level)))

  // A part's extremes are found from those below it, so the lowest are replaced first.
  while stale != 0 {
    level = stale.bit_width() - 1
    stale ^= u64(1) << level
    route = @layout.route(home.block())
    (parent, part) = (parent_at(route, level), route[level].part())
    @replace_extremes(parent, part, level + 1, node)
  }
}

fn parent_at<W: Word>(route: [Step<W>], level: Size) -> Int {
  if level == 0 { 0 } else { route[level - 1].part() }
}

inline fn Index.begin_change(edit self, node: u32, amount: i8) -> Home<W> {
  home = @layout.home_of(node)
  @layout.prefetch_route(home.block())
  @marks.prefetch(home.block())
  @census.catch_up(@layout)
  @marks[home.block()] ^= u64(1) << home.slot()
  @census.note(home, amount)
  home
}

inline fn Index.replace_extremes(edit self, parent: Int, at: Int, level: Size, gone: u32) {
  var seen = Extremes<W>.absent()
  part = @parts[at]
  if not W.is_absent(@nearest_ranks[at])
      or (part.first_child.int() == part.end_child.int() and @marks[part.entry.block()] != 0) {
    seen = @outer.at(at)
    length = W.rank(part.entry_length.int(), 0)
    if W.node_of(seen.nearest) == gone {
      seen.nearest = @nearest_in(at, level, part.entry) + length
    }

    if W.node_of(seen.farthest) == gone {
      seen.farthest = @farthest_in(at, level, part.entry) - length
    }
  }

  edit piece = @parts[parent]
  @outer.set(at, seen, piece.first_child.int(), piece.end_child.int())
  piece.inner = @outer.over(piece.first_child.int(), piece.end_child.int())
  @nearest_ranks[parent] = piece.inner.nearest
}

pub simd fn Index.nearest(self, node: Int) -> Mark? {
  home = @layout.home_of(node)
  @answer(@nearest_in(0, 0, home), 1, home)
}

pub simd fn Index.farthest(self, node: Int) -> Mark? {
  home = @layout.home_of(node)
  @answer(@farthest_in(0, 0, home), -1, home)
}

// Allows for the latest change. `sign` is what the ranks' distances have been multiplied by.
inline fn Index.answer(self, entered: W.Rank, sign: i8, home: Home<W>) -> Mark? {
  var rank = entered
  match @latest {
    :nothing => {}
    :marked(node) => rank = min(rank, W.rank(sign * @distance_to(node, home), node))
    :unmarked(node) => if W.node_of(rank) == node {
      rank = @best_without(@layout.home_of(node), sign, 0, 0, home)
    }
  }

  if W.is_absent(rank) { return none }
  Mark { node: W.node_of(rank), distance: sign * W.distance_of(rank) }
}

inline fn Index.distance_to(self, node: u32, from: Home<W>) -> Int {
  @layout.distance_between(from, @layout.home_of(node))
}

// Ranks the best mark of a part from one of its homes, apart from the mark at `gone`.
// allow(may-not-terminate): each call is a level further down the route to `gone`
fn Index.best_without(
  self,
  gone: Home<W>,
  sign: i8,
  part: Int,
  first_level: Size,
  home: Home<W>,
) -> W.Rank {
  route = @layout.route(home.block())
  var best = W.absent(), at = part
  for level in first_level..route.size {
    (start, end) = (@parts[at].first_child.int(), @parts[at].end_child.int())
    own = route[level].part()
    var stale = @layout.step_at(gone.block(), level).part()
    if not start <= stale < end { stale = own }

    var others = @outer.over(start, min(own, stale))
    others.add(@outer.over(max(own, stale) + 1, end))
    away = W.rank(sign * route[level].distance(home.detours()), 0)
    if stale != own {
      others.add(@outer.over(min(own, stale) + 1, max(own, stale)))
      beyond = @best_without(gone, sign, stale, level + 1, @parts[stale].entry)
      best = min(best, away + W.rank(sign * @parts[stale].entry_length.int(), 0) + beyond)
    }

    best = min(best, away + if sign > 0 { others.nearest } else { others.farthest })
    at = own
  }

  var marks = @marks[home.block()]
  if gone.block() == home.block() { marks &= ~(u64(1) << gone.slot()) }
  @layout.blocks[home.block()].each_mark(home.slot(), marks, (distance, node) => {
    best = min(best, W.rank(sign * distance, node))
  })

  best
}

// Ranks the mark of a part that's nearest to one of its positions. `level` is the part's.
inline fn Index.nearest_in(self, part: Int, level: Size, home: Home<W>) -> W.Rank {
  block = @layout.blocks[home.block()]
  detours = home.detours()
  var best = W.absent(), at = part

  @layout.prefetch_route(home.block())
  marks = @marks[home.block()] & home.neighborhood()
  if marks != 0 { block.prefetch(home.neighborhood()) }

  // A mark in the node's own branch seems farther by way of the center, which does no harm.
  for step in @layout.route(home.block())[level..] {
    best = min(best, @nearest_ranks[at] + W.rank(step.distance(detours), 0))
    at = step.part()
  }

  block.each_mark(home.slot(), marks, (distance, node) => {
    best = min(best, W.rank(distance, node))
  })

  best
}

inline fn Index.farthest_in(self, part: Int, level: Size, home: Home<W>) -> W.Rank {
  block = @layout.blocks[home.block()]
  detours = home.detours()
  var best = W.absent(), at = part
  for step in @layout.route(home.block())[level..] {
    (piece, child, away) = (@parts[at], step.part(), W.rank(step.distance(detours), 0))
    own = @outer.at(child).farthest
    if own != piece.inner.farthest { return min(best, piece.inner.farthest - away) }

    var others = @outer.over(piece.first_child.int(), child)
    others.add(@outer.over(child + 1, piece.end_child.int()))
    best = min(best, others.farthest - away)

    // No mark in the node's own branch is farther than it would be by way of the center.
    if best <= own - away { return best }
    at = child
  }

  block.each_mark(home.slot(), @marks[home.block()], (distance, node) => {
    best = min(best, W.rank(-distance, node))
  })

  best
}

pub simd fn Index.count_within(self, node: Int, reach: Int) -> Int {
  var sum = Sum<W>.zero()
  home = @layout.home_of(node)
  @add_within(edit sum, home, reach)
  match @latest {
    :nothing => {}
    :marked(other) => sum.known += Int(@distance_to(other, home) <= reach)
    :unmarked(other) => sum.known -= Int(@distance_to(other, home) <= reach)
  }

  @census.finish(edit sum, @layout)
}

inline fn Index.add_within(self, edit sum: Sum<W>, home: Home<W>, reach: Int) {
  (route, detours) = (@layout.route(home.block()), home.detours())
  block = @layout.blocks[home.block()]
  @layout.prefetch_route(home.block())
  marks = @marks[home.block()]
  near_marks = marks & home.neighborhood()
  if near_marks != 0 { block.prefetch_distances(home.neighborhood()) }

  var reached: u64 = 0, at = 0
  for level, step in route {
    reached |= u64(
      Int(@nearest_ranks[at] < W.rank(reach - step.distance(detours), 0) + W.rank(1, 0))
    ) << level
    at = step.part()
  }

  each_slot(reached, level => {
    @parts.prefetch(parent_at(route, level))
    @outer.prefetch(route[level].part())
    @census.prefetch(route[level].part())
  })

  while reached != 0 {
    level = reached.trailing_zeros()
    reached &= reached - 1
    (own, left) = (route[level].part(), reach - route[level].distance(detours))
    piece = @parts[parent_at(route, level)]
    (pooled, end) = (piece.first_pooled.int(), piece.end_child.int())
    for other in piece.first_child.int()..pooled {
      if other != own { @add_part(edit sum, 1, other, level, left) }
    }

    if pooled < end {
      @census.add_pool(edit sum, pooled, end, level, left, @layout)
    }

    // If the marks of the node's own part are all in reach by way of the center, they're in reach.
    if @outer.at(own).are_all_within(left) {
      if own < pooled { sum.known += @census.mark_count(own, level, @layout) }
      return
    }

    if own < pooled { continue }
    if level < route.size - 1 {
      @add_part(edit sum, -1, own, level, left)
      continue
    }

    // The pool has counted the node's own block by way of the center, which is right for most of
    // it.
    if near_marks != 0 {
      sum.known += block.count_within(home.slot(), near_marks, reach)
      sum.known -= block.count_within(@parts[own].entry.slot(), near_marks, left)
    }

    return
  }

  sum.known += block.count_within(home.slot(), marks, reach)
}

// Adds or subtracts a part's marks that are within reach of the center above it.
inline fn Index.add_part(self, edit sum: Sum<W>, sign: i8, part: Int, level: Size, reach: Int) {
  seen = @outer.at(part)
  if not seen.has_any_within(reach) { return }

  if seen.are_all_within(reach) {
    sum.known += sign * @census.mark_count(part, level, @layout)
  } else if @census.blocks_to_measure(part) is some(few) {
    sum.known += sign * @layout.count_within(few, level, reach, @marks)
  } else {
    @census.add_piece(edit sum, sign, part, level, reach, @layout)
  }
}

// Returns the centers above a node, starting with the smallest piece's.
pub fn Index.centers_above(self, node: Int) -> List<Int> {
  position = @layout.position_of(node)
  var found = List<Int>(), at = 0
  for step in @layout.route(block_of(position)) {
    if @centers[at] != node { found.push(@centers[at]) }
    at = step.part()
  }

  center = @parts[at].entry.slot()
  @layout.blocks[block_of(position)].add_centers(center, slot_of(position), edit found)
  found.reverse()
  found
}
