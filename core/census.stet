// Counts the marks in each part, in all and by distance from the center above it.
//
// The census runs one change behind the rest of the index. By the time that it enters a change,
// what it needs is in the cache, and the work fills the next one's wait for memory. Each count
// allows for the change that's still to be entered.
import ./layout { Home, Layout }
import ./plan { Part, Plan, Span }
import ./tallies { BucketSize, Group, Sum, Tallies, Tally }
import ./words { Word }

// The tallies that a part's marks are counted in. A part of many blocks has its `own`, and the
// marks of the others are measured one by one. A center can't ask each of a great many children, so
// its smaller ones also share a `pool`.
type Share<W: Word> {
  own: Tally<W>,
  pool: Tally<W>,
  mark_count: u32,
  first_block: W,
  block_count: W,
}

// `late_amount` is 1 for a new mark and -1 for a removed one, or 0 if the census has caught up.
pub type Census<W: Word> {
  shares: List<Share<W>>,
  tallies: Tallies<W>,
  late: Home<W>,
  late_amount: i8 = 0,
}

pub fn Census.new(laid_out: Layout<W>, splits: Plan, bucket_size: BucketSize) -> Census<W> {
  var groups = List<Group>()
  for part in splits.parts {
    if own_group(part) is some(group) { groups.push(group) }
    if pool_group(part, splits) is some(group) { groups.push(group) }
  }

  (all, found) = Tallies<W>.new(laid_out, groups, bucket_size)
  var next = 0
  var shares = splits.parts.map(part => Share {
    own: Tally<W>.unused(),
    pool: Tally<W>.unused(),
    mark_count: 0,
    first_block: W.of(part.blocks.start),
    block_count: W.of(part.blocks.end - part.blocks.start),
  })

  for at, part in splits.parts {
    if own_group(part) is not none { (shares[at].own, next) = (found[next], next + 1) }

    first = first_pooled(part, splits)
    for child in first..part.children.end { shares[child].pool = found[next] }
    next += Int(first < part.children.end)
  }

  Census { shares, tallies: all, late: Home<W>.of_first_slot() }
}

const few_children = 4
const few_blocks = 8

// Returns the first of a piece's children that's in its pool, as all of the later ones are.
pub fn first_pooled(piece: Part, splits: Plan) -> Size {
  Span { start, end } = piece.children
  if end - start <= few_children { return end }

  start + splits.parts[start..end].partition_point(child => {
    not child.is_block() and (few_children + 1) * Int(child.size) >= piece.size
  })
}

fn own_group(part: Part) -> Group? {
  if part.blocks.end - part.blocks.start <= few_blocks or part.level == 0 { return none }
  Group { blocks: part.blocks, size: part.size, level: part.level - 1 }
}

fn pool_group(piece: Part, splits: Plan) -> Group? {
  first = first_pooled(piece, splits)
  if first == piece.children.end { return none }

  apart = splits.parts[piece.children.start..first]
  end = apart.last()?.blocks.start else piece.blocks.end
  size = piece.size - u32(apart.sum(child => child.size))
  Group { blocks: Span { start: piece.blocks.start, end }, size, level: piece.level }
}

// Notes a change. `catch_up` has to be called before the next one.
pub fn Census.note(edit self, home: Home<W>, amount: i8) { (@late, @late_amount) = (home, amount) }

pub inline fn Census.catch_up(edit self, laid_out: Layout<W>) {
  (late, late_amount) = (@late, replace(edit @late_amount, 0))
  if late_amount == 0 { return }

  @tallies.toggle(late.block(), late.slot())
  detours = late.detours()

  // The lowest parts are the likeliest to miss the cache, so they go first.
  for step in reverse laid_out.route(late.block()) {
    edit share = @shares[step.part()]
    distance = step.distance(detours)
    share.mark_count = u32(Int(share.mark_count) + late_amount)
    if share.own.is_used() { @tallies.add(share.own, distance, late_amount) }
    if share.pool.is_used() { @tallies.add(share.pool, distance, late_amount) }
  }
}

pub fn Census.prefetch(self, part: Int) { @shares.prefetch(part) }

// In the calls below, `level` is that of the center above the parts.

pub inline fn Census.mark_count(self, part: Int, level: Size, laid_out: Layout<W>) -> Int {
  @shares[part].mark_count + @late_count(part, part + 1, level, Int.max_value(), laid_out)
}

// Returns a part's blocks, if it has no tally of its own.
pub inline fn Census.blocks_to_measure(self, part: Int) -> Span? {
  share = @shares[part]
  if share.own.is_used() { return none }
  Span { start: share.first_block.int(), end: share.first_block.int() + share.block_count.int() }
}

// Adds a piece's marks that are within reach of the center above it to a sum, or subtracts them.
pub inline fn Census.add_piece(
  self,
  edit sum: Sum<W>,
  sign: i8,
  part: Int,
  level: Size,
  reach: Int,
  laid_out: Layout<W>,
) {
  @tallies.ask(edit sum, sign, @shares[part].own, reach, laid_out)
  sum.known += sign * @late_count(part, part + 1, level, reach, laid_out)
}

// Adds the same for the pool of the parts from `start` up to `end`.
pub inline fn Census.add_pool(
  self,
  edit sum: Sum<W>,
  start: Int,
  end: Int,
  level: Size,
  reach: Int,
  laid_out: Layout<W>,
) {
  @tallies.ask(edit sum, 1, @shares[start].pool, reach, laid_out)
  sum.known += @late_count(start, end, level, reach, laid_out)
}

pub inline fn Census.finish(self, edit sum: Sum<W>, laid_out: Layout<W>) -> Int {
  @tallies.answer(edit sum, laid_out)
  sum.known
}

// Returns what the change that's still to be entered does to a count over some parts.
inline fn Census.late_count(
  self,
  start: Int,
  end: Int,
  level: Size,
  reach: Int,
  laid_out: Layout<W>,
) -> Int {
  step = laid_out.step_at(@late.block(), level)
  if (step.part() < start) | (step.part() >= end) { return 0 }
  if step.distance(@late.detours()) <= reach { @late_amount } else { 0 }
}
