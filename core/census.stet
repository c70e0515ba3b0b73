// Counts the marks in each part, in all and by distance from the center above it.
//
// The census runs one change behind the rest of the index. By the time that it enters a change,
// what it needs is in the cache, and the work fills the next one's wait for memory. Each count
// allows for the change that's still to be entered.
part proofs/census

import ./blocks { slot_count }
import ./groups { Group }
import ./layout { Home, Layout }
import ./plan { Plan, Span }
import ./tallies { BucketSize, Recount, Sum, Tallies, Tally, max_sum }
import ./words { Sign, Word, word }
import ./model/atlas { Atlas }
import ./model/marks { Marks, are_member_bits, toggled, toggles }

// The tallies that a part's marks are counted in. A part of many blocks has its `own`, and the
// marks of the others are measured one by one. A center can't ask each of a great many children, so
// its smaller ones also share a `pool`.
type Share<W: Word> { own: Tally<W>, pool: Tally<W>, mark_count: u32, first_block: W, end_block: W }

// `late_amount` is 1 for a new mark and -1 for a removed one, or 0 if the census has caught up.
pub type Census<W: Word> {
  shares: List<Share<W>>,
  tallies: Tallies<W>,
  late: Home<W>,
  late_amount: i8 = 0,
  pub readonly pools: ProofOnly<List<Pool>>,
}

pub fn Census.new(
  laid_out: Layout<W>,
  splits: Plan,
  pooled: [Size],
  bucket_size: BucketSize,
) -> Census<W> {
  spec model = laid_out.atlas
  proved require model.plan == splits and are_first_pooled(model, pooled)
  claim every part, first in pooled { result.pools.get(part)?.first == first }
  claim every bits: List<u64> {
    if bits.size == splits.blocks.size and bits.all(one => one == 0) {
      result.is_valid(model, bits)
    }
  }

  // Each part has a group of its own or none, and then a pool of its children or none.
  var wanted = List<Group>(), choices = List<Choice>()
  for at in 0..splits.parts.size {
    invariant choices.size == at and every group in wanted { group.is_of(model) }
    invariant every part, choice in choices { choice.is_of(model, part, pooled[part], wanted) }
    invariant every part, choice in choices {
      every other in 0..part { choice.own is none or choice.own != choices[other].pool }
    }

    var choice = Choice {}
    if own_group(at, splits, laid_out) is some(group) {
      choice.own = wanted.size
      wanted.push(group)
    }

    if pool_group(at, pooled[at], splits, laid_out) is some(group) {
      choice.pool = wanted.size
      wanted.push(group)
    }

    choices.push(choice)
  }

  (all, found) = Tallies<W>.new(laid_out, wanted, bucket_size)
  parents = parents_in(splits, laid_out.atlas)
  spec pools = range_list(0, pooled.size).map(part => Pool {
    first: pooled[part],
    number: found.get(choices[part].pool else 0)?.number() else 0,
  })

  var shares = List<Share<W>>()
  shares.reserve_exact(splits.parts.size)
  for at, part in splits.parts {
    invariant shares.size == at and every done, share in shares {
      share.is_of(model, done, pools, all) and share.starts_with(all)
    }

    proof {
      model.knows_root()
      model.knows_part(at)
      model.has_span(at)
    }

    (own, pool) =
      (choices[at].own, if at >= pooled[parents[at]] { choices[parents[at]].pool } else { none })
    share = Share {
      own: if own is some(which) { found[which] } else { Tally<W>.unused() },
      pool: if pool is some(which) { found[which] } else { Tally<W>.unused() },
      mark_count: 0,
      first_block: word<W>(part.blocks.start),
      end_block: word<W>(part.blocks.end),
    }

    shares.push(share)
  }

  empty = Census { shares, tallies: all, late: Home<W>.of_first_slot(), pools: proof_only(pools) }
  proof empty.starts_valid(model)
  empty
}

// Which of the groups are a part's.
type Choice { own: Size? = none, pool: Size? = none }

fn parents_in(splits: Plan, model: ProofOnly<Atlas>) -> List<Size> {
  proved require model.plan == splits
  claim result.size == splits.parts.size
    and every at, parent in result { parent == model.parent(at) }

  var parents: List<Size> = List.filled(splits.parts.size, 0)

  for at, piece in splits.parts {
    for child in piece.children.start..piece.children.end {
      invariant every done, parent in parents {
        parent == model.parent(done) or done > 0 and model.parent(done) >= at + Int(done < child)
      }

      proof model.knows_child(at, child)
      parents[child] = at
    }
  }

  parents
}

const few_children = 4
const few_blocks = 8

// Returns the first of each part's children that's in its pool, as all of the later ones are.
pub fn first_pooled(splits: Plan, model: ProofOnly<Atlas>) -> List<Size> {
  proved require model.plan == splits
  claim are_first_pooled(model, result)

  var pooled = List<Size>()
  for at, piece in splits.parts {
    invariant pooled.size == at
      and every done, first in pooled { is_first_pooled(model, done, first) }

    Span { start, end } = piece.children
    proof model.knows_part(at)
    var first = end
    if end - start > few_children {
      first = start + splits.parts[start..end].partition_point(child => {
        not child.is_block() and (few_children + 1) * Int(child.size) >= piece.size
      })
    }

    pooled.push(first)
  }

  pooled
}

fn own_group<W: Word>(at: Size, splits: Plan, laid_out: Layout<W>) -> Group? {
  spec model = laid_out.atlas
  proved require model.plan == splits and model.has_part(at)
  claim if result is some(group) {
    at > 0 and group.is_of(model) and covers(model, group, at, at + 1)
  }

  part = splits.parts[at]
  if part.blocks.end - part.blocks.start <= few_blocks or part.level == 0 { return none }

  proof {
    model.knows_part(at)
    model.has_span(at)
  }

  prove every block in 0..splits.blocks.size {
    (part.blocks.start <= block < part.blocks.end) == (model.part_at(block, model.level(at)) == at)
  } by {
    model.spans_blocks(at, block)
  }

  Group.of(part.blocks, part.level - 1, laid_out)
}

fn pool_group<W: Word>(at: Size, first: Size, splits: Plan, laid_out: Layout<W>) -> Group? {
  spec model = laid_out.atlas
  proved require model.plan == splits and model.has_part(at) and is_first_pooled(model, at, first)
  claim (result is none) == (first == model.end_child(at))
  claim if result is some(group) {
    group.is_of(model) and covers(model, group, first, model.end_child(at))
  }

  piece = splits.parts[at]
  if first == piece.children.end { return none }

  end = if first > piece.children.start {
    splits.parts[first - 1].blocks.start
  } else {
    piece.blocks.end
  }

  proof {
    model.knows_part(at)
    model.knows_child(at, first)
    model.nests_blocks(at, max(first - 1, piece.children.start), first)
  }

  prove every block in 0..splits.blocks.size {
    (piece.blocks.start <= block < end)
      == (first <= model.part_at(block, model.level(first)) < piece.children.end)
  } by {
    spans_pool(model, at, first, block)
  }

  Group.of(Span { start: piece.blocks.start, end }, piece.level, laid_out)
}

// Catches up with the last change, and notes the next. `bits` has the marks before that one.
pub inline fn Census.note(
  edit self,
  home: Home<W>,
  amount: Sign,
  laid_out: Layout<W>,
  bits: ProofOnly<List<u64>>,
) {
  spec model = laid_out.atlas
  proved require @is_valid(model, bits) and is_change(model, bits, home, amount)
  claim @is_valid(model, toggled(bits, home.position()))

  if @late_amount != 0 { @enter(@late, @late_amount, laid_out) }

  (@late, @late_amount) = (home, amount)
}

inline fn Census.enter(edit self, home: Home<W>, amount: Sign, laid_out: Layout<W>) {
  spec model = laid_out.atlas
  proved require is_caught_up(model, @shares, @tallies, @pools)
    and is_change(model, @tallies.bits, home, amount)
  claim is_caught_up(model, @shares, @tallies, @pools)
    and @tallies.bits == toggled((old @tallies).bits, home.position())

  change: ProofOnly<Recount> =
    proof_only(Recount { model, before: @tallies.bits, position: home.position() })
  @tallies.toggle(home.position())
  proof @starts_entering(old @tallies, change)
  detours = home.detours()

  // The lowest parts are the likeliest to miss the cache, so they go first.
  for level, step in reverse laid_out.route(home.block()) {
    @enter_part(step.part(), step.distance(detours), amount, change, proof_only(level))
  }

  proof @ends_entering(change)
}

inline fn Census.enter_part(
  edit self,
  part: Int,
  distance: Int,
  amount: Sign,
  change: ProofOnly<Recount>,
  level: ProofOnly<Int>,
) {
  spec block = change.position / slot_count
  proved require @is_entering(change, level + 1) and 0 <= level < change.model.route_size(block)
  proved require part == change.model.part_at(block, level + 1)
  proved require distance == change.item(level).distance and amount == change.amount()
  claim @is_entering(change, level)

  proof @awaits(change, level)
  edit share = @shares[part]
  share.mark_count = u32(Int(share.mark_count) + amount)
  if share.own.is_used() { @tallies.add(share.own, distance, amount, change) }
  if share.pool.is_used() { @tallies.add(share.pool, distance, amount, change) }
  proof @has_entered(old self, change, level)
}

pub fn Census.prefetch(self, part: Int) { @shares.prefetch(part) }

// In the calls below, `level` is that of the center above the parts.

pub inline fn Census.mark_count(self, part: Int, level: Size, laid_out: Layout<W>) -> Int {
  spec model = laid_out.atlas
  proved require @can_ask(laid_out, part, level)
  claim result == @marks(model).in_part(part).count(model.above(part), Int.max_value())

  proof @opens(model, part)
  @shares[part].mark_count + @late_count(part, part + 1, level, Int.max_value(), laid_out)
}

// Returns a part's blocks, if it has no tally of its own.
pub inline fn Census.blocks_to_measure(self, part: Int, model: ProofOnly<Atlas>) -> Span? {
  proved require @is_valid(model, @bits()) and model.has_part(part) and part > 0
  claim if result is some(few) { few == model.plan.parts[part].blocks } else { @has_tally(part) }

  share = @shares[part]
  if share.own.is_used() { return none }
  Span { start: share.first_block.int(), end: share.end_block.int() }
}

// Adds a piece's marks that are within reach of the center above it to a sum, or subtracts them.
pub inline fn Census.add_piece(
  self,
  edit sum: Sum<W>,
  sign: Sign,
  part: Int,
  level: Size,
  reach: Int,
  laid_out: Layout<W>,
) {
  spec model = laid_out.atlas
  proved require @can_ask(laid_out, part, level) and @has_tally(part) and @can_answer(sum, model)
  proved require @value_of(sum).abs() <= max_sum
  claim @can_answer(sum, model)
  claim @value_of(sum)
    == @value_of(old sum) + sign * @marks(model).in_part(part).count(model.above(part), reach)

  proof {
    @opens(model, part)
    @counts_parts(model, @shares[part].own, part, part + 1, reach)
  }

  @tallies.ask(edit sum, sign, @shares[part].own, reach, laid_out)
  proof @knows_most(sum, model)
  sum.known += sign * @late_count(part, part + 1, level, reach, laid_out)
}

// Adds the same for the pool of the parts from `start` up to `end`.
pub inline fn Census.add_pool(
  self,
  edit sum: Sum<W>,
  start: Int,
  end: Int,
  level: Size,
  reach: Int,
  laid_out: Layout<W>,
) {
  spec model = laid_out.atlas
  proved require @can_ask(laid_out, start, level) and @can_answer(sum, model)
  proved require @pools.get(model.parent(start))?.first == start
    and end == model.end_child(model.parent(start))
  proved require @value_of(sum).abs() <= max_sum
  claim @can_answer(sum, model)
  claim @value_of(sum)
    == @value_of(old sum) + @marks(model).under(start, end).count(model.above(start), reach)

  proof @counts_parts(model, @shares[start].pool, start, end, reach)

  @tallies.ask(edit sum, 1, @shares[start].pool, reach, laid_out)
  proof @knows_most(sum, model)
  sum.known += @late_count(start, end, level, reach, laid_out)
}

pub inline fn Census.finish(self, edit sum: Sum<W>, laid_out: Layout<W>) -> Int {
  proved require @can_answer(sum, laid_out.atlas) and @value_of(sum).abs() <= max_sum
  claim result == @value_of(old sum)

  @tallies.answer(edit sum, laid_out)
  sum.known
}

// Returns what the change that's still to be entered does to a count over some parts.
inline fn Census.late_count(
  self,
  start: Int,
  end: Int,
  level: Size,
  reach: Int,
  laid_out: Layout<W>,
) -> Int {
  spec model = laid_out.atlas
  proved require @can_ask(laid_out, start, level) and end <= model.end_child(model.parent(start))
  claim @marks(model).under(start, end).count(model.above(start), reach)
    == Marks.of(model, @tallies.bits).under(start, end).count(model.above(start), reach) + result

  proof @allows_for_late(model, start, end, reach)
  step = laid_out.step_at(@late.block(), level)
  if (step.part() < start) | (step.part() >= end) | (@late_amount == 0) { return 0 }
  if step.distance(@late.detours()) <= reach { @late_amount } else { 0 }
}
