// A tally counts the marks of a group of blocks that are within any distance of a center above
// them. It has a counter for each bucket of distances, which is all that a new mark changes. A
// question adds up the buckets that are wholly in reach, and looks through the nodes of the next
// one.
part proofs/bins, proofs/tallies

import parallel
import ./blocks { slot_count }
import ./buckets { Buckets, Distance }
import ./counters { Counters, Stretch }
import ./groups { Group, sort_crowd, sort_group }
import ./layout { Layout, block_of, slot_of }
import ./packing { Packing, Shift }
import ./words { Sign, Word, u32s_per_line, word }
import ./model/atlas { Atlas }
import ./model/items { Item, Sorting, bucket_of, marked_count, marked_within }
import ./model/marks { toggled }

// A tally's buckets are the `bucket_count` from `first`, among those of all of the tallies.
pub type Tally<W: Word> {
  first: W,
  bucket_count: u32,
  shift: Shift,
  pub readonly level: u8,
  has_crowds: Bool,
}

pub fn Tally.unused() -> Tally<W> {
  Tally { first: W.zero(), bucket_count: 0, shift: 0, level: 0, has_crowds: false }
}

pub fn Tally.is_used(self) -> Bool { @bucket_count > 0 }

pub fn Tally.number(self) -> Int { @first.int() }

fn Tally.stretch(self) -> Stretch {
  proved require @number() <= Size.largest()
  claim result == @exact_stretch()

  Stretch { first: @first.int(), count: @bucket_count, is_in_bytes: not @has_crowds }
}

// A bucket with too many nodes to look through is a crowd. Unless they're bound to be at one
// distance, it has a tally of its own, whose distances start from the least of the bucket's.
type Crowd<W: Word> { least: Distance, tally: Tally<W> }

const crowding = 8

// Any bucket that isn't a crowd can then be counted in a byte.
pub type BucketSize = Int where 1 <= it <= 256 / crowding

// `bits` has a word for each block. `starts` has the first of each bucket's tokens. `crowds` is
// keyed by bucket.
pub type Tallies<W: Word> {
  pub readonly bits: List<u64>,
  counters: Counters<W>,
  starts: List<W>,
  tokens: List<W>,
  crowds: Map<Int, Crowd<W>>,
  format: Packing<W>,
  bins: ProofOnly<List<Bin<W>>> = proof_only([]),
}

// Returns a tally for each group, with no marks. A typical bucket has up to `bucket_size` nodes.
pub fn Tallies.new(
  layout: Layout<W>,
  wanted: [Group],
  bucket_size: BucketSize,
) -> (Tallies<W>, List<Tally<W>>) {
  spec model = layout.atlas
  proved require every group in wanted { group.is_of(model) }
  claim result.0.is_valid(model)
    and result.1.size == wanted.size
    and every bits in result.0.bits { bits == 0 }
  claim every at, tally in result.1 {
    tally.is_used()
      and result.0.group_of(tally) == wanted[at]
      and result.0.counts(tally, result.0.bits)
  }

  claim every at, tally in result.1 {
    every other in 0..at { result.1[other].number() < tally.number() }
  }

  format = Packing<W>.new(layout.position_limit())
  bounds = token_bounds(wanted)
  var tokens = List.filled(bounds[wanted.size], W.zero())
  sorted = sort_groups(wanted, bounds, layout, format, bucket_size, edit tokens)
  bits = List.filled(layout.blocks.size, u64(0))
  var all = Tallies {
    bits,
    counters: Counters<W>.zeros(0),
    starts: [],
    tokens,
    crowds: Map(),
    format,
  }

  found = all.adopt_groups(wanted, sorted, bounds, layout, bucket_size)
  all.counters = Counters<W>.zeros(all.starts.size)
  proof all.starts_counted(model, bounds[wanted.size])
  (all, found)
}

// Returns where each group's tokens start, and then where the last group's end.
fn token_bounds(wanted: [Group]) -> List<Int> {
  claim are_bounds_of(wanted, result)

  var bounds: List<Int> = [0]
  for at, group in wanted {
    bounds.push(Size.of(bounds[at] + group.size) else outgrow_words())
  }

  bounds
}

fn sort_groups<W: Word>(
  wanted: [Group],
  bounds: [Int],
  layout: Layout<W>,
  format: Packing<W>,
  bucket_size: BucketSize,
  edit tokens: [W],
) -> List<Buckets> {
  require bounds.size == wanted.size + 1
  proved require are_bounds_of(wanted, bounds) and bounds[wanted.size] <= tokens.size
  proved require layout.atlas.position_limit() <= format.last_position()
    and every group in wanted { group.is_of(layout.atlas) }
  claim result.size == wanted.size and every at, sorted in result {
    sorted.items == wanted[at].items(layout.atlas)
      and sorted.least == 0
      and sorted.has_sorted(tokens[bounds[at]..bounds[at + 1]], format)
  }

  detours = parallel.filled_by(layout.blocks.size, block => layout.greatest_detours(block))

  // allow(slow-guard): the bounds are checked once for each tree
  parallel.map_parts(edit tokens, bounds, (at, edit own) => {
    sort_group(wanted[at], layout, detours, format, u8(bucket_size), edit own)
  })
}

// Makes the first tallies, one for each group. Their tokens are already in the `sorted` buckets.
fn Tallies.adopt_groups(
  edit self,
  wanted: [Group],
  sorted: [Buckets],
  bounds: [Int],
  layout: Layout<W>,
  bucket_size: BucketSize,
) -> List<Tally<W>> {
  spec model = layout.atlas
  proved require @shape().is_tidy() and @bins.size == 0
  proved require are_bounds_of(wanted, bounds) and bounds[wanted.size] == @tokens.size
  proved require sorted.size == wanted.size and every at, group in wanted {
    group.is_of(model)
      and sorted[at].items == group.items(model)
      and sorted[at].least == 0
      and sorted[at].has_sorted(@tokens[bounds[at]..bounds[at + 1]], @format)
  }

  claim @tokens.size == old @tokens.size and @shape().is_tidy()
  claim @shape().has_bins(model, 0, @tokens.size) and @shape().is_ordered(0)
  claim result.size == wanted.size
    and every at, tally in result { tally.is_used() and @group_of(tally) == wanted[at] }

  claim every at, tally in result {
    every other in 0..at { result[other].number() < tally.number() }
  }

  @starts.reserve_exact(count_bounds(sorted))
  spec unchanged = @tokens
  var found = List<Tally<W>>()
  for at, group in wanted {
    invariant @tokens.size == unchanged.size
      and every later in bounds[at]..unchanged.size { identical(@tokens[later], unchanged[later]) }

    // Each group so far has its tally.
    invariant found.size == at
      and every done, tally in found { tally.is_used() and @group_of(tally) == wanted[done] }

    spec before = @shape()
    proof is_among_own(model, group)
    found.push(
      @adopt(
        sorted[at],
        bounds[at],
        bounds[at + 1],
        group,
        layout,
        bucket_size,
        proof_only(before.bins.size),
      )
    )
    proof @shape().adds_group(before, model, bounds[at], bounds[at + 1], sorted[at].items)
  }

  found
}

fn count_bounds(sorted: [Buckets]) -> Size {
  var count: Size = 0
  for buckets in sorted {
    count = Size.of(count + buckets.bounds.size) else outgrow_words()
  }

  count
}

// Makes a tally of the tokens from `first_token`, which are already in these buckets.
// allow(may-not-terminate): a crowd's buckets are narrower than the one that it fills
fn Tallies.adopt(
  edit self,
  buckets: Buckets,
  first_token: Size,
  end_token: Size,
  group: Group,
  layout: Layout<W>,
  bucket_size: BucketSize,
  root: ProofOnly<Int>,
) -> Tally<W> {
  spec model = layout.atlas
  spec before = (old self).shape()
  spec sorted = buckets.sorting()
  decreases buckets.shift
  proved require before.is_tidy() and first_token + buckets.items.size <= end_token <= @tokens.size
  proved require before.bins.get(root)?.group == group
    or root == before.bins.size and buckets.items == group.items(model)
  proved require buckets.has_sorted(@tokens[first_token..end_token], @format)
    and are_among(model, group, buckets.items)
    and is_group(model, group)
  claim @shape().is_tidy() and @shape().grows_from(before, first_token, end_token, -1)
  claim result.number() == before.bins.size and result.shift == buckets.shift and result.is_used()
  claim identical(@bins.get(before.bins.size), Bin { tally: result, sorting: sorted, root, group })
  claim @shape().has_bins(model, before.bins.size, end_token)
    and @shape().is_ordered(before.bins.size)
  claim @shape().are_within(before.bins.size, root, buckets.items)

  (first, bucket_count, crowd_size) =
    (@starts.size, table_offset<u32>(buckets.bounds.size - 1), crowding * bucket_size)
  has_crowds = any at in 0..bucket_count {
    buckets.bounds[at + 1] - buckets.bounds[at] >= crowd_size
  }

  tally = Tally {
    first: table_offset<W>(first),
    bucket_count,
    shift: buckets.shift,
    level: group.level,
    has_crowds,
  }

  @starts.append(buckets.bounds.map(bound => table_offset<W>(first_token + bound)))

  spec bin = Bin { tally, sorting: sorted, root, group }
  @bins = proof_only(@bins + range_list(0, buckets.bounds.size).map(_ => bin))
  spec begun = @shape()
  proof begun.begins(before, model, buckets, bin, first_token, end_token)
  for at in 0..Int(bucket_count) {
    invariant @shape().has_adopted(begun, model, bin, at, first_token, end_token)

    (start, end) = (first_token + buckets.bounds[at], first_token + buckets.bounds[at + 1])
    proof {
      buckets.has_bounds(at)
      buckets.has_bounds(at + 1)
    }

    // If the shift is 0, a crowd's nodes are all at one distance.
    if end - start < crowd_size or tally.shift == 0 {
      proof @shape().keeps_bucket(begun, model, bin, at, first_token, end_token)
      continue
    }

    spec earlier = @shape()
    proof earlier.lists_crowd(begun, model, bin, at, first_token, end_token)
    finer = sort_crowd(
      group.level,
      layout,
      @format,
      u8(bucket_size),
      edit @tokens[start..end],
      proof_only(sorted.bucket(at)),
    )
    proof sorted.is_wider(at, finer.sorting())
    inner = @adopt(finer, start, end, group, layout, bucket_size, root)
    spec nested = @shape()
    @crowds[first + at] = Crowd { least: finer.least, tally: inner }
    proof @shape().adds_crowd(nested, earlier, begun, model, bin, at, first_token, end_token)
  }

  proof @shape().ends(begun, model, bin, first_token, end_token)
  tally
}

// Nothing proves that the buckets and tokens of all the tallies can be numbered in a word.
pub fn outgrow_words() -> never { panic("the tallies can be numbered in a word") }

fn table_offset<W: Word>(offset: Int) -> W {
  claim result.int() == offset

  if not 0 <= offset <= W.most { outgrow_words() }
  word<W>(offset)
}

// A change to a mark is one call of this, and one of `add` for each tally that has its node.
pub fn Tallies.toggle(edit self, position: Int) {
  proved require 0 <= position < @bits.size * slot_count
  claim @bits == toggled(old @bits, position)

  @bits[block_of(position)] ^= u64(1) << slot_of(position)
}

// Counts one more mark at a distance, or one fewer.
pub inline fn Tallies.add(
  edit self,
  tally: Tally<W>,
  distance: Int,
  amount: Sign,
  change: ProofOnly<Recount>,
) {
  proved require @can_add(tally, distance, amount, change)
  claim @is_valid(change.model)
    and @counts(tally, change.after())
    and @keeps_others(old self, tally, change)

  proof @starts_adding(tally, distance, amount, change)
  @add_to_bucket(tally, distance, amount, proof_only(old self), change)
  if tally.has_crowds {
    @add_to_crowds(tally, distance, amount, proof_only(old self), change)
  } else {
    proof @ends_adding(old self, tally, change, tally)
  }
}

inline fn Tallies.add_to_bucket(
  edit self,
  tally: Tally<W>,
  offset: Int,
  amount: Sign,
  start: ProofOnly<Tallies<W>>,
  change: ProofOnly<Recount>,
) {
  proved require @is_adding(start, tally, change, tally.number()) and amount == change.amount()
  proved require @bins.get(tally.number())?.sorting.least
    == change.item(tally.level).distance - offset
  claim @is_adding(start, tally, change, tally.end())

  proof @has_room(start, tally, change)
  @counters.add(tally.stretch(), offset >> tally.shift, amount)
  proof @adds_one(old self, start, tally, change)
}

fn Tallies.add_to_crowds(
  edit self,
  outer: Tally<W>,
  distance: Int,
  amount: Sign,
  start: ProofOnly<Tallies<W>>,
  change: ProofOnly<Recount>,
) {
  proved require @is_adding(start, outer, change, outer.end()) and @group_of(outer) is not none
  proved require distance == change.item(outer.level).distance and amount == change.amount()
  claim never panics
  claim @is_valid(change.model)
    and @counts(outer, change.after())
    and @keeps_others(start, outer, change)

  var tally = outer, left = distance
  loop {
    invariant @is_adding(start, tally, change, tally.end()) and tally.level == outer.level
    invariant @bins.get(tally.number()) is some(bin)
      and bin.root == outer.number()
      and bin.sorting.least == distance - left
    decreases @starts.size - tally.number()

    proof {
      @ends_adding(start, tally, change, outer)
      unfold bucket_of(left, tally.shift)
    }

    crowd = @crowds.get(tally.number() + (left >> tally.shift)) else return
    (tally, left) = (crowd.tally, distance - crowd.least)
    @add_to_bucket(tally, left, amount, start, change)
  }
}

// A sum of counts. Its lookups are answered together, so that they wait for memory together.
pub type Sum<W: Word> { pub known: Int, lookups: [Lookup<W>; most_lookups], size: Size }
  claim @size <= most_lookups

// The number of a tally's marks that are within reach, to be added or subtracted.
type Lookup<W: Word> { reach: Int, tally: Tally<W>, sign: Sign }

const most_lookups = 8

// A real sum is no more than a few counts of nodes, each under 2^32. This bound is only for proving
// that nothing overflows, so it just has to leave room in an Int for a few more such counts.
pub const max_sum = 1 << 61

pub inline fn Sum.zero() -> Sum<W> {
  claim result.is_known() and result.known == 0

  Sum {
    known: 0,
    lookups: [Lookup { reach: 0, tally: Tally<W>.unused(), sign: 1 }; most_lookups],
    size: 0,
  }
}

pub inline fn Tallies.ask(
  self,
  edit sum: Sum<W>,
  sign: Sign,
  tally: Tally<W>,
  reach: Int,
  layout: Layout<W>,
) {
  proved require @can_answer(sum, layout.atlas) and @can_count(tally)
  proved require @value_of(sum).abs() <= max_sum
  claim @can_answer(sum, layout.atlas)
  claim @value_of(sum) == @value_of(old sum) + sign * @exact_count(tally, reach)

  bucket = tally.first.int() + min(reach >> tally.shift, tally.bucket_count)
  @starts.prefetch(bucket)
  @counters.prefetch(bucket)
  if sum.size == most_lookups { @answer(edit sum, layout) }
  sum.lookups[sum.size] = Lookup { reach, tally, sign }
  sum.size += 1
}

// Adds the answers to a sum's lookups to what's known.
pub inline fn Tallies.answer(self, edit sum: Sum<W>, layout: Layout<W>) {
  proved require @can_answer(sum, layout.atlas)
  proved require @value_of(sum).abs() <= max_sum
  claim sum.is_known() and sum.known == @value_of(old sum)

  if sum.size > 0 { sum.known += @total_of(sum.lookups[..sum.size], layout) }
  sum.size = 0
}

simd fn Tallies.total_of(self, lookups: [Lookup<W>], layout: Layout<W>) -> Int {
  proved require @is_valid(layout.atlas) and every asked in lookups { @can_count(asked.tally) }
  proved require lookups.size <= most_lookups
  claim never panics
  claim result == @exact_total(lookups)

  for Lookup { reach, tally, .. } in lookups {
    proof @shape().opens(layout.atlas, tally.number())
    last = (reach >> tally.shift).clamp(0, tally.bucket_count)
    if (tally.shift > 0) & (@counters.at(tally.stretch(), last) > 0) {
      start = @starts[tally.first.int() + last].int()

      // A typical bucket has up to two cache lines of tokens, which may lie across three.
      for ahead in [0, u32s_per_line, 2 * u32s_per_line] {
        @tokens.prefetch(min(start, @tokens.size) + ahead)
      }
    }
  }

  var total = 0
  for at, asked in lookups {
    invariant total == @exact_total(lookups[..at])

    proof {
      @has_small_total(lookups[..at], layout.atlas)
      @shape().opens(layout.atlas, asked.tally.number())
    }

    total += asked.sign * @count_within(asked.tally, asked.reach, layout)
  }

  total
}

// Counts a tally's marks that are no farther than `reach`.
inline fn Tallies.count_within(self, outer: Tally<W>, reach: Int, layout: Layout<W>) -> Int {
  proved require @is_valid(layout.atlas) and @can_count(outer)
  claim never panics
  claim result == @exact_count(outer, reach)

  var count = 0, tally = outer, left = reach
  proof @shape().opens(layout.atlas, outer.number())
  loop {
    invariant @bins.get(tally.number()) is some(bin)
      and identical(bin.tally, tally)
      and bin.root == outer.number()
      and bin.sorting.least == reach - left
    invariant left <= reach and count >= 0
    invariant count + @exact_count(tally, reach) == @exact_count(outer, reach)
    decreases @starts.size - tally.number()

    proof {
      @splits_count(layout.atlas, outer, tally, reach)
      unfold bucket_of(left, tally.shift)
    }

    if left < 0 { return count }

    last = left >> tally.shift
    if last >= tally.bucket_count {
      return count + @counters.total(tally.stretch(), tally.bucket_count)
    }

    bucket = tally.number() + last
    @starts.prefetch(bucket)
    count += @counters.total(tally.stretch(), last)
    in_last = @counters.at(tally.stretch(), last)
    if tally.shift == 0 or in_last == 0 { return count + in_last }

    if tally.has_crowds and @crowds.get(bucket) is some(crowd) {
      (tally, left) = (crowd.tally, reach - crowd.least)
    } else {
      return count + @search(bucket, tally, left, reach, layout)
    }
  }
}

// Counts the marks in one bucket that are no farther than `reach`, which is `left` to its tally.
inline fn Tallies.search(
  self,
  bucket: Size,
  tally: Tally<W>,
  left: Int,
  reach: Int,
  layout: Layout<W>,
) -> Int {
  spec listed = @shape().members(bucket)
  proved require @can_search(layout.atlas, bucket, tally, left, reach)
  claim never panics
  claim result == marked_within(listed, @bits, reach)

  last_position = @format.last_position()
  edge = @format.token(left, tally.shift, last_position).int()
  tokens = @tokens[@starts[bucket].int()..@starts[bucket + 1].int()]
  proof @compares_tokens(layout.atlas, bucket, tally, left, reach, edge, tokens)
  var count = 0
  for at, token in tokens {
    invariant count == up_to_edge(listed, tokens, @bits, edge, at)

    count += mark_at(@bits, token.int() & last_position, proof_only(listed[at]))
      & Int(token.int() <= edge)
  }

  if @format.lost_bits(tally.shift) == 0 {
    proof is_exact_edge(listed, tokens, @bits, edge, reach, listed.size)
    return count
  }

  // A node with the same fraction as the edge may still be beyond it.
  spec rough = count
  for at, token in tokens {
    invariant count
      == rough
        - up_to_edge(listed, tokens, @bits, edge, at)
        + marked_within(listed[..at], @bits, reach)

    proof items.counts_next(listed, @bits, reach, at)
    position = token.int() & last_position
    if token.int() | last_position == edge and layout.distance_to(position, tally.level) > reach {
      count -= mark_at(@bits, position, proof_only(listed[at]))
    }
  }

  count
}

fn mark_at(bits: [u64], position: Int, item: ProofOnly<Item>) -> Int {
  proved require item.position == position and 0 <= position < bits.size * slot_count
  claim result == Int(item.is_marked(bits))

  Int((bits[block_of(position)] >> slot_of(position)) & 1)
}
