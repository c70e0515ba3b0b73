// A tally counts the marks of a group of blocks that are within any distance of a center above
// them. It has a counter for each bucket of distances, which is all that a new mark changes. A
// question adds up the buckets that are wholly in reach, and looks through the nodes of the next
// one.
import parallel
import ./blocks { Slot }
import ./buckets { Buckets, Packing }
import ./counters { Counters, Stretch }
import ./layout { Layout, block_of, slot_of }
import ./plan { Span }
import ./words { Word }

// The `size` nodes of some blocks, as they're seen from the center at one level of their routes.
pub data Group { blocks: Span, size: u32, level: u8 }

// A tally's buckets are the `bucket_count` from `first`, among those of all of the tallies.
pub type Tally<W: Word> { first: W, bucket_count: u32, shift: u8, level: u8, has_crowds: Bool }

pub fn Tally.unused() -> Tally<W> {
  Tally { first: W.of(0), bucket_count: 0, shift: 0, level: 0, has_crowds: false }
}

pub fn Tally.is_used(self) -> Bool { @bucket_count > 0 }

fn Tally.stretch(self) -> Stretch {
  Stretch { first: @first.int(), count: @bucket_count, is_in_bytes: not @has_crowds }
}

// A bucket with too many nodes to look through is a crowd. Unless they're bound to be at one
// distance, it has a tally of its own, whose distances start from the least of the bucket's.
type Crowd<W: Word> { least: Int, tally: Tally<W> }

const crowding = 8

// Any bucket that isn't a crowd can then be counted in a byte.
pub type BucketSize = Int where 1 <= it <= 256 / crowding

// `marks` has a word for each block. `starts` has the first of each bucket's entries. `crowds` is
// keyed by bucket.
pub type Tallies<W: Word> {
  marks: List<u64>,
  counters: Counters<W>,
  starts: List<W>,
  entries: List<W>,
  crowds: Map<Int, Crowd<W>>,
  packing: Packing<W>,
}

// Returns a tally for each group, with no marks. A typical bucket has up to `bucket_size` nodes.
pub fn Tallies.new(
  layout: Layout<W>,
  groups: [Group],
  bucket_size: BucketSize,
) -> (Tallies<W>, List<Tally<W>>) {
  packing = Packing<W> { position_bits: u64(layout.position_limit()).bit_width() }
  var bounds: List<Int> = [0]
  for at, group in groups { bounds.push(bounds[at] + group.size) }

  detours = parallel.filled_by(layout.blocks.size, block => layout.greatest_detours(block))
  var entries = List.filled(bounds[groups.size], W.of(0))

  // allow(slow-guard): the bounds are checked once for each tree
  sorted = parallel.map_parts(edit entries, bounds, (at, edit own) => {
    sort_group(groups[at], layout, detours, packing, bucket_size, edit own)
  })

  marks = List.filled(layout.blocks.size, u64(0))
  var all = Tallies {
    marks,
    counters: Counters<W>.zeros(0),
    starts: [],
    entries,
    crowds: Map(),
    packing,
  }

  all.starts.reserve_exact(sorted.sum(buckets => buckets.bounds.size))
  found = List.filled_by(groups.size, at => {
    all.adopt(sorted[at], bounds[at], groups[at].level, layout, bucket_size)
  })

  all.counters = Counters<W>.zeros(all.starts.size)
  (all, found)
}

simd fn sort_group<W: Word>(
  group: Group,
  layout: Layout<W>,
  greatest_detours: [[Int; 4]],
  packing: Packing<W>,
  bucket_size: BucketSize,
  edit entries: [W],
) -> Buckets {
  var reach = 0
  for block in group.blocks.start..group.blocks.end {
    reach = max(reach, layout.greatest_distance(block, group.level, greatest_detours[block]))
  }

  var buckets = Buckets.new(group.size, reach, bucket_size)
  for block in group.blocks.start..group.blocks.end {
    layout.each_member(block, group.level, (distance, _) => buckets.count(distance))
  }

  buckets.settle(group.size, bucket_size)
  shift = buckets.shift
  if shift == 0 {
    buckets.skip_placing()  // No question will read the entries.
    return buckets
  }

  for block in reverse group.blocks.start..group.blocks.end {
    layout.each_member(block, group.level, (distance, position) => {
      entries[buckets.place(distance)] = W.of(packing.entry(distance, shift, position))
    })
  }

  buckets
}

// Makes a tally of the entries from `first_entry`, which are already in these buckets.
// allow(may-not-terminate): a crowd's buckets are narrower than the one that it fills
fn Tallies.adopt(
  edit self,
  buckets: Buckets,
  first_entry: Size,
  level: u8,
  layout: Layout<W>,
  bucket_size: BucketSize,
) -> Tally<W> {
  (first, bucket_count, shift) = (@starts.size, u32(buckets.bounds.size - 1), buckets.shift)
  for bound in buckets.bounds { @starts.push(W.of(first_entry + bound)) }

  var has_crowds = false
  for at in 0..bucket_count {
    (start, end) = (first_entry + buckets.bounds[at], first_entry + buckets.bounds[at + 1])
    if end - start < crowding * bucket_size { continue }

    has_crowds = true
    if shift == 0 { continue }  // Its nodes are all at one distance.

    (least, finer) = sort_crowd(level, layout, @packing, bucket_size, edit @entries[start..end])
    tally = @adopt(finer, start, level, layout, bucket_size)
    @crowds[first + at] = Crowd { least, tally }
  }

  Tally { first: W.of(first), bucket_count, shift, level, has_crowds }
}

// Returns the least distance among the entries, and sorts them by how much farther they are.
fn sort_crowd<W: Word>(
  level: u8,
  layout: Layout<W>,
  packing: Packing<W>,
  bucket_size: BucketSize,
  edit entries: [W],
) -> (Int, Buckets) {
  positions = entries.map(entry => entry.int() & packing.last_position())
  distances = positions.map(position => layout.distance_to(position, level))
  (some(least), some(greatest)) = (distances.min(), distances.max()) else panic("an empty crowd")

  var buckets = Buckets.new(entries.size, greatest - least, bucket_size)
  for distance in distances { buckets.count(distance - least) }
  buckets.settle(entries.size, bucket_size)
  for at, distance in distances {
    entry = packing.entry(distance - least, buckets.shift, positions[at])
    entries[buckets.place(distance - least)] = W.of(entry)
  }

  (least, buckets)
}

// A change to a mark is one call of this, and one of `add` for each tally that has its node.
pub fn Tallies.toggle(edit self, block: Int, slot: Slot) { @marks[block] ^= u64(1) << slot }

// Counts one more mark at a distance, or one fewer.
pub inline fn Tallies.add(edit self, tally: Tally<W>, distance: Int, amount: i8) {
  @counters.add(tally.stretch(), distance >> tally.shift, amount)
  if tally.has_crowds { @add_to_crowds(tally, distance, amount) }
}

fn Tallies.add_to_crowds(edit self, outer: Tally<W>, distance: Int, amount: i8) {
  var tally = outer, left = distance
  while @crowds.get(tally.first.int() + (left >> tally.shift)) is some(crowd) {
    (tally, left) = (crowd.tally, distance - crowd.least)
    @counters.add(tally.stretch(), left >> tally.shift, amount)
  }
}

// A sum of counts. Its questions are answered together, so that they wait for memory together.
pub type Sum<W: Word> { pub known: Int, questions: [Question<W>; most_questions], size: Size }

type Question<W: Word> { reach: Int, tally: Tally<W>, sign: i8 }

const most_questions = 8

pub inline fn Sum.zero() -> Sum<W> {
  Sum {
    known: 0,
    questions: [Question { reach: 0, tally: Tally<W>.unused(), sign: 0 }; most_questions],
    size: 0,
  }
}

pub inline fn Tallies.ask(
  self,
  edit sum: Sum<W>,
  sign: i8,
  tally: Tally<W>,
  reach: Int,
  layout: Layout<W>,
) {
  bucket = tally.first.int() + min(reach >> tally.shift, tally.bucket_count)
  @starts.prefetch(bucket)
  @counters.prefetch(bucket)
  if sum.size == most_questions { @answer(edit sum, layout) }
  sum.questions[sum.size] = Question { reach, tally, sign }
  sum.size += 1
}

// Adds the answers to a sum's questions to what's known.
pub inline fn Tallies.answer(self, edit sum: Sum<W>, layout: Layout<W>) {
  if sum.size > 0 { sum.known += @total_of(sum.questions[..sum.size], layout) }
  sum.size = 0
}

simd fn Tallies.total_of(self, questions: [Question<W>], layout: Layout<W>) -> Int {
  for Question { reach, tally, .. } in questions {
    last = min(reach >> tally.shift, tally.bucket_count)
    if (tally.shift > 0) & (@counters.at(tally.stretch(), last) > 0) {
      start = @starts[tally.first.int() + last].int()
      for ahead in [0, 16, 32] { @entries.prefetch(start + ahead) }
    }
  }

  questions.sum(asked => asked.sign * @count_within(asked.tally, asked.reach, layout))
}

// Counts a tally's marks that are no farther than `reach`.
inline fn Tallies.count_within(self, outer: Tally<W>, reach: Int, layout: Layout<W>) -> Int {
  var count = 0, tally = outer, left = reach
  while left >= 0 {
    (first, last) = (tally.first.int(), left >> tally.shift)
    if last >= tally.bucket_count {
      return count + @counters.total(tally.stretch(), tally.bucket_count)
    }

    bucket = first + last
    @starts.prefetch(bucket)
    count += @counters.total(tally.stretch(), last)
    in_last = @counters.at(tally.stretch(), last)
    if tally.shift == 0 or in_last == 0 { return count + in_last }

    if tally.has_crowds and @crowds.get(bucket) is some(crowd) {
      (tally, left) = (crowd.tally, reach - crowd.least)
    } else {
      return count + @search(bucket, tally, left, reach, layout)
    }
  }

  count
}

// Counts the marks in one bucket that are no farther than `reach`, which is `left` to its tally.
inline fn Tallies.search(
  self,
  bucket: Size,
  tally: Tally<W>,
  left: Int,
  reach: Int,
  layout: Layout<W>,
) -> Int {
  last_position = @packing.last_position()
  edge = @packing.entry(left, tally.shift, last_position)
  entries = @entries[@starts[bucket].int()..@starts[bucket + 1].int()]
  var count = 0
  for entry in entries {
    count += mark_at(@marks, entry.int() & last_position) & Int(entry.int() <= edge)
  }

  if @packing.lost_bits(tally.shift) == 0 { return count }

  // A node with the same fraction as the edge may still be beyond it.
  for entry in entries {
    position = entry.int() & last_position
    if entry.int() | last_position == edge and layout.distance_to(position, tally.level) > reach {
      count -= mark_at(@marks, position)
    }
  }

  count
}

fn mark_at(marks: [u64], position: Int) -> Int {
  Int((marks[block_of(position)] >> slot_of(position)) & 1)
}
