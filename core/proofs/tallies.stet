// Why a tally's counters never go stale, and why its counts are exact.
part of tallies

// A change to one mark. `before` has the marks that it starts from.
pub spec data Recount { model: Atlas, before: List<u64>, position: Int }

pub spec fn Recount.after(self) -> [u64] { toggled(@before, @position) }

pub spec fn Recount.item(self, level: Int) -> Item {
  Item { position: @position, distance: @model.away(@position, level) }
}

pub spec fn Recount.amount(self) -> Int {
  if has_bit(@before.get(@position / slot_count) else 0, @position % slot_count) { -1 } else { 1 }
}

pub spec fn Recount.is_valid(self) -> Bool {
  @model.is_member(@position) and @before.size == @model.plan.blocks.size
}

pub spec fn Tallies.is_valid(self, model: Atlas) -> Bool {
  @shape().is_valid(model)
    and @bins.size == @starts.size <= @counters.size
    and @bits.size == model.plan.blocks.size
}

spec fn Shape.is_valid(self, model: Atlas) -> Bool {
  opaque
  @has_bins(model, 0, @tokens.size) and @is_ordered(0)
}

// The group that Tallies.new returned this tally for.
pub spec fn Tallies.group_of(self, tally: Tally<W>) -> Group? { @shape().group_of(tally) }

// Whether a group's tally, and those of its crowds, have counted just these marks.
pub spec fn Tallies.counts(self, tally: Tally<W>, bits: [u64]) -> Bool {
  are_counted(@shape(), @counters, tally.number(), bits)
}

spec fn are_counted<W: Word>(
  shape: Shape<W>,
  counted: Counters<W>,
  root: Int,
  bits: [u64],
) -> Bool {
  opaque
  every at, bin in shape.bins { bin.root != root or is_counted(shape, counted, at, bits) }
}

spec fn is_counted<W: Word>(shape: Shape<W>, counted: Counters<W>, at: Int, bits: [u64]) -> Bool {
  opaque
  bin = shape.bins.get(at) else return false
  counted.is_summed(bin.tally.exact_stretch())
    and counted.value(at, not bin.tally.has_crowds) == marked_count(shape.members(at), bits)
}

spec fn Tally.exact_stretch(self) -> Stretch {
  Stretch {
    first: min(@number(), Size.largest()),
    count: @bucket_count,
    is_in_bytes: not @has_crowds,
  }
}

proof fn Shape.opens(self, model: Atlas, at: Int) {
  spec bin = @bins[at]
  spec listed = @members(at)

  require @is_valid(model), 0 <= at < @bins.size

  claim bin.tally.number() <= at < bin.tally.end() and @has_tally(bin) and bin.is_sound(model)
  claim listed.size <= 255 or bin.tally.has_crowds
  claim if @crowds.get(at) is some(crowd) {
    bin.tally.has_crowds
      and crowd.tally.number() >= bin.tally.end()
      and identical(@bins.get(crowd.tally.number()), Bin {
        ..bin,
        tally: crowd.tally,
        sorting: Sorting { items: listed, least: crowd.least, shift: crowd.tally.shift },
      })
  }
}

proof fn Tallies.starts_counted(self, model: Atlas, end_token: Int) {
  require @shape().has_bins(model, 0, end_token), @shape().is_ordered(0), end_token == @tokens.size
  require every bits in @bits { bits == 0 }, every stretch: Stretch { @counters.is_summed(stretch) }
  require every at in 0..@bins.size {
    @counters.value(at, true) == 0 and @counters.value(at, false) == 0
  }

  claim @shape().is_valid(model)
    and every root: Int { are_counted(@shape(), @counters, root, @bits) }

  prove every item: Item { not item.is_marked(@bits) }
}

proof fn Recount.changes_count(self, level: Int, listed: [Item]) {
  require @is_valid(), every item in listed { groups.is_item(@model, level, item) }
  claim marked_count(listed, @after())
    == marked_count(listed, @before) + @amount() * listed.count_of(@item(level))

  if listed.last() is some(last) {
    rest = listed[..listed.size - 1]
    @changes_count(level, rest)
    unfold last.is_marked(@before)
    unfold last.is_marked(@after())
  }
}

spec fn Shape.is_changed(self, change: Recount, at: Int) -> Bool {
  bin = @bins.get(at) else return false
  bin.sorting.items.has(change.item(bin.tally.level))
    and at == bin.tally.number() + bin.sorting.key(change.item(bin.tally.level))
}

proof fn Shape.changes_bin(self, change: Recount, at: Int) {
  spec bin = @bins[at]
  spec listed = @members(at)
  spec item = change.item(bin.tally.level)

  require @is_valid(change.model), change.is_valid(), 0 <= at < @bins.size

  claim marked_count(listed, change.after())
    == marked_count(listed, change.before)
      + if @is_changed(change, at) { change.amount() } else { 0 }
  claim if @is_changed(change, at) { listed.has(item) and bin.group.has(change.model, item) }

  bucket_is_among(change.model, bin.group, bin.sorting, at - bin.tally.number())
  change.changes_count(bin.tally.level, listed)
  bin.sorting.has_in_bucket(at - bin.tally.number())
  prove listed.count_of(item) == Int(listed.has(item))
}

pub spec fn Tallies.can_add(
  self,
  tally: Tally<W>,
  distance: Int,
  amount: Int,
  change: Recount,
) -> Bool {
  group = @group_of(tally) else return false
  @is_valid(change.model)
    and change.is_valid()
    and amount == change.amount()
    and @counts(tally, change.before)
    and group.has_block(change.position / slot_count)
    and distance == change.item(group.level).distance
}

pub spec fn Tallies.keeps_others(
  self,
  start: Tallies<W>,
  tally: Tally<W>,
  change: Recount,
) -> Bool {
  every other: Tally<W> {
    other.number() == tally.number() or @keeps(start, other, change)
  }
}

pub spec fn Tallies.keeps(self, start: Tallies<W>, tally: Tally<W>, change: Recount) -> Bool {
  (if start.counts(tally, change.before) { @counts(tally, change.before) })
    and if start.counts(tally, change.after()) { @counts(tally, change.after()) }
}

pub spec fn Tallies.has_shape_of(self, other: Tallies<W>) -> Bool {
  identical(@shape(), other.shape())
}

pub spec fn Tallies.has_counters_of(self, other: Tallies<W>) -> Bool {
  @has_shape_of(other) and identical(@counters, other.counters)
}

// Whether a change has come to a tally, and has been counted in the group's buckets before `done`.
spec fn Tallies.is_adding(
  self,
  start: Tallies<W>,
  tally: Tally<W>,
  change: Recount,
  done: Int,
) -> Bool {
  bin = @bins.get(tally.number()) else return false
  @is_valid(change.model)
    and change.is_valid()
    and identical(@shape(), start.shape())
    and identical(bin.tally, tally)
    and bin.sorting.items.has(change.item(tally.level))
    and every at in 0..@bins.size {
      has_reached(@shape(), start.counters, @counters, change, bin.root, done, at)
    }
}

spec fn has_reached<W: Word>(
  shape: Shape<W>,
  start: Counters<W>,
  now: Counters<W>,
  change: Recount,
  root: Int,
  done: Int,
  at: Int,
) -> Bool {
  opaque
  (is_old, is_new) =
    (is_counted(shape, now, at, change.before), is_counted(shape, now, at, change.after()))
  if shape.bins.get(at)?.root == root {
    return if at < done { is_new } else { is_old }
  }

  (is_old or not is_counted(shape, start, at, change.before))
    and (is_new or not is_counted(shape, start, at, change.after()))
}

proof fn Tallies.starts_adding(self, tally: Tally<W>, distance: Int, amount: Int, change: Recount) {
  require @can_add(tally, distance, amount, change)
  claim @is_adding(self, tally, change, tally.number())
    and distance == change.item(tally.level).distance

  (shape, root) = (@shape(), tally.number())
  shape.opens(change.model, root)
  @bins[root].group.lists_once(
    change.model,
    @bins[root].group.blocks.end * slot_count,
    change.item(tally.level),
  )
  prove every at in 0..@bins.size {
    has_reached(shape, @counters, @counters, change, root, root, at)
  } by {
    shape.opens(change.model, at)
  }
}

// A bucket's count is never more than its size, which is under 256 if it's counted in a byte.
proof fn Tallies.has_room(self, start: Tallies<W>, tally: Tally<W>, change: Recount) {
  spec bin = @bins[tally.number()]
  spec at = tally.number() + bin.sorting.key(change.item(tally.level))

  require @is_adding(start, tally, change, tally.number())

  claim tally.number() <= at < tally.end() - 1 < @bins.size and bin.sorting.shift == tally.shift
  claim 0
    <= @counters.value(at, not tally.has_crowds) + change.amount()
    <= if tally.has_crowds { u32.max_value() } else { 255 }

  claim @counters.exact_sum(tally.number(), tally.end() - 1, not tally.has_crowds) + change.amount()
    <= u32.max_value()

  @shape().opens(change.model, tally.number())
  @shape().opens(change.model, at)
  @has_room_before(start, tally, change, tally.bucket_count)
  bin.sorting.ends_with_items(tally.bucket_count)
  @shape().changes_bin(change, at)
  unfold has_reached(@shape(), start.counters, @counters, change, bin.root, tally.number(), at)
}

proof fn Tallies.has_room_before(
  self,
  start: Tallies<W>,
  tally: Tally<W>,
  change: Recount,
  end: Int,
) {
  spec first = tally.number()
  spec bin = @bins[first]
  spec added = if bin.sorting.key(change.item(tally.level)) < end { change.amount() } else { 0 }

  require @is_adding(start, tally, change, first), 0 <= end <= tally.bucket_count

  claim @counters.exact_sum(first, first + end, not tally.has_crowds) + added
    <= bin.sorting.start(end)

  @shape().opens(change.model, first)
  if end > 0 {
    @has_room_before(start, tally, change, end - 1)
    @shape().changes_bin(change, first + end - 1)
    unfold has_reached(
      @shape(),
      start.counters,
      @counters,
      change,
      bin.root,
      first,
      first + end - 1,
    )
  }
}

proof fn Tallies.adds_one(
  self,
  before: Tallies<W>,
  start: Tallies<W>,
  tally: Tally<W>,
  change: Recount,
) {
  spec bin = before.bins[tally.number()]
  spec changed = tally.number() + bin.sorting.key(change.item(tally.level))
  spec size = @counters.size

  require before.is_adding(start, tally, change, tally.number()),
    identical(self, Tallies { ..before, counters: @counters })
  require size == before.counters.size
  require every at in 0..size {
    @counters.has_value_of(before.counters, at, changed, not tally.has_crowds, change.amount())
  }

  require every other: Stretch {
    if before.counters.is_summed(other)
        and other.is_same_or_apart(tally.exact_stretch(), changed, size) {
      @counters.is_summed(other)
    }
  }

  claim @is_adding(start, tally, change, tally.end())

  shape = @shape()
  before.has_room(start, tally, change)
  shape.opens(change.model, tally.number())
  prove every at in 0..@bins.size {
    has_reached(shape, start.counters, @counters, change, bin.root, tally.end(), at)
  } by {
    shape.opens(change.model, at)
    shape.changes_bin(change, at)
    prove @bins[at].tally.exact_stretch()
        .is_same_or_apart(tally.exact_stretch(), changed, size) by {
      prove identical(@bins[changed], bin)
    }

    unfold has_reached(shape, start.counters, before.counters, change, bin.root, tally.number(), at)
  }
}

// After one tally, a change either goes on to a crowd's or has been counted everywhere.
proof fn Tallies.ends_adding(
  self,
  start: Tallies<W>,
  tally: Tally<W>,
  change: Recount,
  outer: Tally<W>,
) {
  spec bin = @bins[tally.number()]
  spec changed = tally.number() + bin.sorting.key(change.item(tally.level))

  require @is_adding(start, tally, change, tally.end()), bin.root == outer.number()

  claim bin.sorting.shift == tally.shift and tally.number() <= changed < @bins.size
  claim if @crowds.get(changed) is some(crowd) {
    tally.has_crowds
      and crowd.tally.level == tally.level
      and crowd.tally.number() > tally.number()
      and @is_adding(start, crowd.tally, change, crowd.tally.number())
      and @bins[crowd.tally.number()].root == bin.root
      and @bins[crowd.tally.number()].sorting.least == crowd.least
  } else {
    @counts(outer, change.after()) and @keeps_others(start, outer, change)
  }

  shape = @shape()
  next = @crowds.get(changed)?.tally.number() else @bins.size
  shape.opens(change.model, tally.number())
  shape.opens(change.model, changed)
  shape.changes_bin(change, changed)
  if next < @bins.size { shape.opens(change.model, next) }
  prove every at in 0..@bins.size {
    has_reached(shape, start.counters, @counters, change, bin.root, next, at)
  } by {
    if tally.end() <= at < next and @bins[at].root == bin.root {
      shape.skips_bin(@counters, change, changed, at)
    }
  }

  if next == @bins.size { @has_added(start, outer, change) }
}

proof fn Shape.skips_bin(self, counted: Counters<W>, change: Recount, changed: Int, at: Int) {
  require @is_valid(change.model), change.is_valid(), 0 <= changed < at < @bins.size
  require @is_changed(change, changed),
    @bins[at].root == @bins[changed].root,
    not @leads(changed, at)
  claim is_counted(self, counted, at, change.before)
    == is_counted(self, counted, at, change.after())

  @changes_bin(change, changed)
  @changes_bin(change, at)
  @opens(change.model, at)
  @opens(change.model, changed)
  prove @is_in_order(changed, at)
}

proof fn Tallies.has_added(self, start: Tallies<W>, outer: Tally<W>, change: Recount) {
  spec shape = @shape()

  require identical(shape, start.shape())
  require every at in 0..@bins.size {
    has_reached(shape, start.counters, @counters, change, outer.number(), @bins.size, at)
  }

  claim @counts(outer, change.after()) and @keeps_others(start, outer, change)
}

// A change outside a group leaves its tally right.
pub proof fn Tallies.ignores(self, tally: Tally<W>, change: Recount) {
  require @is_valid(change.model), change.is_valid(), @counts(tally, change.before)
  require @group_of(tally) is some(group) and not group.has_block(change.position / slot_count)
  claim @counts(tally, change.after())

  shape = @shape()
  prove every at, bin in @bins {
    bin.root != tally.number() or is_counted(shape, @counters, at, change.after())
  } by {
    shape.opens(change.model, at)
    shape.changes_bin(change, at)
  }
}

pub spec fn Tallies.can_count(self, tally: Tally<W>) -> Bool {
  @group_of(tally) is not none and @counts(tally, @bits)
}

pub spec fn Tallies.exact_count(self, tally: Tally<W>, reach: Int) -> Int {
  marked_within(@bins.get(tally.number())?.sorting.items else [], @bits, reach)
}

pub proof fn Tallies.counts_group(self, model: Atlas, tally: Tally<W>, group: Group, reach: Int) {
  require @is_valid(model), @group_of(tally) == group
  claim @exact_count(tally, reach) == marked_within(group.items(model), @bits, reach)
}

spec fn Sum.asked(self) -> [Lookup<W>] { @lookups[..min(@size, most_lookups)] }

pub spec fn Sum.is_known(self) -> Bool { @size == 0 }

spec fn Tallies.exact_total(self, lookups: [Lookup<W>]) -> Int {
  lookups.sum(asked => asked.sign * @exact_count(asked.tally, asked.reach))
}

// What a sum will come to when its lookups are answered.
pub spec fn Tallies.value_of(self, sum: Sum<W>) -> Int { sum.known + @exact_total(sum.asked()) }

pub spec fn Tallies.can_answer(self, sum: Sum<W>, model: Atlas) -> Bool {
  @is_valid(model) and every asked in sum.asked() { @can_count(asked.tally) }
}

spec fn Tallies.can_search(
  self,
  model: Atlas,
  at: Int,
  tally: Tally<W>,
  left: Int,
  reach: Int,
) -> Bool {
  bin = @bins.get(at) else return false
  @is_valid(model)
    and identical(bin.tally, tally)
    and tally.shift > 0
    and not @crowds.has(at)
    and 0 <= left == reach - bin.sorting.least
    and at == tally.number() + bucket_of(left, tally.shift) < tally.end() - 1
}

proof fn Tallies.sums_buckets(self, model: Atlas, outer: Tally<W>, first: Int, count: Int) {
  spec bin = @bins[first]

  require @is_valid(model), @can_count(outer), 0 <= first < @bins.size
  require bin.tally.number() == first,
    bin.root == outer.number(),
    0 <= count <= bin.tally.bucket_count
  decreases count

  claim @counters.exact_sum(first, first + count, not bin.tally.has_crowds)
    == bin.sorting.marked_up_to(count - 1, @bits)
  claim @counters.value(first + count, not bin.tally.has_crowds)
    == marked_count(bin.sorting.bucket(count), @bits)
  claim @counters.is_summed(bin.tally.exact_stretch())

  @shape().opens(model, first)
  bin.sorting.adds_bucket(bin.tally.bucket_count, count - 1, @bits)

  if count > 0 { @sums_buckets(model, outer, first, count - 1) }
}

proof fn Tallies.splits_count(self, model: Atlas, outer: Tally<W>, tally: Tally<W>, reach: Int) {
  spec first = tally.number()
  spec wanted = @exact_count(tally, reach)
  spec is_in_bytes = not tally.has_crowds
  spec bin = @bins[first]
  spec at = first + bucket_of(reach - bin.sorting.least, tally.shift)
  spec in_last = marked_within(@shape().members(at), @bits, reach)

  require @is_valid(model),
    @can_count(outer),
    first < @bins.size,
    identical(bin.tally, tally),
    bin.root == outer.number()

  claim @counters.is_summed(tally.exact_stretch()) and tally.end() <= @bins.size
  claim at >= first or wanted == 0
  claim at < tally.end() - 1 or wanted == @counters.exact_sum(first, tally.end() - 1, is_in_bytes)
  claim if first <= at < tally.end() - 1 {
    identical(@bins[at], bin)
      and wanted == @counters.exact_sum(first, at, is_in_bytes) + in_last
      and in_last <= @counters.value(at, is_in_bytes)
      and (tally.shift > 0 or in_last == @counters.value(at, is_in_bytes))
      and if @crowds.get(at) is some(crowd) {
        tally.has_crowds
          and crowd.tally.number() > first
          and @bins.get(crowd.tally.number()) is some(inner)
          and identical(inner.tally, crowd.tally)
          and inner.root == bin.root
          and inner.sorting.least == crowd.least
          and @exact_count(crowd.tally, reach) == in_last
      }
  }

  @shape().opens(model, first)
  bin.sorting.splits_reach(tally.bucket_count, @bits, reach)
  @sums_buckets(model, outer, first, tally.bucket_count)
  if first <= at < tally.end() - 1 {
    @shape().opens(model, at)
    @sums_buckets(model, outer, first, at - first)
    bin.sorting.adds_bucket(tally.bucket_count, at - first, @bits)
  }
}

proof fn Tallies.compares_tokens(
  self,
  model: Atlas,
  at: Int,
  tally: Tally<W>,
  left: Int,
  reach: Int,
  edge: Int,
  tokens: [W],
) {
  spec listed = @shape().members(at)
  spec last = @format.last_position()
  spec start = @shape().start(at)
  spec end = @shape().start(at + 1)

  require @can_search(model, at, tally, left, reach),
    @format.is_token(edge, left, tally.shift, last)
  require start <= end <= @tokens.size, identical(tokens, @tokens[start..end])

  claim tokens.size == listed.size and every which, item in listed {
    spec token = tokens[which].int()
    token & last == item.position
      and groups.is_item(model, tally.level, item)
      and if token | last == edge {
        token <= edge and (item.distance == reach or @format.lost_bits(tally.shift) > 0)
      } else {
        (token <= edge) == (item.distance <= reach)
      }
  }

  bin = @bins[at]
  prove @shape().has_bin(model, at, @tokens.size)
  unfold @shape().has_bin(model, at, @tokens.size)
  bucket_is_among(model, bin.group, bin.sorting, at - tally.number())
  prove every which, item in listed {
    spec token = tokens[which].int()
    token & last == item.position
      and if token | last == edge {
        token <= edge and (item.distance == reach or @format.lost_bits(tally.shift) > 0)
      } else {
        (token <= edge) == (item.distance <= reach)
      }
  } by {
    @format.compares(
      tokens[which].int(),
      item.distance - bin.sorting.least,
      item.position,
      edge,
      left,
      tally.shift,
    )
  }
}

spec fn up_to_edge<W: Word>(listed: [Item], tokens: [W], bits: [u64], edge: Int, end: Int) -> Int {
  if not 0 < end <= min(listed.size, tokens.size) { return 0 }
  up_to_edge(listed, tokens, bits, edge, end - 1)
    + Int(listed[end - 1].is_marked(bits) and tokens[end - 1].int() <= edge)
}

proof fn is_exact_edge<W: Word>(
  listed: [Item],
  tokens: [W],
  bits: [u64],
  edge: Int,
  reach: Int,
  end: Int,
) {
  require 0 <= end <= listed.size == tokens.size,
    every at, item in listed { (tokens[at].int() <= edge) == (item.distance <= reach) }
  claim up_to_edge(listed, tokens, bits, edge, end) == marked_within(listed[..end], bits, reach)

  if end > 0 { is_exact_edge(listed, tokens, bits, edge, reach, end - 1) }
}

// The lookups that a sum still has to make can't make it overflow.
pub proof fn Tallies.knows_most(self, sum: Sum<W>, model: Atlas) {
  require @can_answer(sum, model)
  claim (@value_of(sum) - sum.known).abs() <= most_lookups << 32
}

proof fn Tallies.has_small_total(self, lookups: [Lookup<W>], model: Atlas) {
  require @is_valid(model), every asked in lookups { @can_count(asked.tally) }
  claim @exact_total(lookups).abs() <= lookups.size << 32

  if lookups.last() is some(last) { @has_small_total(lookups[..lookups.size - 1], model) }
}
