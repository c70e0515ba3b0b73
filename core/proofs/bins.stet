// Which nodes each of the tallies' buckets stands for, and why building them gets that right.
part of tallies

// What a proof knows of a bucket's tally. `root` is the number of the group's outermost one.
spec data Bin<W: Word> { tally: Tally<W>, sorting: Sorting, root: Int, group: Group }

// All of the tallies' fields that marks don't change.
spec data Shape<W: Word> {
  bins: List<Bin<W>>,
  starts: List<W>,
  tokens: List<W>,
  crowds: Map<Int, Crowd<W>>,
  format: Packing<W>,
}

spec fn Tallies.shape(self) -> Shape<W> {
  Shape { bins: @bins, starts: @starts, tokens: @tokens, crowds: @crowds, format: @format }
}

// Each tally has one spare bucket, which is empty.
spec fn Tally.end(self) -> Int { @number() + @bucket_count + 1 }

spec fn Shape.members(self, at: Int) -> [Item] {
  bin = @bins.get(at) else return []
  bin.sorting.bucket(at - bin.tally.number())
}

spec fn Shape.group_of(self, tally: Tally<W>) -> Group? {
  bin = try @bins.get(tally.number())
  if identical(bin.tally, tally) and bin.root == tally.number() and bin.sorting.least == 0 {
    bin.group
  } else {
    none
  }
}

spec fn are_among(model: Atlas, group: Group, listed: [Item]) -> Bool {
  opaque
  every item: Item { listed.count_of(item) <= Int(group.has(model, item)) }
}

proof fn is_among_own(model: Atlas, group: Group) {
  require group.is_of(model)
  claim are_among(model, group, group.items(model))

  prove every item: Item {
    group.items(model).count_of(item) <= Int(group.has(model, item))
  } by {
    group.lists_once(model, group.blocks.end * slot_count, item)
  }
}

proof fn bucket_is_among(model: Atlas, group: Group, sorted: Sorting, key: Int) {
  require are_among(model, group, sorted.items)
  claim are_among(model, group, sorted.bucket(key))
  claim every item in sorted.bucket(key) { group.has(model, item) and sorted.key(item) == key }

  prove every item: Item {
    sorted.bucket(key).count_of(item) <= Int(group.has(model, item) and sorted.key(item) == key)
  } by {
    sorted.finds(sorted.items.size, key, item)
  }
}

spec fn is_group(model: Atlas, group: Group) -> Bool {
  opaque
  group.is_of(model)
}

spec fn Bin.is_sound(self, model: Atlas) -> Bool {
  @sorting.shift == @tally.shift
    and @sorting.fits(@sorting.items.size, @tally.bucket_count)
    and @tally.level == @group.level
    and is_group(model, @group)
    and are_among(model, @group, @sorting.items)
    and @sorting.items.size <= u32.max_value()
    and (@root < @tally.number()
      or @root == @tally.number() and @sorting.items == @group.items(model))
}

// Whether a bucket is ready to use. If it has tokens, they're before `end_token`.
spec fn Shape.has_bin(self, model: Atlas, at: Int, end_token: Int) -> Bool {
  opaque
  bin = @bins.get(at) else return false
  (tally, listed) = (bin.tally, @members(at))
  if not (tally.number() <= at < tally.end() and @has_tally(bin) and bin.is_sound(model)) {
    return false
  }

  if listed.size > 255 and not tally.has_crowds { return false }

  if @crowds.get(at) is some(crowd) {
    finer = Sorting { items: listed, least: crowd.least, shift: crowd.tally.shift }
    return tally.has_crowds
      and crowd.tally.number() >= tally.end()
      and identical(@bins.get(crowd.tally.number()), Bin {
        ..bin,
        tally: crowd.tally,
        sorting: finer,
      })
  }

  tally.shift == 0
    or at == tally.end() - 1
    or @start(at + 1) == @start(at) + listed.size
      and @start(at + 1) <= end_token
      and @format.lists(@tokens, @start(at), listed, bin.sorting.least, tally.shift)
}

spec fn Shape.start(self, at: Int) -> Int {
  if 0 <= at < @starts.size { @starts[at].int() } else { 0 }
}

spec fn Shape.has_tally(self, bin: Bin<W>) -> Bool {
  bin.tally.end() <= min(@bins.size, @starts.size)
    and @bins.get(bin.root)?.group == bin.group
    and every at in bin.tally.number()..bin.tally.end() { identical(@bins[at], bin) }
}

spec fn Shape.has_bins(self, model: Atlas, first: Int, end_token: Int) -> Bool {
  every at in first..@bins.size { @has_bin(model, at, end_token) }
}

spec fn Shape.is_tidy(self) -> Bool {
  @bins.size == @starts.size and every at: Int { at < @bins.size or not @crowds.has(at) }
}

spec fn Shape.leads(self, from: Int, to: Int) -> Bool {
  @crowds.get(from) is some(crowd) and crowd.tally.number() <= to
}

spec fn overlap(a: [Item], b: [Item]) -> Bool {
  opaque
  any item: Item { a.has(item) and b.has(item) }
}

// Going from crowd to crowd misses none of the buckets that a node is in.
spec fn Shape.is_ordered(self, first: Int) -> Bool {
  opaque

  claim result or first < @bins.size

  every to in max(first, 0)..@bins.size {
    every from in max(first, 0)..to { @is_in_order(from, to) }
  }
}

spec fn Shape.is_in_order(self, from: Int, to: Int) -> Bool {
  @bins.get(from)?.root != @bins.get(to)?.root
    or not overlap(@members(from), @members(to))
    or @leads(from, to)
}

spec fn Shape.are_within(self, first: Int, root: Int, listed: [Item]) -> Bool {
  opaque
  every at in max(first, 0)..@bins.size {
    @bins[at].root == root and every item: Item {
      if @members(at).has(item) { listed.has(item) }
    }
  }
}

// Whether all that's changed, besides new buckets, is some tokens and the crowd of one bucket.
spec fn Shape.grows_from(
  self,
  before: Shape<W>,
  first_token: Int,
  end_token: Int,
  changed: Int,
) -> Bool {
  before.bins.size <= @bins.size
    and before.starts.size <= @starts.size
    and (every at, bin in before.bins { identical(@bins[at], bin) })
    and (every at, start in before.starts { identical(@starts[at], start) })
    and identical(@format, before.format)
    and @tokens.size == before.tokens.size
    and (every at, token in @tokens {
      first_token <= at < end_token or identical(token, before.tokens[at])
    })
    and every at in 0..before.bins.size {
      at == changed or identical(@crowds.get(at), before.crowds.get(at))
    }
}

// Whether the groups' tokens come one after another, from 0.
spec fn are_bounds_of(wanted: [Group], bounds: [Int]) -> Bool {
  bounds.size == wanted.size + 1
    and bounds[0] == 0
    and (every at, group in wanted { bounds[at + 1] == bounds[at] + group.size })
    and every later, bound in bounds {
      every earlier in 0..later { bounds[earlier] <= bound }
    }
}

proof fn Shape.adds_group(
  self,
  before: Shape<W>,
  model: Atlas,
  first_token: Int,
  end_token: Int,
  listed: [Item],
) {
  spec first = before.bins.size

  require @grows_from(before, first_token, end_token, -1), first_token <= end_token
  require before.has_bins(model, 0, first_token), before.is_ordered(0)
  require @has_bins(model, first, end_token), @is_ordered(first), @are_within(first, first, listed)

  claim @has_bins(model, 0, end_token) and @is_ordered(0)
}

// Whether a tally has just been added, whose tokens are still as they were sorted.
spec fn Shape.has_begun(self, model: Atlas, bin: Bin<W>, first_token: Int, end_token: Int) -> Bool {
  tally = bin.tally
  @is_tidy()
    and @bins.size == tally.end()
    and @has_tally(bin)
    and bin.is_sound(model)
    and 0 <= first_token <= end_token
    and every key in 0..=tally.bucket_count { @has_bucket(bin, key, first_token, end_token) }
}

spec fn Shape.has_bucket(self, bin: Bin<W>, key: Int, first_token: Int, end_token: Int) -> Bool {
  opaque
  (at, start, listed) =
    (bin.tally.number() + key, first_token + bin.sorting.start(key), bin.sorting.bucket(key))
  not @crowds.has(at)
    and @start(at) == start
    and start + listed.size <= end_token
    and (bin.tally.shift == 0
      or @format.lists(@tokens, start, listed, bin.sorting.least, bin.tally.shift))
}

// Whether the first few of that tally's buckets have had their crowds sorted out.
spec fn Shape.has_adopted(
  self,
  begun: Shape<W>,
  model: Atlas,
  bin: Bin<W>,
  done: Int,
  first_token: Int,
  end_token: Int,
) -> Bool {
  opaque
  (first, settled) = (bin.tally.number(), first_token + bin.sorting.start(done))
  begun.has_begun(model, bin, first_token, end_token)
    and @is_tidy()
    and @goes_on_from(begun, first, done, first_token, settled)
    and (every at in first..first + done { @has_bin(model, at, settled) })
    and @has_bins(model, bin.tally.end(), settled)
    and @is_ordered(bin.tally.end())
    and every at in bin.tally.end()..@bins.size { @is_under(bin, done, at) }
}

spec fn Shape.goes_on_from(
  self,
  begun: Shape<W>,
  first: Int,
  done: Int,
  first_token: Int,
  settled: Int,
) -> Bool {
  Shape { ..self, crowds: begun.crowds }.grows_from(begun, first_token, settled, -1)
    and every at in 0..begun.bins.size {
      first <= at < first + done or identical(@crowds.get(at), begun.crowds.get(at))
    }
}

// Whether a bucket is in a crowd of one of a tally's first few.
spec fn Shape.is_under(self, bin: Bin<W>, done: Int, at: Int) -> Bool {
  opaque
  @bins.get(at)?.root == bin.root and every item: Item {
    if @members(at).has(item) {
      bin.sorting.items.has(item)
        and 0 <= bin.sorting.key(item) < done
        and @leads(bin.tally.number() + bin.sorting.key(item), at)
    }
  }
}

proof fn Shape.begins(
  self,
  before: Shape<W>,
  model: Atlas,
  buckets: Buckets,
  bin: Bin<W>,
  first_token: Int,
  end_token: Int,
) {
  spec first = bin.tally.number()
  spec sorted = bin.sorting

  require before.is_tidy(), first == before.bins.size, identical(@crowds, before.crowds)
  require @bins.size == bin.tally.end(), @starts.size == @bins.size, @has_tally(bin)
  require sorted == buckets.sorting(),
    bin.tally.shift == buckets.shift,
    buckets.bounds.size == bin.tally.bucket_count + 1
  require every key, bound in buckets.bounds { @start(first + key) == first_token + bound }
  require 0 <= first_token, first_token + sorted.items.size <= end_token <= @tokens.size
  require buckets.has_sorted(@tokens[first_token..end_token], @format)
  require bin.tally.level == bin.group.level,
    is_group(model, bin.group),
    are_among(model, bin.group, sorted.items)
  require bin.root < first or bin.root == first and sorted.items == bin.group.items(model)

  claim @has_adopted(self, model, bin, 0, first_token, end_token)

  sorted.ends_with_items(bin.tally.bucket_count)
}

proof fn Shape.awaits(
  self,
  begun: Shape<W>,
  model: Atlas,
  bin: Bin<W>,
  key: Int,
  first_token: Int,
  end_token: Int,
) {
  spec at = bin.tally.number() + key
  spec start = first_token + bin.sorting.start(key)
  spec listed = bin.sorting.bucket(key)

  require @has_adopted(begun, model, bin, key, first_token, end_token),
    0 <= key <= bin.tally.bucket_count

  claim @is_tidy()
    and @has_tally(bin)
    and bin.is_sound(model)
    and not @crowds.has(at)
    and start + listed.size <= end_token
  claim @start(at) == start
    and (key == bin.tally.bucket_count or @start(at + 1) == start + listed.size)
  claim bin.tally.shift == 0
    or @format.lists(@tokens, start, listed, bin.sorting.least, bin.tally.shift)
}

proof fn Shape.keeps_bucket(
  self,
  begun: Shape<W>,
  model: Atlas,
  bin: Bin<W>,
  key: Int,
  first_token: Int,
  end_token: Int,
) {
  require @has_adopted(begun, model, bin, key, first_token, end_token),
    0 <= key <= bin.tally.bucket_count
  require bin.tally.has_crowds or bin.sorting.bucket(key).size <= 255
  claim @has_adopted(begun, model, bin, key + 1, first_token, end_token)

  @awaits(begun, model, bin, key, first_token, end_token)
}

proof fn Shape.lists_crowd(
  self,
  begun: Shape<W>,
  model: Atlas,
  bin: Bin<W>,
  key: Int,
  first_token: Int,
  end_token: Int,
) {
  spec start = first_token + bin.sorting.start(key)
  spec listed = bin.sorting.bucket(key)

  require @has_adopted(begun, model, bin, key, first_token, end_token),
    0 <= key < bin.tally.bucket_count,
    bin.tally.shift > 0

  claim @is_tidy() and bin.tally.end() <= @bins.size and are_among(model, bin.group, listed)
  claim every at, item in listed {
    @tokens.get(start + at) is some(token)
      and item.position == token.int() & @format.last_position()
      and bin.group.has(model, item)
  } by {
    @awaits(begun, model, bin, key, first_token, end_token)
    unfold @format.lists(@tokens, start, listed, bin.sorting.least, bin.tally.shift)
  }

  bucket_is_among(model, bin.group, bin.sorting, key)
}

proof fn Shape.adds_crowd(
  self,
  nested: Shape<W>,
  earlier: Shape<W>,
  begun: Shape<W>,
  model: Atlas,
  bin: Bin<W>,
  key: Int,
  first_token: Int,
  end_token: Int,
) {
  spec at = bin.tally.number() + key
  spec start = first_token + bin.sorting.start(key)
  spec end = first_token + bin.sorting.start(key + 1)
  spec next = earlier.bins.size
  spec listed = bin.sorting.bucket(key)

  require earlier.has_adopted(begun, model, bin, key, first_token, end_token),
    0 <= key < bin.tally.bucket_count,
    bin.tally.has_crowds
  require nested.grows_from(earlier, start, end, -1), nested.has_bins(model, next, end)
  require nested.is_ordered(next), nested.are_within(next, bin.root, listed)
  require @is_tidy(), identical(Shape { ..self, crowds: nested.crowds }, nested)
  require every other in 0..@bins.size {
    other == at or identical(@crowds.get(other), nested.crowds.get(other))
  }

  require @crowds.get(at) is some(crowd)
    and crowd.tally.number() == next
    and identical(@bins.get(next), Bin {
      ..bin,
      tally: crowd.tally,
      sorting: Sorting { items: listed, least: crowd.least, shift: crowd.tally.shift },
    })

  claim @has_adopted(begun, model, bin, key + 1, first_token, end_token)

  earlier.awaits(begun, model, bin, key, first_token, end_token)
  prove @grows_from(earlier, start, end, at) and @has_tally(bin)
  prove @has_bin(model, at, end)
  prove every other in next..@bins.size { @has_bin(model, other, end) }

  prove every other in 0..next {
    if other != at and earlier.has_bin(model, other, start) { @has_bin(model, other, end) }
  }

  @stays_ordered(nested, earlier, bin, key, start, end)
}

proof fn Shape.stays_ordered(
  self,
  nested: Shape<W>,
  earlier: Shape<W>,
  bin: Bin<W>,
  key: Int,
  start: Int,
  end: Int,
) {
  spec at = bin.tally.number() + key
  spec first = bin.tally.end()
  spec next = earlier.bins.size

  require 0 <= key < bin.tally.bucket_count, first <= next, @grows_from(earlier, start, end, at)
  require earlier.is_ordered(first),
    every other in first..next { earlier.is_under(bin, key, other) }
  require identical(@bins, nested.bins),
    nested.is_ordered(next),
    nested.are_within(next, bin.root, bin.sorting.bucket(key))
  require @leads(at, next),
    every other in next..@bins.size { identical(@crowds.get(other), nested.crowds.get(other)) }

  claim @is_ordered(first) and every other in first..@bins.size { @is_under(bin, key + 1, other) }

  bin.sorting.has_in_bucket(key)
}

proof fn Shape.ends(
  self,
  begun: Shape<W>,
  model: Atlas,
  bin: Bin<W>,
  first_token: Int,
  end_token: Int,
) {
  spec first = bin.tally.number()
  spec count = Int(bin.tally.bucket_count)

  require @has_adopted(begun, model, bin, count, first_token, end_token)

  claim @is_tidy()
    and @has_tally(bin)
    and @goes_on_from(begun, first, count + 1, first_token, end_token)
  claim @has_bins(model, first, end_token)
    and @is_ordered(first)
    and @are_within(first, bin.root, bin.sorting.items)

  @awaits(begun, model, bin, count, first_token, end_token)
  bin.sorting.ends_with_items(count)

  prove every at in first..@bins.size {
    @bins[at].root == bin.root and every item: Item {
      if @members(at).has(item) { bin.sorting.items.has(item) }
    }
  } by {
    bin.sorting.has_in_bucket(at - first)
  }

  prove every to in first..@bins.size {
    every from in first..to { @is_in_order(from, to) }
  } by {
    if from < bin.tally.end() {
      bin.sorting.has_in_bucket(from - first)
      bin.sorting.has_in_bucket(to - first)
    }
  }
}
