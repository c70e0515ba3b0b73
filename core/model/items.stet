// Lists of nodes, and the buckets of distance that they fall in. None of this is compiled.

import ../blocks { slot_count }

// A node, and its distance from some center.
pub spec data Item { position: Int, distance: Int }

pub spec fn Item.is_marked(self, bits: [u64]) -> Bool {
  opaque
  has_bit(bits.get(@position / slot_count) else 0, @position % slot_count)
}

pub spec fn marked_count(items: [Item], bits: [u64]) -> Int {
  opaque

  claim 0 <= result <= items.size

  items.count(item => item.is_marked(bits))
}

pub spec fn marked_within(items: [Item], bits: [u64], reach: Int) -> Int {
  opaque

  claim 0 <= result <= marked_count(items, bits)

  items.count(item => item.is_marked(bits) and item.distance <= reach)
}

pub spec fn bucket_of(offset: Int, shift: Int) -> Int {
  opaque

  claim (result < 0) == (offset < 0) and (shift != 0 or result == offset)

  if offset < 0 or not 0 <= shift < 64 { offset } else { offset >> shift }
}

// An item's bucket goes by how much farther it is than `least`.
pub spec data Sorting { items: List<Item>, least: Int, shift: Int }

pub spec fn Sorting.key(self, item: Item) -> Int { bucket_of(item.distance - @least, @shift) }

// Those of the first few items that are in a bucket, from the last to the first.
pub spec fn Sorting.bucket_among(self, done: Int, key: Int) -> [Item] {
  opaque

  claim result.size <= max(done, 0)

  item = @items.get(done - 1) else return []
  if @key(item) == key {
    [item] + @bucket_among(done - 1, key)
  } else {
    @bucket_among(done - 1, key)
  }
}

pub spec fn Sorting.bucket(self, key: Int) -> [Item] { @bucket_among(@items.size, key) }

// Whether two of the items are at least a bucket's width apart.
pub spec fn Sorting.is_spread(self) -> Bool {
  (any item in @items { item.distance == @least }) and any item in @items { @key(item) > 0 }
}

pub proof fn Sorting.is_wider(self, key: Int, finer: Sorting) {
  require key >= 0 and 0 < @shift < 64 and 0 <= finer.shift < 64 and finer.items == @bucket(key)
  claim if finer.is_spread() { finer.shift < @shift }

  prove every item in finer.items { @key(item) == key }
  prove every item in finer.items {
    if bucket_of(finer.least - @least, @shift) == key and finer.key(item) > 0 {
      finer.shift < @shift
    }
  }
}

// The number of items in the buckets before this one.
pub spec fn Sorting.start(self, key: Int) -> Int {
  claim result >= 0

  if key <= 0 { 0 } else { @start(key - 1) + @bucket(key - 1).size }
}

pub spec fn Sorting.fits(self, done: Int, bucket_count: Int) -> Bool {
  every at in 0..min(done, @items.size) { 0 <= @key(@items[at]) < bucket_count }
}

pub proof fn Sorting.fills_up(self, done: Int, key: Int) {
  require 0 <= done <= @items.size
  decreases @items.size - done
  claim @bucket_among(done, key).size <= @bucket(key).size

  if done < @items.size { @fills_up(done + 1, key) }
}

pub proof fn Sorting.starts_in_order(self, a: Int, b: Int) {
  require a <= b
  decreases b - a
  claim @start(a) <= @start(b)

  if a < b { @starts_in_order(a, b - 1) }
}

pub proof fn Sorting.joins_pair(self, done: Int, key: Int) {
  spec wider = Sorting { ..self, shift: @shift + 1 }

  require 0 <= @shift < 63, key >= 0

  claim wider.bucket_among(done, key).size
    == @bucket_among(done, 2 * key).size + @bucket_among(done, 2 * key + 1).size

  if @items.get(done - 1) is some(item) {
    halves_bucket(item.distance - @least, @shift)
    @joins_pair(done - 1, key)
  }
}

pub proof fn halves_bucket(offset: Int, shift: Int) {
  require 0 <= shift < 63
  claim offset < 0 or bucket_of(offset, shift + 1) == bucket_of(offset, shift) / 2
}

pub proof fn Sorting.finds(self, done: Int, key: Int, item: Item) {
  require 0 <= done <= @items.size
  claim @bucket_among(done, key).count_of(item)
    == if @key(item) == key { @items[..done].count_of(item) } else { 0 }

  if done > 0 { @finds(done - 1, key, item) }
}

pub proof fn Sorting.has_in_bucket(self, key: Int) {
  claim every item: Item {
    @bucket(key).has(item) == (@key(item) == key and @items.has(item))
  }
}

proof fn Sorting.counts_bucket(self, done: Int, key: Int, is_wanted: fn(Item) -> Bool) {
  require 0 <= done <= @items.size
  claim @items[..done].count(item => @key(item) <= key and is_wanted(item))
    == @items[..done].count(item => @key(item) <= key - 1 and is_wanted(item))
      + @bucket_among(done, key).count(is_wanted)

  if done > 0 { @counts_bucket(done - 1, key, is_wanted) }
}

proof fn Sorting.counts_start(self, bucket_count: Int, key: Int) {
  require @fits(@items.size, bucket_count), key >= -1
  decreases key + 1
  claim @start(key + 1) == @items.count(item => @key(item) <= key)

  if key >= 0 {
    @counts_start(bucket_count, key - 1)
    @counts_bucket(@items.size, key, _ => true)
  }
}

pub proof fn Sorting.ends_with_items(self, bucket_count: Size) {
  require @fits(@items.size, bucket_count)
  claim @start(bucket_count) == @items.size and @bucket(bucket_count).is_empty()

  @counts_start(bucket_count, bucket_count - 1)
}

// The number of marks in the buckets up to and including this one.
pub spec fn Sorting.marked_up_to(self, key: Int, bits: [u64]) -> Int {
  opaque
  @items.count(item => @key(item) <= key and item.is_marked(bits))
}

pub proof fn Sorting.adds_bucket(self, bucket_count: Int, key: Int, bits: [u64]) {
  require @fits(@items.size, bucket_count)
  claim @marked_up_to(key, bits)
    == if key < 0 {
      0
    } else {
      @marked_up_to(key - 1, bits) + marked_count(@bucket(key), bits)
    }

  @counts_bucket(@items.size, key, item => item.is_marked(bits))
}

// Only the bucket that a reach ends in can have marks on both sides of it.
pub proof fn Sorting.splits_reach(self, bucket_count: Int, bits: [u64], reach: Int) {
  spec last = bucket_of(reach - @least, @shift)
  spec wanted = marked_within(@items, bits, reach)

  require @fits(@items.size, bucket_count)

  claim last >= 0 or wanted == 0
  claim last < bucket_count or wanted == @marked_up_to(bucket_count - 1, bits)
  claim wanted == @marked_up_to(last - 1, bits) + marked_within(@bucket(last), bits, reach)
  claim @shift != 0 or wanted == @marked_up_to(last, bits)

  prove every item in @items {
    if item.distance <= reach { @key(item) <= last } else { @key(item) >= last }
  }

  @counts_bucket(@items.size, last, item => item.is_marked(bits) and item.distance <= reach)
}

pub proof fn counts_next(items: [Item], bits: [u64], reach: Int, at: Int) {
  require 0 <= at < items.size
  claim marked_within(items[..at + 1], bits, reach)
    == marked_within(items[..at], bits, reach)
      + Int(items[at].is_marked(bits) and items[at].distance <= reach)
}
