// Counters in stretches, where the first few of any stretch can be added up in logarithmic time.
part proofs/counters

import ./words { Word, word }
import ./model/towers { Tower }

const group_bits = 6
const group_size = 1 << group_bits

// A sum reads this many words at a time, so that its inner loop has a fixed length and uses
// vectors.
const cells_per_pass = 32

// The `count` counters from `first`. Most stretches count in bytes, so that they stay in the cache.
pub data Stretch { first: Size, count: u32, is_in_bytes: Bool }

// The counters are `bytes`, or the first `size` of `cells`. Each group of either has its total at
// `size` plus the group's number, and totals are grouped in turn. Those of totals are only kept up
// in long stretches.
pub type Counters<W: Word> { bytes: List<u8>, cells: List<W>, pub readonly size: Size }
  claim @size % group_size == 0 and @bytes.size == @size + group_size
  claim @cells.size == @size + @size / (group_size - 1) + group_size

// Both lists have a spare group, so that a sum can read whole vectors.
pub fn Counters.zeros(count: Size) -> Counters<W> {
  claim count <= result.size and every stretch: Stretch { result.is_summed(stretch) }
  claim every at in 0..count { result.value(at, true) == 0 and result.value(at, false) == 0 }

  size = count.round_up(group_size)
  cells = List.filled(size + size / (group_size - 1) + group_size, W.zero())
  Counters { bytes: List.filled(size + group_size, u8(0)), cells, size }
}

pub inline fn Counters.at(self, stretch: Stretch, offset: Int) -> Int {
  proved require 0 <= stretch.first + offset < @size
  claim result == @value(stretch.first + offset, stretch.is_in_bytes)

  if stretch.is_in_bytes {
    @bytes[stretch.first + offset]
  } else {
    @cells[stretch.first + offset].int()
  }
}

pub inline fn Counters.prefetch(self, at: Int) {
  @bytes.prefetch(at)
  @bytes.prefetch(at & -group_size)
}

pub inline fn Counters.add(edit self, stretch: Stretch, offset: Int, amount: i8) {
  spec counter = stretch.first + offset
  proved require 0 <= offset < stretch.count and stretch.end() <= @size

  // No counter overflows its byte or its word.
  proved require 0
    <= @value(counter, stretch.is_in_bytes) + amount
    <= if stretch.is_in_bytes { 255 } else { W.most }
  proved require @exact_sum(stretch.first, stretch.end(), stretch.is_in_bytes) + amount <= W.most
  claim never panics
  claim @size == old @size and every at in 0..@size {
    @has_value_of(old self, at, counter, stretch.is_in_bytes, amount)
  }

  claim every other: Stretch {
    if (old self).is_summed(other) and other.is_same_or_apart(stretch, counter, @size) {
      @is_summed(other)
    }
  }

  var at = stretch.first + offset, left = stretch.count
  if stretch.is_in_bytes {
    @bytes[at] = u8(Int(@bytes[at]) + amount)
  } else {
    @cells[at] = word<W>(@cells[at].int() + amount)
  }

  proof @changes_one(old self, stretch, at, amount)
  loop {
    invariant every other: Stretch {
      if (old self).is_summed(other) and other.is_same_or_apart(stretch, counter, @size) {
        @is_summed_up_to(other, at, left, amount)
      }
    }

    decreases left

    spec (before, changed, width) = (self, at, left)
    (at, left) = (@size + (at >> group_bits), left >> group_bits)

    // A total that's ever read is proved not to wrap. The others are shared by several stretches.
    @cells[at] = W.wrapped(@cells[at].int() +% Int(amount))
    proof @passes_up(before, changed, width, amount)
    if left <= 2 * group_size {
      proof @may_stop(at, left, amount)
      return
    }
  }
}

// Adds up the first `count` counters of a stretch.
pub inline fn Counters.total(self, stretch: Stretch, count: Size) -> Int {
  spec wanted = @exact_sum(stretch.first, stretch.first + count, stretch.is_in_bytes)
  proved require @is_summed(stretch) and count <= stretch.count and stretch.end() <= @size
  proved require wanted <= Int.max_value()
  claim never panics
  claim result == wanted

  var total = 0, start = stretch.first, end = start + count, is_in_bytes = stretch.is_in_bytes
  proof @is_summed_inside(stretch, end)
  while end - start > 2 * group_size {
    invariant total >= 0 and total + @exact_sum(start, end, stretch.is_in_bytes) == wanted
    invariant @has_totals(start, end, stretch.is_in_bytes)
      and start <= end <= @size + start / group_size
      and end + group_size <= @cells.size
    invariant if is_in_bytes {
      stretch.is_in_bytes and end <= @size
    } else {
      not stretch.is_in_bytes or start >= @size
    }

    decreases end - start

    proof {
      @rises(start, end, stretch.is_in_bytes)
      @sums_alike(start, start.round_up(group_size))
      @sums_alike(end - end % group_size, end)
    }

    total += @sum(start, start.round_up(group_size), is_in_bytes)
    total += @sum(end - end % group_size, end, is_in_bytes)
    (start, end) = (@size + start.ceil_div(group_size), @size + (end >> group_bits))
    is_in_bytes = false
  }

  total + @sum(start, end, is_in_bytes)
}

inline fn Counters.sum(self, start: Size, end: Size, is_in_bytes: Bool) -> Int {
  proved require end + group_size <= if is_in_bytes { @bytes.size } else { @cells.size }
  proved require end - start <= 2 * group_size
    and @exact_sum(start, end, is_in_bytes) <= Int.max_value()
  claim result == @exact_sum(start, end, is_in_bytes)

  var total = 0, at = start
  if is_in_bytes {
    while at < end {
      (bytes, wanted) = (@bytes[at..at + group_size], u8(min(end - at, group_size)))
      var sum: u16 = 0
      for lane in 0..group_size {
        invariant total + sum == @exact_sum(start, min(at + lane, end), true)

        sum += if u8(lane) < wanted { bytes[lane] } else { 0 }
      }

      (total, at) = (total + sum, at + group_size)
    }
  } else {
    while at < end {
      invariant start <= at and total == @exact_sum(start, min(at, end), false)

      (cells, wanted) = (@cells[at..at + cells_per_pass], i32(min(end - at, cells_per_pass)))
      var sum = 0
      for lane in 0..cells_per_pass {
        invariant total + sum == @exact_sum(start, min(at + lane, end), false)

        sum += if i32(lane) < wanted { cells[lane].int() } else { 0 }
      }

      (total, at) = (total + sum, at + cells_per_pass)
    }
  }

  total
}
