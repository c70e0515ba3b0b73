// Counters in stretches, where the first few of any stretch can be added up in logarithmic time.
import ./words { Word }

const group_bits = 6
const group_size = 1 << group_bits

// The `count` counters from `first`. Most stretches count in bytes, so that they stay in the cache.
pub data Stretch { first: Size, count: u32, is_in_bytes: Bool }

// The counters are `bytes`, or the first `size` of `cells`. Each group of either has its total at
// `size` plus the group's number, and totals are grouped in turn. Those of totals are only kept up
// in long stretches.
pub type Counters<W: Word> { bytes: List<u8>, cells: List<W>, size: Size }

// Both lists have a spare group, so that a sum can read whole vectors.
pub fn Counters.zeros(count: Size) -> Counters<W> {
  size = count.round_up(group_size)
  cells = List.filled(size + size / (group_size - 1) + group_size, W.of(0))
  Counters { bytes: List.filled(size + group_size, u8(0)), cells, size }
}

pub inline fn Counters.at(self, stretch: Stretch, offset: Int) -> Int {
  if stretch.is_in_bytes {
    @bytes[stretch.first + offset]
  } else {
    @cells[stretch.first + offset].int()
  }
}

pub inline fn Counters.prefetch(self, at: Int) {
  @bytes.prefetch(at)
  @bytes.prefetch(at & -group_size)
}

pub inline fn Counters.add(edit self, stretch: Stretch, offset: Int, amount: i8) {
  var at = stretch.first + offset, left = stretch.count
  if stretch.is_in_bytes {
    @bytes[at] = u8(Int(@bytes[at]) + amount)
  } else {
    @cells[at] = W.of(@cells[at].int() + amount)
  }

  loop {
    (at, left) = (@size + (at >> group_bits), left >> group_bits)
    @cells[at] = W.of(@cells[at].int() + amount)
    if left <= 2 * group_size { return }
  }
}

// Adds up the first `count` counters of a stretch.
pub inline fn Counters.total(self, stretch: Stretch, count: Size) -> Int {
  var total = 0, start = stretch.first, end = start + count, is_in_bytes = stretch.is_in_bytes
  while end - start > 2 * group_size {
    total += @sum(start, start.round_up(group_size), is_in_bytes)
    total += @sum(end & -group_size, end, is_in_bytes)
    (start, end) = (@size + start.ceil_div(group_size), @size + (end >> group_bits))
    is_in_bytes = false
  }

  total + @sum(start, end, is_in_bytes)
}

inline fn Counters.sum(self, start: Size, end: Size, is_in_bytes: Bool) -> Int {
  var total = 0
  if is_in_bytes {
    for at in start..end by group_size {
      (bytes, wanted) = (@bytes[at..at + group_size], u8(min(end - at, group_size)))
      var sum: u16 = 0
      for lane in 0..group_size {
        sum += if u8(lane) < wanted { bytes[lane] } else { 0 }
      }

      total += sum
    }
  } else {
    for at in start..end by 32 {
      (cells, wanted) = (@cells[at..at + 32], i32(end - at))
      var sum = 0
      for lane in 0..32 {
        sum += if i32(lane) < wanted { cells[lane].int() } else { 0 }
      }

      total += sum
    }
  }

  total
}
