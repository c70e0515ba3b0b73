// Counters in stretches, where any run within one stretch can be added up in logarithmic time.

const group_bits = 5
const group_size = 1 << group_bits

// The first `size` cells are the counters. Each group of cells has its total at `size` plus the
// group's number, and totals are grouped in turn. Those of totals are only kept up in long
// stretches.
pub type Counters { cells: List<u32>, size: Size }

pub fn Counters.zeros(count: Size) -> Counters {
  size = count.round_up(group_size)
  Counters { cells: List.filled(size + size / (group_size - 1) + group_size, u32(0)), size }
}

pub fn Counters.at(self, at: Int) -> Int { @cells[at] }

// Adds to the counter at `offset` in the stretch of `count` that begins at `first`.
pub inline fn Counters.add(edit self, first: Size, count: u32, offset: Int, amount: i8) {
  at = first + offset
  @cells[at] = u32(Int(@cells[at]) + amount)
  total = @size + (at >> group_bits)
  @cells[total] = u32(Int(@cells[total]) + amount)
  if count > 2 * group_size * group_size { @add_higher(count, at, amount) }
}

inline fn Counters.add_higher(edit self, count: u32, counter: Size, amount: i8) {
  var at = @size + (counter >> group_bits), left = count >> group_bits
  while left > 2 * group_size {
    (at, left) = (@size + (at >> group_bits), left >> group_bits)
    @cells[at] = u32(Int(@cells[at]) + amount)
  }
}

// Adds up the counters from `first` up to `last`, which have to be in one stretch.
pub inline fn Counters.total(self, first: Size, last: Size) -> Int {
  var total = 0, start = first, end = last
  while end - start > 2 * group_size {
    total += @sum(start, start.round_up(group_size)) + @sum(end - end % group_size, end)
    (start, end) = (@size + start.ceil_div(group_size), @size + end / group_size)
  }

  total + @sum(start, end)
}

// This reads whole vectors, which is why there are spare cells at the end.
inline fn Counters.sum(self, start: Size, end: Size) -> Int {
  var total = 0
  for at in start..end by group_size {
    (cells, wanted) = (@cells[at..at + group_size], i32(end - at))
    var sum: u64 = 0
    for lane in 0..group_size {
      sum += if i32(lane) < wanted { cells[lane] } else { 0 }
    }

    total += Int(sum)
  }

  total
}
