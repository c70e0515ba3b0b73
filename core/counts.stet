// A list of counts with running totals (a Fenwick tree). Each call takes logarithmic time.

// Cell i holds the total of the counts from first_covered(i) to i, inclusive.
pub type Counts { cells: List<Int> }

pub fn Counts.zeros(size: Size) -> Counts { Counts { cells: List.filled(size, 0) } }

// Adds to one count, which mustn't go below 0.
pub fn Counts.add(edit self, at: Size, amount: Int) {
  var cell: Int = at
  while cell < @cells.size {
    @cells[cell] += amount
    cell = next_covering(cell)
  }
}

pub fn Counts.total_before(self, end: Size) -> Int {
  var total = 0, left: Int = end
  while left > 0 {
    total += @cells[left - 1]
    left = first_covered(left - 1)
  }

  total
}

// Returns the position of the count that takes the running total past `total`, or the size of the
// list if none does.
pub fn Counts.first_past(self, total: Int) -> Size {
  var at = 0, left = total
  for level in reverse 0..u64(@cells.size).bit_width() {
    next = at + (1 << level)
    if next <= @cells.size and @cells[next - 1] <= left {
      left -= @cells[next - 1]
      at = next
    }
  }

  at
}

fn first_covered(cell: Size) -> Size { cell & (cell + 1) }

// The next cell that covers all that this one does.
fn next_covering(cell: Size) -> Int { cell | (cell + 1) }
