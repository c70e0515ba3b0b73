// A list of counts with running totals (a Fenwick tree). Each call takes logarithmic time.
part lemmas/counts

// Cell i holds the total of the counts from first_covered(i) to i, inclusive.
pub type Counts { cells: List<Int>, pub readonly values: ProofOnly<List<Int>> }
  claim @cells.size == @values.size
  claim every value in @values { value >= 0 }
  claim every cell in 0..@cells.size { @cells[cell] == covered_total(@values, cell) }

pub spec fn prefix_total(values: [Int], end: Int) -> Int {
  if end <= 0 or end > values.size { 0 } else { prefix_total(values, end - 1) + values[end - 1] }
}

spec fn covered_total(values: [Int], cell: Size) -> Int {
  prefix_total(values, cell + 1) - prefix_total(values, first_covered(cell))
}

pub fn Counts.zeros(size: Size) -> Counts {
  claim result.values.size == size and every value in result.values { value == 0 }

  cells = List.filled(size, 0)
  prove every end in 0..=size { prefix_total(cells, end) == 0 }
  Counts { cells, values: proof_only(cells) }
}

// Adds to one count, which mustn't go below 0.
pub fn Counts.add(edit self, at: Size, amount: Int) {
  proved require at < @values.size and 0 <= @values[at] + amount <= Int.max_value()
  claim @values == (old @values).with_item_at(at, (old @values)[at] + amount)

  @values = proof_only(@values.with_item_at(at, @values[at] + amount))
  prove every end in 0..=@values.size {
    prefix_total(@values, end) == prefix_total(old @values, end) + if end > at { amount } else { 0 }
  }

  var cell: Int = at
  while cell < @cells.size {
    invariant at <= cell and (cell >= @cells.size or first_covered(cell) <= at)
    invariant every other in 0..@cells.size {
      @cells[other] == covered_total(if other < cell { @values } else { old @values }, other)
    }

    decreases @cells.size - cell

    proof next_covering_skips_none(cell)
    @cells[cell] += amount
    cell = next_covering(cell)
  }
}

pub fn Counts.total_before(self, end: Size) -> Int {
  claim end <= @values.size and result == prefix_total(@values, end)

  var total = 0, left: Int = end
  while left > 0 {
    invariant 0 <= left <= end and (end <= @values.size or left == end)

    // What's been added up and what's left make the whole.
    invariant total + prefix_total(@values, left) == prefix_total(@values, end)
    decreases left

    total += @cells[left - 1]
    left = first_covered(left - 1)
  }

  total
}

// Returns the position of the count that takes the running total past `total`, or the size of the
// list if none does.
pub fn Counts.first_past(self, total: Int) -> Size {
  proved require total >= 0
  claim result <= @values.size and prefix_total(@values, result) <= total
  claim result == @values.size or prefix_total(@values, result + 1) > total

  var at = 0, left = total
  for level in reverse 0..u64(@cells.size).bit_width() {
    invariant 0 <= at <= @cells.size and at % (1 << level) == 0
    invariant 0 <= left == total - prefix_total(@values, at)
    invariant at + (1 << level) > @cells.size or prefix_total(@values, at + (1 << level)) > total

    proof aligned_cell(at, level)
    next = at + (1 << level)
    if next <= @cells.size and @cells[next - 1] <= left {
      left -= @cells[next - 1]
      at = next
    }
  }

  at
}

fn first_covered(cell: Size) -> Size { cell & (cell + 1) }

// The next cell that covers all that this one does.
fn next_covering(cell: Size) -> Int { cell | (cell + 1) }
