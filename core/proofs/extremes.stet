// Why the summaries of an ExtremesTable never go stale.
part of extremes

// `sign` is 1 for the nearest and -1 for the farthest.
pub spec fn Extremes.rank(self, sign: Int) -> Int {
  exact<W>(if sign > 0 { @nearest } else { @farthest })
}

pub spec fn ExtremesTable.rank(self, cell: Int, sign: Int) -> Int {
  if 0 <= cell < @cells.size { @cells[cell].rank(sign) } else { absent_rank(W.bits) }
}

pub spec fn ExtremesTable.has_cell_of(self, other: ExtremesTable<W>, cell: Int) -> Bool {
  @rank(cell, 1) == other.rank(cell, 1) and @rank(cell, -1) == other.rank(cell, -1)
}

pub spec fn ExtremesTable.least(self, start: Int, end: Int, sign: Int) -> Int {
  decreases max(end - start, 0)
  claim result <= absent_rank(W.bits)

  if end <= start {
    absent_rank(W.bits)
  } else {
    min(@least(start, end - 1, sign), @rank(end - 1, sign))
  }
}

pub spec fn are_same_or_apart(
  start: Int,
  end: Int,
  first_part: Int,
  end_part: Int,
  part: Int,
) -> Bool {
  start == first_part and end == end_part or not start <= part < end
}

spec fn ExtremesTable.tower(self, start: Int, end: Int) -> Tower {
  Tower { size: @size, width: group_size, least: 2 * group_size, start, end }
}

spec fn ExtremesTable.group_of(self, summary: Int) -> Int { (summary - @size) * group_size }

spec fn ExtremesTable.is_summary(self, cell: Int) -> Bool {
  opaque
  start = @group_of(cell)
  @rank(cell, 1) == @least(start, start + group_size, 1)
    and @rank(cell, -1) == @least(start, start + group_size, -1)
}

// Whether the summaries of these parts are up to date.
pub spec fn ExtremesTable.is_summed(self, first: Int, end: Int) -> Bool {
  opaque
  every cell: Int {
    if cell >= @size and @tower(first, end).has(cell) { @is_summary(cell) }
  }
}

// The same, apart from the summary of a cell that has just changed, which is on a known floor.
spec fn ExtremesTable.is_summed_up_to(
  self,
  first_part: Int,
  end_part: Int,
  changed: Int,
  start: Int,
  end: Int,
) -> Bool {
  opaque
  tower = @tower(first_part, end_part)
  (if tower.has(changed) { tower.from(changed) == @tower(start, end) }) and every cell: Int {
    if cell >= @size and tower.has(cell) and cell != tower.summary_of(changed) { @is_summary(cell) }
  }
}

pub proof fn ExtremesTable.is_all_absent(self, start: Int, end: Int) {
  spec absent = absent_rank(W.bits)

  require every cell in start..end { @rank(cell, 1) == absent and @rank(cell, -1) == absent }
  decreases max(end - start, 0)

  claim @least(start, end, 1) == absent and @least(start, end, -1) == absent

  if start < end { @is_all_absent(start, end - 1) }
}

pub proof fn ExtremesTable.has_least_of(self, other: ExtremesTable<W>, start: Int, end: Int) {
  require every cell in start..end { @has_cell_of(other, cell) }
  decreases max(end - start, 0)
  claim @least(start, end, 1) == other.least(start, end, 1)
    and @least(start, end, -1) == other.least(start, end, -1)

  if start < end { @has_least_of(other, start, end - 1) }
}

spec fn ExtremesTable.differs_only_at(self, before: ExtremesTable<W>, changed: Int) -> Bool {
  @size == before.size
    and @cells.size == before.cells.size
    and every at, cell in @cells { at == changed or cell == before.cells[at] }
}

proof fn ExtremesTable.keeps_summary(self, before: ExtremesTable<W>, changed: Size, cell: Int) {
  require @differs_only_at(before, changed), before.is_summary(cell)
  require @has_cell_of(before, changed) or cell != changed and cell != @size + changed / group_size
  claim @is_summary(cell)

  @has_least_of(before, @group_of(cell), @group_of(cell) + group_size)
}

proof fn ExtremesTable.may_stop(self, changed: Size, start: Int, end: Int) {
  spec floor = @tower(start, end)
  claim floor.is_tall() and floor.above().start <= floor.summary_of(changed) < floor.above().end
    or every a: Size {
      every b: Size {
        if @is_summed_up_to(a, b, changed, start, end) and b <= @size { @is_summed(a, b) }
      }
    }

  if not (floor.is_tall()
      and floor.above().start <= floor.summary_of(changed) < floor.above().end) {
    prove every a: Size {
      every b: Size {
        if @is_summed_up_to(a, b, changed, start, end) and b <= @size { @is_summed(a, b) }
      }
    } by {
      @tower(a, b).climbs(changed)
    }
  }
}

proof fn ExtremesTable.passes_up(
  self,
  before: ExtremesTable<W>,
  changed: Size,
  start: Int,
  end: Int,
) {
  spec above = @tower(start, end).above()
  spec summary = @size + changed / group_size
  spec group = @group_of(summary)

  require @differs_only_at(before, summary), group + group_size <= summary < @cells.size
  require @rank(summary, 1) == before.least(group, group + group_size, 1)
  require @rank(summary, -1) == before.least(group, group + group_size, -1)

  claim every a: Size {
    every b: Size {
      if before.is_summed_up_to(a, b, changed, start, end) and b <= @size {
        @is_summed_up_to(a, b, summary, above.start, above.end)
          and if @has_cell_of(before, summary) { @is_summed(a, b) }
      }
    }
  } by {
    @has_least_of(before, group, group + group_size)
    @tower(a, b).climbs(changed)
    prove every cell: Int {
      if cell >= @size
          and @tower(a, b).has(cell)
          and (@has_cell_of(before, summary) or cell != @size + summary / group_size) {
        @is_summary(cell)
      }
    } by {
      @keeps_summary(before, summary, cell)
    }
  }
}

pub proof fn ExtremesTable.is_summed_inside(
  self,
  first_part: Int,
  end_part: Int,
  start: Int,
  end: Int,
) {
  require @is_summed(first_part, end_part), 0 <= first_part <= start, end <= end_part <= @size
  claim @is_summed(start, end)

  prove every cell: Int {
    if cell >= @size and @tower(start, end).has(cell) { @is_summary(cell) }
  } by {
    @tower(start, end).is_inside(@tower(first_part, end_part), cell)
  }
}

proof fn ExtremesTable.splits(self, start: Int, middle: Int, end: Int, sign: Int) {
  require start <= middle <= end
  decreases end - middle
  claim @least(start, end, sign) == min(@least(start, middle, sign), @least(middle, end, sign))

  if middle < end { @splits(start, middle, end - 1, sign) }
}

proof fn ExtremesTable.sums_up(self, start: Int, end: Int, sign: Int) {
  require sign.abs() == 1, start <= end, every cell in start..end { @is_summary(cell) }
  decreases end - start
  claim @least(start, end, sign) == @least(@group_of(start), @group_of(end), sign)

  if start < end {
    @sums_up(start, end - 1, sign)
    @splits(@group_of(start), @group_of(end - 1), @group_of(end), sign)
  }
}

proof fn ExtremesTable.rises(self, start: Size, end: Size, sign: Int) {
  spec above = @tower(start, end).above()
  spec low = @group_of(above.start)
  spec high = @group_of(above.end)

  require sign.abs() == 1, @is_summed(start, end), @tower(start, end).is_tall()

  claim @is_summed(above.start, above.end)
  claim @least(start, end, sign) == min(
    min(@least(start, low, sign), @least(high, end, sign)),
    @least(above.start, above.end, sign),
  )

  unfold @is_summed(start, end)

  @sums_up(above.start, above.end, sign)
  @splits(start, low, end, sign)
  @splits(low, high, end, sign)
}

pub proof fn ExtremesTable.improves(
  self,
  before: ExtremesTable<W>,
  start: Int,
  part: Int,
  end: Int,
  sign: Int,
) {
  require sign.abs() == 1, start <= part < end, @rank(part, sign) <= before.rank(part, sign)
  require every cell in start..end { cell == part or @has_cell_of(before, cell) }
  decreases end - part
  claim @least(start, end, sign) == min(before.least(start, end, sign), @rank(part, sign))

  if part < end - 1 { @improves(before, start, part, end - 1, sign) }
}
