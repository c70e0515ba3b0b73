// The cells that summarize some others, in a table whose first `size` cells are followed by a
// summary of each group of `width`, and whose summaries are grouped in turn. None of this is
// compiled.

// A tower's lowest floor is the cells from `start` up to `end`. If there are at least `least` of
// those, the next floor has the summary of each group that's wholly among them.
pub spec data Tower { size: Int, width: Int, least: Int, start: Int, end: Int }

pub spec fn Tower.summary_of(self, cell: Int) -> Int { @size + cell / max(@width, 1) }

pub spec fn Tower.is_tall(self) -> Bool {
  @width >= 2
    and @least >= 2 * @width
    and 0 <= @start
    and 0 <= @size
    and @start + @least <= @end <= @summary_of(@start)
}

pub spec fn Tower.above(self) -> Tower {
  Tower { ..self, start: @summary_of(@start + @width - 1), end: @summary_of(@end) }
}

pub spec fn Tower.has(self, cell: Int) -> Bool {
  opaque

  decreases max(cell - @start, 0)
  claim if result { cell >= @start }

  if cell < @end { cell >= @start } else { @is_tall() and @above().has(cell) }
}

// What's left of a tower, from the floor that has this cell.
pub spec fn Tower.from(self, cell: Int) -> Tower {
  opaque

  decreases max(cell - @start, 0)
  claim result == Tower { ..self, start: result.start, end: result.end }
  claim @has(cell) == (result.start <= cell < result.end)
  claim if cell < @end { result == self }

  unfold @has(cell)
  if cell >= @end and @is_tall() { @above().from(cell) } else { self }
}

pub proof fn Tower.climbs(self, cell: Int) {
  spec floor = @from(cell)
  spec summary = @summary_of(cell)

  require cell >= 0, summary >= @end
  decreases max(summary - @start, 0)

  claim @has(summary)
    == (@has(cell) and floor.is_tall() and floor.above().start <= summary < floor.above().end)
  claim if @has(summary) { @from(summary) == floor.above() }

  if @is_tall() {
    if summary >= @above().end { @above().climbs(cell) }
  }
}

pub proof fn Tower.is_inside(self, wider: Tower, cell: Int) {
  require self == Tower { ..wider, start: @start, end: @end },
    0 <= wider.start <= @start,
    @end <= wider.end
  require wider.end <= wider.summary_of(wider.start), @has(cell)
  decreases max(cell - @start, 0)
  claim wider.has(cell)

  if cell >= @end { @above().is_inside(wider.above(), cell) }
}

pub proof fn Tower.has_floor(self, cell: Int, other: Int) {
  require @from(cell).start <= other < @from(cell).end
  decreases max(cell - @start, 0)
  claim @has(other)

  if cell >= @end and @is_tall() { @above().has_floor(cell, other) }
}
