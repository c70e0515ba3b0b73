// Why the totals of a stretch never go stale.
part of counters

pub spec fn Stretch.end(self) -> Int { @first + @count }

pub spec fn Stretch.is_same_or_apart(self, changed: Stretch, counter: Int, size: Int) -> Bool {
  @end() <= size and (self == changed or not @first <= counter < @end())
}

pub spec fn Counters.value(self, at: Int, is_in_bytes: Bool) -> Int {
  if is_in_bytes and at < @size { return @bytes.get(at) else 0 }
  if 0 <= at < @cells.size { @cells[at].int() } else { 0 }
}

// Whether the byte and the cell at `at` are as they were, apart from an amount added to one
// counter.
pub spec fn Counters.has_value_of(
  self,
  before: Counters<W>,
  at: Int,
  changed: Int,
  is_in_bytes: Bool,
  amount: Int,
) -> Bool {
  @value(at, is_in_bytes)
      == before.value(at, is_in_bytes) + (if at == changed { amount } else { 0 })
    and (at == changed or @value(at, not is_in_bytes) == before.value(at, not is_in_bytes))
}

pub spec fn Counters.exact_sum(self, start: Int, end: Int, is_in_bytes: Bool) -> Int {
  decreases max(end - start, 0)

  claim result >= 0

  if end <= start {
    0
  } else {
    @exact_sum(start, end - 1, is_in_bytes) + @value(end - 1, is_in_bytes)
  }
}

spec fn Counters.tower(self, start: Int, end: Int) -> Tower {
  Tower { size: @size, width: group_size, least: 2 * group_size + 1, start, end }
}

spec fn Counters.group_of(self, total: Int) -> Int { (total - @size) * group_size }

// How much a total falls short of its group's.
spec fn Counters.shortfall(self, total: Int, is_in_bytes: Bool) -> Int {
  opaque
  @exact_sum(@group_of(total), @group_of(total + 1), is_in_bytes) - @value(total, is_in_bytes)
}

spec fn Counters.has_totals(self, start: Int, end: Int, is_in_bytes: Bool) -> Bool {
  opaque
  every at: Int {
    if at >= @size and @tower(start, end).has(at) { @shortfall(at, is_in_bytes) == 0 }
  }
}

pub spec fn Counters.is_summed(self, stretch: Stretch) -> Bool {
  opaque
  @has_totals(stretch.first, stretch.end(), stretch.is_in_bytes)
}

// The same, apart from the total of a cell that has just changed, on a floor no wider than `width`.
spec fn Counters.is_summed_up_to(
  self,
  stretch: Stretch,
  changed: Int,
  width: Int,
  amount: Int,
) -> Bool {
  opaque
  tower = @tower(stretch.first, stretch.end())
  floor = tower.from(changed)
  (if tower.has(changed) {
    floor.end - floor.start <= width
      and @exact_sum(floor.start, floor.end, stretch.is_in_bytes) <= W.most
  })
    and every at: Int {
      if at >= @size and tower.has(at) {
        @shortfall(at, stretch.is_in_bytes)
          == if at == tower.summary_of(changed) { amount } else { 0 }
      }
    }
}

proof fn Counters.sums_alike(self, start: Int, end: Int) {
  decreases max(end - start, 0)
  claim start < @size or @exact_sum(start, end, true) == @exact_sum(start, end, false)

  if start < end { @sums_alike(start, end - 1) }
}

proof fn Counters.sums_change(
  self,
  before: Counters<W>,
  start: Int,
  end: Int,
  is_in_bytes: Bool,
  changed: Int,
  amount: Int,
) {
  require every at in start..end {
    @value(at, is_in_bytes)
      == before.value(at, is_in_bytes) + if at == changed { amount } else { 0 }
  }

  decreases max(end - start, 0)
  claim @exact_sum(start, end, is_in_bytes)
    == before.exact_sum(start, end, is_in_bytes) + if start <= changed < end { amount } else { 0 }

  if start < end {
    @sums_change(before, start, end - 1, is_in_bytes, changed, amount)
  }
}

proof fn Counters.changes_one(
  self,
  before: Counters<W>,
  stretch: Stretch,
  counter: Size,
  amount: Int,
) {
  require @size == before.size, counter < @size, @cells.size == before.cells.size
  require before.exact_sum(stretch.first, stretch.end(), stretch.is_in_bytes) + amount <= W.most
  require every at in 0..max(@size, @cells.size) {
    @has_value_of(before, at, counter, stretch.is_in_bytes, amount)
  }

  claim every other: Stretch {
    if before.is_summed(other) and other.is_same_or_apart(stretch, counter, @size) {
      @is_summed_up_to(other, counter, stretch.count, amount)
    }
  } by {
    tower = @tower(other.first, other.end())
    tower.climbs(counter)
    if other == stretch {
      @sums_change(before, other.first, other.end(), other.is_in_bytes, counter, amount)
    }

    prove every at: Int {
      if at >= @size and tower.has(at) {
        @shortfall(at, other.is_in_bytes)
          == if at == tower.summary_of(counter) { amount } else { 0 }
      }
    } by {
      @sums_change(before, @group_of(at), @group_of(at + 1), other.is_in_bytes, counter, amount)
    }
  }
}

proof fn Counters.passes_up(self, before: Counters<W>, changed: Int, width: Size, amount: Int) {
  spec total = @size + changed / group_size
  spec wanted = before.value(total, false) + amount

  require changed >= 0, @size == before.size, @bytes == before.bytes, total < @cells.size
  require @cells == before.cells.with_item_at(total, @cells[total])
  require if 0 <= wanted <= W.most { @value(total, false) == wanted }

  claim every other: Stretch {
    if before.is_summed_up_to(other, changed, width, amount) and other.end() <= @size {
      @is_summed_up_to(other, total, width / group_size, amount)
    }
  } by {
    (tower, is_in_bytes) = (@tower(other.first, other.end()), other.is_in_bytes)
    (floor, above) = (tower.from(changed), tower.from(changed).above())
    added = @value(total, false) - before.value(total, false)
    tower.climbs(changed)
    tower.climbs(total)
    prove if tower.has(total) { added == amount } by {
      unfold before.shortfall(total, is_in_bytes)
      before.sums_less(floor.start, @group_of(total), @group_of(total + 1), floor.end, is_in_bytes)
    }

    prove every at: Int {
      if at >= @size and tower.has(at) {
        @shortfall(at, is_in_bytes) == if at == tower.summary_of(total) { amount } else { 0 }
      }
    } by {
      @sums_change(before, @group_of(at), @group_of(at + 1), is_in_bytes, total, added)
    }

    prove if tower.has(total) { @exact_sum(above.start, above.end, is_in_bytes) <= W.most } by {
      prove every at in above.start..above.end { @shortfall(at, is_in_bytes) == 0 } by {
        tower.has_floor(total, at)
      }

      @sums_up(above.start, above.end, is_in_bytes)
      @sums_less(floor.start, @group_of(above.start), @group_of(above.end), floor.end, is_in_bytes)
      @sums_change(before, floor.start, floor.end, is_in_bytes, total, added)
    }
  }
}

proof fn Counters.sums_less(self, start: Int, from: Int, to: Int, end: Int, is_in_bytes: Bool) {
  require start <= from <= to <= end
  claim @exact_sum(from, to, is_in_bytes) <= @exact_sum(start, end, is_in_bytes)
}

proof fn Counters.may_stop(self, changed: Int, width: Int, amount: Int) {
  require changed >= 0, width <= 2 * group_size
  claim every other: Stretch {
    if @is_summed_up_to(other, changed, width, amount) and other.end() <= @size {
      @is_summed(other)
    }
  } by {
    @tower(other.first, other.end()).climbs(changed)
  }
}

proof fn Counters.is_summed_inside(self, stretch: Stretch, end: Int) {
  require @is_summed(stretch), end <= stretch.end() <= @size
  claim @has_totals(stretch.first, end, stretch.is_in_bytes)

  prove every at: Int {
    if at >= @size and @tower(stretch.first, end).has(at) {
      @shortfall(at, stretch.is_in_bytes) == 0
    }
  } by {
    @tower(stretch.first, end).is_inside(@tower(stretch.first, stretch.end()), at)
  }
}

proof fn Counters.splits(self, start: Int, middle: Int, end: Int, is_in_bytes: Bool) {
  require start <= middle <= end
  decreases end - middle
  claim @exact_sum(start, end, is_in_bytes)
    == @exact_sum(start, middle, is_in_bytes) + @exact_sum(middle, end, is_in_bytes)

  if middle < end { @splits(start, middle, end - 1, is_in_bytes) }
}

proof fn Counters.sums_up(self, start: Int, end: Int, is_in_bytes: Bool) {
  require start <= end, every at in start..end { @shortfall(at, is_in_bytes) == 0 }
  decreases end - start
  claim @exact_sum(start, end, is_in_bytes)
    == @exact_sum(@group_of(start), @group_of(end), is_in_bytes)

  if start < end {
    @sums_up(start, end - 1, is_in_bytes)
    @splits(@group_of(start), @group_of(end - 1), @group_of(end), is_in_bytes)
  }
}

proof fn Counters.rises(self, start: Size, end: Int, is_in_bytes: Bool) {
  spec above = @tower(start, end).above()
  spec low = @group_of(above.start)
  spec high = @group_of(above.end)

  require @has_totals(start, end, is_in_bytes), @tower(start, end).is_tall(), end <= Int.max_value()

  claim @has_totals(above.start, above.end, is_in_bytes)
  claim @exact_sum(start, end, is_in_bytes)
    == @exact_sum(start, low, is_in_bytes)
      + @exact_sum(above.start, above.end, is_in_bytes)
      + @exact_sum(high, end, is_in_bytes)

  @sums_up(above.start, above.end, is_in_bytes)
  @splits(start, low, end, is_in_bytes)
}
