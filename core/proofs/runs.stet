// Runs as sets of places.
part of runs

pub const place_limit: Int = u32.max_value()

pub spec fn holds(runs: [Run], place: Int) -> Bool {
  opaque

  claim if result { 0 <= place < place_limit and runs.size > 0 }

  any run in runs { run.start <= place < run.end }
}

pub spec fn are_sorted(runs: [Run]) -> Bool {
  opaque
  every at, run in runs {
    run.start < run.end and every other in 0..at { runs[other].end <= run.start }
  }
}

// How many of the places from `start` up to `end` the runs hold.
pub spec fn held(runs: [Run], start: Int, end: Int) -> Int {
  opaque

  decreases max(end - start, 0)
  claim 0 <= result <= max(end - start, 0)

  if end <= start { 0 } else { held(runs, start, end - 1) + Int(holds(runs, end - 1)) }
}

pub spec fn size_of(runs: [Run]) -> Int { held(runs, 0, place_limit) }

pub spec fn top_of(runs: [Run]) -> Int { runs.first()?.start else 0 }

// The place that has `count` others before it.
pub spec fn nth_place(runs: [Run], count: Int) -> Int {
  opaque
  nth_before(runs, count, place_limit)
}

spec fn nth_before(runs: [Run], count: Int, end: Int) -> Int {
  opaque

  claim if 0 <= count < held(runs, 0, end) {
    holds(runs, result) and held(runs, 0, result) == count
  }

  unfold held(runs, 0, end)
  if end <= 0 or held(runs, 0, end - 1) <= count {
    end - 1
  } else {
    nth_before(runs, count, end - 1)
  }
}

pub proof fn finds_nth(runs: [Run], count: Int) {
  require 0 <= count < size_of(runs)
  claim holds(runs, nth_place(runs, count)) and held(runs, 0, nth_place(runs, count)) == count

  unfold nth_place(runs, count)
}

pub proof fn is_nth(runs: [Run], place: Int) {
  require holds(runs, place)
  claim held(runs, 0, place) < size_of(runs) and nth_place(runs, held(runs, 0, place)) == place

  keeps_order(runs, place, place_limit)
  finds_nth(runs, held(runs, 0, place))
  keeps_order(runs, place, nth_place(runs, held(runs, 0, place)))
  keeps_order(runs, nth_place(runs, held(runs, 0, place)), place)
}

pub proof fn keeps_order(runs: [Run], place: Int, end: Int) {
  require holds(runs, place), end >= 0
  claim (place < end) == (held(runs, 0, place) < held(runs, 0, end))

  unfold held(runs, 0, place + 1)
  if place < end { held_splits(runs, 0, place + 1, end) } else { held_splits(runs, 0, end, place) }
}

pub proof fn held_splits(runs: [Run], start: Int, middle: Int, end: Int) {
  require start <= middle <= end
  decreases end - middle
  claim held(runs, start, end) == held(runs, start, middle) + held(runs, middle, end)

  unfold held(runs, start, end)
  unfold held(runs, middle, end)
  if middle < end { held_splits(runs, start, middle, end - 1) }
}

pub proof fn holds_none(runs: [Run], start: Int, end: Int) {
  require every place in start..end { not holds(runs, place) }
  decreases max(end - start, 0)
  claim held(runs, start, end) == 0

  unfold held(runs, start, end)
  if start < end { holds_none(runs, start, end - 1) }
}

pub proof fn starts_at_top(runs: [Run]) {
  require are_sorted(runs), runs.size > 0
  claim holds(runs, top_of(runs)) and every place in 0..top_of(runs) { not holds(runs, place) }
  claim nth_place(runs, 0) == top_of(runs) and size_of(runs) > 0

  unfold are_sorted(runs)
  holds_none(runs, 0, top_of(runs))
  is_nth(runs, top_of(runs))
}

proof fn held_grows(before: [Run], after: [Run], from: [Run], range: Run, end: Int) {
  require every place in 0..end {
    Int(holds(after, place))
      == Int(holds(before, place)) + Int(holds(from, place) and range.start <= place < range.end)
  }

  claim held(after, 0, end) == held(before, 0, end) + held(from, range.start, min(range.end, end))

  unfold held(after, 0, end)
  unfold held(before, 0, end)
  unfold held(from, range.start, end)
  if end > 0 { held_grows(before, after, from, range, end - 1) }
}

proof fn holds_next(runs: [Run], at: Int, place: Int) {
  require are_sorted(runs), 0 <= at < runs.size
  claim Int(holds(runs[..at + 1], place))
    == Int(holds(runs[..at], place)) + Int(runs[at].start <= place < runs[at].end)

  unfold are_sorted(runs)
}

spec fn overlap(runs: [Run], start: Int, end: Int) -> Int {
  runs.sum(run => max(min(Int(run.end), end) - max(Int(run.start), start), 0))
}

proof fn overlap_grows(runs: [Run], count: Int, start: Int, place: Int) {
  require are_sorted(runs), 0 <= count <= runs.size, start <= place
  claim overlap(runs[..count], start, place + 1)
    == overlap(runs[..count], start, place) + Int(holds(runs[..count], place))

  if count > 0 {
    overlap_grows(runs, count - 1, start, place)
    holds_next(runs, count - 1, place)
  }
}

proof fn overlap_is_held(runs: [Run], start: Int, end: Int) {
  require are_sorted(runs)
  decreases max(end - start, 0)
  claim overlap(runs, start, end) == held(runs, start, end)

  unfold held(runs, start, end)
  if start < end {
    overlap_is_held(runs, start, end - 1)
    overlap_grows(runs, runs.size, start, end - 1)
  }
}

pub proof fn counts_up_to(runs: [Run], at: Int, place: Int) {
  require are_sorted(runs), 0 <= at < runs.size, runs[at].start <= place <= runs[at].end
  claim held(runs, 0, place) == runs[..at].sum(run => run.end - run.start) + place - runs[at].start
  claim place == runs[at].end or holds(runs, place)

  unfold are_sorted(runs)
  overlap_is_held(runs, 0, place)
  prove overlap(runs[..at], 0, place) == runs[..at].sum(run => run.end - run.start)
  prove overlap(runs[at + 1..], 0, place) == 0
}

pub proof fn counts_all(runs: [Run]) {
  require are_sorted(runs)
  claim size_of(runs) == runs.sum(run => run.end - run.start)

  unfold are_sorted(runs)
  overlap_is_held(runs, 0, place_limit)
}

pub proof fn is_held(runs: [Run], start: Int, place: Int, end: Int) {
  require start <= place < end
  claim held(runs, start, end)
    == held(runs, start, place) + Int(holds(runs, place)) + held(runs, place + 1, end)

  held_splits(runs, start, place + 1, end)
  unfold held(runs, start, place + 1)
}
