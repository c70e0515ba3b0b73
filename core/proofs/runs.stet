// Runs as sets of places.
part of runs

pub const place_limit: Int = u32.max_value()

pub spec fn holds(runs: [Run], place: Int) -> Bool {
  opaque

  claim if result { 0 <= place < place_limit and runs.size > 0 }

  any run in runs { run.start <= place < run.end }
}

pub spec fn are_sorted(runs: [Run]) -> Bool {
  opaque
  every at, run in runs {
    run.start < run.end and every other in 0..at { runs[other].end <= run.start }
  }
}

// How many of the places from `start` up to `end` the runs hold.
pub spec fn held(runs: [Run], start: Int, end: Int) -> Int {
  opaque

  decreases max(end - start, 0)
  claim 0 <= result <= max(end - start, 0)

  if end <= start { 0 } else { held(runs, start, end - 1) + Int(holds(runs, end - 1)) }
}

pub spec fn size_of(runs: [Run]) -> Int { held(runs, 0, place_limit) }

pub spec fn top_of(runs: [Run]) -> Int { runs.first()?.start else 0 }

// The place that has `count` others before it.
pub spec fn nth_place(runs: [Run], count: Int) -> Int {
  opaque
  nth_before(runs, count, place_limit)
}

spec fn nth_before(runs: [Run], count: Int, end: Int) -> Int {
  opaque

  claim if 0 <= count < held(runs, 0, end) {
    holds(runs, result) and held(runs, 0, result) == count
  }

  unfold held(runs, 0, end)
  if end <= 0 or held(runs, 0, end - 1) <= count {
    end - 1
  } else {
    nth_before(runs, count, end - 1)
  }
}

pub proof fn is_nth(runs: [Run], place: Int) {
  require holds(runs, place)
  claim held(runs, 0, place) < size_of(runs) and nth_place(runs, held(runs, 0, place)) == place
}

pub proof fn keeps_order(runs: [Run], place: Int, end: Int) {
  require holds(runs, place), end >= 0
  claim (place < end) == (held(runs, 0, place) < held(runs, 0, end))
}

pub proof fn held_splits(runs: [Run], start: Int, middle: Int, end: Int) {
  require start <= middle <= end
  decreases end - middle
  claim held(runs, start, end) == held(runs, start, middle) + held(runs, middle, end)

  if middle < end { held_splits(runs, start, middle, end - 1) }
}

pub proof fn starts_at_top(runs: [Run]) {
  require are_sorted(runs), runs.size > 0
  claim holds(runs, top_of(runs)) and every place in 0..top_of(runs) { not holds(runs, place) }
  claim nth_place(runs, 0) == top_of(runs) and size_of(runs) > 0
}

proof fn held_grows(before: [Run], after: [Run], from: [Run], range: Run, end: Int) {
  require every place in 0..end {
    Int(holds(after, place))
      == Int(holds(before, place)) + Int(holds(from, place) and range.start <= place < range.end)
  }

  claim held(after, 0, end) == held(before, 0, end) + held(from, range.start, min(range.end, end))

  if end > 0 { held_grows(before, after, from, range, end - 1) }
}

spec fn overlap(runs: [Run], start: Int, end: Int) -> Int {
  runs.sum(run => max(min(Int(run.end), end) - max(Int(run.start), start), 0))
}

proof fn overlap_is_held(runs: [Run], start: Int, end: Int) {
  require are_sorted(runs)
  decreases max(end - start, 0)
  claim overlap(runs, start, end) == held(runs, start, end)

  if start < end { overlap_is_held(runs, start, end - 1) }
}

pub proof fn counts_up_to(runs: [Run], at: Int, place: Int) {
  require are_sorted(runs), 0 <= at < runs.size, runs[at].start <= place <= runs[at].end
  claim held(runs, 0, place) == runs[..at].sum(run => run.end - run.start) + place - runs[at].start
  claim place == runs[at].end or holds(runs, place)

  overlap_is_held(runs, 0, place)
  prove overlap(runs[..at], 0, place) == runs[..at].sum(run => run.end - run.start)
}

pub proof fn counts_all(runs: [Run]) {
  require are_sorted(runs)
  claim size_of(runs) == runs.sum(run => run.end - run.start)

  overlap_is_held(runs, 0, place_limit)
}

pub proof fn is_held(runs: [Run], start: Int, place: Int, end: Int) {
  require start <= place < end
  claim held(runs, start, end)
    == held(runs, start, place) + Int(holds(runs, place)) + held(runs, place + 1, end)
}
