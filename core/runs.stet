// A connected part of the tree is a subtree with a few smaller subtrees cut out of it. So it's a
// few runs of the preorder, and can be measured and split without visiting its nodes.

part proofs/runs

// The places from `start` up to `end`. A list of runs is kept in order.
pub data Run { start: u32, end: u32 }

// Counts the places of these runs that are also in `range`.
pub fn count_in(runs: [Run], range: Run) -> Int {
  proved require are_sorted(runs)
  claim result == held(runs, range.start, range.end)

  var count = 0
  for at, run in runs {
    invariant 0 <= count <= (runs.get(at - 1)?.end else 0)

    count += max(Int(min(run.end, range.end)) - max(run.start, range.start), 0)
  }

  proof overlap_is_held(runs, range.start, range.end)
  count
}

pub fn count_before(runs: [Run], place: u32) -> Int {
  proved require are_sorted(runs)

  count_in(runs, Run { start: 0, end: place })
}

pub fn Run.has(self, place: u32) -> Bool { (@start <= place) & (place < @end) }

// Returns the place that has `count` others before it.
pub fn place_after(runs: [Run], count: Size) -> u32 {
  proved require are_sorted(runs) and count < size_of(runs)
  claim holds(runs, result) and held(runs, 0, result) == count

  var left = count
  for at, run in runs {
    invariant left == count - runs[..at].sum(done => done.end - done.start)

    if left < run.end - run.start {
      proof counts_up_to(runs, at, run.start + left)
      return run.start + u32(left)
    }

    left -= run.end - run.start
  }

  proof counts_all(runs)
  panic("the runs have more than {count} places")
}

// Adds the places of `from` that are in `range`, none of which may be in `runs` already.
pub fn add_from(edit runs: List<Run>, from: [Run], range: Run) {
  proved require are_sorted(runs) and are_sorted(from)
  proved require every place in Int(range.start)..range.end {
    not (holds(runs, place) and holds(from, place))
  }

  claim are_sorted(runs) and size_of(runs) == size_of(old runs) + held(from, range.start, range.end)
  claim every place in 0..place_limit {
    holds(runs, place)
      == (holds(old runs, place) or holds(from, place) and range.start <= place < range.end)
  }

  for run in from {
    (start, end) = (max(run.start, range.start), min(run.end, range.end))
    if start < end { add_run(edit runs, start, end) }
  }

  proof held_grows(old runs, runs, from, range, place_limit)
}

inline fn add_run(edit runs: List<Run>, start: u32, end: u32) {
  proved require are_sorted(runs) and start < end
  proved require every place in Int(start)..end { not holds(runs, place) }
  claim are_sorted(runs)
  claim every place in 0..place_limit {
    holds(runs, place) == (holds(old runs, place) or start <= place < end)
  }

  prove every run in runs { run.end <= start or end <= run.start } by {
    prove holds(runs, max(run.start, start))
  }

  var at = runs.size
  while at > 0 and runs[at - 1].start > start { at -= 1 }

  if at > 0 and runs[at - 1].end == start {
    runs[at - 1].end = end
  } else {
    runs.insert(at, Run { start, end })
  }
}
