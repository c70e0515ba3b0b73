// A connected part of the tree is a subtree with a few smaller subtrees cut out of it. So it's a
// few runs of the preorder, and can be measured and split without visiting its nodes.

// The places from `start` up to `end`. A list of runs is kept in order.
pub data Run { start: u32, end: u32 }

// Counts the places of these runs that are also in `range`.
pub fn count_in(runs: [Run], range: Run) -> Int {
  runs.sum(run => max(Int(min(run.end, range.end)) - max(run.start, range.start), 0))
}

pub fn count_before(runs: [Run], place: u32) -> Int { count_in(runs, Run { start: 0, end: place }) }

pub fn Run.has(self, place: u32) -> Bool { (@start <= place) & (place < @end) }

// Returns the place that has `count` others before it.
pub fn place_after(runs: [Run], count: Int) -> u32 {
  var left = count
  for run in runs {
    if left < run.end - run.start { return run.start + u32(left) }
    left -= run.end - run.start
  }

  panic("the runs have more than {count} places")
}

// Adds the places of `from` that are in `range`, none of which may be in `runs` already.
pub fn add_from(edit runs: List<Run>, from: [Run], range: Run) {
  for run in from {
    (start, end) = (max(run.start, range.start), min(run.end, range.end))
    if start >= end { continue }

    var at = runs.size
    while at > 0 and runs[at - 1].start > start { at -= 1 }
    if at > 0 and runs[at - 1].end == start {
      runs[at - 1].end = end
    } else {
      runs.insert(at, Run { start, end })
    }
  }
}
