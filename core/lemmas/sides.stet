// How the number of marks in a range of slots changes, and where it can stop being counted.
part of sides

proof fn one_side_changes(forks: Forks, before: SlotSet, after: SlotSet, changed: Int, slot: Int) {
  require 0 <= changed < forks.starts.size - 1,
    forks.starts[changed] <= slot < forks.starts[changed + 1]
  require every other: Int { other == slot or before.holds(other) == after.holds(other) }

  spec difference = Int(after.holds(slot)) - Int(before.holds(slot))
  claim every side in 0..forks.starts.size - 1 {
    after.count_in(forks.start_of(side), forks.start_of(side + 1))
      == before.count_in(forks.start_of(side), forks.start_of(side + 1))
        + if side == changed { difference } else { 0 }
  } by {
    one_slot_changes(before, after, slot, forks.start_of(side), forks.start_of(side + 1))
  }
}

proof fn one_slot_changes(before: SlotSet, after: SlotSet, slot: Int, start: Int, end: Int) {
  require every other in start..end { other == slot or before.holds(other) == after.holds(other) }
  claim after.count_in(start, end) - before.count_in(start, end)
    == if start <= slot < end { Int(after.holds(slot)) - Int(before.holds(slot)) } else { 0 }
}

// If the marks in reach are exactly those before `middle`, counting those is enough.
proof fn count_stops_at(sides: Sides, start: Int, middle: Int, end: Int, reach: Int) {
  require start <= middle
  claim if every slot in start..end {
    sides.is_in_reach(slot, reach) == (sides.marked.holds(slot) and slot < middle)
  } {
    sides.count_in_reach(start, end, reach) == sides.marked.count_in(start, min(middle, end))
  }
}
