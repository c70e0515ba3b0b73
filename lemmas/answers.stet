// How the entries across a fork line up with the slots of its far side.
part of nearestmark

proof fn entries_match_slots(tree: Tree, stop: Stop) {
  spec forks = tree.sides.forks
  spec start = forks.start_of(stop.far_side())
  spec end = forks.start_of(stop.far_side() + 1)
  spec entries = tree.entries_across(stop)
  claim 0 <= start <= end <= forks.nodes.size and entries.size == end - start
  claim every slot in start..end {
    entries[slot - start] == entry_at(forks, slot, stop.distance)
  }

  claim every at, entry in entries { entry == entry_at(forks, start + at, stop.distance) }
}

proof fn counts_match_slots(tree: Tree, stop: Stop, distance: Int) {
  spec forks = tree.sides.forks
  spec start = forks.start_of(stop.far_side())
  spec end = forks.start_of(stop.far_side() + 1)
  spec count = tree.count_among(tree.entries_across(stop), distance)
  claim count == tree.sides.count_in_reach(start, end, distance - stop.distance)
  claim if stop.distance > distance { count == 0 }

  entries_match_slots(tree, stop)
}
