test "runs agree with a plain set of places" (ranges: List<(u8, u8)>) {
  whole = [Run { start: 0, end: 100 }, Run { start: 120, end: 256 }]
  var runs = List<Run>(), places = List<u32>()
  for (start, size) in ranges {
    range = Run { start, end: u32(start) + size % 32 }
    expect count_in(runs, range) == places.count(place => range.has(place))
    if count_in(runs, range) > 0 { continue }

    add_from(edit runs, whole, range)
    for place in range.start..range.end {
      if whole.any(run => run.has(place)) { places.push(place) }
    }
  }

  for count, place in places.sorted() {
    expect place_after(runs, count) == place and count_before(runs, place) == count
  }
}
