import random

test "any run of siblings has the extremes of a plain list" {
  var rng = random.new(each(0..10)), bounds: List<Size> = [0]
  for size in [3, 16, 200, 1, 17, 150] {
    bounds.push(bounds[bounds.size - 1] + size + rng.below(3))
  }

  part_count = bounds[bounds.size - 1]
  var table = ExtremesTable<u32>.new(part_count)
  var plain = List.filled(part_count, Extremes<u32>.absent())
  for _ in 0..1000 {
    piece = rng.below(bounds.size - 1)
    (first_part, end_part) = (bounds[piece], bounds[piece + 1])
    part = first_part + rng.below(end_part - first_part)
    plain[part] = if rng.chance(0.5) {
      Extremes<u32>.of(rng.below(50), u32(part))
    } else {
      Extremes<u32>.absent()
    }

    table.set(part, plain[part], first_part, end_part)

    for (start, end) in [(first_part, end_part), (first_part, part), (part + 1, end_part)] {
      found = table.over(start, end)
      expect found.nearest == (plain[start..end].map(one => one.nearest).min() else u32.absent())
      expect found.farthest == (plain[start..end].map(one => one.farthest).min() else u32.absent())
    }
  }
}

test "a tie goes to the lower node at both extremes, even at the greatest distance" {
  var both = Extremes<u64>.of(Int.max_value(), 9)
  both.add(Extremes<u64>.of(Int.max_value(), 4))
  expect both == Extremes<u64>.of(Int.max_value(), 4)
  expect u64.node_of(both.farthest) == 4 and u64.distance_of(both.farthest) == -Int.max_value()
  expect both.are_all_within(Int.max_value()) and not both.has_any_within(Int.max_value() - 1)
  expect not Extremes<u64>.absent().has_any_within(Int.max_value())
}
