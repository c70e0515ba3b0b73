import random

test "totals agree with a plain list, in stretches both short and long" {
  sizes: List<u32> = [5, 64, 65, 2048, 2049, 2111, 70_000, 1]
  var rng = random.new(6), plain = sizes.map(size => List.filled(size, 0))
  var counters = Counters.zeros(sizes.sum())
  for _ in 0..20_000 {
    stretch = rng.below(sizes.size)
    at = rng.below(sizes[stretch])
    amount: i8 = if plain[stretch][at] > 0 and rng.chance(0.4) { -1 } else { 1 }
    counters.add(sizes[..stretch].sum(), sizes[stretch], at, amount)
    plain[stretch][at] += amount
  }

  for stretch, counts in plain {
    first = Int(sizes[..stretch].sum())
    var total = 0
    for at, count in counts {
      expect counters.total(first, first + at) == total and counters.at(first + at) == count
      total += count
    }
  }
}
