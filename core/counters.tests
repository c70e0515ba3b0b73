import random

test "totals agree with a plain list, in stretches both short and long" {
  sizes: List<u32> = [5, 128, 129, 8192, 8255, 8256, 30_000, 1]
  var rng = random.new(6), plain = sizes.map(size => List.filled(size, 0))
  var counters = Counters<u32>.zeros(sizes.sum())
  is_in_bytes = each(true, false)
  stretches = List.filled_by(sizes.size, at => {
    Stretch {
      first: sizes[..at].sum(),
      count: sizes[at],
      is_in_bytes: is_in_bytes and sizes[at] > 5,
    }
  })

  for _ in 0..20_000 {
    stretch = rng.below(sizes.size)
    at = rng.below(sizes[stretch])
    amount: i8 = if plain[stretch][at] > 0 and rng.chance(0.4) { -1 } else { 1 }
    counters.add(stretches[stretch], at, amount)
    plain[stretch][at] += amount
  }

  for stretch, counts in plain {
    var total = 0
    for at, count in counts {
      expect counters.total(stretches[stretch], at) == total
      expect counters.at(stretches[stretch], at) == count
      total += count
    }
  }
}
