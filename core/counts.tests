test "totals and searches agree with a plain list" (size: u8, additions: List<(u8, u8)>) {
  var counts = Counts.zeros(size), plain = List.filled(size, 0)
  for (at, amount) in additions {
    if at >= size { continue }
    counts.add(at, amount)
    plain[at] += amount
  }

  for end in 0..=plain.size { expect counts.total_before(end) == plain[..end].sum() }

  var total = 0
  for at, count in plain {
    if count == 0 { continue }
    expect counts.first_past(total) == at and counts.first_past(total + count - 1) == at
    total += count
  }

  expect counts.first_past(total) == size
}
