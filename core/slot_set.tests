import random

fn expect_same(set: SlotSet, plain: [Bool]) {
  var count = 0, last: Int? = none
  for slot in 0..=plain.size {
    expect set.count_before(slot) == count and set.last_before(slot) == last
    expect set.first_from(slot) == plain[slot..].find(true).map(offset => slot + offset)
    if plain.get(slot) == true { (count, last) = (count + 1, slot) }
  }

  for slot, is_member in plain { expect set.has(slot) == is_member }
}

test "it agrees with a list of Bools as it fills up and empties again" {
  limit = each(0, 1, 63, 64, 65, 128, 511, 512, 700)
  var rng = random.new(limit), order = List.filled_by(limit, slot => slot)
  var set = SlotSet.new(limit), plain = List.filled(limit, false)
  expect_same(set, plain)

  for is_adding in [true, false] {
    rng.shuffle(edit order)
    for done, slot in order {
      if is_adding { set.add(slot) } else { set.remove(slot) }
      plain[slot] = is_adding

      // The gaps are long only when the set is nearly empty, at either end of this loop.
      if done < 10 or done >= limit - 10 or done % 100 == 0 { expect_same(set, plain) }
    }
  }
}

test "it skips a gap of a million slots" {
  var set = SlotSet.new(1_000_000)
  set.add(3)
  set.add(999_999)
  expect set.first_from(4) == 999_999 and set.last_before(999_999) == 3
  expect set.count_before(1_000_000) == 2
}
