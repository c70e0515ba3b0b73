// Sorts nodes into buckets by the high bits of their distance from a center.
part proofs/buckets

import ./packing { Packing, Shift }
import ./words { Word }
import ./model/items { Item, Sorting, bucket_of, halves_bucket }

pub type Distance = Int where it >= 0

// A counting sort: `count` each distance, `settle`, and then `place` each one. Bucket b has the
// distances for which `distance >> shift` is b. When they're all placed, `bounds` has the start of
// each bucket, and then the end of the last.
pub type Buckets {
  pub readonly shift: Shift,
  pub readonly bounds: List<u32>,
  pub readonly items: ProofOnly<List<Item>>,
  pub readonly least: Distance,
}
  claim @items.size <= u32.max_value()

// `least` and `greatest` are the items' distances. The buckets begin finer than they'd need to be
// if the distances were spread evenly.
pub fn Buckets.new(
  node_count: u32,
  least: Distance,
  greatest: Int,
  bucket_size: u8,
  all: ProofOnly<List<Item>>,
) -> Buckets {
  require least <= greatest and bucket_size > 0
  proved require all.size <= node_count and every item in all { least <= item.distance <= greatest }
  claim result.items == all and result.least == least and result.has_counted(0)
  claim result.ends_with(greatest) and (result.shift == 0 or result.bounds.size > 1)

  (reach, most_buckets) = (greatest - least, max(8 * Int(node_count) / bucket_size, 2))
  shift = u8(u64(reach / most_buckets).bit_width())

  // Buckets this wide are few enough to be numbered.
  prove reach >> shift < most_buckets

  Buckets { shift, bounds: List.filled((reach >> shift) + 1, u32(0)), items: all, least }
}

pub inline fn Buckets.count(edit self, distance: Int, done: ProofOnly<Int>) {
  proved require @has_counted(done) and @items.get(done)?.distance == distance
  claim @has_counted(done + 1)

  offset = distance - @least

  @bounds[offset >> @shift] += 1
}

// Joins buckets in pairs for as long as the average node's has no more than `bucket_size`. Buckets
// of one distance each are left alone, since they never have to be searched.
pub fn Buckets.settle(edit self, node_count: u32, bucket_size: u8) {
  proved require @has_counted(@items.size)
  claim @has_placed(0)

  // A crowd is never joined into one bucket.
  claim every distance: Int {
    if bucket_size < node_count <= @items.size
        and (old @bounds).size > 1
        and (old self).ends_with(distance) {
      bucket_of(distance - @least, @shift) > 0
    }
  }

  claim if old @shift == 0 { @shift == 0 }

  while 0 < @shift < 62 and @bounds.size > 1 {
    invariant @has_counted(@items.size)
    invariant every distance: Int {
      if (old self).ends_with(distance) { @ends_with(distance) }
    }

    proof @has_small_pairs()
    joined = List.filled_by(
      @bounds.size.ceil_div(2),
      at => @bounds[2 * at] + (@bounds.get(2 * at + 1) else 0),
    )
    if sum_of_squares(joined) > Int(node_count) * bucket_size { break }

    spec finer = self
    (@bounds, @shift) = (joined, @shift + 1)
    proof @joins(finer)
    proof @sorting().ends_with_items(@bounds.size)
  }

  spec sorted = @sorting()

  @bounds.push(0)
  for at in 1..@bounds.size {
    invariant every key, bound in @bounds {
      bound == if key < at { sorted.start(key + 1) } else { sorted.bucket(key).size }
    }

    proof sorted.starts_in_order(at + 1, @bounds.size)
    @bounds[at] += @bounds[at - 1]
  }
}

fn sum_of_squares(sizes: [u32]) -> i128 {
  claim if sizes.size == 1 { result == Int(sizes[0]) * sizes[0] }

  var sum: i128 = 0
  for size in sizes { sum += u64(size) * u64(size) }

  sum
}

// Writes the token for the next item.
pub inline fn Buckets.place<W: Word>(
  edit self,
  edit tokens: [W],
  format: Packing<W>,
  distance: Int,
  position: Int,
  done: ProofOnly<Int>,
) {
  proved require @items.size <= tokens.size
    and @has_placed(done)
    and @has_tokens(tokens, format, done)
  proved require @items.get(done) == Item { position, distance }
    and 0 <= position <= format.last_position()
  claim @has_placed(done + 1) and @has_tokens(tokens, format, done + 1)

  offset = distance - @least
  key = offset >> @shift
  proof {
    unfold bucket_of(offset, @shift)
    @has_room(done)
  }

  @bounds[key] -= 1
  tokens[@bounds[key]] = format.token(offset, @shift, position)
  proof @places(old self, tokens, old tokens, format, done, key)
}

// Leaves the bounds as they'd be if every node had been placed.
pub fn Buckets.skip_placing(edit self) {
  proved require @has_placed(0)
  claim @has_placed(@items.size)

  @bounds.pop()
  @bounds.insert(0, 0)
}
