// Sorts nodes into buckets by the high bits of their distance from a center.
import ./words { Word }

// An entry has a node's position in its low bits. Above that is as much of the rest of its distance
// as fits, which is its fraction.
pub data Packing<W: Word> { position_bits: Size }

// How many bits of a distance are in neither its bucket nor its fraction.
pub fn Packing.lost_bits(self, shift: u8) -> Int { max(Int(shift) - (W.bits - @position_bits), 0) }

pub fn Packing.entry(self, distance: Int, shift: u8, position: Int) -> Int {
  fraction = (distance - ((distance >> shift) << shift)) >> @lost_bits(shift)
  (fraction << @position_bits) | position
}

pub fn Packing.last_position(self) -> Int { (1 << @position_bits) - 1 }

// A counting sort: `count` each distance, `settle`, and then `place` each one. Bucket b has the
// distances for which `distance >> shift` is b. When they're all placed, `bounds` has the start of
// each bucket, and then the end of the last.
pub type Buckets { pub readonly shift: u8, pub readonly bounds: List<u32> }

// `reach` is the greatest distance. The buckets begin finer than they'd need to be if the distances
// were spread evenly.
pub fn Buckets.new(node_count: Size, reach: Int, bucket_size: Size) -> Buckets {
  most_buckets = max(8 * node_count / bucket_size, 2)
  shift = u8(u64(reach / most_buckets).bit_width())
  Buckets { shift, bounds: List.filled((reach >> shift) + 1, u32(0)) }
}

pub inline fn Buckets.count(edit self, distance: Int) { @bounds[distance >> @shift] += 1 }

// Joins buckets in pairs for as long as the average node's has no more than `bucket_size`. Buckets
// of one distance each are left alone, since they never have to be searched.
pub fn Buckets.settle(edit self, node_count: Size, bucket_size: Size) {
  while 0 < @shift < 62 and @bounds.size > 1 {
    joined = @bounds.chunks(2).map(pair => u32(pair.sum()))
    if joined.sum(size => Int(size) * size) > node_count * bucket_size { break }
    (@bounds, @shift) = (joined, @shift + 1)
  }

  @bounds.push(0)
  for at in 1..@bounds.size { @bounds[at] += @bounds[at - 1] }
}

// Returns where the next node at this distance goes.
pub inline fn Buckets.place(edit self, distance: Int) -> u32 {
  edit bound = @bounds[distance >> @shift]
  bound -= 1
  bound
}

// Leaves the bounds as they'd be if every node had been placed.
pub fn Buckets.skip_placing(edit self) {
  @bounds.pop()
  @bounds.insert(0, 0)
}
