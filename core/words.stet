// The two widths that a tree's tables come in. Most trees fit in u32s, which keeps twice as much in
// the processor's caches, and the others use u64s.

pub trait Word: Plain {
  // A distance and a node in one number, so that `min` finds the least distance and breaks its
  // ties.
  type Rank: Number

  const bits: Int
  of(number: Int) -> Self uses nothing
  int(self) -> Int uses nothing

  rank(distance: Int, node: u32) -> Self.Rank uses nothing
  distance_of(rank: Self.Rank) -> Int uses nothing
  node_of(rank: Self.Rank) -> Int uses nothing

  // The rank of no mark at all. It stays absent if the rank of a distance is added or subtracted.
  absent() -> Self.Rank uses nothing
  is_absent(rank: Self.Rank) -> Bool uses nothing
}

// A tree can only use u32s if its nodes, and the distances between them, fit in these many bits.
pub const narrow_node_bits = 25
pub const narrow_distance_bits = 35

pub u32 is Word {
  Rank = Int
  bits = 32

  fn of(number: Int) -> u32 { u32(number) }
  fn int(self) -> Int { self }
  fn rank(distance: Int, node: u32) -> Int { distance * (1 << narrow_node_bits) + node }
  fn distance_of(rank: Int) -> Int { rank >> narrow_node_bits }
  fn node_of(rank: Int) -> Int { rank & ((1 << narrow_node_bits) - 1) }
  fn absent() -> Int { 1 << 62 }
  fn is_absent(rank: Int) -> Bool { rank >= 1 << 61 }
}

pub u64 is Word {
  Rank = i128
  bits = 63  // Each word has to fit in an Int.

  fn of(number: Int) -> u64 { u64(number) }
  fn int(self) -> Int { Int(self) }
  fn rank(distance: Int, node: u32) -> i128 { i128(distance) * (1 << 32) + node }
  fn distance_of(rank: i128) -> Int { Int(rank >> 32) }
  fn node_of(rank: i128) -> Int { Int(rank & 0xffff_ffff) }
  fn absent() -> i128 { i128(1) << 126 }
  fn is_absent(rank: i128) -> Bool { rank >= i128(1) << 125 }
}
