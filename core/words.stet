// The two widths that a tree's tables come in. Most trees fit in u32s, which keeps twice as much in
// the processor's caches, and the others use u64s.

pub type Limit = Int where it >= u32.max_value()

pub trait Word: Plain {
  // A distance and a node in one number, so that `min` finds the least distance and breaks its
  // ties.
  type Rank: Number

  const bits: Int
  const most: Limit

  wrapped(number: Int) -> Self uses nothing

  zero() -> Self uses nothing
    claim result.int() == 0
    claim never panics
    claim terminates

  int(self) -> Int uses nothing
    claim result >= 0
    claim never panics
    claim terminates

  rank(distance: Int, node: u32) -> Self.Rank uses nothing
  distance_of(rank: Self.Rank) -> Int uses nothing
  node_of(rank: Self.Rank) -> Int uses nothing

  // For claims, which can't compare a Rank with an Int.
  widened(rank: Self.Rank) -> i128 uses nothing
    claim never panics
    claim terminates

  // The rank of no mark at all. It stays absent if the rank of a distance is added or subtracted.
  absent() -> Self.Rank uses nothing
  is_absent(rank: Self.Rank) -> Bool uses nothing
}

// A prefetch loads one cache line, of this many bytes. Strides are chosen for narrow words, so with
// wide ones they load only every other line.
pub const cache_line_size = 64
pub const u32s_per_line = cache_line_size / 4

pub type Sign = i8 where it == 1 or it == -1

pub inline fn signed(sign: Sign, number: Int) -> Int {
  if sign > 0 { number } else { -number }
}

// Makes a word of a number that has been proved to fit.
pub inline fn word<W: Word>(number: Int) -> W {
  proved require 0 <= number <= W.most
  claim result.int() == number

  W.wrapped(number)
}

// Returns a rank as it's seen from farther away. Its distance has been multiplied by `sign`.
//
// Use this in place of adding to a mark's rank. A user's `claim never panics` has to show again
// that the sum fits, and can do that from these bounds, but not always from the callers' lemmas.
pub inline fn farther<W: Word>(rank: W.Rank, sign: Sign, distance: Int) -> W.Rank {
  proved require exact<W>(rank).abs() <= absent_rank(W.bits)
  proved require 0 <= distance <= greatest_distance(W.bits)
  claim exact<W>(result) == exact<W>(rank) + scaled(W.bits, signed(sign, distance))

  away = W.rank(distance, 0)
  if sign > 0 { rank + away } else { rank - away }
}

// A tree can only use u32s if its nodes, and the distances between them, fit in these many bits.
pub const narrow_node_bits = 25
pub const narrow_distance_bits = 35

pub u32 is Word {
  Rank = Int
  bits = 32
  most = u32.max_value()

  fn wrapped(number: Int) -> u32 { u32.wrap(number) }
  fn zero() -> u32 { 0 }
  fn int(self) -> Int { self }
  fn rank(distance: Int, node: u32) -> Int { distance * (1 << narrow_node_bits) + node }
  fn distance_of(rank: Int) -> Int { rank >> narrow_node_bits }
  fn node_of(rank: Int) -> Int { rank & ((1 << narrow_node_bits) - 1) }
  fn widened(rank: Int) -> i128 { rank }
  fn absent() -> Int { 1 << 62 }
  fn is_absent(rank: Int) -> Bool { rank >= 1 << 61 }
}

pub u64 is Word {
  Rank = i128
  bits = 63  // Each word has to fit in an Int.
  most = Int.max_value()

  fn wrapped(number: Int) -> u64 { u64.wrap(number) }
  fn zero() -> u64 { 0 }
  fn int(self) -> Int { Int(self % (1 << 63)) }
  fn rank(distance: Int, node: u32) -> i128 { i128(distance) * (1 << 32) + node }
  fn distance_of(rank: i128) -> Int { Int(rank >> 32) }
  fn node_of(rank: i128) -> Int { Int(rank & 0xffff_ffff) }
  fn widened(rank: i128) -> i128 { rank }
  fn absent() -> i128 { i128(1) << 126 }
  fn is_absent(rank: i128) -> Bool { rank >= i128(1) << 125 }
}

// The rank of node 0 at some distance, for words of this many bits.
pub spec fn scaled(bits: Int, distance: Int) -> Int {
  if bits == 32 { distance * (1 << narrow_node_bits) } else { distance * (1 << 32) }
}

pub spec fn greatest_distance(bits: Int) -> Int {
  if bits == 32 { 1 << narrow_distance_bits } else { Int.max_value() }
}

pub spec fn absent_rank(bits: Int) -> Int {
  if bits == 32 { 1 << 62 } else { 1 << 126 }
}

pub spec fn exact<W: Word>(rank: W.Rank) -> Int { W.widened(rank) }
