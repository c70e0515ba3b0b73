// An entry has a node's position in its low bits. Above that is as much as fits of how far it is
// into its bucket, which is its fraction.
import ./words { Word, word }
import ./model/items { Item, bucket_of }

pub type Shift = u8 where it < 64

pub type PositionBits = Int where 0 <= it < 63

pub type Packing<W: Word> { position_bits: PositionBits }
  claim @position_bits <= W.bits

pub fn Packing.new(position_limit: Size) -> Packing<W> {
  proved require position_limit <= W.most
  claim position_limit <= result.last_position()

  Packing { position_bits: u64(position_limit).bit_width() }
}

// How many bits of a distance are in neither its bucket nor its fraction.
pub fn Packing.lost_bits(self, shift: Shift) -> Int {
  max(Int(shift) - (W.bits - @position_bits), 0)
}

pub fn Packing.entry(self, offset: Int, shift: Shift, position: Int) -> W {
  proved require offset >= 0 and 0 <= position <= @last_position()
  claim @is_entry(result.int(), offset, shift, position)

  fraction = fraction_of(offset, shift, @lost_bits(shift))
  entry = word<W>(joined(fraction, position, @position_bits, proof_only(W.bits)))
  entry
}

inline fn fraction_of(offset: Int, shift: Shift, lost_bits: Int) -> Int {
  require 0 <= lost_bits <= shift
  claim 0 <= result < 1 << (shift - lost_bits)

  (offset & (Int.max_value() >> (63 - shift))) >> lost_bits
}

inline fn joined(
  fraction: Int,
  position: Int,
  position_bits: PositionBits,
  bits: ProofOnly<Int>,
) -> Int {
  proved require position_bits <= bits < 64
    and 0 <= fraction < 1 << (bits - position_bits)
    and 0 <= position < 1 << position_bits
  claim 0 <= result < 1 << bits
    and result >> position_bits == fraction
    and result & ((1 << position_bits) - 1) == position

  (fraction << position_bits) | position
}

pub fn Packing.last_position(self) -> Int { (1 << @position_bits) - 1 }

pub spec fn Packing.is_entry(self, entry: Int, offset: Int, shift: Shift, position: Int) -> Bool {
  opaque
  0 <= entry <= Int.max_value()
    and 0 <= offset <= Int.max_value()
    and entry & @last_position() == position
    and entry >> @position_bits == fraction_of(offset, shift, @lost_bits(shift))
}

// Whether the entries from `start` are for these items.
pub spec fn Packing.lists(
  self,
  entries: [W],
  start: Int,
  listed: [Item],
  least: Int,
  shift: Shift,
) -> Bool {
  opaque

  claim result or not listed.is_empty()

  every at, item in listed {
    0 <= start + at < entries.size
      and @is_entry(entries[start + at].int(), item.distance - least, shift, item.position)
  }
}

// How an entry compares with the last one that could have some distance in the same bucket.
pub proof fn Packing.compares(
  self,
  entry: Int,
  offset: Int,
  position: Int,
  edge: Int,
  left: Int,
  shift: Shift,
) {
  spec is_at_edge = entry | @last_position() == edge

  require @is_entry(entry, offset, shift, position), @is_entry(edge, left, shift, @last_position())
  require bucket_of(offset, shift) == bucket_of(left, shift)

  claim entry & @last_position() == position
  claim if is_at_edge {
    entry <= edge and (offset == left or @lost_bits(shift) > 0)
  } else {
    (entry <= edge) == (offset <= left)
  }

  compares_fractions(min(offset, left), max(offset, left), shift, @lost_bits(shift))
  compares_entries(entry, edge, @position_bits)
}

proof fn compares_fractions(a: Int, b: Int, shift: Shift, lost_bits: Int) {
  require 0 <= a <= b <= Int.max_value(), a >> shift == b >> shift, 0 <= lost_bits <= shift
  claim fraction_of(a, shift, lost_bits) <= fraction_of(b, shift, lost_bits)
  claim a == b
    or lost_bits > 0
    or fraction_of(a, shift, lost_bits) < fraction_of(b, shift, lost_bits)

  mask = Int.max_value() >> (63 - shift)
  prove a == b or a & mask < b & mask by bits
}

proof fn compares_entries(entry: Int, edge: Int, bits: PositionBits) {
  spec last = (1 << bits) - 1

  require 0 <= entry <= Int.max_value(), 0 <= edge <= Int.max_value(), edge & last == last

  claim (entry <= edge) == (entry >> bits <= edge >> bits) by bits
  claim (entry | last == edge) == (entry >> bits == edge >> bits) by bits
}
