// A token is the word that stands for a node in a bucket. It has the node's position in its low
// bits. Above that is as much as fits of how far the node is into its bucket, which is its
// fraction.
part proofs/packing

import ./words { Word, word }
import ./model/items { Item, bucket_of }

pub type Shift = u8 where it < 64

pub type PositionBits = Int where 0 <= it < 63

pub type Packing<W: Word> { position_bits: PositionBits }
  claim @position_bits <= W.bits

pub fn Packing.new(position_limit: Size) -> Packing<W> {
  proved require position_limit <= W.most
  claim position_limit <= result.last_position()

  Packing { position_bits: u64(position_limit).bit_width() }
}

// How many bits of a distance are in neither its bucket nor its fraction.
pub fn Packing.lost_bits(self, shift: Shift) -> Int {
  max(Int(shift) - (W.bits - @position_bits), 0)
}

pub fn Packing.token(self, offset: Int, shift: Shift, position: Int) -> W {
  proved require offset >= 0 and 0 <= position <= @last_position()
  claim @is_token(result.int(), offset, shift, position)

  fraction = fraction_of(offset, shift, @lost_bits(shift))
  word<W>(joined(fraction, position, @position_bits, proof_only(W.bits)))
}

inline fn fraction_of(offset: Int, shift: Shift, lost_bits: Int) -> Int {
  require 0 <= lost_bits <= shift
  claim 0 <= result < 1 << (shift - lost_bits)

  (offset & (Int.max_value() >> (63 - shift))) >> lost_bits
}

inline fn joined(
  fraction: Int,
  position: Int,
  position_bits: PositionBits,
  bits: ProofOnly<Int>,
) -> Int {
  proved require position_bits <= bits < 64
    and 0 <= fraction < 1 << (bits - position_bits)
    and 0 <= position < 1 << position_bits
  claim 0 <= result < 1 << bits
    and result >> position_bits == fraction
    and result & ((1 << position_bits) - 1) == position

  (fraction << position_bits) | position
}

pub fn Packing.last_position(self) -> Int { (1 << @position_bits) - 1 }
