// Small sets, as the bits of a u64. They hold the slots of a block, or the levels of a route.
part proofs/bitmasks

import masks

pub const bit_count = 64

pub type Bit = Int where 0 <= it < bit_count

// Clears the lowest bit that's set, and returns which it was.
pub inline fn take_first_bit(edit bits: u64) -> Bit {
  require bits != 0
  claim bits < old bits and has_bit(old bits, result)
  claim every at in 0..bit_count {
    has_bit(bits, at) == (has_bit(old bits, at) and at != result)
  }

  claim every at in 0..result { not has_bit(old bits, at) }

  first = masks.first_set_bit(bits)
  bits = masks.clear_first_set_bit(bits)
  first
}

// The same for the highest.
pub inline fn take_last_bit(edit bits: u64) -> Size {
  require bits != 0
  claim bits < old bits
  claim has_bit(old bits, result)
  claim every at in 0..bit_count {
    has_bit(bits, at) == (has_bit(old bits, at) and at != result)
  }

  claim every at in 0..bit_count { at < result or not has_bit(bits, at) }

  last = bits.bit_width() - 1
  bits ^= u64(1) << last
  last
}

// Sets a bit if `is_set` is true, without a branch.
pub inline fn set_bit_if(edit bits: u64, is_set: Bool, bit: Size) {
  require bit < bit_count
  claim every at in 0..bit_count {
    has_bit(bits, at) == (has_bit(old bits, at) or is_set and at == bit)
  }

  bits |= u64(Int(is_set)) << bit
}

// Returns the highest bit that's set, up to and including `last`. Bit 0 counts as set.
pub inline fn last_bit_up_to(bits: u64, last: Bit) -> Bit {
  claim result <= last and (result == 0 or has_bit(bits, result))
  claim every later in 0..bit_count {
    if result < later <= last { not has_bit(bits, later) }
  }

  ((bits & (u64.max_value() >> (bit_count - 1 - last))) | 1).bit_width() - 1
}

pub inline fn bits_between(start: Bit, end: u8) -> u64 {
  claim every at in 0..bit_count { has_bit(result, at) == (start <= at < end) }

  from_start = u64.max_value() <<% start
  if end >= bit_count { from_start } else { from_start & ~(u64.max_value() <<% end) }
}

// Returns the first `size` bits, with `optional` among them only if `has_optional` is true.
pub inline fn first_bits(size: Int, optional: Bit, has_optional: Bool) -> u64 {
  require 0 < size <= bit_count
  claim every at in 0..bit_count {
    has_bit(result, at) == (at < size and (has_optional or at != optional))
  }

  (u64.max_value() >> (bit_count - size)) & ~(u64(Int(not has_optional)) << optional)
}
