// How many bits are set, and what a mask does to them.
part of bitmasks

// The number of bits that are set, among those before `end`.
pub spec fn ones_before(bits: u64, end: Int) -> Int {
  claim 0 <= result <= max(end, 0)

  if end <= 0 { 0 } else { ones_before(bits, end - 1) + Int(has_bit(bits, end - 1)) }
}

pub proof fn counts_ones(bits: u64) { claim bits.count_ones() == ones_before(bits, bit_count) }

pub spec fn ones(bits: u64) -> Int { ones_before(bits, bit_count) }

pub proof fn has_no_ones(bits: u64, start: Int, end: Int) {
  require start <= end, every at in start..end { not has_bit(bits, at) }
  decreases end - start
  claim ones_before(bits, end) == ones_before(bits, start)

  if start < end { has_no_ones(bits, start, end - 1) }
}

pub proof fn splits_ones(all: u64, inside: u64, outside: u64, start: Int, end: Int, done: Int) {
  require 0 <= start <= end, done <= bit_count
  require every at in 0..bit_count {
    has_bit(inside, at) == (has_bit(all, at) and start <= at < end)
      and has_bit(outside, at) == (has_bit(all, at) and not start <= at < end)
  }

  claim ones_before(inside, done)
    == ones_before(all, min(end, done)) - ones_before(all, min(start, done))
  claim ones_before(outside, done) == ones_before(all, done) - ones_before(inside, done)

  if done > 0 { splits_ones(all, inside, outside, start, end, done - 1) }
}

pub proof fn masks_bits(bits: u64, mask: u64) {
  claim every at in 0..bit_count {
    has_bit(bits & mask, at) == (has_bit(bits, at) and has_bit(mask, at))
      and has_bit(bits & ~mask, at) == (has_bit(bits, at) and not has_bit(mask, at))
  } by bits
}
