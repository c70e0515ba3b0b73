// What a token stands for, and why comparing two tokens compares their distances.
part of packing

pub spec fn Packing.is_token(self, token: Int, offset: Int, shift: Shift, position: Int) -> Bool {
  opaque
  0 <= token <= Int.max_value()
    and 0 <= offset <= Int.max_value()
    and token & @last_position() == position
    and token >> @position_bits == fraction_of(offset, shift, @lost_bits(shift))
}

// Whether the tokens from `start` are for these items.
pub spec fn Packing.lists(
  self,
  tokens: [W],
  start: Int,
  listed: [Item],
  least: Int,
  shift: Shift,
) -> Bool {
  opaque

  claim result or not listed.is_empty()

  every at, item in listed {
    0 <= start + at < tokens.size
      and @is_token(tokens[start + at].int(), item.distance - least, shift, item.position)
  }
}

// How a token compares with the last one that could have some distance in the same bucket.
pub proof fn Packing.compares(
  self,
  token: Int,
  offset: Int,
  position: Int,
  edge: Int,
  left: Int,
  shift: Shift,
) {
  spec is_at_edge = token | @last_position() == edge

  require @is_token(token, offset, shift, position), @is_token(edge, left, shift, @last_position())
  require bucket_of(offset, shift) == bucket_of(left, shift)

  claim token & @last_position() == position
  claim if is_at_edge {
    token <= edge and (offset == left or @lost_bits(shift) > 0)
  } else {
    (token <= edge) == (offset <= left)
  }

  compares_fractions(min(offset, left), max(offset, left), shift, @lost_bits(shift))
  compares_tokens(token, edge, @position_bits)
}

proof fn compares_fractions(a: Int, b: Int, shift: Shift, lost_bits: Int) {
  require 0 <= a <= b <= Int.max_value(), a >> shift == b >> shift, 0 <= lost_bits <= shift
  claim fraction_of(a, shift, lost_bits) <= fraction_of(b, shift, lost_bits)
  claim a == b
    or lost_bits > 0
    or fraction_of(a, shift, lost_bits) < fraction_of(b, shift, lost_bits)

  mask = Int.max_value() >> (63 - shift)
  prove a == b or a & mask < b & mask by bits
}

proof fn compares_tokens(token: Int, edge: Int, bits: PositionBits) {
  spec last = (1 << bits) - 1

  require 0 <= token <= Int.max_value(), 0 <= edge <= Int.max_value(), edge & last == last

  claim (token <= edge) == (token >> bits <= edge >> bits) by bits
  claim (token | last == edge) == (token >> bits == edge >> bits) by bits
}
