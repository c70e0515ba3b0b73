// Facts about the bits of a word, and how they add up.
part of slot_set

proof fn one_bit_changes(word: u64, bit: Size) {
  require bit < 64
  claim (word | bit_of(bit)).count_ones() == word.count_ones() + Int(not has_bit(word, bit))
  claim (word & ~bit_of(bit)).count_ones() == word.count_ones() - Int(has_bit(word, bit))
  claim every k in 0..64 {
    has_bit(word | bit_of(bit), k) == (has_bit(word, k) or k == bit)
  }

  claim every k in 0..64 {
    has_bit(word & ~bit_of(bit), k) == (has_bit(word, k) and k != bit)
  }
}

proof fn masks_split(word: u64, bit: Size) {
  require bit < 64
  claim every k in 0..64 {
    has_bit(word & bits_before(bit), k) == (has_bit(word, k) and k < bit)
  }

  claim every k in 0..64 {
    has_bit(word & ~bits_before(bit), k) == (has_bit(word, k) and k >= bit)
  }
}

proof fn ends_of(word: u64) {
  require word != 0
  claim word.trailing_zeros() < 64 and has_bit(word, word.trailing_zeros())
  claim word.leading_zeros() < 64 and has_bit(word, 63 - word.leading_zeros())
  claim every k in 0..64 {
    if has_bit(word, k) { word.trailing_zeros() <= k <= 63 - word.leading_zeros() }
  }
}

// The running total rises at each word that has a member, and nowhere else.
proof fn totals_grow(set: SlotSet) {
  spec values = set.counts.values
  claim every end in 0..=values.size {
    prefix_total(values, end) >= 0
      and every at in 0..end { prefix_total(values, at + 1) <= prefix_total(values, end) }
  }

  claim every at in 0..values.size {
    0 <= prefix_total(values, at) <= prefix_total(values, at + 1)
      and (prefix_total(values, at + 1) == prefix_total(values, at)) == (set.words[at] == 0)
  }
}

proof fn one_more_bit(word: u64, bit: Size) {
  require bit < 64
  claim (if bit == 63 { word } else { word & bits_before(bit + 1) }).count_ones()
    == (word & bits_before(bit)).count_ones() + Int(has_bit(word, bit))
}

proof fn counts_up_to(set: SlotSet, end: Size) {
  claim if end / 64 < set.words.size {
    set.count_in(0, end)
      == prefix_total(set.counts.values, end / 64)
        + (set.words[end / 64] & bits_before(end)).count_ones()
  }

  if end > 0 and end / 64 < set.words.size {
    counts_up_to(set, end - 1)
    one_more_bit(set.words[(end - 1) / 64], (end - 1) % 64)
  }
}
