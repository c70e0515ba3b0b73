// A set of numbers from 0 up to a fixed limit. Unlike a plain bit set, it takes only logarithmic
// time to count its members in a range, or to skip any gap between two of them.
import ./counts { Counts }

// Each word has a bit for 64 slots, and `counts` has the number that are set in each word.
pub type SlotSet { words: List<u64>, counts: Counts }

pub fn SlotSet.new(limit: Size) -> SlotSet {
  word_count = limit / 64 + 1  // The limit has a bit too, so that it can be the end of a range.
  SlotSet { words: List.filled(word_count, u64(0)), counts: Counts.zeros(word_count) }
}

pub fn SlotSet.has(self, slot: Size) -> Bool { @words[slot / 64] & bit_of(slot) != 0 }

pub fn SlotSet.add(edit self, slot: Size) {
  require not @has(slot)

  @words[slot / 64] |= bit_of(slot)
  @counts.add(slot / 64, 1)
}

pub fn SlotSet.remove(edit self, slot: Size) {
  require @has(slot)

  @words[slot / 64] &= ~bit_of(slot)
  @counts.add(slot / 64, -1)
}

pub fn SlotSet.count_before(self, end: Size) -> Int {
  @counts.total_before(end / 64) + (@words[end / 64] & bits_before(end)).count_ones()
}

// Returns the least member that's `start` or more.
pub fn SlotSet.first_from(self, start: Size) -> Size? {
  var at = start / 64, word = @words[at] & ~bits_before(start)
  if word == 0 {
    at = @counts.first_past(@counts.total_before(at + 1))
    word = try @words.get(at)
  }

  64 * at + word.trailing_zeros()
}

// Returns the greatest member that's less than `end`.
pub fn SlotSet.last_before(self, end: Size) -> Size? {
  var at = end / 64, word = @words[at] & bits_before(end)
  if word == 0 {
    earlier = @counts.total_before(at)
    if earlier == 0 { return none }
    at = @counts.first_past(earlier - 1)
    word = @words[at]
  }

  64 * at + 63 - word.leading_zeros()
}

fn bit_of(slot: Size) -> u64 { u64(1) << (slot % 64) }

fn bits_before(slot: Size) -> u64 { bit_of(slot) - 1 }
