// A set of numbers from 0 up to a fixed limit. Unlike a plain bit set, it takes only logarithmic
// time to count its members in a range, or to skip any gap between two of them.
part lemmas/slot_set

import ./counts { Counts, prefix_total }

// Each word has a bit for 64 slots, and `counts` has the number that are set in each word.
pub type SlotSet { words: List<u64>, counts: Counts }
  claim @counts.values.size == @words.size
  claim every at in 0..@words.size { @counts.values[at] == @words[at].count_ones() }

pub spec fn SlotSet.holds(self, slot: Int) -> Bool {
  0 <= slot < 64 * @words.size and has_bit(@words[slot / 64], slot % 64)
}

pub spec fn SlotSet.count_in(self, start: Int, end: Int) -> Int {
  range_list(start, end).count(slot => @holds(slot))
}

pub fn SlotSet.new(limit: Size) -> SlotSet {
  claim every slot: Int { not result.holds(slot) }

  word_count = limit / 64 + 1  // The limit has a bit too, so that it can be the end of a range.
  SlotSet { words: List.filled(word_count, u64(0)), counts: Counts.zeros(word_count) }
}

pub fn SlotSet.has(self, slot: Size) -> Bool {
  claim result == @holds(slot)

  @words[slot / 64] & bit_of(slot) != 0
}

pub fn SlotSet.add(edit self, slot: Size) {
  require not @has(slot)
  claim every other: Int { @holds(other) == ((old self).holds(other) or other == slot) }

  @words[slot / 64] |= bit_of(slot)
  proof one_bit_changes((old @words)[slot / 64], slot % 64)
  @counts.add(slot / 64, 1)
}

pub fn SlotSet.remove(edit self, slot: Size) {
  require @has(slot)
  claim every other: Int { @holds(other) == ((old self).holds(other) and other != slot) }

  @words[slot / 64] &= ~bit_of(slot)
  proof one_bit_changes((old @words)[slot / 64], slot % 64)
  @counts.add(slot / 64, -1)
}

pub fn SlotSet.count_before(self, end: Size) -> Int {
  claim result == @count_in(0, end)

  proof counts_up_to(self, end)
  @counts.total_before(end / 64) + (@words[end / 64] & bits_before(end)).count_ones()
}

// Returns the least member that's `start` or more.
pub fn SlotSet.first_from(self, start: Size) -> Size? {
  claim if result is some(first) { first >= start and @holds(first) }
  claim every slot: Int {
    if slot >= start and @holds(slot) { result is some(first) and first <= slot }
  }

  var at = start / 64, word = @words[at] & ~bits_before(start)
  proof masks_split(@words[at], start % 64)
  proof totals_grow(self)
  if word == 0 {
    at = @counts.first_past(@counts.total_before(at + 1))
    word = try @words.get(at)
  }

  proof ends_of(word)
  64 * at + word.trailing_zeros()
}

// Returns the greatest member that's less than `end`.
pub fn SlotSet.last_before(self, end: Size) -> Size? {
  claim if result is some(last) { last < end and @holds(last) }
  claim every slot: Int {
    if slot < end and @holds(slot) { result is some(last) and last >= slot }
  }

  var at = end / 64, word = @words[at] & bits_before(end)
  proof masks_split(@words[at], end % 64)
  proof totals_grow(self)
  if word == 0 {
    earlier = @counts.total_before(at)
    if earlier == 0 { return none }
    at = @counts.first_past(earlier - 1)
    word = @words[at]
  }

  proof ends_of(word)
  64 * at + 63 - word.leading_zeros()
}

fn bit_of(slot: Size) -> u64 { u64(1) << (slot % 64) }

fn bits_before(slot: Size) -> u64 { bit_of(slot) - 1 }
