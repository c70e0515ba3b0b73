// Sorts the nodes of a group of blocks by their distance from a center above them.
part proofs/groups

import masks
import ./bitmasks { take_first_bit }
import ./blocks { slot_count }
import ./buckets { Buckets }
import ./layout { Layout }
import ./packing { Packing }
import ./plan { Span }
import ./words { Word }
import ./model/atlas { Atlas }
import ./model/items { Item, marked_within }
import ./model/marks { Marks }

// The `size` nodes of some blocks, as they're seen from the center at one level of their routes.
pub data Group { blocks: Span, size: u32, level: u8 }

pub simd fn Group.of<W: Word>(span: Span, level: u8, laid_out: Layout<W>) -> Group {
  proved require span.start <= span.end <= laid_out.blocks.size
  proved require every block in span.start..span.end { level < laid_out.atlas.route_size(block) }
  claim never panics
  claim result.blocks == span and result.level == level and result.is_of(laid_out.atlas)

  var size = 0
  for block in span.start..span.end {
    invariant size == member_count(laid_out.atlas, span.start * slot_count, block * slot_count)

    members = laid_out.members_in(block)
    proof {
      bitmasks.counts_ones(members)
      counts_members(laid_out.atlas, span.start, block, members, slot_count)
    }

    size += members.count_ones()
  }

  proof has_few_members(laid_out.atlas, span.start * slot_count, span.end * slot_count)
  Group { blocks: span, size: u32(size), level }
}

pub simd fn sort_group<W: Word>(
  group: Group,
  laid_out: Layout<W>,
  greatest_detours: [[Int; 3]],
  format: Packing<W>,
  bucket_size: u8,
  edit tokens: [W],
) -> Buckets {
  spec model = laid_out.atlas
  proved require group.is_of(model) and model.position_limit() <= format.last_position()
  proved require bucket_size > 0
    and tokens.size == group.size
    and greatest_detours.size == laid_out.blocks.size
  proved require every block, greatest in greatest_detours {
    layout.are_greatest(model, block, greatest)
  }

  claim never panics
  claim result.items == group.items(model)
    and result.least == 0
    and result.has_sorted(tokens, format)

  Span { start, end } = group.blocks
  var reach = 0
  for block in start..end {
    invariant reach >= 0 and every position in start * slot_count..block * slot_count {
      if model.is_member(position) { model.away(position, group.level) <= reach }
    }

    reach = max(reach, laid_out.greatest_distance(block, group.level, greatest_detours[block]))
  }

  prove every item in group.items(model) { 0 <= item.distance <= reach } by {
    group.lists_once(model, end * slot_count, item)
    prove group.items(model).count_of(item) > 0
  }

  var sorted = Buckets.new(group.size, 0, reach, bucket_size, proof_only(group.items(model)))
  spec var done = 0
  for block in start..end {
    invariant done == group.items_before(model, block * slot_count).size
      and sorted.has_counted(done)

    step = laid_out.route(block)[group.level]
    contents = laid_out.blocks[block]
    var left = laid_out.members_in(block)
    proof group.skips_to_member(model, block, left, 0)
    while left != 0 {
      invariant group.has_left(model, block, left, done) and sorted.has_counted(done)
      decreases left

      spec before = left
      slot = take_first_bit(edit left)
      proof {
        group.takes_item(model, block, before, left, slot, done)
        laid_out.measures_slot(step, block, group.level, slot)
      }

      sorted.count(step.distance_in(contents, slot), proof_only(done))
      spec done += 1
    }
  }

  sorted.settle(group.size, bucket_size)
  if sorted.shift == 0 {
    sorted.skip_placing()  // No question will read the tokens.
    return sorted
  }

  spec done = 0
  for block in start..end {
    invariant done == group.items_before(model, block * slot_count).size

    step = laid_out.route(block)[group.level]
    contents = laid_out.blocks[block]
    var left = laid_out.members_in(block)
    proof group.skips_to_member(model, block, left, 0)
    while left != 0 {
      invariant group.has_left(model, block, left, done)
      invariant sorted.has_placed(done) and sorted.has_tokens(tokens, format, done)
      decreases left

      spec before = left
      slot = take_first_bit(edit left)
      proof {
        group.takes_item(model, block, before, left, slot, done)
        laid_out.measures_slot(step, block, group.level, slot)
      }

      sorted.place(
        edit tokens,
        format,
        step.distance_in(contents, slot),
        block * slot_count + slot,
        proof_only(done),
      )
      spec done += 1
    }
  }

  sorted
}

// Sorts the tokens of one bucket again, by how much farther they are than the nearest of them.
pub fn sort_crowd<W: Word>(
  level: u8,
  laid_out: Layout<W>,
  format: Packing<W>,
  bucket_size: u8,
  edit tokens: [W],
  crowd: ProofOnly<List<Item>>,
) -> Buckets {
  proved require tokens.size == crowd.size and every at, item in crowd {
    item.position == tokens[at].int() & format.last_position()
      and is_item(laid_out.atlas, level, item)
  }

  proved require 0 < bucket_size < tokens.size <= u32.max_value()
  claim never panics
  claim result.items == crowd and result.has_sorted(tokens, format)
  claim result.shift == 0 or result.sorting().is_spread()

  positions = tokens.map(token => token.int() & format.last_position())
  var distances = List.filled(tokens.size, 0)
  for at, position in positions {
    invariant every done in 0..at { distances[done] == crowd[done].distance }

    distances[at] = laid_out.distance_to(position, level)
  }

  (some(least), some(greatest)) = (distances.min(), distances.max()) else panic("an empty crowd")

  var sorted = Buckets.new(u32(tokens.size), least, greatest, bucket_size, crowd)
  for at, distance in distances { sorted.count(distance, proof_only(at)) }

  sorted.settle(u32(tokens.size), bucket_size)
  for at, distance in distances {
    sorted.place(edit tokens, format, distance, positions[at], proof_only(at))
  }

  sorted
}
