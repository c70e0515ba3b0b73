// Sorts the nodes of a group of blocks by their distance from a center above them.
part proofs/groups

import masks
import ./bitmasks { take_first_bit }
import ./blocks { slot_count }
import ./buckets { Buckets }
import ./layout { Layout }
import ./packing { Packing }
import ./plan { Span }
import ./words { Word }
import ./model/atlas { Atlas }
import ./model/items { Item, marked_within }
import ./model/marks { Marks }

// The `size` nodes of some blocks, as they're seen from the center at one level of their routes.
pub data Group { blocks: Span, size: u32, level: u8 }

pub simd fn Group.of<W: Word>(span: Span, level: u8, laid_out: Layout<W>) -> Group {
  proved require span.start <= span.end <= laid_out.blocks.size
  proved require every block in span.start..span.end { level < laid_out.atlas.route_size(block) }
  claim never panics
  claim result.blocks == span and result.level == level and result.is_of(laid_out.atlas)

  var size = 0
  for block in span.start..span.end {
    invariant size == member_count(laid_out.atlas, span.start * slot_count, block * slot_count)

    members = laid_out.members_in(block)
    proof {
      bitmasks.counts_ones(members)
      counts_members(laid_out.atlas, span.start, block, members, slot_count)
    }

    size += members.count_ones()
  }

  proof has_few_members(laid_out.atlas, span.start * slot_count, span.end * slot_count)
  Group { blocks: span, size: u32(size), level }
}

// Sorts a group's nodes into buckets, and writes their tokens in that order.
pub simd fn sort_group<W: Word>(
  group: Group,
  laid_out: Layout<W>,
  greatest_detours: [[Int; 3]],
  format: Packing<W>,
  bucket_size: u8,
  edit tokens: [W],
) -> Buckets {
  spec model = laid_out.atlas
  proved require group.is_of(model) and model.position_limit() <= format.last_position()
  proved require bucket_size > 0
    and tokens.size == group.size
    and greatest_detours.size == laid_out.blocks.size
  proved require every block, greatest in greatest_detours {
    layout.are_greatest(model, block, greatest)
  }

  claim never panics
  claim result.items == group.items(model)
    and result.least == 0
    and result.has_sorted(tokens, format)

  reach = group.distance_bound(laid_out, greatest_detours)
  var sorted = Buckets.new(group.size, 0, reach, bucket_size, proof_only(group.items(model)))
  group.make_pass(:counting, laid_out, format, edit sorted, edit tokens)
  sorted.settle(group.size, bucket_size)
  if sorted.shift == 0 {
    sorted.skip_placing()  // No question will read the tokens.
    return sorted
  }

  group.make_pass(:placing, laid_out, format, edit sorted, edit tokens)
  sorted
}

// Returns a distance that none of a group's nodes is beyond, without visiting them.
inline fn Group.distance_bound<W: Word>(
  self,
  laid_out: Layout<W>,
  greatest_detours: [[Int; 3]],
) -> Int {
  spec model = laid_out.atlas
  proved require @is_of(model) and greatest_detours.size == laid_out.blocks.size
  proved require every block, greatest in greatest_detours {
    layout.are_greatest(model, block, greatest)
  }

  claim never panics
  claim result >= 0 and every item in @items(model) { 0 <= item.distance <= result }

  Span { start, end } = @blocks
  var reach = 0
  for block in start..end {
    invariant reach >= 0 and every position in start * slot_count..block * slot_count {
      if model.is_member(position) { model.away(position, @level) <= reach }
    }

    reach = max(reach, laid_out.greatest_distance(block, @level, greatest_detours[block]))
  }

  prove every item in @items(model) { 0 <= item.distance <= reach } by {
    @lists_once(model, end * slot_count, item)
  }

  reach
}

// The two passes of a counting sort.
type Pass = counting | placing

// Counts each of a group's nodes, or places each. This doesn't take a closure, since its claims
// would then have to be proved for any buckets that the closure might hold.
inline fn Group.make_pass<W: Word>(
  self,
  pass: Pass,
  laid_out: Layout<W>,
  format: Packing<W>,
  edit sorted: Buckets,
  edit tokens: [W],
) {
  spec model = laid_out.atlas
  proved require @is_of(model) and model.position_limit() <= format.last_position()
  proved require sorted.items == @items(model) and tokens.size == @size
  proved require pass.has_done(0, sorted, tokens, format)
  claim never panics
  claim pass.has_done(@items(model).size, sorted, tokens, format)

  spec var done = 0
  for block in @blocks.start..@blocks.end {
    invariant done == @items_before(model, block * slot_count).size

    step = laid_out.route(block)[@level]
    contents = laid_out.blocks[block]
    var left = laid_out.members_in(block)
    proof @skips_to_member(model, block, left, 0)
    while left != 0 {
      invariant @has_left(model, block, left, done)
      decreases left

      spec before = left
      slot = take_first_bit(edit left)
      proof {
        @takes_item(model, block, before, left, slot, done)
        laid_out.measures_slot(step, block, @level, slot)
      }

      (position, distance) = (block * slot_count + slot, step.distance_in(contents, slot))
      match pass {
        :counting => sorted.count(distance, proof_only(done))
        :placing => sorted.place(edit tokens, format, distance, position, proof_only(done))
      }

      spec done += 1
    }
  }
}

// Sorts the tokens of one bucket again, by how much farther they are than the nearest of them.
pub fn sort_crowd<W: Word>(
  level: u8,
  laid_out: Layout<W>,
  format: Packing<W>,
  bucket_size: u8,
  edit tokens: [W],
  crowd: ProofOnly<List<Item>>,
) -> Buckets {
  proved require tokens.size == crowd.size and every at, item in crowd {
    item.position == tokens[at].int() & format.last_position()
      and is_item(laid_out.atlas, level, item)
  }

  proved require 0 < bucket_size < tokens.size <= u32.max_value()
  claim never panics
  claim result.items == crowd and result.has_sorted(tokens, format)
  claim result.shift == 0 or result.sorting().is_spread()

  positions = tokens.map(token => token.int() & format.last_position())
  var distances = List.filled(tokens.size, 0)
  for at, position in positions {
    invariant every done in 0..at { distances[done] == crowd[done].distance }

    distances[at] = laid_out.distance_to(position, level)
  }

  (some(least), some(greatest)) = (distances.min(), distances.max()) else panic("an empty crowd")

  var sorted = Buckets.new(u32(tokens.size), least, greatest, bucket_size, crowd)
  for at, distance in distances { sorted.count(distance, proof_only(at)) }

  sorted.settle(u32(tokens.size), bucket_size)
  for at, distance in distances {
    sorted.place(edit tokens, format, distance, positions[at], proof_only(at))
  }

  sorted
}
