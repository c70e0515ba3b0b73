// Chooses the narrowest words that a tree fits in, and passes each call on to that index.
part proofs/widths

import ./blocks { slot_count }
import ./index { Index, Mark, has_first_of, is_in_bound, is_list_of, is_mark_of }
import ./layout { fits_words }
import ./links { Preorder }
import ./plan { BlockSize, Plan }
import ./tallies { BucketSize }
import ./words { Sign, narrow_distance_bits, narrow_node_bits }
import ./model/atlas { Atlas, can_rank }
import ./model/marks { Marks, is_best }

pub type AnyIndex = narrow(Index<u32>) | wide(Index<u64>)

// Only tests pass the sizes.
pub fn AnyIndex.new(
  take tree: Preorder,
  block_size: BlockSize = slot_count,
  bucket_size: BucketSize = 32,
) -> AnyIndex {
  // Nothing proves that the tallies can be numbered in a word, so that's checked as they're built.
  // `stet prove` may say that this list doesn't need `outgrow_words`, but the proof fails without
  // it.
  claim never panics except ["deep recursion", tallies.outgrow_words]
  claim terminates
  claim result.atlas().tree == tree.model and result.is_valid() and result.current().is_empty()

  splits = Plan.of(tree, block_size)
  if is_narrow(tree, splits) { return :narrow(Index<u32>.new(tree, splits, bucket_size)) }

  :wide(Index<u64>.new(tree, splits, bucket_size))
}

// A word has to hold any home's code, any distance within a block and any step's distance.
fn is_narrow(tree: Preorder, splits: Plan) -> Bool {
  claim if result {
    can_rank(tree.model, 32) and fits_words(tree.model, splits, u32.max_value())
  }

  proof if tree.height < 1 << (narrow_distance_bits - 1) {
    tree.model.spans_twice(tree.height, 1 << narrow_distance_bits)
  }

  tree.places.size <= 1 << narrow_node_bits
    and max(splits.blocks.size * slot_count * slot_count, 4 * splits.parts.size) <= u32.max_value()
    and tree.height < 1 << (narrow_distance_bits - 1)
    and (tree.height <= u32.max_value() or tree.longest_link <= u32.max_value() / slot_count)
    and splits.steps.all(step => step.distance <= u32.max_value())
}

pub fn AnyIndex.mark(edit self, node: u32) {
  proved require @is_valid() and @atlas().tree.has(node) and not @has_mark_at(node)
  claim @is_valid() and @has_layout_of(old self)
  claim @current().adds((old self).current(), @atlas().position_of_node(node))

  match edit self {
    :narrow(inner) => inner.mark(node)
    :wide(inner) => inner.mark(node)
  }
}

pub fn AnyIndex.unmark(edit self, node: u32) {
  proved require @is_valid() and @atlas().tree.has(node) and @has_mark_at(node)
  claim @is_valid() and @has_layout_of(old self)
  claim (old self).current().adds(@current(), @atlas().position_of_node(node))

  match edit self {
    :narrow(inner) => inner.unmark(node)
    :wide(inner) => inner.unmark(node)
  }
}

pub fn AnyIndex.nearest(self, node: Int) -> Mark? {
  proved require @is_valid() and @atlas().tree.has(node)
  claim is_best(result, @current(), @atlas().tree.place_of(node), 1)

  match self {
    :narrow(inner) => inner.nearest(node)
    :wide(inner) => inner.nearest(node)
  }
}

pub fn AnyIndex.farthest(self, node: Int) -> Mark? {
  proved require @is_valid() and @atlas().tree.has(node)
  claim is_best(result, @current(), @atlas().tree.place_of(node), -1)

  match self {
    :narrow(inner) => inner.farthest(node)
    :wide(inner) => inner.farthest(node)
  }
}

pub fn AnyIndex.count_within(self, node: Int, reach: Int) -> Int {
  proved require @is_valid() and @atlas().tree.has(node)
  claim result == @current().count(@atlas().tree.place_of(node), reach)

  proof @current().count_at_limits(@atlas().tree.place_of(node), reach)
  capped = @capped_reach(reach) else return 0
  match self {
    :narrow(inner) => inner.count_within(node, capped)
    :wide(inner) => inner.count_within(node, capped)
  }
}

pub fn AnyIndex.count_within_round(self, stops: [Int], reach: Int) -> Int {
  proved require @is_valid() and every stop in stops { @atlas().tree.has(stop) }
  claim result == @current().within_any(stops, reach).size()

  capped = @capped_reach(reach) else return 0
  match self {
    :narrow(inner) => inner.count_within_round(stops, capped)
    :wide(inner) => inner.count_within_round(stops, capped)
  }
}

// Returns a reach that takes in the same marks and that the index can rank, or none if it's
// negative.
inline fn AnyIndex.capped_reach(self, reach: Int) -> Int? {
  if reach < 0 { return none }

  match self {
    // Nothing in a narrow tree is farther away than this, and its ranks go no higher.
    :narrow(_) => min(reach, 1 << narrow_distance_bits)
    :wide(_) => reach
  }
}

pub fn AnyIndex.list<E>(
  self,
  node: Int,
  sign: Sign,
  limit: Int,
  bound: Int,
  keep: fn(Mark) -> Bool fails E,
) -> List<Mark> fails E {
  spec from = @atlas().tree.place_of(node)
  proved require @is_valid() and @atlas().tree.has(node)
  claim if succeeds { is_list_of(result, @current(), from, sign, limit, bound) }
  claim if succeeds {
    has_first_of(result, @current(), from, sign, limit, mark => {
      is_in_bound(mark, sign, bound) and keep(mark) returns true
    })
  } else {
    any mark: Mark { is_mark_of(mark, @current(), from) and keep(mark) fails _ }
  }

  match self {
    :narrow(inner) => inner.list(node, sign, limit, bound, keep)
    :wide(inner) => inner.list(node, sign, limit, bound, keep)
  }
}

pub fn AnyIndex.centers_above(self, node: Int) -> List<Int> {
  proved require @is_valid() and @atlas().tree.has(node)
  claim 1 << result.size <= @atlas().tree.places.size

  match self {
    :narrow(inner) => inner.centers_above(node)
    :wide(inner) => inner.centers_above(node)
  }
}
