// Keeps what each center knows about the marks in its piece, and answers questions from that. A
// question about a node goes down its route, asks each center about the children that the node
// isn't in, and ends by looking at the marks in the node's own block.
//
// Nearly all of the time goes on waiting for memory. So the loops over a route first start every
// load that they can, without branching, and note the levels that need more work as bits of a word.

// This lets a user's library pass a Mark to other languages, as in links.stet.
pub module

part index/changing, index/counting, index/covering, index/listing, index/ranking
part proofs/counting, proofs/covering, proofs/index, proofs/listing, proofs/ranking

import ./bitmasks { bit_count, set_bit_if, take_first_bit, take_last_bit }
import ./blocks { slot_count }
import ./census { Census, first_pooled }
import ./extremes { Extremes, ExtremesTable }
import ./layout { Detours, Home, Layout, Step, fits_words }
import ./leads { Lead, Leads, Question, Siblings, lie_beyond, weight_inside, weight_of }
import ./links { Preorder }
import ./plan { Plan, max_route_size }
import ./runs
import ./tallies { BucketSize, Sum, max_sum }
import ./words { Sign, Word, absent_rank, exact, farther, greatest_distance, scaled, signed, word }
import ./model/atlas { Atlas, can_rank }
import ./model/marks {
  Marks, are_member_bits, is_best, is_one_word, is_rank, moved, rank_of, toggled, toggles,
}
import ./model/regions

// A marked node, and how far away it is.
//
// Don't rename this or move it to another file. A user's saved data records where it's declared,
// and their program would no longer build (test/saving.sh).
pub data Mark { node: Int, distance: Int }

// A part of the plan, with the same `entrance`. `inner` is seen from a piece's own center.
type Part<W: Word> {
  inner: Extremes<W>,
  first_child: W,
  first_pooled: W,
  end_child: W,
  entrance_length: W,
  entrance: Home<W>,
}

fn Part.is_block(self) -> Bool { @first_child.int() == @end_child.int() }

type Change = nothing | marked(u32) | unmarked(u32)

// `bits` has a word for each block, and the other lists are by part. `outer` is seen from the
// center above the part. `nearest_ranks` repeats each `inner.nearest`, in a list that fits in the
// cache. None of them has the `latest` change yet.
internal type Index<W: Word> {
  pub readonly layout: Layout<W>,
  parts: List<Part<W>>,
  nearest_ranks: List<W.Rank>,
  centers: List<u32>,
  bits: List<u64>,
  outer: ExtremesTable<W>,
  census: Census<W>,
  latest: Change = :nothing,
}
  claim @centers == @layout.atlas.plan.parts.map(part => part.center)

pub fn Index.new(take tree: Preorder, splits: Plan, bucket_size: BucketSize) -> Index<W> {
  proved require splits.is_plan_of(tree.model) and can_rank(tree.model, W.bits)
  proved require fits_words(tree.model, splits, W.most)
  claim result.layout.atlas.tree == tree.model and result.is_valid() and result.current().is_empty()

  laid_out = Layout<W>.new(tree, splits)
  pooled = first_pooled(splits, laid_out.atlas)
  built = Index {
    parts: List.filled_by(splits.parts.size, at => Part<W>.of(laid_out, splits, at, pooled[at])),
    centers: splits.parts.map(part => part.center),
    bits: List.filled(splits.blocks.size, u64(0)),
    nearest_ranks: List.filled(splits.parts.size, W.absent()),
    outer: ExtremesTable<W>.new(splits.parts.size),
    census: Census<W>.new(laid_out, splits, pooled, bucket_size),
    layout: laid_out,
  }

  proof built.starts_valid()

  built
}

fn Part.of(laid_out: Layout<W>, splits: Plan, at: Size, pooled: Size) -> Part<W> {
  spec model = laid_out.atlas
  require at < splits.parts.size
  proved require model.plan == splits and pooled <= model.end_child(at)
  claim never panics
  claim result.is_of(model, at)
    and result.inner == Extremes<W>.absent()
    and result.first_pooled.int() == pooled

  part = splits.parts[at]
  proof has_entrance(model, at, W.most)
  entrance = if part.is_block() {
    laid_out.home_at(part.blocks.start, splits.blocks[part.blocks.start].center_slot)
  } else {
    laid_out.home_of(part.entrance)
  }

  Part {
    inner: Extremes<W>.absent(),
    first_child: word<W>(part.children.start),
    first_pooled: word<W>(pooled),
    end_child: word<W>(part.children.end),
    entrance_length: word<W>(part.entrance_length),
    entrance,
  }
}

// Returns the centers above a node, starting with the smallest piece's.
pub fn Index.centers_above(self, node: Int) -> List<Int> {
  spec model = @atlas()
  proved require @is_valid() and @atlas().tree.has(node)
  claim 1 << result.size <= model.tree.places.size

  home = @layout.home_of(node)
  var found = List<Int>(), at = 0
  for level, step in @layout.route(home.block()) {
    invariant at == model.part_at(home.block(), level)
    invariant found.size <= level - Int(level > 0 and model.above(at) == home.place(model))

    proof {
      model.knows_route(home.block(), level)
      model.opens(at)
    }

    if @centers[at] != node { found.push(@centers[at]) }
    at = step.part()
  }

  proof model.knows_block(home.block())
  center = @parts[at].entrance.slot()
  spec (piece, outside) = (model.parent(at), found.size)
  spec size = runs.size_of(model.region(piece).runs)
  proof {
    model.knows_part(at)
    model.opens(at)
    @opens(at)
    model.spans_blocks(at, @parts[at].entrance.block())
    @layout.has_centroid(home.block(), center)
    model.halves(piece)
  }

  @layout.blocks[home.block()].add_centers(center, home.slot(), edit found, proof_only(size))
  proof adds_levels(
    found.size,
    if center == home.slot() { 0 } else { found.size - outside + 1 },
    model.level(piece),
    size,
  )
  found.reverse()
  found
}

inline fn Index.distance_to(self, node: u32, from: Home<W>) -> Int {
  proved require from.is_of(@atlas()) and @atlas().tree.has(node)
  claim result == marks.gap(@atlas(), from.place(@atlas()), @position_of(node))

  @layout.distance_between(from, @layout.home_of(node))
}

// Returns the piece whose center a route reaches at this level.
fn parent_at<W: Word>(route: [Step<W>], level: Size) -> Int {
  proved require level < route.size

  if level == 0 { 0 } else { route[level - 1].part() }
}
