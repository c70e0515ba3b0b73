// The nearest and the farthest mark in each part, and in any run of one piece's children.
part proofs/extremes

import ./words { Word, absent_rank, exact }
import ./model/towers { Tower }

// The ranks of two marks. The farthest has its distance negated, so that less is better for both.
pub data Extremes<W: Word> { nearest: W.Rank, farthest: W.Rank }

pub fn Extremes.absent() -> Extremes<W> { Extremes { nearest: W.absent(), farthest: W.absent() } }

pub fn Extremes.of(distance: Int, node: u32) -> Extremes<W> {
  Extremes { nearest: W.rank(distance, node), farthest: W.rank(-distance, node) }
}

pub fn Extremes.add(edit self, other: Extremes<W>) {
  @nearest = min(@nearest, other.nearest)
  @farthest = min(@farthest, other.farthest)
}

// `reach` has to be a distance that W can rank.
pub fn Extremes.has_any_within(self, reach: Int) -> Bool {
  @nearest < W.rank(reach, 0) + W.rank(1, 0)
}

pub fn Extremes.are_all_within(self, reach: Int) -> Bool { @farthest >= W.rank(-reach, 0) }

const group_size = 8

// The first `size` cells are the parts'. Each group of cells has a summary at `size` plus the
// group's number, and summaries are grouped in turn. A summary is only kept up if its whole group
// comes from one piece that has many children, so most pieces pay nothing for them.
pub type ExtremesTable<W: Word> { cells: List<Extremes<W>>, pub readonly size: Size }
  claim @size % group_size == 0 and @cells.size == @size + @size / (group_size - 1)

pub fn ExtremesTable.new(part_count: Size) -> ExtremesTable<W> {
  claim part_count <= result.size and every part in 0..result.size {
    result.rank(part, 1) == absent_rank(W.bits) and result.rank(part, -1) == absent_rank(W.bits)
  }

  claim every first: Size {
    every end: Size { result.is_summed(first, end) }
  }

  size = part_count.round_up(group_size)
  ExtremesTable { cells: List.filled(size + size / (group_size - 1), Extremes<W>.absent()), size }
}

pub fn ExtremesTable.at(self, part: Int) -> Extremes<W> {
  proved require 0 <= part < @size
  claim result.rank(1) == @rank(part, 1) and result.rank(-1) == @rank(part, -1)

  @cells[part]
}

pub fn ExtremesTable.prefetch(self, part: Int) { @cells.prefetch(part) }

// Changes a part's extremes. It and its siblings are the parts from `first_part` up to `end_part`.
pub inline fn ExtremesTable.set(
  edit self,
  part: Size,
  extremes: Extremes<W>,
  first_part: Size,
  end_part: Size,
) {
  proved require first_part <= part < end_part <= @size
  claim @size == old @size
    and @rank(part, 1) == extremes.rank(1)
    and @rank(part, -1) == extremes.rank(-1)
  claim every other in 0..@size { other == part or @has_cell_of(old self, other) }
  claim every start: Size {
    every end: Size {
      if (old self).is_summed(start, end)
          and end <= @size
          and are_same_or_apart(start, end, first_part, end_part, part) {
        @is_summed(start, end)
      }
    }
  }

  @cells[part] = extremes

  var at = part, start = first_part, end = end_part

  while end - start >= 2 * group_size {
    invariant start <= at < end <= min(@size + start / group_size, @cells.size)
    invariant every a: Size {
      every b: Size {
        if (old self).is_summed(a, b)
            and b <= @size
            and are_same_or_apart(a, b, first_part, end_part, part) {
          @is_summed_up_to(a, b, at, start, end)
        }
      }
    }

    decreases end - start

    spec (before, below) = (self, @tower(start, end))
    spec cell = at
    proof @may_stop(at, start, end)
    group = at / group_size
    (start, at, end) = (@size + start.ceil_div(group_size), @size + group, @size + end / group_size)
    if not start <= at < end { return }

    summary = @scan(group * group_size, (group + 1) * group_size)
    replaced = replace(edit @cells[at], summary)
    proof @passes_up(before, cell, below.start, below.end)
    if replaced == summary { return }
  }

  proof @may_stop(at, start, end)
}

// Returns the extremes of the parts from `first_part` up to `end_part`, which have to be siblings.
pub inline fn ExtremesTable.over(self, first_part: Size, end_part: Size) -> Extremes<W> {
  proved require @is_summed(first_part, end_part) and first_part <= end_part <= @size
  claim result.rank(1) == @least(first_part, end_part, 1)
    and result.rank(-1) == @least(first_part, end_part, -1)

  var found = Extremes<W>.absent(), start = first_part, end = end_part
  while end - start >= 2 * group_size {
    invariant @is_summed(start, end)
      and start <= end <= min(@size + start / group_size, @cells.size)
    invariant min(@least(start, end, 1), found.rank(1)) == @least(first_part, end_part, 1)
    invariant min(@least(start, end, -1), found.rank(-1)) == @least(first_part, end_part, -1)

    decreases end - start

    proof {
      @rises(start, end, 1)
      @rises(start, end, -1)
    }

    found.add(@scan(start, start.round_up(group_size)))
    found.add(@scan(end - end % group_size, end))
    (start, end) = (@size + start.ceil_div(group_size), @size + end / group_size)
  }

  found.add(@scan(start, end))
  found
}

inline fn ExtremesTable.scan(self, start: Size, end: Size) -> Extremes<W> {
  proved require start <= end <= @cells.size
  claim result.rank(1) == @least(start, end, 1) and result.rank(-1) == @least(start, end, -1)

  var found = Extremes<W>.absent()
  for cell in @cells[start..end] { found.add(cell) }

  found
}
