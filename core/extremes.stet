// The nearest and the farthest mark in each part, and in any run of one piece's children.
import ./words { Word }

// The ranks of two marks. The farthest has its distance negated, so that less is better for both.
pub data Extremes<W: Word> { nearest: W.Rank, farthest: W.Rank }

pub fn Extremes.absent() -> Extremes<W> { Extremes { nearest: W.absent(), farthest: W.absent() } }

pub fn Extremes.of(distance: Int, node: u32) -> Extremes<W> {
  Extremes { nearest: W.rank(distance, node), farthest: W.rank(-distance, node) }
}

pub fn Extremes.add(edit self, other: Extremes<W>) {
  @nearest = min(@nearest, other.nearest)
  @farthest = min(@farthest, other.farthest)
}

// `reach` has to be a distance that W can rank.
pub fn Extremes.has_any_within(self, reach: Int) -> Bool {
  @nearest < W.rank(reach, 0) + W.rank(1, 0)
}

pub fn Extremes.are_all_within(self, reach: Int) -> Bool { @farthest >= W.rank(-reach, 0) }

const group_size = 8

// The first `size` cells are the parts'. Each group of cells has a summary at `size` plus the
// group's number, and summaries are grouped in turn. A summary is only kept up if its whole group
// comes from one piece that has many children, so most pieces pay nothing for them.
pub type ExtremesTable<W: Word> { cells: List<Extremes<W>>, size: Size }

pub fn ExtremesTable.new(part_count: Size) -> ExtremesTable<W> {
  size = part_count.round_up(group_size)
  ExtremesTable { cells: List.filled(size + size / (group_size - 1), Extremes<W>.absent()), size }
}

pub fn ExtremesTable.at(self, part: Int) -> Extremes<W> { @cells[part] }

pub fn ExtremesTable.prefetch(self, part: Int) { @cells.prefetch(part) }

// Changes a part's extremes. It and its siblings are the parts from `first` up to `last`.
pub inline fn ExtremesTable.set(
  edit self,
  part: Size,
  extremes: Extremes<W>,
  first: Size,
  last: Size,
) {
  @cells[part] = extremes
  if last - first >= 2 * group_size { @summarize(part, first, last) }
}

fn ExtremesTable.summarize(edit self, part: Size, first: Size, last: Size) {
  var at = part, start = first, end = last
  while end - start >= 2 * group_size {
    group = at / group_size
    (start, at, end) = (@size + start.ceil_div(group_size), @size + group, @size + end / group_size)
    if not start <= at < end { return }

    summary = @scan(group * group_size, (group + 1) * group_size)
    if replace(edit @cells[at], summary) == summary { return }
  }
}

// Returns the extremes of the parts from `first` up to `last`, which have to be siblings.
pub inline fn ExtremesTable.over(self, first: Size, last: Size) -> Extremes<W> {
  var found = Extremes<W>.absent(), start = first, end = last
  while end - start >= 2 * group_size {
    found.add(@scan(start, start.round_up(group_size)))
    found.add(@scan(end - end % group_size, end))
    (start, end) = (@size + start.ceil_div(group_size), @size + end / group_size)
  }

  found.add(@scan(start, end))
  found
}

inline fn ExtremesTable.scan(self, start: Size, end: Size) -> Extremes<W> {
  var found = Extremes<W>.absent()
  for cell in @cells[start..end] { found.add(cell) }
  found
}
