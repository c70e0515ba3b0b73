// The best of some marks. `sign` is 1 for the nearest and -1 for the farthest.
part of marks

// What a distance adds to a rank.
pub spec fn rank_of(model: Atlas, sign: Int, distance: Int) -> Int {
  scaled(model.bits, if sign > 0 { distance } else { -distance })
}

pub spec fn rank_at(model: Atlas, from: Int, sign: Int, position: Int) -> Int {
  rank_of(model, sign, gap(model, from, position)) + model.node(position)
}

pub spec fn is_rank(model: Atlas, sign: Int, rank: Int) -> Bool {
  (most, step) = (scaled(model.bits, greatest_distance(model.bits)), scaled(model.bits, 1))
  if sign > 0 { 0 <= rank < most + step } else { -most <= rank < step }
}

// A rank as it's seen from farther away.
pub spec fn moved(model: Atlas, rank: Int, sign: Int, distance: Int) -> Int {
  if rank == absent_rank(model.bits) { rank } else { rank + rank_of(model, sign, distance) }
}

// The position of the best mark before `end`, or else -1.
spec fn Marks.best_before(self, from: Int, sign: Int, end: Int) -> Int {
  opaque

  claim result == -1 or @has(result)
  claim every position in 0..end {
    if @has(position) {
      result >= 0 and rank_at(@atlas, from, sign, result) <= rank_at(@atlas, from, sign, position)
    }
  }

  if end <= 0 { return -1 }
  (before, last) = (@best_before(from, sign, end - 1), end - 1)
  is_better = before < 0 or rank_at(@atlas, from, sign, last) < rank_at(@atlas, from, sign, before)
  if @has(last) and is_better { last } else { before }
}

pub spec fn Marks.best_position(self, from: Int, sign: Int) -> Int {
  opaque
  @best_before(from, sign, @atlas.position_limit())
}

// The least of their ranks.
pub spec fn Marks.best(self, from: Int, sign: Int) -> Int {
  opaque

  claim result == absent_rank(@atlas.bits) or is_rank(@atlas, sign, result)

  position = @best_position(from, sign)
  if not @has(position) { return absent_rank(@atlas.bits) }
  @atlas.knows_slot(position)
  rank_at(@atlas, from, sign, position)
}

pub proof fn Marks.finds_best(self, from: Int, sign: Int) {
  spec found = @best_position(from, sign)
  spec rank = @best(from, sign)
  claim if @has(found) {
    rank == rank_at(@atlas, from, sign, found)
      and is_rank(@atlas, sign, rank)
      and @atlas.tree.has(@atlas.node(found))
  } else {
    rank == absent_rank(@atlas.bits)
  }

  claim every position in 0..@atlas.position_limit() {
    if @has(position) {
      @has(found) and rank <= rank_at(@atlas, from, sign, position)
    }
  }
}

pub proof fn Marks.best_of_none(self, from: Int, sign: Int) {
  require @is_empty()

  about @is_empty(), @best(from, sign)
  claim @best(from, sign) == absent_rank(@atlas.bits)
}

pub proof fn Marks.has_no_best(self, from: Int, sign: Int) {
  claim @is_empty() == (@best(from, sign) == absent_rank(@atlas.bits))
}

pub proof fn Marks.best_of_same(self, other: Marks, from: Int, sign: Int) {
  require @is_same_as(other)

  about @is_same_as(other), @best(from, sign)
  claim @best(from, sign) == other.best(from, sign)
}

pub proof fn Marks.best_of_two(self, a: Marks, b: Marks, from: Int, sign: Int) {
  require @splits_into(a, b)

  about @splits_into(a, b), @best(from, sign)
  claim @best(from, sign) == min(a.best(from, sign), b.best(from, sign))
}

pub proof fn Marks.best_of_one_more(self, fewer: Marks, added: Int, from: Int, sign: Int) {
  spec before = fewer.best(from, sign)

  require @adds(fewer, added)

  about @adds(fewer, added), @best(from, sign)
  claim @best(from, sign) == min(before, rank_at(@atlas, from, sign, added))
}

pub proof fn Marks.best_beyond(self, from: Int, via: Int, sign: Int) {
  require @are_beyond(from, via)

  about @are_beyond(from, via), @best(from, sign)
  claim @best(from, sign) == moved(@atlas, @best(via, sign), sign, @atlas.tree.distance(via, from))

  @finds_best(from, sign)
  @finds_best(via, sign)
}

// No mark is farther than it would be by way of some other place.
pub proof fn Marks.best_by_way_of(self, from: Int, via: Int, sign: Int) {
  spec around = moved(@atlas, @best(via, sign), sign, @atlas.tree.distance(via, from))

  require @atlas.tree.has(from), @atlas.tree.has(via)

  claim if sign > 0 { @best(from, sign) <= around } else { @best(from, sign) >= around }

  takes_no_shortcut(@atlas, from, via)
  @finds_best(from, sign)
  @finds_best(via, sign)
}

// Whether an answer is the best of some marks, or none if there are none.
pub spec fn is_best(answer: Mark?, all: Marks, from: Int, sign: Int) -> Bool {
  mark = answer else return all.best(from, sign) == absent_rank(all.atlas.bits)
  all.best(from, sign) == rank_of(all.atlas, sign, mark.distance) + mark.node
    and all.best(from, sign) != absent_rank(all.atlas.bits)
    and 0 <= mark.node < scaled(all.atlas.bits, 1)
}
