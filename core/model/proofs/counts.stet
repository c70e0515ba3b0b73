// The number of marks that are within reach of a place.
part of marks

pub spec fn Marks.reaches(self, from: Int, reach: Int, position: Int) -> Bool {
  @has(position) and gap(@atlas, from, position) <= reach
}

pub spec fn Marks.count_before(self, from: Int, reach: Int, end: Int) -> Int {
  claim 0 <= result <= max(end, 0)

  if end <= 0 {
    0
  } else {
    @count_before(from, reach, end - 1) + Int(@reaches(from, reach, end - 1))
  }
}

pub spec fn Marks.count(self, from: Int, reach: Int) -> Int {
  opaque

  claim 0 <= result <= @atlas.position_limit()

  @count_before(from, reach, @atlas.position_limit())
}

pub proof fn Marks.counts_alike(
  self,
  from: Int,
  reach: Int,
  other: Marks,
  other_from: Int,
  other_reach: Int,
) {
  spec limit = @atlas.position_limit()

  require @atlas == other.atlas
  require every position in 0..limit {
    @reaches(from, reach, position) == other.reaches(other_from, other_reach, position)
  }

  claim @count(from, reach) == other.count(other_from, other_reach)
}

proof fn Marks.counts_none(self, from: Int, reach: Int) {
  require every position in 0..@atlas.position_limit() { not @reaches(from, reach, position) }
  claim @count(from, reach) == 0
}

pub proof fn Marks.count_of_none(self, from: Int, reach: Int) {
  require @is_empty()

  about @is_empty(), @count(from, reach)
  claim @count(from, reach) == 0
}

pub proof fn Marks.count_of_same(self, other: Marks, from: Int, reach: Int) {
  require @is_same_as(other)

  about @is_same_as(other), @count(from, reach)
  claim @count(from, reach) == other.count(from, reach)
}

pub proof fn Marks.count_of_two(self, a: Marks, b: Marks, from: Int, reach: Int) {
  require @splits_into(a, b)

  about @splits_into(a, b), @count(from, reach)
  claim @count(from, reach) == a.count(from, reach) + b.count(from, reach)

  prove every end in 0..=@atlas.position_limit() {
    @count_before(from, reach, end)
      == a.count_before(from, reach, end) + b.count_before(from, reach, end)
  }
}

pub proof fn Marks.count_of_one_more(self, fewer: Marks, added: Int, from: Int, reach: Int) {
  require @adds(fewer, added)

  about @adds(fewer, added), @count(from, reach)
  claim @count(from, reach) == fewer.count(from, reach) + Int(gap(@atlas, from, added) <= reach)

  prove every end in 0..=@atlas.position_limit() {
    @count_before(from, reach, end)
      == fewer.count_before(from, reach, end)
        + Int(added < end and gap(@atlas, from, added) <= reach)
  }
}

pub proof fn Marks.count_beyond(self, from: Int, via: Int, reach: Int) {
  require @are_beyond(from, via)
  claim @count(from, reach) == @count(via, reach - @atlas.tree.distance(via, from))
}

// If the nearest mark is out of reach, they all are.
pub proof fn Marks.count_if_nearest_is_out(self, from: Int, reach: Int) {
  claim if @best(from, 1) >= scaled(@atlas.bits, reach + 1) { @count(from, reach) == 0 }

  if @best(from, 1) >= scaled(@atlas.bits, reach + 1) { @counts_none(from, reach) }
}

// If the farthest mark is in reach by way of some place, they all are.
pub proof fn Marks.count_if_farthest_is_in(self, from: Int, via: Int, reach: Int) {
  spec left = reach - @atlas.tree.distance(via, from)
  spec all = @count(via, Int.max_value())

  require @atlas.tree.has(from), @atlas.tree.has(via), @best(via, -1) >= scaled(@atlas.bits, -left)

  claim @count(from, reach) == all and @count(via, left) == all

  takes_no_shortcut(@atlas, from, via)
  @finds_best(via, -1)
  @counts_alike(via, left, self, via, Int.max_value())
}

pub proof fn Marks.count_at_limits(self, from: Int, reach: Int) {
  claim @count(from, reach)
    == if reach < 0 { 0 } else { @count(from, min(reach, greatest_distance(@atlas.bits))) }
}

pub proof fn Marks.has_next_node(self, node: Int) {
  spec more = @before_node(node + 1)
  spec fewer = @before_node(node)
  spec added = @atlas.position_of_node(node)

  require @atlas.tree.has(node)

  claim if @has(added) { more.adds(fewer, added) } else { more.is_same_as(fewer) }

  prove every position in 0..@atlas.position_limit() {
    fewer.has(position) == (more.has(position) and position != added)
  } by {
    @atlas.knows_slot(position)
    @atlas.has_one_position(position)
  }
}

pub proof fn Marks.has_only_nodes(self) {
  spec all = @before_node(@atlas.tree.places.size)
  claim @is_same_as(all) and @before_node(0).is_empty()
}

pub proof fn Marks.has_small_count(self, from: Int, reach: Int) {
  claim @count(from, reach) <= u32.max_value()

  @has_only_nodes()
  prove every end in 0..=@atlas.tree.places.size {
    @before_node(end).count(from, reach) <= end
  } by {
    if end > 0 { @has_next_node(end - 1) }
  }
}
