// The marks that some test picks out, and how many they are.
part of marks

pub spec fn Marks.size(self) -> Int { @count(0, Int.max_value()) }

pub spec fn Marks.such_that(self, is_wanted: fn(Int) -> Bool) -> Marks {
  claim result.atlas == @atlas and every position in 0..@atlas.position_limit() {
    result.has(position) == (@has(position) and is_wanted(position))
  }

  marks_where(@atlas, position => @has(position) and is_wanted(position))
}

pub spec fn Marks.within(self, from: Int, reach: Int) -> Marks {
  opaque

  claim result.atlas == @atlas and every position in 0..@atlas.position_limit() {
    result.has(position) == @reaches(from, reach, position)
  }

  @such_that(position => gap(@atlas, from, position) <= reach)
}

pub proof fn Marks.size_within(self, from: Int, reach: Int) {
  claim @within(from, reach).size() == @count(from, reach)
}

// Those that are within reach of any of some nodes.
pub spec fn Marks.within_any(self, stops: [Int], reach: Int) -> Marks {
  opaque

  claim result.atlas == @atlas and every position in 0..@atlas.position_limit() {
    result.has(position)
      == (@has(position)
        and any stop in stops { gap(@atlas, @atlas.tree.place_of(stop), position) <= reach })
  }

  @such_that(position => any stop in stops {
    gap(@atlas, @atlas.tree.place_of(stop), position) <= reach
  })
}

pub proof fn Marks.within_any_at_limits(self, stops: [Int], reach: Int) {
  spec found = @within_any(stops, reach)
  claim if reach < 0 or stops.size == 0 { found.is_empty() }
  claim found.is_same_as(@within_any(stops, min(reach, greatest_distance(@atlas.bits))))
}

// These marks, with those of one part taken from some others instead.
pub spec fn Marks.with_part(self, part: Int, others: Marks) -> Marks {
  opaque

  claim result.atlas == @atlas and every position in 0..@atlas.position_limit() {
    result.has(position)
      == (@atlas.is_member(position)
        and if @atlas.is_in(position, part) { others.has(position) } else { @has(position) })
  }

  marks_where(@atlas, position => if @atlas.is_in(position, part) {
    others.has(position)
  } else {
    @has(position)
  })
}

pub proof fn Marks.size_with_part(self, part: Int, others: Marks) {
  require @atlas == others.atlas
  claim @with_part(part, others).size()
    == @size() - @in_part(part).size() + others.in_part(part).size()

  rest = @such_that(position => not @atlas.is_in(position, part))
  prove @splits_into(rest, @in_part(part))
  prove @with_part(part, others).splits_into(rest, others.in_part(part))
}
