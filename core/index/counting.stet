// Counting the marks within reach. Each is counted at the center where its route and the node's
// part.
part of index

// `reach` has to be a distance that W can rank.
pub simd fn Index.count_within(self, node: Int, reach: Int) -> Int {
  var sum = Sum<W>.zero()
  home = @layout.home_of(node)
  @add_within(edit sum, home, reach)
  match @latest {
    :nothing => {}
    :marked(other) => sum.known += Int(@distance_to(other, home) <= reach)
    :unmarked(other) => sum.known -= Int(@distance_to(other, home) <= reach)
  }

  @census.finish(edit sum, @layout)
}

inline fn Index.add_within(self, edit sum: Sum<W>, home: Home<W>, reach: Int) {
  (route, detours) = (@layout.route(home.block()), home.detours())
  block = @layout.blocks[home.block()]
  @layout.prefetch_route(home.block())
  own_marks = @bits[home.block()]
  near_marks = own_marks & home.neighborhood()
  if near_marks != 0 { block.prefetch_distances(home.neighborhood()) }

  // These are the levels whose centers have any mark in reach.
  var reached: u64 = 0, at = 0
  for level, step in route {
    out_of_reach = W.rank(reach - step.distance(detours), 0) + W.rank(1, 0)
    note_if(edit reached, @nearest_ranks[at] < out_of_reach, level)
    at = step.part()
  }

  each_bit(reached, level => {
    @parts.prefetch(parent_at(route, level))
    @outer.prefetch(route[level].part())
    @census.prefetch(route[level].part())
  })

  while reached != 0 {
    level = reached.trailing_zeros()
    reached &= reached - 1
    (own, left) = (route[level].part(), reach - route[level].distance(detours))
    piece = @parts[parent_at(route, level)]
    (pooled, end) = (piece.first_pooled.int(), piece.end_child.int())
    for other in piece.first_child.int()..pooled {
      if other != own { @add_part(edit sum, 1, other, level, left) }
    }

    if pooled < end {
      @census.add_pool(edit sum, pooled, end, level, left, @layout)
    }

    // If the marks of the node's own part are all in reach by way of the center, they're in reach.
    if @outer.at(own).are_all_within(left) {
      if own < pooled { sum.known += @census.mark_count(own, level, @layout) }
      return
    }

    if own < pooled { continue }
    if level < route.size - 1 {
      @add_part(edit sum, -1, own, level, left)
      continue
    }

    // The pool has counted the node's own block by way of the center, which is only wrong for
    // the marks in its neighborhood.
    if near_marks != 0 {
      sum.known += @layout.count_in_block(home.block(), home.slot(), near_marks, reach)
      sum.known -= @layout.count_in_block(home.block(), @parts[own].entry.slot(), near_marks, left)
    }

    return
  }

  sum.known += @layout.count_in_block(home.block(), home.slot(), own_marks, reach)
}

// Adds or subtracts a part's marks that are within reach of the center above it.
inline fn Index.add_part(self, edit sum: Sum<W>, sign: i8, part: Int, level: Size, reach: Int) {
  seen = @outer.at(part)
  if not seen.has_any_within(reach) { return }

  if seen.are_all_within(reach) {
    sum.known += sign * @census.mark_count(part, level, @layout)
  } else if @census.blocks_to_measure(part) is some(few) {
    sum.known += sign
      * @layout.count_within(few, level, reach, @bits, proof_only(@atlas().parent(part)))
  } else {
    @census.add_piece(edit sum, sign, part, level, reach, @layout)
  }
}
