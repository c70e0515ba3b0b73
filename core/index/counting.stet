// Counting the marks within reach. Each is counted at the center where its route and the node's
// part.
part of index

// `reach` has to be a distance that W can rank.
pub simd fn Index.count_within(self, node: Int, reach: Int) -> Int {
  proved require @is_valid() and @atlas().tree.has(node) and 0 <= reach <= greatest_distance(W.bits)
  claim never panics
  claim result == @current().count(@atlas().tree.place_of(node), reach)

  var sum = Sum<W>.zero()
  home = @layout.home_of(node)
  @add_within(edit sum, home, reach)
  proof @census.knows_most(sum, @atlas())
  proof if @latest is :marked(other) | :unmarked(other) { @knows_change(other) }
  match @latest {
    :nothing => {}
    :marked(other) => sum.known += Int(@distance_to(other, home) <= reach)
    :unmarked(other) => sum.known -= Int(@distance_to(other, home) <= reach)
  }

  @census.finish(edit sum, @layout)
}

// Adds the entered marks that are within reach of a home.
inline fn Index.add_within(self, edit sum: Sum<W>, home: Home<W>, reach: Int) {
  spec model = @atlas()
  spec wanted = @entered().count(home.place(model), reach)
  proved require @can_add_to(sum) and home.is_of(model) and 0 <= reach <= greatest_distance(W.bits)
  proved require @census.value_of(sum) == 0
  claim never panics
  claim @can_add_to(sum) and @census.value_of(sum) == wanted

  (route, detours, neighborhood) =
    (@layout.route(home.block()), home.detours(), home.neighborhood())
  @layout.prefetch_route(home.block())
  own_marks = @bits[home.block()]
  near_marks = own_marks & neighborhood
  if near_marks != 0 {
    @layout.blocks[home.block()].prefetch_distances(neighborhood)
  }

  var reached = @levels_in_reach(home, detours, reach)
  @prefetch_levels(route, reached)

  spec var done = 0
  proof @entered().is_all_in_root()
  while reached != 0 {
    invariant 0 <= done <= route.size and @are_reached(home, reach, reached, done, route.size)
    invariant @can_add_to(sum)
      and @census.value_of(sum) + @count_inside(home, reach, done) == wanted
    decreases reached

    level = take_first_bit(edit reached)
    proof {
      @skips(home, reach, done, level)
      @splits_count(home, reach, level)
    }

    spec done = level + 1
    (own, left) = (route[level].part(), reach - route[level].distance(detours))
    is_pooled = @add_siblings(edit sum, parent_at(route, level), own, level, left)

    // If the marks of the node's own part are all in reach by way of the center, they're in reach.
    if @outer.at(own).are_all_within(left) {
      proof @census.knows_most(sum, model)
      if not is_pooled { sum.known += @census.mark_count(own, level, @layout) }
      return
    }

    if not is_pooled { continue }
    if level == route.size - 1 {
      proof @census.knows_most(sum, model)
      sum.known += @pool_correction(home, own, reach, left)
      return
    }

    @add_part(edit sum, -1, own, level, left)
  }

  proof {
    @skips(home, reach, done, route.size)
    @census.knows_most(sum, model)
    model.knows_block(home.block())
    is_one_word(model, @bits, home.block())
  }

  sum.known += @layout.count_in_block(home.block(), home.slot(), own_marks, reach)
}

// Returns a bit for each level of a home's route whose center has any mark in reach.
inline fn Index.levels_in_reach(self, home: Home<W>, detours: Detours<W>, reach: Int) -> u64 {
  spec model = @atlas()
  proved require @is_entered() and home.is_of(model) and 0 <= reach <= greatest_distance(W.bits)
  proved require identical(detours, home.detours())
  claim never panics
  claim @are_reached(home, reach, result, 0, model.route_size(home.block()))

  var reached: u64 = 0, at = 0
  proof model.has_short_route(home.block())
  for level, step in @layout.route(home.block()) {
    invariant at == model.part_at(home.block(), level)
      and @are_reached(home, reach, reached, 0, level)

    out_of_reach = W.rank(reach - step.distance(detours), 0) + W.rank(1, 0)
    proof @may_skip(home, reach, level)
    set_bit_if(edit reached, @nearest_ranks[at] < out_of_reach, level)
    at = step.part()
  }

  reached
}

// Starts to load what a count reads at these levels of a route.
inline fn Index.prefetch_levels(self, route: [Step<W>], levels: u64) {
  proved require every unused in route.size..bit_count { not has_bit(levels, unused) }
  claim never panics

  var coming = levels
  while coming != 0 {
    invariant every unused in route.size..bit_count { not has_bit(coming, unused) }
    decreases coming

    level = take_first_bit(edit coming)
    @parts.prefetch(parent_at(route, level))
    @outer.prefetch(route[level].part())
    @census.prefetch(route[level].part())
  }
}

// A pool counts a home's own block, which is part `own`, by way of the center, where `left` is what
// remains of the reach. That's only wrong for the marks in the home's neighborhood, and this
// returns what has to be added for them.
inline fn Index.pool_correction(self, home: Home<W>, own: Int, reach: Int, left: Int) -> Int {
  spec model = @atlas()
  spec place = home.place(@atlas())
  spec inside = @entered().in_part(own)
  proved require @is_entered() and home.is_of(model)
  proved require own == model.part_at(home.block(), model.route_size(home.block()))
  proved require left == reach - model.tree.distance(model.above(own), place)
  claim never panics
  claim result == inside.count(place, reach) - inside.count(model.above(own), left)

  neighborhood = home.neighborhood()
  proof @corrects_near(home, neighborhood, reach)
  near_marks = @bits[home.block()] & neighborhood
  if near_marks == 0 { return 0 }

  @layout.count_in_block(home.block(), home.slot(), near_marks, reach)
    - @layout.count_in_block(home.block(), @parts[own].entrance.slot(), near_marks, left)
}

// This leaves room under max_sum for the siblings' counts, as they're added one after another.
const max_sum_before_siblings = 1 << 58

// Adds the marks that are within reach of a piece's center, in all of its children but `own`.
// Returns true if that one is in the pool, in which case its marks have been added too.
inline fn Index.add_siblings(
  self,
  edit sum: Sum<W>,
  parent: Int,
  own: Int,
  level: Size,
  reach: Int,
) -> Bool {
  spec model = @atlas()
  spec all = @entered()
  spec center = model.center(parent)
  spec in_own = all.in_part(own).count(center, reach)
  proved require @can_add_to(sum)
    and model.has_child(parent, own)
    and model.level(parent) == level
    and @layout.has_level(level)
  proved require reach.abs() <= greatest_distance(W.bits)
    and @census.value_of(sum).abs() <= max_sum_before_siblings
  claim never panics
  claim @can_add_to(sum)
  claim @census.value_of(sum)
    == @census.value_of(old sum)
      + all.in_part(parent).count(center, reach)
      - if result { 0 } else { in_own }

  piece = @parts[parent]
  (first, pooled, end) = (piece.first_child.int(), piece.first_pooled.int(), piece.end_child.int())
  proof @opens(parent)
  prove first <= pooled <= end and @census.pools.get(parent)?.first == pooled

  for other in first..pooled {
    invariant @can_add_to(sum)
    invariant @census.value_of(sum)
      == @census.value_of(old sum)
        + all.under(first, other).count(center, reach)
        - if own < other { in_own } else { 0 }

    proof {
      model.knows_child(parent, other)
      all.splits_at(parent, first, other, other + 1)
    }

    if other != own { @add_part(edit sum, 1, other, level, reach) }
  }

  proof {
    all.is_in_children(parent)
    all.splits_at(parent, first, pooled, end)
  }

  if pooled < end {
    proof model.knows_child(parent, pooled)
    @census.add_pool(edit sum, pooled, end, level, reach, @layout)
  }

  own >= pooled
}

// Adds or subtracts a part's marks that are within reach of the center above it.
inline fn Index.add_part(self, edit sum: Sum<W>, sign: Sign, part: Int, level: Size, reach: Int) {
  spec model = @atlas()
  spec inside = @entered().in_part(part)
  proved require @can_add_to(sum) and @census.can_ask(@layout, part, level)
  proved require reach.abs() <= greatest_distance(W.bits) and @census.value_of(sum).abs() <= max_sum
  claim never panics
  claim @can_add_to(sum)
  claim @census.value_of(sum)
    == @census.value_of(old sum) + sign * inside.count(model.above(part), reach)

  proof @knows_count(part, reach)
  proof @census.knows_most(sum, model)
  seen = @outer.at(part)
  if not seen.has_any_within(reach) { return }

  if seen.are_all_within(reach) {
    sum.known += sign * @census.mark_count(part, level, @layout)
  } else if @census.blocks_to_measure(part, @layout.atlas) is some(few) {
    sum.known += sign
      * @layout.count_within(few, level, reach, @bits, proof_only(model.parent(part)))
  } else {
    @census.add_piece(edit sum, sign, part, level, reach, @layout)
  }
}
