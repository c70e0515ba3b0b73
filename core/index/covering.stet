// Counting the marks within reach of any of several nodes, without visiting each mark.
//
// A center only needs the search that has the most reach left there, since that one finds all that
// the others would by way of the center. That settles each child that no search starts in. The rest
// are counted in the same way, with one more search for what comes in from the center.
//
// The child that the best search starts in needs no extra one. So with k stops, each level adds
// fewer than k searches, however far they reach.
part of index

// The marks within `reach` of a home.
type Search<W: Word> { home: Home<W>, reach: Int }

// `reach` has to be a distance that W can rank.
pub fn Index.count_within_round(self, stops: [Int], reach: Int) -> Int {
  proved require @is_valid() and 0 <= reach <= greatest_distance(W.bits)
  proved require every stop in stops { @atlas().tree.has(stop) }
  claim never panics except ["deep recursion"]
  claim result == @current().within_any(stops, reach).size()

  proof @current().within_any_at_limits(stops, reach)
  if stops.is_empty() { return 0 }

  searches = stops.map(stop => Search { home: @layout.home_of(stop), reach })
  proof @starts_round(stops, reach, searches)
  proof if @latest is :marked(node) | :unmarked(node) { @knows_change(node) }
  entered = @count_covered(0, 0, searches)
  match @latest {
    :nothing => entered
    :marked(node) => entered + Int(@is_covered(node, searches))
    :unmarked(node) => entered - Int(@is_covered(node, searches))
  }
}

fn Index.is_covered(self, node: u32, searches: [Search<W>]) -> Bool {
  proved require @atlas().tree.has(node)
    and every search in searches { search.home.is_of(@atlas()) }
  claim result == any search in searches { search.finds(@atlas(), @position_of(node)) }

  searches.any(search => @distance_to(node, search.home) <= search.reach)
}

// Counts the marks of a part that any of the searches finds. They all start inside it.
fn Index.count_covered(self, part: Int, level: u8, searches: [Search<W>]) -> Int {
  spec model = @atlas()
  spec wanted = covered(@entered().in_part(part), searches)
  decreases u8.max_value() - level
  proved require @is_entered() and @start_in(searches, level, part)
  claim never panics except ["deep recursion"]
  claim result == wanted.size()

  proof @knows_searches(searches, level, part)
  if @parts[part].is_block() {
    return @count_covered_in_block(searches[0].home.block(), searches)
  }

  best = searches.max_by(search => @reach_left(search, level)) else panic("no search starts here")
  (own, left) = (@child_of(best, level), @reach_left(best, level))
  proof {
    model.knows_route(best.home.block(), level)
    @splits_searches(best, searches, part, level)
    @entered().in_part(part).size_within(model.center(part), left)
  }

  spec near = @entered().in_part(part).within(model.center(part), left)
  spec var counted = near
  var count = @count_from_center(part, own, level, left)
  groups = @by_child(searches, level)
  for child, group in groups {
    // A child that's still to come has only been counted by way of the center.
    invariant counted.atlas == model and count == counted.size()
    invariant every position in 0..model.position_limit() {
      spec is_to_come = _rest.has(model.part_at(position / slot_count, level + 1))
      counted.has(position) == if is_to_come { near.has(position) } else { wanted.has(position) }
    }

    proof {
      @starts_in_child(searches, part, level, child, group)
      @knows_group(best, searches, part, level, child, group)
      @recounts(counted, wanted, part, child, left)
    }

    spec counted = counted.with_part(child, wanted)
    if @outer.at(child).are_all_within(left) { continue }

    // An extra search in `own` wouldn't change the count, but could lead to every block.
    inside = if child == own { group } else { @with_entrance(group, child, left) }
    prove wanted.in_part(child).is_same_as(covered(@entered().in_part(child), inside))
    count += @count_covered(child, level + 1, inside) - @count_from_above(child, level, left)
  }

  prove counted.is_same_as(wanted)
  count
}

// Adds a search for the marks of a part that are within reach of the center above it.
fn Index.with_entrance(self, searches: [Search<W>], part: Int, reach: Int) -> List<Search<W>> {
  spec model = @atlas()
  spec inside = @entered().in_part(part)
  proved require @is_entered() and part > 0 and @start_in(searches, model.level(part), part)
  proved require reach <= greatest_distance(W.bits)
  claim @start_in(result, model.level(part), part)
  claim every position in 0..model.position_limit() {
    covered(inside, result).has(position)
      == (covered(inside, searches).has(position)
        or inside.reaches(model.above(part), reach, position))
  }

  proof {
    @opens(part)
    @entered().go_by_entrance(part)
  }

  var all = copy searches
  (home, length) = (@parts[part].entrance, @parts[part].entrance_length.int())
  if reach >= length { all.push(Search { home, reach: reach - length }) }
  all
}

// Returns how much farther a search goes than the center that its route reaches at this level.
inline fn Index.reach_left(self, search: Search<W>, level: Size) -> Int {
  proved require search.home.is_of(@atlas()) and level < @atlas().route_size(search.home.block())
  proved require search.reach >= 0
  claim result == search.left(@atlas(), level)
  claim search.reach - greatest_distance(W.bits) <= result <= search.reach

  proof @layout.has_route(search.home.block())
  search.reach - @layout.step_at(search.home.block(), level).distance(search.home.detours())
}

// Returns the child of that center's piece that the search starts in.
inline fn Index.child_of(self, search: Search<W>, level: Size) -> Int {
  proved require search.home.is_of(@atlas()) and level < @atlas().route_size(search.home.block())
  claim result == search.child(@atlas(), level)

  @layout.step_at(search.home.block(), level).part()
}

fn Index.by_child(self, searches: [Search<W>], level: Size) -> Map<Int, List<Search<W>>> {
  spec model = @atlas()
  proved require every search in searches {
    search.home.is_of(model) and level < model.route_size(search.home.block())
  }

  claim every search in searches { result.has(search.child(model, level)) }
  claim every child, group in result {
    group.size > 0 and is_group_of(model, group, searches, level, child)
  }

  var groups = Map<Int, List<Search<W>>>()
  for at, search in searches {
    invariant every earlier in searches[..at] { groups.has(earlier.child(model, level)) }
    invariant every child, group in groups {
      group.size > 0 and is_group_of(model, group, searches[..at], level, child)
    }

    groups.get_or_insert(@child_of(search, level), []).push(search)
  }

  groups
}

// Counts a piece's marks that are within reach of its center. `child` may be any of its children.
simd fn Index.count_from_center(self, piece: Int, child: Int, level: Size, reach: Int) -> Int {
  spec model = @atlas()
  proved require @is_entered() and model.has_child(piece, child) and model.level(piece) == level
  proved require @layout.has_level(level) and reach.abs() <= greatest_distance(W.bits)
  claim never panics
  claim result == @entered().in_part(piece).count(model.center(piece), reach)

  proof model.knows_child(piece, child)
  var sum = Sum<W>.zero()
  is_pooled = @add_siblings(edit sum, piece, child, level, reach)
  if not is_pooled { @add_part(edit sum, 1, child, level, reach) }
  @census.finish(edit sum, @layout)
}

// Counts a part's marks that are within reach of the center above it.
simd fn Index.count_from_above(self, part: Int, level: Size, reach: Int) -> Int {
  proved require @is_entered() and @census.can_ask(@layout, part, level)
  proved require reach.abs() <= greatest_distance(W.bits)
  claim never panics
  claim result == @entered().in_part(part).count(@atlas().above(part), reach)

  var sum = Sum<W>.zero()
  @add_part(edit sum, 1, part, level, reach)
  @census.finish(edit sum, @layout)
}

simd fn Index.count_covered_in_block(self, block: Int, searches: [Search<W>]) -> Int {
  spec model = @atlas()
  spec wanted = covered(@entered().in_part(model.part_of(block)), searches)
  proved require @is_entered() and model.has_block(block)
  proved require every search in searches {
    search.home.is_of(model) and search.home.block() == block
  }

  claim never panics
  claim result == wanted.size()

  proof {
    is_one_word(model, @bits, block)
    marks.has_no_bits(model, block)
    covers_none(Marks.in_block(model, block, 0), searches)
  }

  prove wanted.is_same_as(covered(Marks.in_block(model, block, @bits[block]), searches))
  contents = @layout.blocks[block]
  var count = 0, left = @bits[block]
  while left != 0 {
    invariant marks.has_only_members(model, block, left)
    invariant count + covered(Marks.in_block(model, block, left), searches).size() == wanted.size()
    decreases left

    spec before = left
    slot = take_first_bit(edit left)
    spec position = block * slot_count + slot
    proof {
      marks.takes_bit(model, block, before, left, slot)
      covers_one_more(
        Marks.in_block(model, block, before),
        Marks.in_block(model, block, left),
        position,
        searches,
      )
    }

    prove every search in searches {
      contents.gap(search.home.slot(), slot) == marks.gap(model, search.home.place(model), position)
    } by {
      @layout.measures(block, search.home.slot(), slot)
    }

    count += Int(
      searches.any(search => contents.distance(search.home.slot(), slot) <= search.reach)
    )
  }

  count
}
