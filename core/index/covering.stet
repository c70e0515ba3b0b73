// Counting the marks within reach of any of several nodes, without visiting each mark.
//
// A center only needs the search that has the most reach left there, since that one finds all that
// the others would by way of the center. That settles each child that no search starts in. The rest
// are counted in the same way, with one more search for what comes in from the center.
//
// The child that the best search starts in needs no extra one. So with k stops, each level adds
// fewer than k searches, however far they reach.
part of index

// The marks within `reach` of a home.
type Search<W: Word> { home: Home<W>, reach: Int }

// `reach` has to be a distance that W can rank.
pub fn Index.count_within_round(self, stops: [Int], reach: Int) -> Int {
  if stops.is_empty() { return 0 }

  searches = stops.map(stop => Search { home: @layout.home_of(stop), reach })
  entered = @count_covered(0, 0, searches)
  match @latest {
    :nothing => entered
    :marked(node) => entered + Int(@is_covered(node, searches))
    :unmarked(node) => entered - Int(@is_covered(node, searches))
  }
}

fn Index.is_covered(self, node: u32, searches: [Search<W>]) -> Bool {
  searches.any(search => @distance_to(node, search.home) <= search.reach)
}

// Counts the marks of a piece that any of the searches finds. They all start inside it.
fn Index.count_covered(self, piece: Int, level: u8, searches: [Search<W>]) -> Int {
  decreases u8.max_value() - level

  best = searches.max_by(search => @reach_left(search, level)) else return 0
  (own, left) = (@child_of(best, level), @reach_left(best, level))
  var count = @count_from_center(piece, own, level, left)
  for child, group in searches.group_by(search => @child_of(search, level)) {
    if @outer.at(child).are_all_within(left) { continue }

    part = @parts[child]
    var inside = copy group
    if child != own and left >= part.entry_length.int() {
      inside.push(Search { home: part.entry, reach: left - part.entry_length.int() })
    }

    count -= @count_from_above(child, level, left)
    count += if part.is_block() {
      @count_covered_in_block(part.entry.block(), inside)
    } else {
      @count_covered(child, level + 1, inside)
    }
  }

  count
}

// Returns how much farther a search goes than the center that its route reaches at this level.
inline fn Index.reach_left(self, search: Search<W>, level: Size) -> Int {
  search.reach - @layout.step_at(search.home.block(), level).distance(search.home.detours())
}

// Returns the child of that center's piece that the search starts in.
inline fn Index.child_of(self, search: Search<W>, level: Size) -> Int {
  @layout.step_at(search.home.block(), level).part()
}

// Counts a piece's marks that are within reach of its center. `child` may be any of its children.
simd fn Index.count_from_center(self, piece: Int, child: Int, level: Size, reach: Int) -> Int {
  var sum = Sum<W>.zero()
  is_pooled = @add_siblings(edit sum, piece, child, level, reach)
  if not is_pooled { @add_part(edit sum, 1, child, level, reach) }
  @census.finish(edit sum, @layout)
}

// Counts a part's marks that are within reach of the center above it.
simd fn Index.count_from_above(self, part: Int, level: Size, reach: Int) -> Int {
  var sum = Sum<W>.zero()
  @add_part(edit sum, 1, part, level, reach)
  @census.finish(edit sum, @layout)
}

simd fn Index.count_covered_in_block(self, block: Int, searches: [Search<W>]) -> Int {
  contents = @layout.blocks[block]
  var count = 0, left = @bits[block]
  while left != 0 {
    slot = take_first_bit(edit left)
    count += Int(
      searches.any(search => contents.distance(search.home.slot(), slot) <= search.reach)
    )
  }

  count
}
