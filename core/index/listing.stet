// Listing the marks in order. The extremes give the best mark of any run of siblings, so a run is
// left unopened until that mark is the next one due. Ranks never tie, since they include the node.
part of index

// `sign` is 1 for nearest first, which keeps the marks within `bound`, and -1 for farthest first,
// which keeps those beyond it.
pub fn Index.list<W: Word, E>(
  self,
  node: Int,
  sign: Sign,
  limit: Int,
  bound: Int,
  keep: fn(Mark) -> Bool fails E,
) -> List<Mark> fails E {
  var waiting = @leads_from(node, sign), found = List<Mark>()
  while found.size < limit and @next_mark(edit waiting, sign, bound) is some(mark) {
    if keep(mark) { found.push(mark) }
  }

  found
}

fn Index.leads_from(self, node: Int, sign: Sign) -> Leads<W> {
  home = @layout.home_of(node)
  var waiting = Leads<W>.new()
  @open_part(edit waiting, sign, 0, 0, home, 0)
  if @latest is :marked(added) {
    waiting.add(Lead { rank: W.rank(signed(sign, @distance_to(added, home)), added) })
  }

  waiting
}

fn Index.next_mark(self, edit waiting: Leads<W>, sign: Sign, bound: Int) -> Mark? {
  while waiting.take_best() is some(lead) {
    mark = Mark { node: W.node_of(lead.rank), distance: signed(sign, W.distance_of(lead.rank)) }
    is_past_bound = if sign > 0 { mark.distance > bound } else { mark.distance <= bound }
    if is_past_bound { return none }

    if lead.siblings is some(siblings) {
      @open_siblings(edit waiting, sign, siblings, mark.node)
    } else if not (@latest is :unmarked(gone) and gone == mark.node) {
      return mark
    }
  }

  none
}

// Opens the sibling that has the best mark, and adds a lead for those on each side of it.
fn Index.open_siblings(self, edit waiting: Leads<W>, sign: Sign, siblings: Siblings, best: Int) {
  own = @layout.step_at(@layout.home_of(best).block(), siblings.level).part()
  @add_others(edit waiting, sign, siblings, own)
  part = @parts[own]
  away = siblings.away + part.entry_length.int()
  @open_part(edit waiting, sign, own, Int(siblings.level) + 1, part.entry, away)
}

// Adds leads for all of a part's marks. The way to each of them is through `home`, which is `away`
// from the node that was asked about.
simd fn Index.open_part(
  self,
  edit waiting: Leads<W>,
  sign: Sign,
  part: Int,
  first_level: Size,
  home: Home<W>,
  away: Int,
) {
  (route, detours) = (@layout.route(home.block()), home.detours())
  var at = part
  for level in first_level..route.size {
    children = Siblings {
      first: @parts[at].first_child.int(),
      end: @parts[at].end_child.int(),
      level: u8(level),
      away: away + route[level].distance(detours),
    }

    at = route[level].part()
    @add_others(edit waiting, sign, children, at)
  }

  @open_block(edit waiting, sign, home, away)
}

// The same for the marks of the home's own block, which get a lead each.
inline fn Index.open_block(self, edit waiting: Leads<W>, sign: Sign, home: Home<W>, away: Int) {
  contents = @layout.blocks[home.block()]
  var left = @bits[home.block()]
  while left != 0 {
    slot = take_first_bit(edit left)
    distance = away + contents.distance(home.slot(), slot)
    waiting.add(Lead { rank: W.rank(signed(sign, distance), contents.nodes[slot]) })
  }
}

// Adds leads for the marks of every sibling but `own`.
fn Index.add_others(self, edit waiting: Leads<W>, sign: Sign, siblings: Siblings, own: Size) {
  @add_lead(edit waiting, sign, Siblings { ..siblings, end: own })
  @add_lead(edit waiting, sign, Siblings { ..siblings, first: own + 1 })
}

// Adds one lead for some siblings, unless they have no marks.
inline fn Index.add_lead(self, edit waiting: Leads<W>, sign: Sign, siblings: Siblings) {
  seen = @outer.over(siblings.first, siblings.end)
  best = if sign > 0 { seen.nearest } else { seen.farthest }
  if W.is_absent(best) { return }

  waiting.add(Lead { rank: best + W.rank(signed(sign, siblings.away), 0), siblings })
}
