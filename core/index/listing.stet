// Listing the marks in order. The extremes give the best mark of any run of siblings, so a run is
// left unopened until that mark is the next one due. Ranks never tie, since they include the node.
part of index

// `sign` is 1 for nearest first, which keeps the marks within `bound`, and -1 for farthest first,
// which keeps those beyond it.
pub fn Index.list<W: Word, E>(
  self,
  node: Int,
  sign: Sign,
  limit: Int,
  bound: Int,
  keep: fn(Mark) -> Bool fails E,
) -> List<Mark> fails E {
  spec from = @atlas().tree.place_of(node)
  proved require @is_valid() and @atlas().tree.has(node)
  claim if succeeds { is_list_of(result, @current(), from, sign, limit, bound) }
  claim if succeeds {
    has_first_of(result, @current(), from, sign, limit, mark => {
      is_in_bound(mark, sign, bound) and keep(mark) returns true
    })
  } else {
    any mark: Mark { is_mark_of(mark, @current(), from) and keep(mark) fails _ }
  }

  var waiting = @leads_from(node, sign), found = List<Mark>()
  while found.size < limit {
    // What has been found is in order, and comes before all that's still waiting.
    invariant is_list_of(found, @current(), from, sign, limit, bound)
      and @can_take_from(waiting, sign)
    invariant every other: Mark {
      if @is_waiting(other, waiting) {
        every listed in found { is_before(listed, other, sign) }
      }
    }

    // This stays apart from the others, since it's dropped for a test that has effects.
    invariant every other: Mark {
      found.has(other)
        == (is_mark_of(other, @current(), from)
          and not @is_waiting(other, waiting)
          and is_in_bound(other, sign, bound)
          and keep(other) returns true)
    }

    decreases waiting.weight()

    mark = @next_mark(edit waiting, sign, bound) else break
    if keep(mark) { found.push(mark) }
  }

  found
}

fn Index.leads_from(self, node: Int, sign: Sign) -> Leads<W> {
  spec from = @atlas().tree.place_of(node)
  proved require @is_valid() and @atlas().tree.has(node)
  claim never panics
  claim @can_take_from(result, sign) and result.asked.from == from
  claim every mark: Mark {
    @is_waiting(mark, result) == is_mark_of(mark, @current(), from)
  }

  home = @layout.home_of(node)
  var waiting = Leads<W>.new(proof_only(Question { all: @entered(), from, sign }))
  proof {
    @starts_at_root(home)
    starts_beyond(@entered(), from)
  }

  @open_part(edit waiting, sign, 0, 0, home, 0)
  proof if @latest is :marked(changed) | :unmarked(changed) { @knows_change(changed) }
  if @latest is :marked(added) {
    proof waiting.asked.names(@position_of(added))
    waiting.add(Lead { rank: W.rank(signed(sign, @distance_to(added, home)), added) })
  }

  waiting
}

// Takes the best mark that's waiting. After it has returned none, the leads are of no more use.
fn Index.next_mark(self, edit waiting: Leads<W>, sign: Sign, bound: Int) -> Mark? {
  proved require @is_valid() and @can_take_from(waiting, sign)
  claim never panics
  claim if result is some(mark) {
    @can_take_from(waiting, sign)
      and waiting.weight() < (old waiting).weight()
      and @is_waiting(mark, old waiting)
      and is_in_bound(mark, sign, bound)
  }

  claim every other: Mark {
    if result is some(mark) {
      @is_waiting(other, waiting) == (@is_waiting(other, old waiting) and other != mark)
        and if @is_waiting(other, waiting) { is_before(mark, other, sign) }
    } else {
      not (@is_waiting(other, old waiting) and is_in_bound(other, sign, bound))
    }
  }

  loop {
    invariant @can_take_from(waiting, sign) and waiting.weight() <= (old waiting).weight()
    invariant every position in 0..@atlas().position_limit() {
      if @current().has(position) {
        waiting.count_of(position) == (old waiting).count_of(position)
      }
    }

    decreases waiting.weight()

    spec before = waiting
    lead = try waiting.take_best()
    proof @knows_lead(lead, waiting.asked)
    mark = Mark { node: W.node_of(lead.rank), distance: signed(sign, W.distance_of(lead.rank)) }
    proof @is_first(mark, before)
    if not is_in_bound(mark, sign, bound) { return none }

    if lead.siblings is some(siblings) {
      @open_siblings(edit waiting, sign, siblings, mark.node)
    } else if not (@latest is :unmarked(gone) and gone == mark.node) {
      return mark
    }
  }
}

internal fn is_in_bound(mark: Mark, sign: Sign, bound: Int) -> Bool {
  if sign > 0 { mark.distance <= bound } else { mark.distance > bound }
}

// Opens the sibling that has the best mark, and adds a lead for those on each side of it.
fn Index.open_siblings(self, edit waiting: Leads<W>, sign: Sign, siblings: Siblings, best: Int) {
  spec model = @atlas()
  spec first = siblings.first
  spec end = siblings.end
  spec from = (old waiting).asked.from
  proved require @can_open_for(waiting, sign) and siblings.are_of(model, from)
  proved require lie_beyond(model, first, end, from, model.center(siblings.piece))
  proved require model.tree.has(best) and @entered().under(first, end).has(@position_of(best))
  claim never panics
  claim gains(waiting, old waiting, @entered().under(first, end))
  claim waiting.weight() < (old waiting).weight() + weight_of(model, first, end)

  block = @layout.home_of(best).block()
  proof model.knows_child(siblings.piece, first)
  own = @layout.step_at(block, siblings.level).part()
  proof {
    model.knows_child(siblings.piece, own)
    @opens(own)
    enters_sibling(model, from, siblings, own)
  }

  @add_others(edit waiting, sign, siblings, own)
  part = @parts[own]
  away = siblings.away + part.entrance_length.int()
  @open_part(edit waiting, sign, own, Int(siblings.level) + 1, part.entrance, away)
}

// Adds leads for all of a part's marks. The way to each of them is through `home`, which is `away`
// from the node that was asked about.
simd fn Index.open_part(
  self,
  edit waiting: Leads<W>,
  sign: Sign,
  part: Int,
  first_level: Size,
  home: Home<W>,
  away: Int,
) {
  spec model = @atlas()
  spec all = @entered()
  spec from = (old waiting).asked.from
  spec via = home.place(@atlas())
  proved require @can_open_for(waiting, sign) and @is_on_route(home, first_level, part)
  proved require lie_beyond(model, part, part + 1, from, via)
    and away == model.tree.distance(via, from)
  claim never panics
  claim gains(waiting, old waiting, all.in_part(part))
  claim waiting.weight() <= (old waiting).weight() + weight_inside(model, part) + slot_count

  (route, detours) = (@layout.route(home.block()), home.detours())
  var at = part
  for level in first_level..route.size {
    invariant at == model.part_at(home.block(), level) and lie_beyond(model, at, at + 1, from, via)
    invariant gains_except(waiting, old waiting, all.in_part(part), all.in_part(at))
    invariant waiting.weight() + weight_inside(model, at)
      <= (old waiting).weight() + weight_inside(model, part)

    proof {
      model.knows_route(home.block(), level)
      model.has_short_route(home.block())
      passes_center(model, from, home.position(), level)
      all.is_in_children(at)
    }

    children = Siblings {
      first: @parts[at].first_child.int(),
      end: @parts[at].end_child.int(),
      level: u8(level),
      away: away + route[level].distance(detours),
      piece: proof_only(at),
    }

    proof @opens(at)
    at = route[level].part()
    @add_others(edit waiting, sign, children, at)
  }

  proof model.knows_block(home.block())
  @open_block(edit waiting, sign, home, away)
}

// The same for the marks of the home's own block, which get a lead each.
inline fn Index.open_block(self, edit waiting: Leads<W>, sign: Sign, home: Home<W>, away: Int) {
  spec model = @atlas()
  spec block = home.block()
  spec part = model.part_of(block)
  spec from = (old waiting).asked.from
  spec via = home.place(@atlas())
  proved require @can_open_for(waiting, sign) and home.is_of(model)
  proved require lie_beyond(model, part, part + 1, from, via)
    and away == model.tree.distance(via, from)
  claim never panics
  claim gains(waiting, old waiting, @entered().in_part(part))
  claim waiting.weight() <= (old waiting).weight() + slot_count

  contents = @layout.blocks[home.block()]
  var left = @bits[home.block()]
  proof is_one_word(model, @bits, block)
  while left != 0 {
    invariant marks.has_only_members(model, block, left)
    invariant gains_except(
      waiting,
      old waiting,
      @entered().in_part(part),
      Marks.in_block(model, block, left),
    )
    invariant waiting.weight() <= (old waiting).weight() + slot_count
    invariant every slot in 0..slot_count {
      if has_bit(left, slot) { waiting.weight() <= (old waiting).weight() + slot }
    }

    decreases left

    spec before = left
    slot = take_first_bit(edit left)
    proof {
      marks.takes_bit(model, block, before, left, slot)
      @layout.measures(block, home.slot(), slot)
      reaches_slot(model, from, via, block * slot_count + slot)
      waiting.asked.names(block * slot_count + slot)
    }

    distance = away + contents.distance(home.slot(), slot)
    waiting.add(Lead { rank: W.rank(signed(sign, distance), contents.nodes[slot]) })
  }
}

// Adds leads for the marks of every sibling but `own`.
fn Index.add_others(self, edit waiting: Leads<W>, sign: Sign, siblings: Siblings, own: Size) {
  spec model = @atlas()
  spec first = siblings.first
  spec end = siblings.end
  spec from = (old waiting).asked.from
  spec center = @atlas().center(siblings.piece)
  proved require @can_open_for(waiting, sign)
    and siblings.are_of(model, from)
    and first <= own < end
  proved require lie_beyond(model, first, own, from, center)
    and lie_beyond(model, own + 1, end, from, center)
  claim never panics
  claim gains_except(waiting, old waiting, @entered().under(first, end), @entered().in_part(own))
  claim waiting.weight() + weight_inside(model, own) + slot_count
    < (old waiting).weight() + weight_of(model, first, end)

  @add_lead(edit waiting, sign, Siblings { ..siblings, end: own })
  @add_lead(edit waiting, sign, Siblings { ..siblings, first: own + 1 })
  proof {
    model.knows_part(siblings.piece)
    @entered().splits_at(siblings.piece, first, own, end)
    @entered().splits_at(siblings.piece, own, own + 1, end)
    leads.splits_weight(model, first, own, end)
  }
}

// Adds one lead for some siblings, unless they have no marks.
inline fn Index.add_lead(self, edit waiting: Leads<W>, sign: Sign, siblings: Siblings) {
  spec model = @atlas()
  spec first = siblings.first
  spec end = siblings.end
  spec from = (old waiting).asked.from
  spec center = @atlas().center(siblings.piece)
  proved require @can_open_for(waiting, sign) and siblings.are_of(model, from)
  proved require lie_beyond(model, first, end, from, center)
  claim never panics
  claim gains(waiting, old waiting, @entered().under(first, end))
  claim waiting.weight() <= (old waiting).weight() + weight_of(model, first, end)

  proof {
    @knows_run(0, siblings.piece, first, end, sign)
    ranks_siblings(waiting.asked, siblings)
  }

  seen = @outer.over(siblings.first, siblings.end)
  best = if sign > 0 { seen.nearest } else { seen.farthest }
  if W.is_absent(best) { return }

  waiting.add(Lead { rank: farther<W>(best, sign, siblings.away), siblings })
}
