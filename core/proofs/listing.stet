// Why a search of the leads meets each mark once, in order and at its true distance.
part of index

// Whether this is one of some marks, with its distance from a place.
internal spec fn is_mark_of(mark: Mark, all: Marks, from: Int) -> Bool {
  tree = all.atlas.tree
  tree.has(mark.node)
    and all.has(all.atlas.position_of_node(mark.node))
    and mark.distance == tree.distance(from, tree.place_of(mark.node))
}

internal spec fn is_before(mark: Mark, other: Mark, sign: Int) -> Bool {
  if mark.distance == other.distance { return mark.node < other.node }
  (mark.distance < other.distance) == (sign > 0)
}

// Whether a list has up to `limit` of the marks in a bound, in order.
internal spec fn is_list_of(
  list: [Mark],
  all: Marks,
  from: Int,
  sign: Int,
  limit: Int,
  bound: Int,
) -> Bool {
  list.size <= max(limit, 0) and every at, mark in list {
    is_mark_of(mark, all, from)
      and (mark.distance <= bound) == (sign > 0)
      and every earlier in 0..at { is_before(list[earlier], mark, sign) }
  }
}

// Whether those are the first of the marks that are wanted.
internal spec fn has_first_of(
  list: [Mark],
  all: Marks,
  from: Int,
  sign: Int,
  limit: Int,
  is_wanted: fn(Mark) -> Bool,
) -> Bool {
  (every listed in list { is_wanted(listed) }) and every other: Mark {
    if is_mark_of(other, all, from) and is_wanted(other) and not list.has(other) {
      list.size >= limit and every listed in list { is_before(listed, other, sign) }
    }
  }
}

spec fn Index.can_open_for(self, waiting: Leads<W>, sign: Int) -> Bool {
  asked = waiting.asked
  @is_ready_below(0)
    and asked.all == @entered()
    and @atlas().tree.has(asked.from)
    and asked.sign == sign
}

// No mark has two leads. One that the latest change removed may still have one.
spec fn Index.can_take_from(self, waiting: Leads<W>, sign: Int) -> Bool {
  @can_open_for(waiting, sign) and every position in 0..@atlas().position_limit() {
    waiting.count_of(position) <= Int(@entered().has(position) or @current().has(position))
  }
}

spec fn Index.is_waiting(self, mark: Mark, waiting: Leads<W>) -> Bool {
  is_mark_of(mark, @current(), waiting.asked.from) and waiting.count_of(@position_of(mark.node)) > 0
}

spec fn gains<W: Word>(after: Leads<W>, before: Leads<W>, added: Marks) -> Bool {
  every position in 0..added.atlas.position_limit() {
    after.count_of(position) == before.count_of(position) + Int(added.has(position))
  }
}

spec fn gains_except<W: Word>(
  after: Leads<W>,
  before: Leads<W>,
  added: Marks,
  left: Marks,
) -> Bool {
  every position in 0..added.atlas.position_limit() {
    after.count_of(position) + Int(left.has(position))
      == before.count_of(position) + Int(added.has(position))
  }
}

proof fn starts_beyond(all: Marks, from: Int) {
  claim lie_beyond(all.atlas, 0, 1, from, from) and all.atlas.tree.distance(from, from) == 0
  claim every position in 0..all.atlas.position_limit() {
    all.in_part(0).has(position) == all.has(position)
  }
}

// What follows for the best mark of a lead.
proof fn Index.knows_lead(self, lead: Lead<W>, asked: Question) {
  spec model = @atlas()
  spec best = leads.ranked_position(model, exact<W>(lead.rank))
  spec node = model.node(best)

  require @is_valid(), asked.all == @entered(), lead.is_right(asked)

  claim model.tree.has(node) and @position_of(node) == best and model.is_member(best)
  claim lead.has(asked.all, best) and exact<W>(lead.rank) == asked.rank(best)
  claim if @latest is :unmarked(gone) and gone == node {
    not @current().has(best)
  } else {
    @current().has(best) or not @entered().has(best)
  }

  claim if lead.siblings is some(run) {
    run.are_of(model, asked.from)
      and lie_beyond(model, run.first, run.end, asked.from, model.center(run.piece))
  }

  asked.names(best)
  if @latest is :marked(changed) | :unmarked(changed) { @knows_change(changed) }
}

// The order of ranks is the order of a list.
proof fn Index.is_first(self, mark: Mark, waiting: Leads<W>) {
  spec model = @atlas()
  spec asked = waiting.asked

  require asked.all == @entered(), model.tree.has(asked.from), model.tree.has(mark.node)
  require mark.distance == marks.gap(model, asked.from, @position_of(mark.node))
  require every position: Int {
    waiting.count_of(position) == 0 or asked.rank(@position_of(mark.node)) <= asked.rank(position)
  }

  claim every other: Mark {
    if @is_waiting(other, waiting) and other != mark {
      is_before(mark, other, asked.sign) and @position_of(other.node) != @position_of(mark.node)
    }
  } by {
    prove asked.rank(@position_of(mark.node)) <= asked.rank(@position_of(other.node))
  }
}

proof fn ranks_siblings(asked: Question, run: Siblings) {
  spec model = asked.all.atlas
  spec center = model.center(run.piece)
  spec inside = asked.all.under(run.first, run.end)
  spec rank = inside.best(asked.from, asked.sign)
  spec best = leads.ranked_position(model, rank)

  require model.tree.has(asked.from),
    run.are_of(model, asked.from),
    lie_beyond(model, run.first, run.end, asked.from, center)

  claim rank == moved(model, inside.best(center, asked.sign), asked.sign, run.away)
  claim run.away <= greatest_distance(model.bits)
  claim if rank == absent_rank(model.bits) {
    every position in 0..model.position_limit() { not inside.has(position) }
  } else {
    inside.has(best) and rank == asked.rank(best)
  }

  model.knows_part(run.piece)
  narrows(Marks.everywhere(model).under(run.first, run.end), inside, asked.from, center)
  found = inside.best_position(asked.from, asked.sign)
  if inside.has(found) { asked.names(found) }
}

proof fn narrows(more: Marks, fewer: Marks, from: Int, via: Int) {
  require more.are_beyond(from, via), more.atlas == fewer.atlas
  require every position in 0..more.atlas.position_limit() {
    more.has(position) or not fewer.has(position)
  }

  claim fewer.are_beyond(from, via)
}

// The way to any of a part's own places is through `via`.
proof fn reaches_place(model: Atlas, from: Int, via: Int, part: Int, place: Int) {
  spec tree = model.tree

  require tree.has(from),
    tree.has(via),
    tree.has(place),
    model.has_part(part),
    model.region(part).has(place)
  require lie_beyond(model, part, part + 1, from, via)

  claim tree.distance(place, from) == tree.distance(via, from) + tree.distance(place, via)

  position = model.position_of(place)
  model.finds_part(position, part)
  tree.is_symmetric(place, from)
  tree.is_symmetric(place, via)
}

proof fn reaches_slot(model: Atlas, from: Int, via: Int, position: Int) {
  spec part = model.part_of(position / slot_count)

  require model.is_member(position), lie_beyond(model, part, part + 1, from, via)

  claim marks.gap(model, from, position)
    == model.tree.distance(via, from) + marks.gap(model, via, position)

  model.knows_block(position / slot_count)
}

// The way into one of some siblings goes on from their center through its entrance.
proof fn enters_sibling(model: Atlas, from: Int, run: Siblings, own: Int) {
  spec (center, entrance) = (model.center(run.piece), model.entrance(own))

  require model.tree.has(from), run.are_of(model, from), run.first <= own < run.end
  require lie_beyond(model, run.first, run.end, from, center)

  claim lie_beyond(model, run.first, own, from, center)
    and lie_beyond(model, own + 1, run.end, from, center)
  claim lie_beyond(model, own, own + 1, from, entrance)
  claim run.away + model.plan.parts[own].entrance_length
    == model.tree.distance(entrance, from)
    <= greatest_distance(model.bits)

  all = Marks.everywhere(model)
  model.knows_child(run.piece, own)
  model.knows_part(own)
  splits_beyond(model, run.piece, run.first, own, run.end, from, center)
  all.go_by_entrance(own)
  if model.is_piece(own) { reaches_place(model, from, center, own, entrance) }
}

proof fn splits_beyond(
  model: Atlas,
  piece: Int,
  first: Int,
  own: Int,
  end: Int,
  from: Int,
  via: Int,
) {
  require model.first_child(piece) <= first <= own < end <= model.end_child(piece)
  require lie_beyond(model, first, end, from, via)
  claim lie_beyond(model, first, own, from, via)
    and lie_beyond(model, own, own + 1, from, via)
    and lie_beyond(model, own + 1, end, from, via)

  all = Marks.everywhere(model)
  all.splits_at(piece, first, own, end)
  all.splits_at(piece, own, own + 1, end)
  narrows(all.under(first, end), all.under(first, own), from, via)
  narrows(all.under(first, end), all.under(own, own + 1), from, via)
}

// If the way into a piece is through a position, it goes on through the center to the children that
// the position isn't in.
proof fn passes_center(model: Atlas, from: Int, position: Int, level: Int) {
  spec block = position / slot_count
  spec via = model.place(position)
  spec (piece, own) = (model.part_at(block, level), model.part_at(block, level + 1))
  spec (first, end, center) =
    (model.first_child(piece), model.end_child(piece), model.center(piece))

  require model.tree.has(from), model.is_slot(position), 0 <= level < model.route_size(block)
  require lie_beyond(model, piece, piece + 1, from, via)

  claim lie_beyond(model, first, own, from, center)
    and lie_beyond(model, own + 1, end, from, center)
  claim lie_beyond(model, own, own + 1, from, via)
  claim model.tree.distance(via, from) + model.away(position, level)
    == model.tree.distance(center, from)
    <= greatest_distance(model.bits)

  all = Marks.everywhere(model)
  model.knows_slot(position)
  model.knows_route(block, level)
  model.knows_part(piece)
  model.opens_child(piece, own)
  reaches_place(model, from, via, piece, center)
  all.is_in_children(piece)
  splits_beyond(model, piece, first, own, end, from, via)
  all.go_by_center(position, level, first, own)
  all.go_by_center(position, level, own + 1, end)
}
