// Which marks some leads stand for, and how much work is left in them.
part of leads

pub spec fn Question.rank(self, position: Int) -> Int {
  rank_at(@all.atlas, @from, @sign, position)
}

// The position of the node that a rank names.
pub spec fn ranked_position(model: Atlas, rank: Int) -> Int {
  opaque
  model.position_of_node(rank.floor_mod(scaled(model.bits, 1)))
}

pub proof fn Question.names(self, position: Int) {
  spec model = @all.atlas

  require model.is_member(position)

  claim model.tree.has(model.node(position))
    and model.position_of_node(model.node(position)) == position
  claim ranked_position(model, @rank(position)) == position

  model.knows_slot(position)
  model.has_one_position(position)
}

pub spec fn Siblings.are_of(self, model: Atlas, from: Int) -> Bool {
  model.is_piece(@piece)
    and model.first_child(@piece) <= @first <= @end <= model.end_child(@piece)
    and @level == model.level(@piece)
    and @away == model.tree.distance(model.center(@piece), from)
}

// Whether the way from a place to every node in some siblings is through another place.
pub spec fn lie_beyond(model: Atlas, first: Int, end: Int, from: Int, via: Int) -> Bool {
  Marks.everywhere(model).under(first, end).are_beyond(from, via)
}

pub spec fn Lead.has(self, all: Marks, position: Int) -> Bool {
  run = @siblings else return position == ranked_position(all.atlas, exact<W>(@rank))
  all.under(run.first, run.end).has(position)
}

pub spec fn Lead.is_right(self, asked: Question) -> Bool {
  opaque
  (model, rank) = (asked.all.atlas, exact<W>(@rank))
  best = ranked_position(model, rank)
  model.is_member(best)
    and @has(asked.all, best)
    and rank == asked.rank(best)
    and if @siblings is some(run) {
      run.are_of(model, asked.from)
        and lie_beyond(model, run.first, run.end, asked.from, model.center(run.piece))
        and rank == asked.all.under(run.first, run.end).best(asked.from, asked.sign)
    }
}

// How many of the leads stand for the mark at a position.
pub spec fn Leads.count_of(self, position: Int) -> Int {
  opaque

  claim result >= 0

  @heap.items().sum(lead => Int(lead.has(@asked.all, position)))
}

// Taking a lead and opening it makes this less, so a search ends.
pub spec fn Leads.weight(self) -> Int {
  opaque

  claim result >= 0

  @heap.items().sum(lead => lead.weight(@asked.all.atlas))
}

pub spec fn Lead.weight(self, model: Atlas) -> Int {
  claim result >= 0

  if @siblings is some(run) { weight_of(model, run.first, run.end) } else { 1 }
}

// Each part weighs more than its children and a full block of marks.
pub spec fn weight_of(model: Atlas, first: Int, end: Int) -> Int {
  opaque

  decreases max(model.plan.parts.size - first, 0)
  claim result >= 0

  if first >= end or not model.has_part(first) { return 0 }
  model.knows_part(first)
  inside = if model.is_piece(first) {
    weight_of(model, model.first_child(first), model.end_child(first))
  } else {
    0
  }

  1 + slot_count + inside + weight_of(model, first + 1, end)
}

pub spec fn weight_inside(model: Atlas, part: Int) -> Int {
  weight_of(model, model.first_child(part), model.end_child(part))
}

pub proof fn splits_weight(model: Atlas, first: Int, own: Int, end: Int) {
  require 0 <= first <= own < end <= model.plan.parts.size
  decreases own - first
  claim weight_of(model, first, end)
    > weight_of(model, first, own)
      + slot_count
      + weight_inside(model, own)
      + weight_of(model, own + 1, end)

  if first < own { splits_weight(model, first + 1, own, end) }
}

proof fn Leads.has_none_better(self, best: Lead<W>) {
  require every lead in @heap.items() { exact<W>(best.rank) <= exact<W>(lead.rank) }
  claim every position: Int {
    @count_of(position) == 0 or exact<W>(best.rank) <= @asked.rank(position)
  } by {
    if exact<W>(best.rank) > @asked.rank(position) {
      prove every lead in @heap.items() { not lead.has(@asked.all, position) } by {
        if lead.siblings is some(run) {
          @asked.all.under(run.first, run.end).finds_best(@asked.from, @asked.sign)
        }
      }
    }
  }
}
