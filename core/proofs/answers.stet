// The index's claims are about positions and ranks. These lemmas turn them into claims about nodes.
part of nearestmark

proof fn adds_node(more: marks.Marks, fewer: marks.Marks, added: Int) {
  spec model = more.atlas

  require model.tree.has(added), more.adds(fewer, model.position_of_node(added))

  claim every node in 0..model.tree.places.size {
    node == added
      or more.has(model.position_of_node(node)) == fewer.has(model.position_of_node(node))
  }
}

proof fn Tree.is_own_nearest(self, node: Size) {
  require node < @node_count, @has_mark_at(node), not @has_zero_length
  claim @is_answer(Mark { node, distance: 0 }, :nearest, node)

  tree = @index.atlas().tree
  prove every other in 0..@node_count { (@distance(node, other) == 0) == (other == node) } by {
    tree.nests(max(tree.place_of(node), tree.place_of(other)))
  }
}

proof fn Tree.has_answer(self, answer: Mark?, goal: Goal, from: Int) {
  spec model = @index.atlas()
  spec place = model.tree.place_of(from)
  spec sign = if goal is :nearest { 1 } else { -1 }

  require 0 <= from < @node_count, marks.is_best(answer, @index.current(), place, sign)

  claim @is_answer(answer, goal, from)

  all = @index.current()
  model.tree.lists(from)
  all.finds_best(place, sign)
  prove every node in 0..@node_count {
    if @has_mark_at(node) {
      answer is not none
        and all.best(place, sign) <= marks.rank_of(model, sign, @distance(from, node)) + node
    }
  } by {
    prove all.has(model.position_of_node(node))
  }

  if answer is some(mark) {
    found = all.best_position(place, sign)
    model.knows_slot(found)
    model.has_one_position(found)

    // A rank stands for just one node and one distance.
    prove mark.node == model.node(found) and mark.distance == @distance(from, mark.node)
  }
}

proof fn Tree.has_count_before(self, end: Int, from: Int, reach: Int) {
  spec all = @index.current()

  require 0 <= from < @node_count, 0 <= end <= @node_count

  claim @count_among(end, from, reach)
    == all.before_node(end).count(all.atlas.tree.place_of(from), reach)

  all.has_only_nodes()
  if end > 0 {
    @has_count_before(end - 1, from, reach)
    all.atlas.tree.lists(from)
    all.atlas.tree.lists(end - 1)
    all.has_next_node(end - 1)
  }
}

proof fn Tree.has_round_count_before(self, end: Int, stops: [Int], reach: Int) {
  spec found = @index.current().within_any(stops, reach)

  require 0 <= end <= @node_count, every stop in stops { 0 <= stop < @node_count }

  claim @count_for_round(end, stops, reach) == found.before_node(end).size()

  found.has_only_nodes()
  if end > 0 {
    model = found.atlas
    @has_round_count_before(end - 1, stops, reach)
    model.tree.lists(end - 1)
    found.has_next_node(end - 1)
    prove every stop in stops {
      marks.gap(model, model.tree.place_of(stop), model.position_of_node(end - 1))
        == @distance(stop, end - 1)
    } by {
      model.tree.lists(stop)
    }
  }
}
