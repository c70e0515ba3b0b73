// Keeps a tree and the full walk side by side, and expects the same answers of them.
import nearestmark { Link, Mark, Tree }
import random
import ./walk { Walker }

// Counts are tried at the distances of up to `most_edges` of the marks.
pub type Both { pub readonly tree: Tree, pub readonly walker: Walker, most_edges: Size }

pub fn Both.new(links: [Link]) -> Both {
  size = links.size + 1
  Both { tree: Tree.new(size, links), walker: Walker.new(size, links), most_edges: size }
}

// The tests that choose these sizes ask many more questions, so each tries fewer counts.
pub fn Both.with_sizes(links: [Link], block_size: Size, bucket_size: Size) -> Both {
  tree = nearestmark.tree_with_sizes(links, block_size, bucket_size)
  Both { tree, walker: Walker.new(links.size + 1, links), most_edges: 6 }
}

pub fn Both.set_mark(edit self, node: Int, is_marked: Bool) {
  if is_marked {
    expect @tree.mark(node) == @walker.marked.add(node)
  } else {
    expect @tree.unmark(node) == @walker.marked.swap_remove(node)
  }

  expect @tree.mark_count == @walker.marked.size
}

pub fn Both.toggle(edit self, node: Int) { @set_mark(node, not @walker.marked.has(node)) }

pub fn Both.expect_same_answers(self, node: Int) {
  marks = @walker.marks_from(node)
  expect @tree.is_marked(node) == @walker.marked.has(node)
  expect @tree.nearest(node) == walk.nearest(marks)
  expect @tree.farthest(node) == walk.farthest(marks)
  expect @tree.nearest_first(node) == walk.nearest_first(marks, Int.max_value())
  expect @tree.farthest_first(node) == walk.farthest_first(marks, -1)
  for reach in @reaches_to_try(marks.map(mark => mark.distance)) {
    expect @tree.count_within(node, reach) == walk.count_within(marks, reach)
  }
}

pub fn Both.expect_same_lists(self, node: Int, limit: Int, bound: Int, keep: fn(Mark) -> Bool) {
  marks = @walker.marks_from(node)
  expect @tree.nearest_first(node, limit, bound, keep)
    == walk.nearest_first(marks, bound).filter(keep).first_items(max(limit, 0))
  expect @tree.farthest_first(node, limit, bound, keep)
    == walk.farthest_first(marks, bound).filter(keep).first_items(max(limit, 0))
}

pub fn Both.expect_same_for_round(self, stops: [Int]) {
  marks = @walker.marks_from_round(stops)
  expect @tree.nearest_to_round(stops) == walk.nearest_to_round(marks)
  for reach in @reaches_to_try(marks.map(mark => mark.distance)) {
    expect @tree.count_within_round(stops, reach) == walk.count_within_round(marks, reach)
  }
}

// A count can only change at a mark's distance, so this gives both sides of such edges.
fn Both.reaches_to_try(self, distances: [Int]) -> Set<Int> {
  edges = distances.last_items(@most_edges) + [0, Int.max_value()]
  Set.of(edges + edges.map(edge => edge - 1))
}

// As in a Gray code, changing one mark at a time goes through all of the sets.
pub fn Both.try_every_set_of_marks(edit self) {
  for step in 1..1 << @tree.node_count {
    @toggle(u64(step).trailing_zeros())
    for node in 0..@tree.node_count { @expect_same_answers(node) }
  }
}

pub fn Both.fill_and_empty(edit self, edit rng: random.Rng) {
  var order = List.filled_by(@tree.node_count, node => node)
  for is_marked in [true, false] {
    rng.shuffle(edit order)
    for node in order {
      @set_mark(node, is_marked)
      @expect_same_answers(rng.below(order.size))
    }
  }
}
