// Compares every answer with a full walk of the tree.
import nearestmark { Link, RoundMark }
import random
import ./comparing { Both }
import ./shapes { Shape }

fn Both.expect_lists_agree(self, node: Int, bound: Int) {
  expect @tree.nearest_first(node).first() == @tree.nearest(node)
  expect @tree.farthest_first(node).first() == @tree.farthest(node)

  (near, far) =
    (@tree.nearest_first(node, within: bound), @tree.farthest_first(node, beyond: bound))
  expect near.size == @tree.count_within(node, bound)
  expect (near + far).map(mark => mark.node).sorted() == @walker.marked.keys().sorted()
}

fn Both.expect_rounds_agree(self, fewer: [Int], more: [Int], added: Int, distance: Int) {
  alone = @tree.nearest(added)
    .map(mark => RoundMark { node: mark.node, distance: mark.distance, stop: added })
  expect @tree.nearest_to_round([added]) == alone
  expect @tree.count_within_round([added], distance) == @tree.count_within(added, distance)

  expect @tree.count_within_round(more, distance) >= @tree.count_within_round(fewer, distance)
  if @tree.nearest_to_round(fewer) is some(before) {
    expect @tree.nearest_to_round(more) is some(after) and after.distance <= before.distance
  }
}

test "every set of marks, in every tree of up to five nodes with lengths of 0 and 1" {
  shapes.each_small_tree_with_ties(each(1..=5), links => {
    var both = Both.new(links)
    both.try_every_set_of_marks()
  })
}

// A node hangs from one of those before it.
type Twig { parent: u8, length: u32 }
type Change { node: u8, is_marked: Bool }

test "any changes to any tree" (twigs: List<Twig>, changes: List<Change>) {
  links = List.filled_by(twigs.size, at => {
    Link { from: at + 1, to: Int(twigs[at].parent) % (at + 1), length: twigs[at].length }
  })

  node_count = links.size + 1
  var both = Both.new(links)
  for change in changes {
    node = Int(change.node) % node_count
    both.set_mark(node, change.is_marked)
    both.expect_same_answers(node)
  }

  for node in 0..node_count { both.expect_same_answers(node) }
}

test "larger trees of each shape, as they fill with marks and empty again" {
  set_time_limit(120s)
  node_count = 200
  longest = each(0, 2, Int.max_value() / node_count)
  var rng = random.new(longest)
  var both = Both.new(shapes.links_of(each(Shape.all), node_count, longest, edit rng))
  both.fill_and_empty(edit rng)
}

test "lists with any options, as the marks of any tree change" (seed: u32) {
  var rng = random.new(seed)
  (size, shape) = (1 + rng.below(300), Shape.all[rng.below(Shape.all.size)])
  longest = [0, 1, 3, 1000, Int.max_value() / (size + 1)][rng.below(5)]
  var both = Both.new(shapes.links_of(shape, size, longest, edit rng))
  for _ in 0..rng.below(2 * size) { both.set_mark(rng.below(size), true) }

  for _ in 0..8 {
    both.set_mark(rng.below(size), rng.chance(0.5))
    (node, limit) = (rng.below(size), (rng.below(size) >> rng.below(6)) - 1)
    bound = both.walker.distances_from(node)[rng.below(size)] - rng.below(2)
    one_in = 1 + rng.below(4)
    both.expect_same_lists(node, limit, bound, mark => (mark.node ^ mark.distance) % one_in == 0)
    both.expect_lists_agree(node, bound)
  }
}

test "a round that grows a stop at a time, as the marks of any tree change" (seed: u32) {
  var rng = random.new(seed)
  (size, shape) = (1 + rng.below(300), Shape.all[rng.below(Shape.all.size)])
  longest = [0, 1, 3, 1000, Int.max_value() / (size + 1)][rng.below(5)]
  var both = Both.new(shapes.links_of(shape, size, longest, edit rng)), stops = List<Int>()
  for _ in 0..rng.below(2 * size) >> rng.below(6) { both.set_mark(rng.below(size), true) }

  for _ in 0..8 {
    both.set_mark(rng.below(size), rng.chance(0.5))
    (fewer, added) = (copy stops, rng.below(size))
    stops.insert(rng.below(stops.size + 1), added)
    both.expect_same_for_round(stops)
    both.expect_rounds_agree(
      fewer,
      stops,
      added,
      both.walker.distances_from(added)[rng.below(size)],
    )
  }
}
