// Compares both widths of index with a full walk. Small blocks and buckets give a small tree the
// many levels, pools and crowds that otherwise take a large one.
import random
import ./links { Link, preorder }
import ../tests/shapes { Shape }
import ../tests/walk { Walker }

type Both { index: AnyIndex, walker: Walker }

fn Both.new(tree: [Link], block_size: BlockSize, bucket_size: Size) -> Both {
  size = tree.size + 1
  built = AnyIndex.new(preorder(size, tree), block_size, bucket_size)
  Both { index: built, walker: Walker.new(size, tree) }
}

fn Both.toggle(edit self, node: Int) {
  if @walker.marked.add(node) { return @index.mark(u32(node)) }
  @walker.marked.swap_remove(node)
  @index.unmark(u32(node))
}

// Counts are tried on both sides of the distances of up to six marks.
fn Both.expect_same_answers(self, node: Int) {
  marks = @walker.marks_from(node)
  expect @index.nearest(node) == walk.nearest(marks)
  expect @index.farthest(node) == walk.farthest(marks)
  most = Int.max_value()
  expect @index.list_all(node, 1, most) == walk.nearest_first(marks, most)
  expect @index.list_all(node, -1, -1) == walk.farthest_first(marks, -1)
  for edge in marks.last_items(6).map(mark => mark.distance) + [Int.max_value()] {
    for reach in [edge - 1, edge] {
      expect @index.count_within(node, reach) == walk.count_within(marks, reach)
    }
  }
}

fn Both.expect_same_for_round(self, stops: [Int]) {
  marks = @walker.marks_from_round(stops)
  for edge in marks.last_items(6).map(mark => mark.distance) + [Int.max_value()] {
    for reach in [edge - 1, edge] {
      expect @index.count_within_round(stops, reach) == walk.count_within_round(marks, reach)
    }
  }
}

fn Both.fill_and_empty(edit self, node_count: Size, edit rng: random.Rng) {
  var order = List.filled_by(node_count, node => node)
  for _ in 0..2 {
    rng.shuffle(edit order)
    for node in order {
      @toggle(node)
      @expect_same_answers(rng.below(node_count))
    }
  }
}

test "every set of marks, in every tree of up to five nodes, with the smallest blocks" {
  (node_count, block_size) = (each(1..=5), each(2, 3))
  shapes.each_small_tree(node_count, shape => {
    for lengths in 0..1 << shape.size {
      tree = List.filled_by(shape.size, at => Link { ..shape[at], length: (lengths >> at) & 1 })
      var both = Both.new(tree, block_size, 1)
      for step in 1..1 << node_count {
        both.toggle(u64(step).trailing_zeros())
        for node in 0..node_count { both.expect_same_answers(node) }
      }
    }
  })
}

test "every round, in every tree of up to five nodes, with the smallest blocks" {
  (node_count, block_size) = (each(1..=5), each(2, 3))
  nodes = List.filled_by(node_count, node => node)
  shapes.each_small_tree(node_count, shape => {
    for lengths in 0..1 << shape.size {
      tree = List.filled_by(shape.size, at => Link { ..shape[at], length: (lengths >> at) & 1 })
      var both = Both.new(tree, block_size, 1)
      for node in nodes { both.toggle(node) }
      for chosen in 0..1 << node_count {
        both.expect_same_for_round(nodes.filter(node => (chosen >> node) & 1 == 1))
      }
    }
  })
}

test "larger trees of each shape and width, as they fill with marks and empty again" {
  longest = each(0, 2, 10_000_000, Int.max_value() / 150)
  var rng = random.new(longest)
  (block_size, bucket_size) = each((2, 1), (7, 4))
  var both =
    Both.new(shapes.links_of(each(Shape.all), 150, longest, edit rng), block_size, bucket_size)
  expect (both.index is :wide(_)) == (longest > 10_000_000)
  both.fill_and_empty(150, edit rng)
}

test "lengths on both sides of what narrow words can hold" {
  longest = 1 << each(25, 26, 27, 29, 31, 32, 33)
  var rng = random.new(longest)
  tree = shapes.links_of(each(Shape.path, Shape.star, Shape.bushy), 150, longest - 1, edit rng)
  var both = Both.new(tree, 64, 32)
  both.fill_and_empty(150, edit rng)
}

test "a tree can be narrow though its ends are too far apart for one word" {
  var rng = random.new(1)
  var both =
    Both.new(List.filled_by(120, at => Link { from: at, to: at + 1, length: 60_000_000 }), 8, 4)
  expect both.index is :narrow(_)
  both.fill_and_empty(121, edit rng)
}

test "the centers are those of plain splitting, whatever the size of the blocks" {
  var rng = random.new(2)
  both = Both.new(shapes.links_of(each(Shape.all), 200, 9, edit rng), each(2, 5, 64), 32)
  for node in 0..200 {
    expect both.index.centers_above(node) == both.walker.centers_above(node)
  }
}

// The change is often to the node that was just changed or found, since the index enters it late.
test "any tree, with lengths of every scale, and any sizes of blocks and buckets" (seed: u32) {
  var rng = random.new(seed)
  (size, bits, is_skewed) = (1 + rng.below(120), rng.below(56), rng.chance(0.5))
  var tree = shapes.links_of(Shape.all[rng.below(Shape.all.size)], size, (1 << bits) - 1, edit rng)
  if is_skewed {
    for edit link in tree { link.length >>= rng.below(bits + 1) }
  }

  var both =
    Both.new(tree, 2 + (rng.below(63) >> rng.below(5)), 1 + (rng.below(32) >> rng.below(6)))
  for _ in 0..rng.below(size) { both.toggle(rng.below(size)) }

  var changed = 0
  for _ in 0..20 {
    node = rng.below(size)
    changed = match rng.below(5) {
      0 => changed
      1 => both.index.nearest(node)?.node else node
      2 => both.index.farthest(node)?.node else node
      else => rng.below(size)
    }

    both.toggle(changed)
    both.expect_same_answers(node)
    both.expect_same_for_round(List.filled_by(rng.below(12), _ => rng.below(size)))
  }
}

test "thousands of nodes, nearly all marked, with the real sizes of blocks and buckets" {
  longest = each(0, 1, 10_000, 1 << 50)
  var rng = random.new(longest)
  var both = Both.new(shapes.links_of(each(Shape.all), 3000, longest, edit rng), 64, 32)
  for node in 0..3000 { both.toggle(node) }
  for _ in 0..10 {
    both.expect_same_answers(rng.below(3000))
    both.expect_same_for_round(List.filled_by(2 + rng.below(5), _ => rng.below(3000)))
    both.toggle(rng.below(3000))
  }
}
