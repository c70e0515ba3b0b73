// Compares both widths of index with a full walk. Small blocks and buckets give a small tree the
// many levels, pools and crowds that otherwise take a large one.
import nearestmark { Link, is_wide }
import random
import ../tests/comparing { Both }
import ../tests/shapes { Shape }

test "every set of marks, in every tree of up to five nodes, with the smallest blocks" {
  (node_count, block_size) = (each(1..=5), each(2, 3))
  shapes.each_small_tree_with_ties(node_count, tree => {
    var both = Both.with_sizes(tree, block_size, 1)
    both.try_every_set_of_marks()
  })
}

test "every round, in every tree of up to five nodes, with the smallest blocks" {
  (node_count, block_size) = (each(1..=5), each(2, 3))
  nodes = List.filled_by(node_count, node => node)
  shapes.each_small_tree_with_ties(node_count, tree => {
    var both = Both.with_sizes(tree, block_size, 1)
    for node in nodes { both.toggle(node) }
    for chosen in 0..1 << node_count {
      both.expect_same_for_round(nodes.filter(node => (chosen >> node) & 1 == 1))
    }
  })
}

test "larger trees of each shape and width, as they fill with marks and empty again" {
  longest = each(0, 2, 10_000_000, Int.max_value() / 150)
  var rng = random.new(longest)
  (block_size, bucket_size) = each((2, 1), (7, 4))
  var both = Both.with_sizes(
    shapes.links_of(each(Shape.all), 150, longest, edit rng),
    block_size,
    bucket_size,
  )
  expect is_wide(both.tree) == (longest > 10_000_000)
  both.fill_and_empty(edit rng)
}

test "lengths on both sides of what narrow words can hold" {
  longest = 1 << each(25, 26, 27, 29, 31, 32, 33)
  var rng = random.new(longest)
  tree = shapes.links_of(each(Shape.path, Shape.star, Shape.bushy), 150, longest - 1, edit rng)
  var both = Both.with_sizes(tree, 64, 32)
  both.fill_and_empty(edit rng)
}

test "a tree can be narrow though its ends are too far apart for one word" {
  var rng = random.new(1)
  var both = Both.with_sizes(
    List.filled_by(120, at => Link { from: at, to: at + 1, length: 60_000_000 }),
    8,
    4,
  )
  expect not is_wide(both.tree)
  both.fill_and_empty(edit rng)
}

test "the centers are those of plain splitting, whatever the size of the blocks" {
  var rng = random.new(2)
  both = Both.with_sizes(shapes.links_of(each(Shape.all), 200, 9, edit rng), each(2, 5, 64), 32)
  for node in 0..200 {
    expect both.tree.centers_above(node) == both.walker.centers_above(node)
  }
}

// The change is often to the node that was just changed or found, since the index enters it late.
test "any tree, with lengths of every scale, and any sizes of blocks and buckets" (seed: u32) {
  var rng = random.new(seed)
  (size, bits, is_skewed) = (1 + rng.below(120), rng.below(56), rng.chance(0.5))
  var tree = shapes.links_of(Shape.all[rng.below(Shape.all.size)], size, (1 << bits) - 1, edit rng)
  if is_skewed {
    for edit link in tree { link.length >>= rng.below(bits + 1) }
  }

  var both =
    Both.with_sizes(tree, 2 + (rng.below(63) >> rng.below(5)), 1 + (rng.below(32) >> rng.below(6)))
  for _ in 0..rng.below(size) { both.toggle(rng.below(size)) }

  var changed = 0
  for _ in 0..20 {
    node = rng.below(size)
    changed = match rng.below(5) {
      0 => changed
      1 => both.tree.nearest(node)?.node else node
      2 => both.tree.farthest(node)?.node else node
      else => rng.below(size)
    }

    both.toggle(changed)
    both.expect_same_answers(node)
    both.expect_same_for_round(List.filled_by(rng.below(12), _ => rng.below(size)))
  }
}

test "thousands of nodes, nearly all marked, with the real sizes of blocks and buckets" {
  longest = each(0, 1, 10_000, 1 << 50)
  var rng = random.new(longest)
  var both = Both.with_sizes(shapes.links_of(each(Shape.all), 3000, longest, edit rng), 64, 32)
  for node in 0..3000 { both.toggle(node) }
  for _ in 0..10 {
    both.expect_same_answers(rng.below(3000))
    both.expect_same_for_round(List.filled_by(2 + rng.below(5), _ => rng.below(3000)))
    both.toggle(rng.below(3000))
  }
}
