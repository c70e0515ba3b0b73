import random
import ./links { Link, preorder }
import ./plan { Plan, Span }
import ../tests/shapes { Shape }

// Tallies the whole tree from its center, marks every node, and then unmarks about half.
fn expect_exact_counts(tree: [Link], bucket_size: Size, edit rng: random.Rng) -> Tallies<u32> {
  size = tree.size + 1
  places = Layout<u32>.new(preorder(size, tree), Plan.of(preorder(size, tree), 8))
  whole = Group { blocks: Span { start: 0, end: places.blocks.size }, size: u32(size), level: 0 }
  var (all, found) = Tallies<u32>.new(places, [whole], bucket_size)
  var marked = List<Int>()
  positions = List.filled_by(size, node => places.home_of(node).position())
  for position in positions {
    distance = places.distance_to(position, 0)
    change: ProofOnly<Recount> =
      proof_only(Recount { model: places.atlas, before: all.bits, position })
    all.add(found[0], distance, 1, change)
    if rng.chance(0.5) {
      all.add(found[0], distance, -1, change)
    } else {
      all.toggle(position)
      marked.push(distance)
    }
  }

  for edge in positions.map(position => places.distance_to(position, 0)) + [Int.max_value()] {
    for reach in [edge - 1, edge] {
      count = marked.count(distance => distance <= reach)
      expect all.count_within(found[0], reach, places) == count
    }
  }

  all
}

test "a tally counts exactly, on both sides of every distance" {
  var rng = random.new(7)
  tree = shapes.links_of(each(Shape.all), 200, each(0, 1, 999, 10_000_000), edit rng)
  _ = expect_exact_counts(tree, each(1, 32), edit rng)
}

test "distances that bunch up at several scales make crowds within crowds" {
  var rng = random.new(8)
  tree = List.filled_by(300, at => {
    Link { from: 0, to: at + 1, length: 5000 + (rng.below(1 << 31) >> rng.below(31)) }
  })

  all = expect_exact_counts(tree, 2, edit rng)
  expect all.crowds.any((_, crowd) => crowd.tally.has_crowds)
}

test "distances that differ only in bits that a token has no room for are told apart" {
  var rng = random.new(9)
  tree = List.filled_by(40, at => Link { from: 0, to: at + 1, length: ((at % 4) << 30) + at })
  _ = expect_exact_counts(tree, 32, edit rng)
}
