import random
import ./blocks { Block }
import ./links { Link, preorder }
import ../tests/shapes { Shape }
import ../tests/walk { Walker }

// Each node is in one block, whose route gives its true distance from each center above.
fn expect_true_routes(node_count: Size, links: [Link], block_size: BlockSize) {
  tree = preorder(node_count, links)
  plan = Plan.of(tree, block_size)
  walker = Walker.new(node_count, links)
  var nodes = List<Int>()
  for at, planned in plan.blocks {
    own_runs = plan.runs[planned.runs.start..planned.runs.end]
    block = Block<u64>.new(tree, own_runs, planned.lower_gates)
    for slot in 0..count_before(own_runs, u32(node_count)) {
      if slot == planned.center_slot and not planned.owns_center { continue }

      nodes.push(block.nodes[slot])
      distances = walker.distances_from(block.nodes[slot])
      var piece = plan.parts[0]
      for step in plan.steps[planned.route.start..planned.route.end] {
        expect step.distance + block.detour(slot, step.gate) == distances[piece.center]
        expect piece.children.start <= step.part < piece.children.end
        piece = plan.parts[step.part]
        expect piece.blocks.start <= at < piece.blocks.end
      }
    }
  }

  expect nodes.sorted() == List.filled_by(node_count, node => Int(node))
}

test "routes have true distances, in every tree of up to seven nodes" {
  (node_count, block_size) = (each(0..=7), each(2, 3))
  shapes.each_small_tree(node_count, links => expect_true_routes(node_count, links, block_size))
}

test "routes have true distances, in larger trees" {
  var rng = random.new(3)
  links = shapes.links_of(each(Shape.all), 300, each(0, 999), edit rng)
  expect_true_routes(300, links, each(2, 8, 64))
}

test "no route has more than log2(n) + 1 steps, even beside thousands of branches" {
  var rng = random.new(4)
  tree = preorder(4096, shapes.links_of(each(Shape.all), 4096, 9, edit rng))
  for block in Plan.of(tree, each(2, 64)).blocks {
    expect block.route.end - block.route.start <= 13
  }
}
