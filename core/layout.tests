import random
import ./links { preorder }
import ../tests/shapes { Shape }
import ../tests/walk { Walker }

test "a layout has each node once, at its true distance from each center above it" {
  var rng = random.new(5)
  tree = shapes.links_of(each(Shape.all), 150, 999, edit rng)
  splits = Plan.of(preorder(150, tree), each(3, 64))
  layout = Layout<u32>.new(preorder(150, tree), splits)
  walker = Walker.new(150, tree)
  for node in 0..150 {
    (position, distances) = (layout.home_of(node).position(), walker.distances_from(node))
    expect layout.blocks[block_of(position)].nodes[slot_of(position)] == node

    var piece = 0
    for level, step in layout.route(block_of(position)) {
      expect layout.distance_to(position, level) == distances[splits.parts[piece].center]
      piece = step.part()
    }
  }

  var positions = List<Int>()
  for block in 0..layout.blocks.size {
    var members = layout.members_in(block)
    while members != 0 {
      slot = take_first_bit(edit members)
      position = block * slot_count + slot
      expect layout.step_at(block, 0).distance_in(layout.blocks[block], slot)
        == layout.distance_to(position, 0)
      positions.push(position)
    }
  }

  expect positions == List.filled_by(150, node => layout.home_of(node).position()).sorted()
}
