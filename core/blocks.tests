import random
import ./links { preorder }
import ../tests/shapes { Shape }
import ../tests/walk { Walker }

test "a block measures what a walk does, to each mark and through each gate" {
  size = each(1, 2, 33, 64)
  var rng = random.new(size)
  tree = shapes.links_of(each(Shape.all), size, 999, edit rng)
  gates = [u8(rng.below(size)), u8(size - 1)]
  block = Block<u32>.new(preorder(size, tree), [Run { start: 0, end: u32(size) }], gates)
  walker = Walker.new(size, tree)
  from_top = walker.distances_from(0)
  for slot in 0..size {
    distances = walker.distances_from(block.nodes[slot])
    var found = List.filled(size, -1)
    for other in 0..size { found[block.nodes[other]] = block.distance(slot, other) }

    expect found == distances
    for gate, gate_slot in [0, gates[0], gates[1]] {
      node = block.nodes[gate_slot]
      expect block.detour(slot, gate) == distances[node] - from_top[node]
    }
  }
}
