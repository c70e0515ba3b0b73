// Checks that a user's links make a tree, and lists its nodes in preorder, which is the only form
// of the tree that the rest of the package reads.

// A tree has two sides for each link (sides.stet), and those are numbered in 32 bits.
pub const max_nodes = 1 << 31

// Nodes are numbered from 0. A link goes both ways, so it doesn't matter which end is `from`.
pub data Link { from: Int, to: Int, length: Int }

// Why some links were refused. A `link` is a position in the list of links.
pub type InvalidTree =
  | too_many_nodes
  | wrong_link_count(needed: Int, given: Int)
  | unknown_node(link: Int, node: Int)
  | negative_length(link: Int)
  | unreachable(node: Int)
  | too_long

InvalidTree is Shown {
  fn text(self) -> Text {
    match self {
      :too_many_nodes => "a tree can have at most {max_nodes.with_commas()} nodes"
      :wrong_link_count(needed, given) =>
        "a tree of that size needs {needed.with_noun("link", "links")}, not {given}"
      :unknown_node(link, node) => "link {link} ends at node {node}, which isn't in the tree"
      :negative_length(link) => "link {link} has a negative length"
      :unreachable(node) => "node {node} can't be reached from node 0, and some links form a loop"
      :too_long => "two nodes are more than {Int.max_value().with_commas()} apart"
    }
  }
}

// A node in a preorder list, where it and the nodes below it are the next `subtree_size` items.
// A depth is a distance from node 0, which counts as its own parent.
pub data Place { node: u32, subtree_size: u32, depth: Int, parent_depth: Int }

// Lists a tree's nodes in preorder. If it succeeds, the distance between any two fits in an Int.
pub fn preorder(node_count: Size, links: [Link]) -> List<Place> fails InvalidTree {
  claim if succeeds {
    result.size == node_count and are_well_formed(node_count, links)
  }

  check_links(node_count, links)
  if node_count == 0 { return [] }

  var (places, parents) = walk_from_first(neighbors_of(node_count, links))
  var heights = List.filled(node_count, 0)  // The longest way down that's known from each place.
  for at in reverse 1..node_count {
    parent = parents[at]
    places[parent].subtree_size += places[at].subtree_size

    // Every longest path joins two ways down from one node, so this tries them all.
    way_down = heights[at] + (places[at].depth - places[at].parent_depth)
    if way_down.checked_add(heights[parent]) is none { fail :too_long }
    heights[parent] = max(heights[parent], way_down)
  }

  places
}

pub spec fn are_well_formed(node_count: Int, links: [Link]) -> Bool {
  node_count <= max_nodes and links.size == max(node_count - 1, 0) and every link in links {
    0 <= link.from < node_count and 0 <= link.to < node_count and link.length >= 0
  }
}

// Makes the checks that need no walk, before any memory is set aside for node_count nodes.
fn check_links(node_count: Size, links: [Link]) fails InvalidTree {
  claim succeeds == are_well_formed(node_count, links)

  if node_count > max_nodes { fail :too_many_nodes }

  needed = max(node_count - 1, 0)
  if links.size != needed { fail :wrong_link_count(needed, links.size) }

  for at, link in links {
    if not 0 <= link.from < node_count { fail :unknown_node(at, link.from) }
    if not 0 <= link.to < node_count { fail :unknown_node(at, link.to) }
    if link.length < 0 { fail :negative_length(at) }
  }
}

type Neighbor { node: u32, length: Int }

fn neighbors_of(node_count: Size, links: [Link]) -> List<List<Neighbor>> {
  var neighbors = List.filled(node_count, List<Neighbor>())
  for link in links {
    neighbors[link.from].push(Neighbor { node: u32(link.to), length: link.length })
    neighbors[link.to].push(Neighbor { node: u32(link.from), length: link.length })
  }

  neighbors
}

// Returns the places in preorder, each with a subtree size of 1, and the position of each one's
// parent. It keeps a stack of its own, since a tree may be millions of nodes deep.
fn walk_from_first(neighbors: [List<Neighbor>]) -> (List<Place>, List<u32>) fails InvalidTree {
  claim if succeeds { result.0.size == neighbors.size }

  var places = List<Place>(), parents = List<u32>()
  var is_seen = List.filled(neighbors.size, false)
  var waiting: List<(Place, u32)> = [
    (Place { node: 0, subtree_size: 1, depth: 0, parent_depth: 0 }, 0),
  ]

  is_seen[0] = true
  while waiting.pop() is some((place, parent)) {
    invariant places.size + waiting.size == is_seen.count(seen => seen)
    decreases waiting.size + is_seen.count(seen => not seen)

    for next in neighbors[place.node] {
      if is_seen[next.node] { continue }
      is_seen[next.node] = true
      depth = place.depth.checked_add(next.length) else fail :too_long
      child = Place { node: next.node, subtree_size: 1, depth, parent_depth: place.depth }
      waiting.push((child, u32(places.size)))
    }

    places.push(place)
    parents.push(parent)
  }

  // With one link fewer than nodes, the links make a tree exactly when they reach every node.
  if is_seen.find(false) is some(node) { fail :unreachable(node) }
  (places, parents)
}
