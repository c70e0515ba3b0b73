// Checks that a user's links make a tree, and lists its nodes in preorder, which is the only form
// of the tree that the rest of the package reads.
import parallel
import ./tour { Arc, Tour }

// A tree has two arcs for each link (tour.stet), and those are numbered in 32 bits.
pub const max_nodes = 1 << 31

// Nodes are numbered from 0. A link goes both ways, so it doesn't matter which end is `from`.
pub data Link { from: Int, to: Int, length: Int }

// Why some links were refused. A `link` is a position in the list of links.
pub type InvalidTree =
  | too_many_nodes
  | wrong_link_count(needed: Int, given: Int)
  | unknown_node(link: Int, node: Int)
  | negative_length(link: Int)
  | unreachable(node: Int)
  | too_long

InvalidTree is Shown {
  fn text(self) -> Text {
    match self {
      :too_many_nodes => "a tree can have at most {max_nodes.with_commas()} nodes"
      :wrong_link_count(needed, given) =>
        "a tree of that size needs {needed.with_noun("link", "links")}, not {given}"
      :unknown_node(link, node) => "link {link} ends at node {node}, which isn't in the tree"
      :negative_length(link) => "link {link} has a negative length"
      :unreachable(node) => "node {node} can't be reached from node 0, and some links form a loop"
      :too_long => "two nodes are more than {Int.max_value().with_commas()} apart"
    }
  }
}

// A node in a preorder list. It and the nodes below it are at the positions from its own up to
// `end`. Node 0 comes first, and counts as its own parent.
pub data Place { node: u32, parent: u32, end: u32 }

// `depths` has each place's distance from node 0, and `height` is the greatest of those.
pub type Preorder {
  pub readonly places: List<Place>,
  pub readonly depths: List<Int>,
  pub readonly height: Int,
  pub readonly shortest_link: Int,
  pub readonly longest_link: Int,
}

// Whether this is the preorder of some tree, in which every distance fits in an Int.
pub spec fn Preorder.is_valid(self) -> Bool {
  @depths.size == @places.size
    and every at in 0..@places.size {
      is_nested(@places, at) and 0 <= @depths[@places[at].parent] <= @depths[at] <= @height
    }
    and (2 * @height <= Int.max_value() or every at in 1..@places.size { @fits_through(at) })
}

// Checks each path from this place's subtree to that of a later sibling.
spec fn Preorder.fits_through(self, at: Int) -> Bool {
  spec place = @places[at]
  spec inside = @depths[at..place.end].max() else 0
  spec later = @depths[place.end..@places[place.parent].end].max() else 0
  inside + later - 2 * @depths[place.parent] <= Int.max_value()
}

// A place's subtree is inside its parent's, and is followed there by a sibling.
spec fn is_nested(places: [Place], at: Int) -> Bool {
  spec place = places[at]
  spec has_first_child = place.end == at + 1 or places.get(at + 1)?.parent == at
  if at == 0 {
    return place.parent == 0 and place.end == places.size and has_first_child
  }

  place.parent < at < place.end <= places[place.parent].end
    and has_first_child
    and (place.end == places[place.parent].end or places.get(place.end)?.parent == place.parent)
}

// Lists a tree's nodes in preorder. If it succeeds, the distance between any two fits in an Int.
pub fn preorder(node_count: Size, links: [Link]) -> Preorder fails InvalidTree {
  claim if succeeds {
    result.places.size == node_count and are_well_formed(node_count, links)
  }

  tested claim if succeeds { result.is_valid() }

  check_links(node_count, links)
  var places = List<Place>()
  if node_count == 1 { places.push(Place { node: 0, parent: 0, end: 1 }) }
  if node_count > 1 {
    places = places_along(Tour.of(links) else fail why_not_a_tree(node_count, links), node_count)
  }

  var depths = List.filled(node_count, 0), height = 0
  var shortest_link = Int.max_value(), longest_link = 0
  parallel.each_index(node_count.ceil_div(chunk_size), chunk => {
    read_arcs(
      links,
      edit places.chunk_up_to(chunk, chunk_size),
      edit depths.chunk_up_to(chunk, chunk_size),
      skip: Int(chunk == 0),
    )
  })

  for at in 1..node_count {
    shortest_link = min(shortest_link, depths[at])
    longest_link = max(longest_link, depths[at])
    depths[at] = depths[at].checked_add(depths[places[at].parent]) else fail :too_long
    height = max(height, depths[at])
  }

  if height > Int.max_value() / 2 { check_span(places, depths) }
  Preorder { places, depths, height, shortest_link, longest_link }
}

const chunk_size = 1 << 15

// Returns the places, each but the first with the arc that leads down to it instead of its node.
fn places_along(around: Tour, node_count: Size) -> List<Place> {
  var places = List.filled(node_count, Place { node: 0, parent: 0, end: 0 })
  var at: u32 = 0, count: u32 = 1
  places[0].node = Arc.max_value()  // No arc leads up from here.
  around.each_leg(arcs => {
    for arc in arcs {
      if arc ^ 1 == places[at].node {
        places[at].end = count
        at = places[at].parent
      } else {
        places[count] = Place { node: arc, parent: at, end: 0 }
        at = count
        count += 1
      }
    }
  })

  places[0] = Place { node: 0, parent: 0, end: count }
  places
}

// Replaces each place's arc with the node that it leads to, and notes its length.
fn read_arcs(links: [Link], edit places: [Place], edit lengths: [Int], skip: Int) {
  for at in skip..places.size {
    if places.get(at + 24) is some(coming) { links.prefetch(coming.node / 2) }
    arc = places[at].node
    link = links[arc / 2]
    places[at].node = u32([link.to, link.from][arc % 2])
    lengths[at] = link.length
  }
}

fn check_span(places: [Place], depths: [Int]) fails InvalidTree {
  var heights = List.filled(places.size, 0)  // The longest way down that's known from each place.
  for at in reverse 1..places.size {
    parent = places[at].parent

    // Every longest path joins two ways down from one node, so this tries them all.
    way_down = heights[at] + (depths[at] - depths[parent])
    if way_down.checked_add(heights[parent]) is none { fail :too_long }
    heights[parent] = max(heights[parent], way_down)
  }
}

pub spec fn are_well_formed(node_count: Int, links: [Link]) -> Bool {
  node_count <= max_nodes and links.size == max(node_count - 1, 0) and every link in links {
    0 <= link.from < node_count and 0 <= link.to < node_count and link.length >= 0
  }
}

// Makes the checks that need no walk, before any memory is set aside for node_count nodes.
fn check_links(node_count: Size, links: [Link]) fails InvalidTree {
  claim succeeds == are_well_formed(node_count, links)

  if node_count > max_nodes { fail :too_many_nodes }

  needed = max(node_count - 1, 0)
  if links.size != needed { fail :wrong_link_count(needed, links.size) }

  for at, link in links {
    if not 0 <= link.from < node_count { fail :unknown_node(at, link.from) }
    if not 0 <= link.to < node_count { fail :unknown_node(at, link.to) }
    if link.length < 0 { fail :negative_length(at) }
  }
}

type Neighbor { node: u32, length: Int }

fn neighbors_of(node_count: Size, links: [Link]) -> List<List<Neighbor>> {
  var neighbors = List.filled(node_count, List<Neighbor>())
  for link in links {
    neighbors[link.from].push(Neighbor { node: u32(link.to), length: link.length })
    neighbors[link.to].push(Neighbor { node: u32(link.from), length: link.length })
  }

  neighbors
}

// Finds what's wrong with links that have no tour, by a plain walk from node 0.
fn why_not_a_tree(node_count: Size, links: [Link]) -> InvalidTree {
  neighbors = neighbors_of(node_count, links)
  var is_seen = List.filled(node_count, false), waiting: List<(u32, Int)> = [(0, 0)]
  is_seen[0] = true
  while waiting.pop() is some((node, depth)) {
    decreases waiting.size + is_seen.count(seen => not seen)

    for next in neighbors[node] {
      if is_seen[next.node] { continue }
      is_seen[next.node] = true
      waiting.push((next.node, depth.checked_add(next.length) else return :too_long))
    }
  }

  :unreachable(is_seen.find(false) else panic("n - 1 links that join n nodes are a tree"))
}
