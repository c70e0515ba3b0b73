// Checks that a user's links make a tree, and lists its nodes in preorder, which is the only form
// of the tree that the rest of the package reads.

// This lets a user's library pass Link and InvalidTree to other languages, which their aliases
// alone don't. Users still can't import from a subfolder.
pub module

part proofs/links

import parallel
import ./tour { Arc, Tour }
import ./walks {
  Walk, are_joined, are_well_formed, is_distance, is_fault_of, is_in_range, is_valid_tree, joins,
}
import ./model/rooted { Rooted, is_nested }

// A tree has two arcs for each link (tour.stet), and those are numbered in 32 bits.
pub const max_nodes = 1 << 31

// Nodes are numbered from 0. A link goes both ways, so it doesn't matter which end is `from`.
//
// Don't rename this or move it to another file. A user's saved data records where it's declared,
// and their program would no longer build (test/saving.sh).
pub data Link { from: Int, to: Int, length: Int }

// Why some links were refused. A `link` is an index in the list of links.
pub type InvalidTree =
  | too_many_nodes
  | wrong_link_count(needed: Int, given: Int)
  | unknown_node(link: Int, node: Int)
  | negative_length(link: Int)
  | unreachable(node: Int)
  | too_long

InvalidTree is Shown {
  fn text(self) -> Text {
    match self {
      :too_many_nodes => "a tree can have at most {max_nodes.with_commas()} nodes"
      :wrong_link_count(needed, given) =>
        "a tree of that size needs {needed.with_noun("link", "links")}, not {given}"
      :unknown_node(link, node) => "link {link} ends at node {node}, which isn't in the tree"
      :negative_length(link) => "link {link} has a negative length"
      :unreachable(node) => "node {node} can't be reached from node 0, and some links form a loop"
      :too_long => "two nodes are more than {Int.max_value().with_commas()} apart"
    }
  }
}

// A node in a preorder list. It and the nodes below it are at the positions from its own up to
// `end`. Node 0 comes first, and counts as its own parent.
pub data Place { node: u32, parent: u32, end: u32 }

// `depths` has each place's distance from node 0, and `height` is the greatest of those.
pub type Preorder {
  pub readonly places: List<Place>,
  pub readonly depths: List<Int>,
  pub readonly height: Int,
  pub readonly shortest_link: Int,
  pub readonly longest_link: Int,
  internal readonly model: ProofOnly<Rooted>,
}
  claim @model.places == @places and @depths.size == @places.size <= max_nodes
  claim @model.is_preorder() and @model.lists_each_node()
  claim every at, depth in @depths { depth == @model.depth(at) and depth <= @height }
  claim every at in 1..@places.size { @shortest_link <= @model.length(at) <= @longest_link }
  claim @model.spans_at_most(Int.max_value())

// Lists a tree's nodes in preorder. If it succeeds, the distance between any two fits in an Int.
pub fn preorder(node_count: Size, links: [Link]) -> Preorder fails InvalidTree {
  claim succeeds == is_valid_tree(node_count, links)
  claim if fails fault { is_fault_of(fault, node_count, links) }
  claim if succeeds {
    result.places.size == node_count and has_distances_of(result.model, links)
  }

  check_links(node_count, links)
  var (places, depths) = list_places(node_count, links)
  spec model = Rooted { places, lengths: depths }
  proof measures_links(model, links)

  // Each place's length is replaced by its depth.
  var height = 0, shortest_link = Int.max_value(), longest_link = 0
  for at in 1..node_count {
    invariant every done in 0..min(at, node_count) {
      depths[done] == model.depth(done) and depths[done] <= height
    }

    // The places that are still to come have their lengths.
    invariant every later in at..node_count { depths[later] == model.length(later) }

    proof {
      model.nests(at)
      model.crosses_link(0, at)
    }

    shortest_link = min(shortest_link, depths[at])
    longest_link = max(longest_link, depths[at])
    depths[at] = depths[at].checked_add(depths[places[at].parent]) else fail :too_long

    height = max(height, depths[at])
  }

  if height > Int.max_value() / 2 {
    check_span(places, depths, proof_only(model))
  } else {
    proof model.spans_twice(height, Int.max_value())
  }

  Preorder { places, depths, height, shortest_link, longest_link, model: proof_only(model) }
}

// Returns the places, and the length of the link above each. Nothing is proved of the tour, so this
// checks the places that it gives.
fn list_places(node_count: Size, links: [Link]) -> (List<Place>, List<Int>) fails InvalidTree {
  proved require are_well_formed(node_count, links)
  claim if fails { not is_valid_tree(node_count, links) }
  claim if fails fault { is_fault_of(fault, node_count, links) }
  claim if succeeds {
    result.0.size == node_count
      and result.1.size == node_count
      and is_tree_of(Rooted { places: result.0, lengths: result.1 }, links)
      and every at, length in result.1 {
        if at == 0 { length == 0 } else { length >= 0 }
      }
  }

  var places = List<Place>()
  if node_count == 1 { places.push(Place { node: 0, parent: 0, end: 1 }) }
  if node_count > 1 {
    around = Tour.of(links) else fail :unreachable(find_unreachable(node_count, links))
    places = places_along(around, node_count)
  }

  var lengths = List.filled(node_count, 0), upper_nodes = List.filled(node_count, u32(0))
  parallel.each_index(node_count.ceil_div(chunk_size), chunk => {
    invariant every at in 1..min(chunk * chunk_size, node_count) {
      has_link(links, upper_nodes[at], places[at].node, lengths[at])
    }

    read_arcs(
      links,
      edit places.chunk_up_to(chunk, chunk_size),
      edit lengths.chunk_up_to(chunk, chunk_size),
      edit upper_nodes.chunk_up_to(chunk, chunk_size),
      skip: Int(chunk == 0),
    )
  })

  check_places(places, upper_nodes)
  proof is_made_of(Rooted { places, lengths }, links)
  (places, lengths)
}

fn check_places(places: [Place], upper_nodes: [u32]) {
  require upper_nodes.size == places.size
  claim every at, place in places { is_nested(places, at) and place.node < places.size }
  claim every at in 1..places.size { places.get(places[at].parent)?.node == upper_nodes[at] }
  claim every at, place in places {
    every other in 0..at { places[other].node != place.node }
  }

  are_right = parallel.filled_by(
    places.size.ceil_div(chunk_size),
    chunk => is_chunk_right(places, upper_nodes, chunk),
  )
  if are_right.has(false) or not are_distinct(places) {
    panic("a tour gives a preorder of the links")
  }

  prove every at in 0..places.size { is_in_place(places, upper_nodes, at) } by {
    prove are_right[at / chunk_size]
  }
}

fn is_chunk_right(places: [Place], upper_nodes: [u32], chunk: Size) -> Bool {
  require upper_nodes.size == places.size and chunk <= places.size / chunk_size
  claim if result {
    every at in chunk * chunk_size..min((chunk + 1) * chunk_size, places.size) {
      is_in_place(places, upper_nodes, at)
    }
  }

  start = chunk * chunk_size
  for at in start..min(start + chunk_size, places.size) {
    if not nests(places, at) or at > 0 and places.get(places[at].parent)?.node != upper_nodes[at] {
      return false
    }
  }

  true
}

fn are_distinct(places: [Place]) -> Bool {
  claim if result {
    every at, place in places {
      place.node < places.size and every other in 0..at { places[other].node != place.node }
    }
  }

  var is_listed = List.filled(places.size, false)
  for place in places {
    if is_listed.get(place.node) != false { return false }
    is_listed[place.node] = true
  }

  true
}

inline fn nests(places: [Place], at: Size) -> Bool {
  require at < places.size
  claim if result { is_nested(places, at) }

  Place { parent, end, .. } = places[at]
  if parent > at or end > places.size { return false }

  // There's no telling which places have children or later siblings, so this doesn't branch.
  (last, parent_end) = (places.size - 1, places[parent].end)
  has_child = (end == at + 1) | (places[min(at + 1, last)].parent == at)
  has_sibling = (end == parent_end) | (places[min(end, last)].parent == parent)
  if at == 0 { return has_child and end == places.size }
  parent < at < end <= parent_end <= places.size and has_child & has_sibling
}

const chunk_size = 1 << 15

// Returns the places, each but the first with the arc that leads down to it instead of its node.
fn places_along(around: Tour, node_count: Size) -> List<Place> {
  claim result.size == node_count

  var places = List.filled(node_count, Place { node: 0, parent: 0, end: 0 })
  var at: u32 = 0, count: u32 = 1
  places[0].node = Arc.max_value()  // No arc leads up from here.
  around.each_leg(arcs => {
    for arc in arcs {
      if arc ^ 1 == places[at].node {
        places[at].end = count
        at = places[at].parent
      } else {
        places[count] = Place { node: arc, parent: at, end: 0 }
        at = count
        count += 1
      }
    }
  })

  places[0] = Place { node: 0, parent: 0, end: count }
  places
}

// Places read their links in no order, so each is prefetched this far ahead to arrive in time.
const places_ahead = 24

// Replaces each place's arc with the node that it leads to, and notes its length and its other end.
fn read_arcs(
  links: [Link],
  edit places: [Place],
  edit lengths: [Int],
  edit upper_nodes: [u32],
  skip: Size,
) {
  require lengths.size == places.size and upper_nodes.size == places.size
  claim every at in 0..min(skip, places.size) { lengths[at] == (old lengths)[at] }
  claim every at in skip..places.size {
    has_link(links, upper_nodes[at], places[at].node, lengths[at])
  }

  for at in skip..places.size {
    if places.get(at + places_ahead) is some(coming) { links.prefetch(coming.node / 2) }
    arc = places[at].node
    link = links[arc / 2]
    places[at].node = u32([link.to, link.from][arc % 2])
    upper_nodes[at] = u32([link.from, link.to][arc % 2])
    lengths[at] = link.length
  }
}

fn check_span(places: [Place], depths: [Int], model: ProofOnly<Rooted>) fails InvalidTree {
  require depths.size == places.size
  proved require model.places == places and model.is_preorder()
  proved require every at, depth in depths { depth == model.depth(at) }
  claim succeeds == model.spans_at_most(Int.max_value())
  claim never panics
  claim terminates

  var heights = List.filled(places.size, 0)  // The longest way down that's known from each place.
  for at in reverse 1..places.size {
    parent = places[at].parent
    proof joins_parent(model, at, heights)

    // Every longest path joins two ways down from one node, so this tries them all.
    way_down = heights[at] + (depths[at] - depths[parent])
    if way_down.checked_add(heights[parent]) is none { fail :too_long }
    heights[parent] = max(heights[parent], way_down)
  }

  proof ends_joined(model, heights)
}

// Makes the checks that need no walk, before any memory is set aside for node_count nodes.
fn check_links(node_count: Size, links: [Link]) fails InvalidTree {
  claim succeeds == are_well_formed(node_count, links)
  claim if fails fault { is_fault_of(fault, node_count, links) }

  if node_count > max_nodes { fail :too_many_nodes }

  needed = max(node_count - 1, 0)
  if links.size != needed { fail :wrong_link_count(needed, links.size) }

  for at, link in links {
    if not 0 <= link.from < node_count { fail :unknown_node(at, link.from) }
    if not 0 <= link.to < node_count { fail :unknown_node(at, link.to) }
    if link.length < 0 { fail :negative_length(at) }
  }
}

// Finds a node that's cut off from node 0, in links that have no tour.
fn find_unreachable(node_count: Size, links: [Link]) -> Int {
  proved require are_well_formed(node_count, links)
  claim not is_valid_tree(node_count, links)
  claim 0 <= result < node_count and not are_joined(links, 0, result)

  is_seen = walk_from_first(node_count, links)
  apart = is_seen.find(false) else panic("n - 1 links that join n nodes are a tree")
  if not is_seen[0] or links.any(link => is_seen[link.from] != is_seen[link.to]) {
    panic("a walk follows every link that it comes to")
  }

  proof is_cut_off(links, is_seen, apart)
  apart
}

// Returns which nodes can be reached from node 0.
fn walk_from_first(node_count: Size, links: [Link]) -> List<Bool> {
  claim result.size == node_count

  neighbors = neighbors_of(node_count, links)
  var is_seen = List.filled(node_count, false), waiting: List<u32> = [0]
  is_seen[0] = true
  while waiting.pop() is some(node) {
    decreases waiting.size + is_seen.count(seen => not seen)

    for next in neighbors[node] {
      if is_seen[next] { continue }
      is_seen[next] = true
      waiting.push(next)
    }
  }

  is_seen
}

fn neighbors_of(node_count: Size, links: [Link]) -> List<List<u32>> {
  var neighbors = List.filled(node_count, List<u32>())
  for link in links {
    neighbors[link.from].push(u32(link.to))
    neighbors[link.to].push(u32(link.from))
  }

  neighbors
}
