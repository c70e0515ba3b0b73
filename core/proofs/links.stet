// Why a preorder has the distances of the links that it was made from.
part of links

internal spec fn has_distances_of(tree: Rooted, links: [Link]) -> Bool {
  every from in 0..tree.places.size {
    every to in 0..tree.places.size { is_distance(links, from, to, tree.between_nodes(from, to)) }
  }
}

spec fn has_link(links: [Link], a: Int, b: Int, length: Int) -> Bool {
  opaque
  any link in links { joins(link, a, b, length) }
}

spec fn is_in_place(places: [Place], upper_nodes: [u32], at: Int) -> Bool {
  place = places.get(at) else return false
  is_nested(places, at) and (at == 0 or places.get(place.parent)?.node == upper_nodes.get(at))
}

spec fn is_above(link: Link, tree: Rooted, at: Int) -> Bool {
  joins(link, tree.node(tree.parent(at)), tree.node(at), tree.length(at))
}

// The position of the link from a place up to its parent, or else -1.
spec fn link_above(tree: Rooted, links: [Link], at: Int) -> Int {
  opaque

  claim if result >= 0 { result < links.size and is_above(links[result], tree, at) }
  claim (result >= 0) == has_link(links, tree.node(tree.parent(at)), tree.node(at), tree.length(at))

  links.find_where(link => is_above(link, tree, at)) else -1
}

spec fn is_tree_of(tree: Rooted, links: [Link]) -> Bool {
  tree.is_preorder()
    and tree.lists_each_node()
    and every at in 1..tree.places.size { link_above(tree, links, at) >= 0 }
}

// If n different numbers are all below n, then every such number is one of them.
proof fn fills_range(numbers: [Int], wanted: Int) {
  require 0 <= wanted < numbers.size, every number in numbers { 0 <= number < numbers.size }
  require every at, number in numbers {
    every other in 0..at { numbers[other] != number }
  }

  claim numbers.has(wanted)

  if not numbers.has(wanted) {
    pigeonhole_in_range(numbers + [wanted], number => number, 0, numbers.size)
  }
}

proof fn is_made_of(tree: Rooted, links: [Link]) {
  spec places = tree.places

  require are_well_formed(places.size, links), tree.lengths.size == places.size
  require every at, place in places { is_nested(places, at) and place.node < places.size }
  require every at, place in places {
    every other in 0..at { places[other].node != place.node }
  }

  require every at in 1..places.size {
    has_link(links, tree.node(tree.parent(at)), tree.node(at), tree.lengths[at])
  }

  claim is_tree_of(tree, links) and every at in 1..places.size { tree.lengths[at] >= 0 }

  prove every node in 0..places.size {
    tree.has(tree.place_of(node)) and tree.node(tree.place_of(node)) == node
  } by {
    fills_range(places.map(place => Int(place.node)), node)
  }
}

// Each place but the first has a different link above it, which leaves no link over.
proof fn uses_link(tree: Rooted, links: [Link], link: Int) {
  require is_tree_of(tree, links), links.size == tree.places.size - 1, 0 <= link < links.size
  claim any at in 1..tree.places.size { link_above(tree, links, at) == link }

  prove every a in 1..tree.places.size {
    every b in 1..a { link_above(tree, links, a) != link_above(tree, links, b) }
  }

  fills_range(range_list(1, tree.places.size).map(at => link_above(tree, links, at)), link)
}

proof fn no_walk_is_shorter(tree: Rooted, links: [Link], walk: Walk, from: Int, to: Int) {
  require is_tree_of(tree, links), links.size == tree.places.size - 1
  require tree.has(from), walk.leads(links, from, to)
  decreases walk.steps.size
  claim walk.length() >= tree.between_nodes(from, to)

  if walk.steps.last() is some(last) {
    no_walk_is_shorter(
      tree,
      links,
      Walk { steps: walk.steps[..walk.steps.size - 1] },
      from,
      last.from,
    )
    link = links.find_where(link => joins(link, last.from, last.to, last.length)) else 0
    uses_link(tree, links, link)
    prove every at in 1..tree.places.size {
      if link_above(tree, links, at) == link {
        tree.between_nodes(from, to) <= tree.between_nodes(from, last.from) + last.length
      }
    } by {
      tree.nests(at)
      tree.crosses_link(tree.place_of(from), at)
    }
  }
}

// The walk that goes straight from one place to another.
spec fn straight_walk(
  tree: Rooted,
  links: [Link],
  from: Int,
  to: Int,
  before: Walk,
  start: Int,
) -> Walk {
  opaque

  require is_tree_of(tree, links), tree.has(from), tree.has(to)
  require before.leads(links, start, tree.node(from))
  decreases from + to
  claim result.leads(links, start, tree.node(to))
  claim result.length() == before.length() + tree.distance(from, to)

  unfold tree.distance(from, to)
  if from == to { return before }

  (lower, upper) = (max(from, to), tree.parent(max(from, to)))
  tree.nests(lower)
  link = links[link_above(tree, links, lower)]
  if lower == to {
    return extended(
      straight_walk(tree, links, from, upper, before, start),
      links,
      start,
      tree.node(upper),
      link,
    )
  }

  straight_walk(
    tree,
    links,
    upper,
    to,
    extended(before, links, start, tree.node(from), link),
    start,
  )
}

// Goes on along a link from the node that a walk has come to.
spec fn extended(walk: Walk, links: [Link], start: Int, node: Int, link: Link) -> Walk {
  opaque

  require walk.leads(links, start, node), links.has(link), link.from == node or link.to == node
  claim result.leads(links, start, link.from + link.to - node)
  claim result.length() == walk.length() + link.length

  step = if link.from == node { link } else { Link { ..link, from: link.to, to: link.from } }
  prove (walk.steps + [step])[..walk.steps.size] == walk.steps
  Walk { steps: walk.steps + [step] }
}

proof fn measures_pair(tree: Rooted, links: [Link], from: Int, to: Int) {
  require is_tree_of(tree, links), links.size == tree.places.size - 1, tree.has(from), tree.has(to)
  claim is_distance(links, from, to, tree.between_nodes(from, to)) and are_joined(links, from, to)
  claim is_in_range(links, from, to) == (tree.between_nodes(from, to) <= Int.max_value())

  tree.lists(from)
  tree.lists(to)
  straight =
    straight_walk(tree, links, tree.place_of(from), tree.place_of(to), Walk { steps: [] }, from)
  prove straight.leads(links, from, to) and straight.length() == tree.between_nodes(from, to)
  prove every walk: Walk {
    if walk.leads(links, from, to) { walk.length() >= tree.between_nodes(from, to) }
  } by {
    no_walk_is_shorter(tree, links, walk, from, to)
  }
}

proof fn measures_links(tree: Rooted, links: [Link]) {
  spec size = tree.places.size

  require is_tree_of(tree, links), are_well_formed(size, links)

  claim has_distances_of(tree, links)
  claim is_valid_tree(size, links) == tree.spans_at_most(Int.max_value())
  claim is_valid_tree(size, links) or is_fault_of(:too_long, size, links)

  prove every from in 0..size {
    every to in 0..size { is_distance(links, from, to, tree.between_nodes(from, to)) }
  } by {
    measures_pair(tree, links, from, to)
  }

  if not tree.spans_at_most(Int.max_value()) and is_valid_tree(size, links) {
    prove every a in 0..size {
      every b in 0..size { tree.distance(a, b) <= Int.max_value() }
    } by {
      measures_pair(tree, links, tree.node(a), tree.node(b))
    }
  }
}

proof fn stays_inside(links: [Link], is_seen: [Bool], walk: Walk, to: Int) {
  require is_seen.get(0) == true, walk.leads(links, 0, to)
  require every link in links { is_seen.get(link.from) == is_seen.get(link.to) }
  decreases walk.steps.size
  claim is_seen.get(to) == true

  if walk.steps.last() is some(last) {
    stays_inside(links, is_seen, Walk { steps: walk.steps[..walk.steps.size - 1] }, last.from)
  }
}

proof fn is_cut_off(links: [Link], is_seen: [Bool], apart: Int) {
  require is_seen.get(0) == true, is_seen.get(apart) == false
  require every link in links { is_seen.get(link.from) == is_seen.get(link.to) }
  claim not is_valid_tree(is_seen.size, links) and not are_joined(links, 0, apart)

  prove every walk: Walk { not walk.leads(links, 0, apart) } by {
    stays_inside(links, is_seen, walk, apart)
  }

  // So this is a pair that a valid tree would have to join.
  prove not is_in_range(links, 0, apart)
}

// check_span joins each place to its parent, from the last. When those from `joined` on are done,
// this is the top of the group that a place is in.
spec fn top_of(tree: Rooted, joined: Int, at: Int) -> Int {
  decreases max(at, 0)

  if at < joined or tree.parent(at) >= at { at } else { top_of(tree, joined, tree.parent(at)) }
}

spec fn is_height(tree: Rooted, joined: Int, top: Int, height: Int) -> Bool {
  opaque
  (any at in 0..tree.places.size {
    top_of(tree, joined, at) == top and tree.depth(at) - tree.depth(top) == height
  })
    and every at in 0..tree.places.size {
      if top_of(tree, joined, at) == top { tree.depth(at) - tree.depth(top) <= height }
    }
}

spec fn groups_fit(tree: Rooted, joined: Int) -> Bool {
  opaque
  every a in 0..tree.places.size {
    every b in 0..tree.places.size {
      if top_of(tree, joined, a) == top_of(tree, joined, b) {
        tree.distance(a, b) <= Int.max_value()
      }
    }
  }
}

spec fn are_heights(tree: Rooted, joined: Int, heights: [Int]) -> Bool {
  groups_fit(tree, joined)
    and every top in 0..min(joined, heights.size) { is_height(tree, joined, top, heights[top]) }
}

// The way from one group to its parent's goes up to the parent and down again.
proof fn goes_over(tree: Rooted, top: Int, a: Int, b: Int) {
  require tree.is_preorder(), top > 0, tree.has(top), tree.has(a), tree.has(b)
  claim if top_of(tree, top + 1, a) == top and top_of(tree, top + 1, b) == tree.parent(top) {
    tree.distance(a, b) == tree.distance(b, a)
      and tree.distance(a, b) == tree.depth(a) + tree.depth(b) - 2 * tree.depth(tree.parent(top))
  }
}

proof fn joins_parent(tree: Rooted, top: Int, heights: [Int]) {
  spec size = tree.places.size
  spec parent = tree.parent(top)
  spec way_down = (heights.get(top) else 0) + tree.depth(top) - tree.depth(parent)
  spec other_way = heights.get(parent) else 0

  require tree.is_preorder(),
    0 < top < size,
    heights.size == size,
    are_heights(tree, top + 1, heights)

  claim parent < top
  claim if way_down + other_way <= Int.max_value() {
    are_heights(tree, top, heights.with_item_at(parent, max(other_way, way_down)))
  } else {
    not tree.spans_at_most(Int.max_value())
  }

  claim way_down + other_way >= 0

  tree.nests(top)
  prove every at in 0..size {
    top_of(tree, top, at)
      == if top_of(tree, top + 1, at) == top { parent } else { top_of(tree, top + 1, at) }
  }

  prove every other in 0..top {
    other == parent or is_height(tree, top, other, heights[other])
  }

  prove every a in 0..size {
    every b in 0..size {
      if top_of(tree, top + 1, a) == top and top_of(tree, top + 1, b) == parent {
        tree.distance(a, b) == tree.distance(b, a)
          and tree.distance(a, b) == tree.depth(a) + tree.depth(b) - 2 * tree.depth(parent)
      }
    }
  } by {
    goes_over(tree, top, a, b)
  }
}

proof fn ends_joined(tree: Rooted, heights: [Int]) {
  require tree.is_preorder(), are_heights(tree, 1, heights)
  claim tree.spans_at_most(Int.max_value())

  prove every at in 0..tree.places.size { top_of(tree, 1, at) == 0 }
}
