// What a user's links mean. The package's claims come down to these definitions, which use none of
// its code.
import ./links { InvalidTree, Link }

// The README's limit. It's written again here, so that the code can't lower it and still be proved.
const max_nodes = 1 << 31

// Each step is one of the links, or one that's been turned around.
pub spec data Walk { steps: List<Link> }

pub spec fn Walk.length(self) -> Int { @steps.sum(step => step.length) }

pub spec fn Walk.leads(self, links: [Link], from: Int, to: Int) -> Bool {
  decreases @steps.size

  last = @steps.last() else return from == to
  last.to == to
    and (any link in links { joins(link, last.from, last.to, last.length) })
    and Walk { steps: @steps[..@steps.size - 1] }.leads(links, from, last.from)
}

pub spec fn joins(link: Link, a: Int, b: Int, length: Int) -> Bool {
  link.length == length and (link.from == a and link.to == b or link.from == b and link.to == a)
}

// The distance between two nodes is the length of the shortest walk.
pub spec fn is_distance(links: [Link], from: Int, to: Int, distance: Int) -> Bool {
  opaque
  (any walk: Walk { walk.leads(links, from, to) and walk.length() == distance })
    and every walk: Walk {
      if walk.leads(links, from, to) { walk.length() >= distance }
    }
}

pub spec fn are_well_formed(node_count: Int, links: [Link]) -> Bool {
  node_count <= max_nodes and links.size == max(node_count - 1, 0) and every link in links {
    0 <= link.from < node_count and 0 <= link.to < node_count and link.length >= 0
  }
}

// Whether some walk between two nodes has a length that fits in an Int.
pub spec fn is_in_range(links: [Link], from: Int, to: Int) -> Bool {
  opaque
  any walk: Walk {
    walk.leads(links, from, to) and walk.length() <= Int.max_value()
  }
}

// If n - 1 links join n nodes, they have no loop.
pub spec fn is_valid_tree(node_count: Int, links: [Link]) -> Bool {
  opaque
  are_well_formed(node_count, links) and every from in 0..node_count {
    every to in 0..node_count { is_in_range(links, from, to) }
  }
}

pub spec fn are_joined(links: [Link], from: Int, to: Int) -> Bool {
  opaque
  any walk: Walk { walk.leads(links, from, to) }
}

pub spec fn is_too_long(node_count: Int, links: [Link]) -> Bool {
  opaque
  any from in 0..node_count {
    any to in 0..node_count {
      are_joined(links, from, to) and not is_in_range(links, from, to)
    }
  }
}

// Whether what a refusal says of some links is true.
pub spec fn is_fault_of(fault: InvalidTree, node_count: Int, links: [Link]) -> Bool {
  opaque
  match fault {
    :too_many_nodes => node_count > max_nodes
    :wrong_link_count(needed, given) =>
      needed == max(node_count - 1, 0) and given == links.size and given != needed
    :unknown_node(at, node) => links.get(at) is some(link)
      and (node == link.from or node == link.to)
      and not 0 <= node < node_count
    :negative_length(at) => links.get(at) is some(link) and link.length < 0
    :unreachable(node) => are_well_formed(node_count, links)
      and 0 <= node < node_count
      and not are_joined(links, 0, node)
    :too_long => is_too_long(node_count, links)
  }
}
