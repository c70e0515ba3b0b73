// Finds the nearest and the farthest marked node of a fixed, weighted tree, and counts the marks
// within a distance, as marks come and go.

pub module

import ./core/centers { Centers }
import ./core/forks { Forks, Routes }
import ./core/links as tree_links

pub type Link = tree_links.Link
pub type InvalidTree = tree_links.InvalidTree

// A call named a node that the tree doesn't have.
pub data UnknownNode { node: Int }

UnknownNode is Shown {
  fn text(self) -> Text { "node {@node} isn't in the tree" }
}

pub type Tree { pub readonly node_count: Size, centers: Centers, routes: Routes }

// Builds a tree of the nodes 0 to node_count - 1.
pub fn Tree.new(node_count: Size, links: [Link]) -> Tree fails InvalidTree {
  places = tree_links.preorder(node_count, links)
  var layout = Forks.new()
  found = centers.decompose(places, (take groups) => layout.add_center(groups))
  Tree { node_count, centers: found, routes: Routes.new(layout, node_count) }
}

// Returns the centers above a node, ending with the center of the whole tree.
pub fn Tree.centers_above(self, node: Int) -> List<Int> fails UnknownNode {
  @centers.above(@known(node))
}

fn Tree.known(self, node: Int) -> Size fails UnknownNode {
  if not 0 <= node < @node_count { fail UnknownNode { node } }
  node
}
