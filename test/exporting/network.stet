// A user's library that passes the package's values to and from Python, with no copies of their
// types. exporting.sh builds it in another project.
import nearestmark { InvalidTree, Link, Mark, RoundMark, Tree, UnknownNode }

pub type Network { tree: Tree }

export fn build(node_count: Size, links: [Link]) -> Network fails InvalidTree {
  Network { tree: Tree.new(node_count, links) }
}

export fn open_depot(edit network: Network, depot: Int) -> Bool fails UnknownNode {
  network.tree.mark(depot)
}

export fn nearest(network: Network, home: Int) -> Mark? fails UnknownNode {
  network.tree.nearest(home)
}

export fn five(network: Network, home: Int) -> List<Mark> fails UnknownNode {
  network.tree.nearest_first(home, limit: 5)
}

export fn nearest_to_round(network: Network, stops: [Int]) -> RoundMark? fails UnknownNode {
  network.tree.nearest_to_round(stops)
}
