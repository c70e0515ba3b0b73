// Trees for the tests to use.
import nearestmark { Link }
import random

pub type Shape = path | star | binary | caterpillar | broom | stringy | bushy

// Returns the links of a tree whose lengths are 0 to `longest`. Its node numbers, the order of its
// links and their directions are all shuffled.
pub fn links_of(shape: Shape, node_count: Size, longest: Int, edit rng: random.Rng) -> List<Link> {
  var numbers = List.filled_by(node_count, at => at), links = List<Link>()
  rng.shuffle(edit numbers)
  for at in 1..node_count {
    parent = match shape {
      :path => at - 1
      :star => 0
      :binary => (at - 1) / 2
      :caterpillar => (at - 1) / 2 * 2
      :broom => min(at - 1, node_count / 2)
      :stringy => at - 1 - rng.below(min(at, 3))
      :bushy => rng.below(at)
    }

    (from, to) = if rng.chance(0.5) { (at, parent) } else { (parent, at) }
    links.push(Link { from: numbers[from], to: numbers[to], length: rng.below(longest + 1) })
  }

  rng.shuffle(edit links)
  links
}

// Calls visit with every way to hang each node from an earlier one, which covers every shape.
pub fn each_small_tree<E>(node_count: Size, visit: fn([Link]) fails E) fails E {
  var tree_count = 1
  for node in 1..node_count { tree_count *= node }

  for number in 0..tree_count {
    var links = List<Link>(), digits = number
    for node in 1..node_count {
      links.push(Link { from: node, to: digits % node, length: 1 })
      digits /= node
    }

    visit(links)
  }
}

// The same, with every way to give the links lengths of 0 and 1.
pub fn each_small_tree_with_ties<E>(node_count: Size, visit: fn([Link]) fails E) fails E {
  each_small_tree(node_count, shape => {
    for lengths in 0..1 << shape.size {
      visit(List.filled_by(shape.size, at => Link { ..shape[at], length: (lengths >> at) & 1 }))
    }
  })
}
