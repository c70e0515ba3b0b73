// The tree that the examples use.
//
// 0 --4-- 1 --3-- 2 --2-- 3
//         |       |
//         4       0
//         |       |
// 6 --6-- 4       5
import nearestmark { Link, Mark, Tree }

pub const depots = [0, 2, 4]

pub fn with_marks(marks: [Int]) -> Tree {
  roads = [(0, 1, 4), (1, 2, 3), (2, 3, 2), (1, 4, 4), (2, 5, 0), (4, 6, 6)]
  var tree = Tree.new(7, roads.map(((from, to, length)) => Link { from, to, length }))
  for node in marks { tree.mark(node) }
  tree
}

// Writes each entry as node@distance.
pub fn written(list: [Mark]) -> Text { list.map(mark => "{mark.node}@{mark.distance}").join(" ") }
