// The trees and the time limit that the checks of lists and rounds share.
import nearestmark { Link, Tree }

pub const node_count = 1_000_000
pub const last = node_count - 1

pub data TooSlow { took: Duration }

// Every link has length 1.
pub fn all_marked(parent_of: fn(Int) -> Int) -> Tree {
  links = List.filled_by(last, at => Link { from: at + 1, to: parent_of(at + 1), length: 1 })
  var tree = Tree.new(node_count, links)
  for node in 0..node_count { tree.mark(node) }
  tree
}

// Allows a second for this many calls of `ask`, which is given each call's number.
pub fn check_speed<E>(calls: Size, ask: fn(Int) fails E) fails E | TooSlow {
  start = Clock.monotonic()
  for at in 0..calls { ask(at) }
  took = Clock.monotonic() - start
  if took >= 1s { fail TooSlow { took } }
}
