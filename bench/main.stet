// Times each call on a large tree. It takes a shape and a number of nodes, as in `path 1000000`.
import nearestmark { Link, Tree }
import random

const calls = 1_000_000
const longest_link = 1000

type Shape = path | star | binary | bushy

// The nodes' numbers are shuffled, so that neighbors in the tree aren't neighbors in memory.
fn links_of(shape: Shape, node_count: Size, edit rng: random.Rng) -> List<Link> {
  var numbers = List.filled_by(node_count, at => at), links = List<Link>()
  rng.shuffle(edit numbers)
  for at in 1..node_count {
    parent = match shape {
      :path => at - 1
      :star => 0
      :binary => (at - 1) / 2
      :bushy => rng.below(at)
    }

    links.push(Link { from: numbers[at], to: numbers[parent], length: rng.below(longest_link + 1) })
  }

  links
}

// Prints the total of the answers too, so that no call can be optimized away.
fn time_calls<E>(name: Str, nodes: [Int], call: fn(Int) -> Int fails E) fails E {
  start = Clock.monotonic()
  var total = 0
  for node in nodes { total += call(node) }
  nanoseconds = (Clock.monotonic() - start).micros() * 1000 / nodes.size
  Console.print("{name.pad_end(12)} {"{nanoseconds}".pad_start(6)} ns a call (total {total})")
}

fn time_tree(shape: Shape, node_count: Size) {
  var rng = random.new(1)
  links = links_of(shape, node_count, edit rng)
  start = Clock.monotonic()
  var tree = Tree.new(node_count, links)
  Console.print("built in {(Clock.monotonic() - start).ms()} ms")

  var nodes = List.filled_by(calls, _ => rng.below(node_count))
  time_calls("mark", nodes, node => Int(tree.mark(node)))

  rng.shuffle(edit nodes)
  time_calls("nearest", nodes, node => tree.nearest(node)?.node else 0)
  time_calls("farthest", nodes, node => tree.farthest(node)?.node else 0)

  span = tree.farthest(0)?.distance else 0
  time_calls("count_within", nodes, node => tree.count_within(node, rng.below(span + 1)))
  time_calls("unmark", nodes, node => Int(tree.unmark(node)))
}

fn main() -> u8 {
  if Env.args() is [name, count]
      and Shape.from_name(name.utf8_lossy()) is some(shape)
      and count.to_int() is some(node_count)
      and 1 <= node_count <= 1 << 31 {
    time_tree(shape, node_count)
    return 0
  }

  Log.line("usage: bench path|star|binary|bushy NODES")
  2
}
