// Times a mix of calls on five shapes of tree, first with few marks and then with many, and then
// times lists and rounds with every node marked. It takes a number of nodes and any of the shapes,
// as in `1000 path hubs`, and by default does all five with a million nodes. A digest of the
// answers is printed, and the times are logged.
import nearestmark { Link, Mark, Tree, UnknownNode }
import random

const calls = 1_000_000
const lists = 100_000
const stops_in_all = 100_000
const longest_link = 10_000
const hub_count = 8

// A star's links are all equal, so nearly all of its marks tie.
type Shape = roads | bushy | path | hubs | star

// The nodes and links are shuffled, so that neighbors in the tree aren't neighbors in memory.
fn links_of(shape: Shape, node_count: Size, edit rng: random.Rng) -> List<Link> {
  var numbers = List.filled_by(node_count, at => u32(at))
  rng.shuffle(edit numbers)
  var links = List.filled_by(node_count - 1, last => {
    parent = match shape {
      :roads => if rng.below(50) == 0 { rng.below(last + 1) } else { last }
      :bushy => rng.below(last + 1)
      :path => last
      :hubs => rng.below(min(last + 1, hub_count))
      :star => 0
    }

    length = if shape is :star { longest_link } else { 1 + rng.below(longest_link) }
    Link { from: numbers[last + 1], to: numbers[parent], length }
  })

  rng.shuffle(edit links)
  links
}

// A caller of the package. `marked` may also list nodes whose marks have since been removed.
type Caller {
  tree: Tree,
  rng: random.Rng,
  marked: List<u32> = [],
  just_found: Int? = none,
  digest: u64 = 0,
}

fn Caller.note(edit self, answer: Int) { @digest = (@digest +% u64(answer)) *% 1_000_003 }

fn Caller.any_node(edit self) -> Int { @rng.below(@tree.node_count) }

fn Caller.mark_one(edit self) {
  while @tree.mark_count < @tree.node_count {
    node = @any_node()
    if @tree.mark(node) { return @marked.push(u32(node)) }
  }
}

fn Caller.unmark_one(edit self) {
  if @rng.below(2) == 0 and @just_found.take() is some(node) and @tree.unmark(node) { return }

  while not @marked.is_empty() {
    node = @marked.swap_remove(@rng.below(@marked.size))
    if @tree.unmark(node) { return }
  }
}

fn Caller.make_call(edit self, span: Int) {
  node = @any_node()
  match @rng.below(100) {
    0..=14 => @mark_one()
    15..=29 => @unmark_one()
    30..=69 => {
      mark = @tree.nearest(node) else return
      @just_found = mark.node
      @note(mark.node + mark.distance)
    }
    70..=79 => {
      mark = @tree.farthest(node) else return
      @note(mark.node + mark.distance)
    }
    80..=89 => @note(@tree.count_within(node, @rng.below(3 * longest_link + 1)))
    else => @note(@tree.count_within(node, @rng.below(span + 1)))
  }
}

// The greatest distance between two marks, which is close to the whole tree's span.
fn span_of(tree: Tree) -> Int {
  end = tree.farthest(0) else return 0
  tree.farthest(end.node)?.distance else 0
}

fn milliseconds<E>(work: fn() fails E) -> Int fails E {
  start = Clock.monotonic()
  work()
  (Clock.monotonic() - start).ms()
}

// Logs the mean time and size of some lists from random nodes.
fn Caller.time_list(
  edit self,
  title: LogLine,
  count: Size,
  list: fn(Tree, Int) -> List<Mark> fails UnknownNode,
) {
  start = Clock.monotonic()
  var entries = 0
  for _ in 0..count {
    node = @any_node()
    for mark in list(@tree, node) {
      @note(mark.node + mark.distance)
      entries += 1
    }
  }

  micros = F64((Clock.monotonic() - start).micros()) / F64(count)
  Log.line("  {title}: {entries / count} entries in {micros.to_fixed(1)} µs")
}

fn Caller.time_lists(edit self) {
  for node in 0..@tree.node_count { @tree.mark(node) }
  @time_list("five nearest", lists, (tree, node) => tree.nearest_first(node, limit: 5))
  @time_list("five farthest", lists, (tree, node) => tree.farthest_first(node, limit: 5))
  @time_list(
    "within one long link",
    lists / 1000,
    (tree, node) => tree.nearest_first(node, within: longest_link),
  )
  @time_list("five nearest of one in 100", lists / 10, (tree, node) => {
    tree.nearest_first(node, limit: 5, keep: mark => mark.node % 100 == 99)
  })

  @time_list("all, nearest first", 3, (tree, node) => tree.nearest_first(node))
  @time_list("all, farthest first", 3, (tree, node) => tree.farthest_first(node))
}

// Logs the mean time of a question about some rounds of random stops.
fn Caller.time_round(
  edit self,
  title: LogLine,
  size: Size,
  ask: fn(Tree, [Int]) -> Int fails UnknownNode,
) {
  (start, count) = (Clock.monotonic(), stops_in_all / size)
  for _ in 0..count {
    stops = List.filled_by(size, _ => @any_node())
    @note(ask(@tree, stops))
  }

  micros = F64((Clock.monotonic() - start).micros()) / F64(count)
  Log.line("  {title} of {size} stops: {micros.to_fixed(1)} µs")
}

fn Caller.time_rounds(edit self) {
  far = span_of(@tree) / 4
  for size in [10, 1000] {
    @time_round("within one long link", size, (tree, stops) => {
      tree.count_within_round(stops, longest_link)
    })

    @time_round("within a quarter span", size, (tree, stops) => tree.count_within_round(stops, far))
  }

  // A marked stop is its own nearest, which would leave nothing to time.
  for node in 0..@tree.node_count {
    if node % 1000 != 0 { @tree.unmark(node) }
  }

  @time_round("nearest to a round", 10, (tree, stops) => tree.nearest_to_round(stops)?.node else 0)
}

fn time_tree(shape: Shape, node_count: Size) {
  var rng = random.new(1)
  links = links_of(shape, node_count, edit rng)
  start = Clock.monotonic()
  var caller = Caller { tree: Tree.new(node_count, links), rng }
  Log.line("{shape}: built in {(Clock.monotonic() - start).ms()} ms")

  for one_in in [1000, 4] {
    marking = milliseconds(() => {
      while caller.tree.mark_count < node_count.ceil_div(one_in) { caller.mark_one() }
    })

    span = span_of(caller.tree)
    calling = milliseconds(() => {
      for _ in 0..calls { caller.make_call(span) }
    })

    Log.line("  1 in {one_in} marked in {marking} ms, and the calls took {calling} ms")
  }

  Console.print("{shape} {caller.digest.hex(16)}")
  caller.time_lists()
  Console.print("{shape} lists {caller.digest.hex(16)}")
  caller.time_rounds()
  Console.print("{shape} rounds {caller.digest.hex(16)}")
}

fn usage() -> u8 {
  Log.line("usage: bench [NODES [roads|bushy|path|hubs|star]...]")
  2
}

fn main() -> u8 {
  var node_count: Size = 1_000_000, shapes = List<Shape>()
  for at, arg in Env.args() {
    if at == 0 {
      count = arg.to_int() else return usage()
      if not 1 <= count <= 1 << 31 { return usage() }
      node_count = count
    } else {
      shapes.push(Shape.from_name(arg.utf8_lossy()) else return usage())
    }
  }

  if shapes.is_empty() { shapes.extend(Shape.all) }
  for shape in shapes { time_tree(shape, node_count) }
  0
}
