// The plain version, which answers each question by walking the whole tree. It's written from the
// spec, and must share no code with the package.
import nearestmark { Link, Mark, RoundMark }

pub type Walker { neighbors: List<List<(Int, Int)>>, pub marked: Set<Int> = Set() }

pub fn Walker.new(node_count: Size, links: [Link]) -> Walker {
  var neighbors = List.filled(node_count, List<(Int, Int)>())
  for link in links {
    neighbors[link.from].push((link.to, link.length))
    neighbors[link.to].push((link.from, link.length))
  }

  Walker { neighbors }
}

pub fn Walker.distances_from(self, start: Int) -> List<Int> {
  var distances = List.filled(@neighbors.size, 0), waiting: List<(Int, Int)> = [(start, start)]
  while waiting.pop() is some((node, came_from)) {
    for (next, length) in @neighbors[node] {
      if next == came_from { continue }
      distances[next] = distances[node] + length
      waiting.push((next, node))
    }
  }

  distances
}

pub fn Walker.marks_from(self, start: Int) -> List<Mark> {
  distances = @distances_from(start)
  @marked.map(node => Mark { node, distance: distances[node] })
}

pub fn nearest(marks: [Mark]) -> Mark? { marks.min_by(mark => (mark.distance, mark.node)) }

pub fn farthest(marks: [Mark]) -> Mark? { marks.min_by(mark => (-mark.distance, mark.node)) }

pub fn count_within(marks: [Mark], distance: Int) -> Int {
  marks.count(mark => mark.distance <= distance)
}

pub fn nearest_first(marks: [Mark], bound: Int) -> List<Mark> {
  marks.sorted_by(mark => (mark.distance, mark.node)).filter(mark => mark.distance <= bound)
}

pub fn farthest_first(marks: [Mark], bound: Int) -> List<Mark> {
  marks.sorted_by(mark => (-mark.distance, mark.node)).filter(mark => mark.distance > bound)
}

// Each mark is listed once, with the first of the stops that are nearest to it.
pub fn Walker.marks_from_round(self, stops: [Int]) -> List<RoundMark> {
  walks = stops.map(stop => @distances_from(stop))
  @marked.filter_map(node => {
    at = try walks.find_min_by(distances => distances[node])
    RoundMark { node, distance: walks[at][node], stop: stops[at] }
  })
}

pub fn nearest_to_round(marks: [RoundMark]) -> RoundMark? {
  marks.min_by(mark => (mark.distance, mark.node))
}

pub fn count_within_round(marks: [RoundMark], distance: Int) -> Int {
  marks.count(mark => mark.distance <= distance)
}

// Splits the node's piece until the node is its center. Of two centroids, it takes the one that has
// fewer links between it and node 0.
pub fn Walker.centers_above(self, node: Int) -> List<Int> {
  (from_first, _) = @piece_around(0, [])
  var removed = List<Int>()
  loop {
    (piece, came_from) = @piece_around(node, removed)
    var sizes = List.filled(piece.size, 1), largest = List.filled(piece.size, 0)
    var centroids = List<Int>()
    for at in reverse 0..piece.size {
      if 2 * max(largest[at], piece.size - sizes[at]) <= piece.size { centroids.push(piece[at]) }
      largest[came_from[at]] = max(largest[came_from[at]], sizes[at])
      sizes[came_from[at]] += sizes[at]
    }

    center = from_first.first_where(other => centroids.has(other)) else panic("no centroid")
    if center == node { return removed.reversed() }
    removed.push(center)
  }
}

// Lists a piece breadth first, with the position of the node that each was reached from.
fn Walker.piece_around(self, start: Int, removed: [Int]) -> (List<Int>, List<Int>) {
  var piece: List<Int> = [start], came_from: List<Int> = [0], at = 0
  while at < piece.size {
    for (next, _) in @neighbors[piece[at]] {
      if next == piece[came_from[at]] or removed.has(next) { continue }
      piece.push(next)
      came_from.push(at)
    }

    at += 1
  }

  (piece, came_from)
}
