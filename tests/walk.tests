// The plain version, which answers each question by walking the whole tree. It's written from the
// spec, and must share no code with the package.
import nearestmark { Link, Mark }

pub type Walker { neighbors: List<List<(Int, Int)>>, pub marked: Set<Int> = Set() }

pub fn Walker.new(node_count: Size, links: [Link]) -> Walker {
  var neighbors = List.filled(node_count, List<(Int, Int)>())
  for link in links {
    neighbors[link.from].push((link.to, link.length))
    neighbors[link.to].push((link.from, link.length))
  }

  Walker { neighbors }
}

pub fn Walker.distances_from(self, start: Int) -> List<Int> {
  var distances = List.filled(@neighbors.size, 0), waiting: List<(Int, Int)> = [(start, start)]
  while waiting.pop() is some((node, came_from)) {
    for (next, length) in @neighbors[node] {
      if next == came_from { continue }
      distances[next] = distances[node] + length
      waiting.push((next, node))
    }
  }

  distances
}

pub fn Walker.marks_from(self, start: Int) -> List<Mark> {
  distances = @distances_from(start)
  @marked.map(node => Mark { node, distance: distances[node] })
}

pub fn nearest(marks: [Mark]) -> Mark? { marks.min_by(mark => (mark.distance, mark.node)) }

pub fn farthest(marks: [Mark]) -> Mark? { marks.min_by(mark => (-mark.distance, mark.node)) }

pub fn count_within(marks: [Mark], distance: Int) -> Int {
  marks.count(mark => mark.distance <= distance)
}
