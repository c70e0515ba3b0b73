// A program that uses the package. Depots open and close along a valley's roads, and the people of
// one village keep asking where to go.
//
//   Ashby --4-- Brook --3-- Cross --2-- Elm --6-- Ford
//                 |
//                 5
//                 |
//                Dale
import nearestmark { Link, Mark, Tree }

// A town's position in this list is its node number, so a tie goes to the earlier town.
const towns: List<Text> = ["Ashby", "Brook", "Cross", "Dale", "Elm", "Ford"]
const short_drive_km = 5

fn node_of(town: Str) -> Int {
  towns.find_where(name => name == town) else panic("{town} isn't in the list of towns")
}

fn road(from: Str, to: Str, km: Int) -> Link {
  Link { from: node_of(from), to: node_of(to), length: km }
}

fn describe(depot: Mark?) -> Text {
  if depot is some(mark) { "{towns[mark.node]} ({mark.distance} km)" } else { "none" }
}

fn report(valley: Tree, news: Str) {
  home = node_of("Brook")
  nearest = describe(valley.nearest(home))
  farthest = describe(valley.farthest(home))
  nearby = valley.count_within(home, short_drive_km)
  Console.print(news)
  Console.print("  nearest {nearest}, farthest {farthest}, {nearby} within {short_drive_km} km")
}

fn main() {
  roads = [
    road("Ashby", "Brook", 4),
    road("Brook", "Cross", 3),
    road("Brook", "Dale", 5),
    road("Cross", "Elm", 2),
    road("Elm", "Ford", 6),
  ]

  var valley = Tree.new(towns.size, roads)
  report(valley, "Seen from Brook, before any depot opens:")

  for town in ["Ford", "Elm", "Dale"] { valley.mark(node_of(town)) }
  report(valley, "Ford, Elm and Dale open. Dale ties with Elm, and is listed first:")

  valley.unmark(node_of("Dale"))
  report(valley, "Dale closes:")
}
