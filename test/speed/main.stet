// Checks the answers and the speed of lists and rounds among a million marks. The time limit is for
// an optimized build, so this isn't a script itself. `stet test` lists it as not tested, but
// ../speed.sh builds and runs it.
import ./lists
import ./million { all_marked }
import ./rounds

fn main() {
  star = all_marked(_ => 0)
  lists.check_star(star)
  rounds.check_star(star)

  path = all_marked(node => node - 1)
  lists.check_path(path)
  rounds.check_path(path)
}
