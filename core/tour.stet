// Finds an Euler tour: the walk around a tree that goes down and back up every link once.
//
// Each step of a walk waits for memory, as the links can come in any order. So the tour is cut into
// legs at links that are chosen beforehand, and many legs are walked at once.
import parallel
import ./links { Link }

// An arc is one direction of a link. Arc 2k leaves link k's `from`, and arc 2k + 1 leaves its `to`.
pub type Arc = u32

const no_arc = u32.max_value()

// In each run of this many arcs, the two arcs of one link each start a leg.
const arcs_per_cut = 256

// A job walks this many legs side by side on one core.
const walkers_per_job = 16
const legs_per_job = 1024

// Links name their nodes in no order, so those nodes' latest arcs are prefetched this far ahead to
// arrive in time.
const links_ahead = 16

// A leg's arcs are `start..end` in one trail, and `next` is the leg that follows it.
type Leg { trail: u32, start: u32, end: u32, next: u32 }

pub type Tour { trails: List<List<Arc>>, legs: List<Leg>, first_leg: Size }

// Returns the tour that starts at node 0, or none if the links aren't a tree. They have to be one
// fewer than the nodes, and at least one.
pub fn Tour.of(links: [Link]) -> Tour? {
  (following, first) = try following_arcs(links)
  is_last_run_cut = Int(first & ~1) % arcs_per_cut < following.size % arcs_per_cut
  leg_count = 2 * (following.size / arcs_per_cut + Int(is_last_run_cut))
  jobs = parallel.filled_by(leg_count.ceil_div(legs_per_job), job => {
    walk_legs(following, first, job * legs_per_job, min((job + 1) * legs_per_job, leg_count))
  })

  var tour = Tour { trails: [], legs: [], first_leg: leg_from(first) }
  for walkers in take jobs {
    for walker in take walkers {
      for leg in walker.legs { tour.legs.push(Leg { ..leg, trail: u32(tour.trails.size) }) }
      tour.trails.push(take walker.trail)
    }
  }

  // Every node has a link, so they're all joined if the tour takes every arc.
  var arc_count = 0
  tour.each_leg(arcs => { arc_count += arcs.size })
  if arc_count == following.size { tour } else { none }
}

// Calls visit with the arcs of each leg, in the order of the tour.
pub fn Tour.each_leg(self, visit: fn([Arc])) {
  var at = @first_leg
  loop {
    leg = @legs[at]
    coming = @legs[leg.next]
    @trails[coming.trail].prefetch(coming.start)
    visit(@trails[leg.trail][leg.start..leg.end])
    at = leg.next
    if at == @first_leg { return }
  }
}

// Returns the arc that follows each one, and an arc that leaves node 0. The arcs that leave a node
// form a ring, and a walk leaves by the one after the way that it came.
fn following_arcs(links: [Link]) -> (List<Arc>, Arc)? {
  var latest = List.filled(links.size + 1, no_arc), following = List.filled(2 * links.size, u32(0))
  for at, link in links {
    if links.get(at + links_ahead) is some(coming) {
      latest.prefetch(coming.from)
      latest.prefetch(coming.to)
    }

    following[2 * at + 1] = replace(edit latest[link.from], u32(2 * at))
    following[2 * at] = replace(edit latest[link.to], u32(2 * at + 1))
  }

  if latest.has(no_arc) { return none }

  // This closes each ring, since only no_arc is greater than the latest arc from its node.
  following.parallel_chunks(1 << 16, (start, edit arcs) => {
    for at, link in links[start / 2..(start + arcs.size) / 2] {
      (from, to) = (latest[link.from], latest[link.to])
      arcs[2 * at] = min(arcs[2 * at], to)
      arcs[2 * at + 1] = min(arcs[2 * at + 1], from)
    }
  })

  (following, latest[0])
}

// Walks the legs from `leg` up to `end_leg`, one after another, and is now about to take `arc`.
type Walker { arc: Arc, leg: Size, end_leg: Size, trail: List<Arc> = [], legs: List<Leg> = [] }

fn walk_legs(following: [Arc], first: Arc, start: Size, end: Size) -> List<Walker> {
  share = legs_per_job / walkers_per_job
  var walkers = List<Walker>()
  for leg in start..end by share {
    walkers.push(Walker { arc: start_of(leg, first), leg, end_leg: min(leg + share, end) })
  }

  var walking = walkers.size
  while walking > 0 {
    for edit walker in walkers {
      if walker.leg == walker.end_leg { continue }

      walker.trail.push(walker.arc)
      walker.arc = following[walker.arc]
      if (walker.arc ^ first) % arcs_per_cut < 2 {
        walker.legs.push(Leg {
          trail: 0,
          start: walker.legs.last()?.end else 0,
          end: u32(walker.trail.size),
          next: u32(leg_from(walker.arc)),
        })

        walker.leg += 1
        if walker.leg < walker.end_leg {
          walker.arc = start_of(walker.leg, first)
        } else {
          walking -= 1
        }
      }

      following.prefetch(walker.arc)
    }
  }

  walkers
}

// The cuts are placed so that the tour's first arc starts a leg.
fn start_of(leg: Size, first: Arc) -> Arc {
  u32(leg / 2 * arcs_per_cut + Int(first & ~1) % arcs_per_cut + leg % 2)
}

fn leg_from(arc: Arc) -> Size { Int(arc) / arcs_per_cut * 2 + Int(arc) % 2 }
