// Finds the sizes that get a layout, by bisection.
//
// Over a fixed arc, a larger circle widens every wall, and narrows the angle between the neighbors
// that are furthest apart. So the accepted radii run from some radius all the way up, apart from
// rounding, which can leave holes just above the first one on a circle that's many meters across.
//
// On a fixed circle, a longer arc widens the angle between any two stones. That thickens their wall
// until they're opposite each other, and thins it from there on. So the accepted arcs are one run,
// and a refusal tells which side of it an arc is on.
import ./layout
import ./request { Degrees, Mm, Request }
import ./solver
import ./walls

// A size is found in steps of its last place, so it prints just as it was judged.
pub type Radius = Decimal(2)
pub type Arc = Decimal(1)

const max_radius: Radius = 1_000_000
const max_arc: Arc = 359.9

pub fn with_radius(request: Request, radius: Radius) -> Request {
  Request { ..request, radius: Mm.units(radius.units * 10_000) }
}

pub fn with_arc(request: Request, arc: Arc) -> Request {
  Request { ..request, arc: Degrees.units(arc.units * 100_000_000_000) }
}

// Only for a request that was refused for a thin wall.
fn solved(request: Request) -> solver.Solution {
  solver.solve(request) catch _ { panic("a wall is only measured once the gap is solved") }
}

// Returns true if the request is refused by more than rounding, so that any smaller radius is too.
fn is_too_small(request: Request) -> Bool {
  match layout.refusal(request) {
    none => false
    some(:thin_gap(_) | :crowded(_)) => true
    some(:sparse) => solver.is_plainly_sparse(request)
    some(:thin_wall(stone, other, _)) => {
      stones = layout.solved_stones(request, solved(request))
      walls.is_plainly_thin(request, stones[stone], stones[other])
    }
  }
}

// Ignores the request's own radius.
pub fn smallest_radius(request: Request) -> Radius? {
  too_small = max_radius.units.partition_point(below => {
    is_too_small(with_radius(request, Radius.units(below + 1)))
  })

  // For a ring of any real size, the first of these is accepted.
  for step in too_small + 1..=max_radius.units {
    radius = Radius.units(step)
    if layout.accepts(with_radius(request, radius)) { return radius }
  }

  none
}

// Returns true if the request is refused for something that a shorter arc would only make worse.
fn is_too_short(request: Request) -> Bool {
  match layout.refusal(request) {
    none | some(:sparse) => false
    some(:thin_gap(_) | :crowded(_)) => true
    some(:thin_wall(stone, other, _)) => {
      angles = solved(request).angles
      angles[other] - angles[stone] < 180.0
    }
  }
}

// Ignores the request's own arc.
pub fn shortest_arc(request: Request) -> Arc? {
  too_short = max_arc.units.partition_point(below => {
    is_too_short(with_arc(request, Arc.units(below + 1)))
  })

  arc = Arc.units(too_short + 1)
  if arc <= max_arc and layout.accepts(with_arc(request, arc)) { arc } else { none }
}

// Returns the accepted arc that's nearest to the request's own, which was refused.
fn nearest_arc(request: Request) -> Arc? {
  shortest = try shortest_arc(request)
  own = Arc.from_decimal(Degrees(request.arc), :floor) else panic("an arc is at most 360°")
  if own < shortest { return shortest }

  longer = (own - shortest).units.partition_point(extra => {
    layout.accepts(with_arc(request, shortest + Arc.units(extra + 1)))
  })

  shortest + Arc.units(longer)
}

// Ways out of a refusal. Each changes one size, and keeps the rest of the request.
pub data Offers { arc: Arc?, radius: Radius? }

pub fn offers(refused: Request) -> Offers {
  Offers {
    arc: if refused.is_full_circle() { none } else { nearest_arc(refused) },
    radius: smallest_radius(refused),
  }
}
