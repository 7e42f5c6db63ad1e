// Finds the sizes that get a layout, by bisection.
//
// Over a fixed arc, a larger circle widens every wall, and narrows the angle between the neighbors
// that are furthest apart. So the accepted radii run from some radius all the way up.
import ./layout
import ./request { Mm, Request }

// A size is found in steps of its last place, so it prints just as it was judged.
pub type Radius = Decimal(2)

const max_radius: Radius = 1_000_000

pub fn with_radius(request: Request, radius: Radius) -> Request {
  Request { ..request, radius: Mm.units(radius.units * 10_000) }
}

// Ignores the request's own radius.
pub fn smallest_radius(request: Request) -> Radius? {
  refused = max_radius.units.partition_point(below => {
    not layout.accepts(with_radius(request, Radius.units(below + 1)))
  })

  if refused < max_radius.units { Radius.units(refused + 1) } else { none }
}
