// Finds the sizes that get a layout, by bisection.
//
// Over a fixed arc, a larger circle widens every wall, and narrows the angle between the neighbors
// that are furthest apart. So the accepted radii run from some radius all the way up, apart from
// rounding, which can leave holes just above the first one on a circle that's many meters across.
//
// On a fixed circle, a longer arc widens the angle between any two stones. That thickens their wall
// until they're opposite each other, and thins it from there on. So the accepted arcs are one run,
// and a refusal tells which side of it an arc is on.
import ./judge
import ./request { Arc, Degrees, Length, Mm, Request, StoneSet }
import ./solver
import ./walls

// A size is found in steps of its last place, so it prints just as it was judged.
pub type FittedRadius = Decimal(2)
pub type FittedArc = Decimal(1)

const max_radius: FittedRadius = 1_000_000
const max_arc: FittedArc = 359.9

pub fn with_radius(set: StoneSet, radius: FittedRadius, arc: Arc) -> Request {
  set.request(Mm.units(radius.units * 10_000), arc)
}

pub fn with_arc(set: StoneSet, radius: Length, arc: FittedArc) -> Request {
  set.request(radius, Degrees.units(arc.units * 100_000_000_000))
}

spec fn is_accepted(request: Request) -> Bool {
  judge.accepts(request) returns _ and judge.accepts(request)
}

// These take hundredths of a millimeter, and tenths of a degree. A size that's out of range isn't
// accepted.
pub spec fn accepts_radius(set: StoneSet, hundredths: Int, arc: Arc) -> Bool {
  1 <= hundredths <= 100_000_000
    and is_accepted(with_radius(set, FittedRadius.units(hundredths), arc))
}

pub spec fn accepts_arc(set: StoneSet, radius: Length, tenths: Int) -> Bool {
  1 <= tenths <= 3599 and is_accepted(with_arc(set, radius, FittedArc.units(tenths)))
}

// Returns true if the request is refused by more than rounding, so that any smaller radius is too.
fn is_too_small(request: Request) -> Bool {
  claim if result { not is_accepted(request) }

  solution = judge.solve_or_refuse(request) catch refusal {
    return refusal is :crowded(_) or solver.is_plainly_sparse(request)
  }

  refusal = judge.thin_metal(request, solution) else return false
  :thin_wall(wall) = refusal else return true  // The gap itself is too thin.
  stones = judge.solved_stones(request, solution)
  walls.is_plainly_thin(request, stones[wall.stone], stones[wall.other])
}

spec fn rules_out_radius(set: StoneSet, hundredths: Int, arc: Arc) -> Bool {
  opaque

  1 <= hundredths <= 100_000_000
    and is_too_small(with_radius(set, FittedRadius.units(hundredths), arc))
}

// The geometry that the search relies on. It takes trigonometry, so it's only tested.
spec fn radii_are_in_order(set: StoneSet, arc: Arc) -> Bool {
  every hundredths: Int {
    every smaller: Int {
      if smaller < hundredths and rules_out_radius(set, hundredths, arc) {
        not accepts_radius(set, smaller, arc)
      }
    }
  }
}

pub fn smallest_radius(set: StoneSet, arc: Arc) -> FittedRadius? {
  claim match result {
    some(radius) =>
      accepts_radius(set, radius.units, arc) and not accepts_radius(set, radius.units - 1, arc)
    none => not accepts_radius(set, 100_000_000, arc)
  }

  // No accepted radius is missed.
  claim if radii_are_in_order(set, arc) {
    every hundredths: Int {
      if accepts_radius(set, hundredths, arc) {
        result is some(radius) and radius.units <= hundredths
      }
    }
  }

  too_small = max_radius.units.partition_point(below => {
    is_too_small(with_radius(set, FittedRadius.units(below + 1), arc))
  })

  prove too_small == 0 or rules_out_radius(set, too_small, arc)

  // For a ring of any real size, the first of these is accepted.
  for hundredths in too_small + 1..=max_radius.units {
    radius = FittedRadius.units(hundredths)
    if judge.accepts(with_radius(set, radius, arc)) { return radius }
  }

  none
}

// Returns true if the request is refused for something that a shorter arc would only make worse.
fn is_too_short(request: Request) -> Bool {
  claim if result { not is_accepted(request) }

  solution = judge.solve_or_refuse(request) catch refusal { return refusal is :crowded(_) }
  refusal = judge.thin_metal(request, solution) else return false
  :thin_wall(wall) = refusal else return true  // The gap itself is too thin.
  solution.angles[wall.other] - solution.angles[wall.stone] < 180.0
}

spec fn rules_out_arc(set: StoneSet, radius: Length, tenths: Int) -> Bool {
  opaque

  1 <= tenths <= 3599 and is_too_short(with_arc(set, radius, FittedArc.units(tenths)))
}

// This is only tested too. An arc that's refused, and isn't too short, is too long.
spec fn arcs_are_in_order(set: StoneSet, radius: Length) -> Bool {
  every tenths in 1..=3599 {
    if rules_out_arc(set, radius, tenths) {
      every shorter in 1..tenths { not accepts_arc(set, radius, shorter) }
    } else {
      accepts_arc(set, radius, tenths)
        or every longer in tenths..=3599 { not accepts_arc(set, radius, longer) }
    }
  }
}

pub fn shortest_arc(set: StoneSet, radius: Length) -> FittedArc? {
  claim if result is some(arc) {
    accepts_arc(set, radius, arc.units) and not accepts_arc(set, radius, arc.units - 1)
  }

  // No accepted arc is missed.
  claim if arcs_are_in_order(set, radius) {
    every tenths: Int {
      if accepts_arc(set, radius, tenths) { result is some(arc) and arc.units <= tenths }
    }
  }

  // Each bound starts one step out of range.
  var too_short = 0, long_enough = max_arc.units + 1
  while too_short + 1 < long_enough {
    invariant 0 <= too_short < long_enough <= 3600
    invariant too_short == 0 or rules_out_arc(set, radius, too_short)
    invariant long_enough == 3600 or not rules_out_arc(set, radius, long_enough)

    // This is why one step less than the answer is refused.
    invariant not accepts_arc(set, radius, too_short)

    tenths = (too_short + long_enough) / 2
    if is_too_short(with_arc(set, radius, FittedArc.units(tenths))) {
      too_short = tenths
    } else {
      long_enough = tenths
    }
  }

  arc = FittedArc.units(long_enough)
  if arc <= max_arc and judge.accepts(with_arc(set, radius, arc)) { arc } else { none }
}

// The arc is accepted, and the next step toward the request's own is refused, or else passes it.
spec fn is_tightest_offer(request: Request, arc: FittedArc) -> Bool {
  (set, radius) = (request.stone_set(), request.radius)
  beyond = arc.units * 100_000_000_000 - request.arc.units
  accepts_arc(set, radius, arc.units)
    and (beyond <= 0 or not accepts_arc(set, radius, arc.units - 1))
    and (beyond > -100_000_000_000 or not accepts_arc(set, radius, arc.units + 1))
}

// Returns the accepted arc that's nearest to the request's own, which was refused.
fn nearest_arc(request: Request) -> FittedArc? {
  require not request.is_full_circle()

  claim (result is none) == (shortest_arc(request.stone_set(), request.radius) is none)
  claim if result is some(arc) { is_tightest_offer(request, arc) }

  (set, radius) = (request.stone_set(), request.radius)
  shortest = try shortest_arc(set, radius)
  own = FittedArc.from_decimal(Degrees(request.arc), :floor) else panic("an arc is at most 360°")
  if own < shortest { return shortest }

  longer = (own - shortest).units.partition_point(extra => {
    judge.accepts(with_arc(set, radius, shortest + FittedArc.units(extra + 1)))
  })

  shortest + FittedArc.units(longer)
}

// Ways out of a refusal. Each changes one size, and keeps the rest of the request.
pub data Offers { arc: FittedArc?, radius: FittedRadius? }

pub fn offers(refused: Request) -> Offers {
  claim result.radius == smallest_radius(refused.stone_set(), refused.arc)
  claim match result.arc {
    some(arc) => refused.arc != 360 and is_tightest_offer(refused, arc)
    none => refused.arc == 360 or shortest_arc(refused.stone_set(), refused.radius) is none
  }

  Offers {
    arc: if refused.is_full_circle() { none } else { nearest_arc(refused) },
    radius: smallest_radius(refused.stone_set(), refused.arc),
  }
}
