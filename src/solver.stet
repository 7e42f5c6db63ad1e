// Finds the one gap that fills the arc. Lengths here are in millimeters, and angles in degrees.
//
// A chord c takes up an angle of 2 asin(c / 2R), which grows with c. Every chord grows with the
// gap, so at most one gap makes the angles add up to the arc, and bisection finds it.
import ./request { Degrees, Mm, Request, nearest_mm }

// `angles` has the angle of each stone's center, starting from 0, and `chords` has the distance
// between the centers across each gap. The gap is negative if the stones overlap.
pub data Solution { gap: Mm, angles: List<F64>, chords: List<F64> }

pub fn Solution.rounded_angles(self, places: Int) -> List<Degrees> {
  @angles.map(angle => {
    Degrees.from_float(angle, :half_even)?.round(places, :half_even)
      else panic("an angle is at most 360°")
  })
}

// No gap fills the arc, and none above `max_gap` is possible.
pub data Unsolvable { cause: Cause, max_gap: Mm }

pub type Cause =
  | crowded  // The stones don't fit even when two of them share a center.
  | sparse   // They don't fill the arc even when two of them are opposite each other.

// The rounding error that's allowed in a sum of angles.
const angle_noise = 1e-9

// Returns the angle across each gap. `deficits` says how much shorter than the longest each
// chord is.
fn angles_across(radius: F64, longest_chord: F64, deficits: [F64]) -> List<F64> {
  deficits.map(deficit => 2.0 * ((longest_chord - deficit) / (2.0 * radius)).asin().to_degrees())
}

fn reach(pair_width: Mm) -> F64 {
  claim if 0 <= pair_width <= 2_000_000 { 0.0 <= result <= 1_000_001.0 }

  F64(pair_width) / 2.0
}

// How much rounding can change a chord between one circle and another, as a share of the radius.
const chord_noise = 1e-15

// Returns true if the stones stop short of the arc's end by more than rounding could account for.
// That matters for a second chord of nearly 180°, whose last digit moves its angle a long way.
pub fn is_plainly_sparse(request: Request) -> Bool {
  radius = F64(request.radius)
  widths = List.filled_by(request.gap_count(), gap => request.pair_width(gap))
  widest = widths.max() else panic("a request has a gap")
  deficits = widths.map(width => max(reach(widest) - reach(width) - radius * chord_noise, 0.0))
  angles_across(radius, 2.0 * radius, deficits).sum() < F64(request.arc) - angle_noise
}

// Narrows `from..to` down to the longest chord that fills the arc, until no float is left between.
fn bisect(radius: F64, arc: F64, deficits: [F64], from: F64, to: F64) -> (F64, F64) {
  proved require -3e6 <= from <= to <= 3e6

  claim from <= result.0 <= result.1 <= to and result.1 - result.0 <= 1e-8
  claim identical(result.0, from) or angles_across(radius, result.0, deficits).sum() < arc
  claim identical(result.1, to) or not (angles_across(radius, result.1, deficits).sum() < arc)

  var low = from, high = to
  loop {
    middle = (low + high) / 2.0
    if not (low < middle < high) { return (low, high) }
    if angles_across(radius, middle, deficits).sum() < arc { low = middle } else { high = middle }
  }
}

// The diameters on both sides of each gap, added up.
spec fn pairs(request: Request) -> [Mm] {
  claim every pair in result { 0.000002 <= pair <= 2_000_000 }

  count = request.diameters.size
  range_list(0, if request.arc == 360 { count } else { count - 1 }).map(stone => {
    Mm(request.diameters[stone]) + request.diameters[if stone + 1 < count { stone + 1 } else { 0 }]
  })
}

spec fn widest_pair(request: Request) -> Mm { pairs(request).max() else 0 }
spec fn narrowest_pair(request: Request) -> Mm { pairs(request).min() else 0 }

// The angle that the stones take up with equal gaps, when the widest pair is this far apart.
spec fn span(request: Request, longest_chord: F64) -> F64 {
  turns = range_list(0, pairs(request).size).map(gap => {
    chord = longest_chord - (F64(widest_pair(request)) / 2.0 - F64(pairs(request)[gap]) / 2.0)
    2.0 * (chord / (2.0 * F64(request.radius))).asin().to_degrees()
  })

  turns.sum()
}

// The stones overrun the circle's width or the arc, even when two of them share a center.
pub spec fn is_crowded(request: Request) -> Bool {
  longest_chord = F64(widest_pair(request)) / 2.0 - F64(narrowest_pair(request)) / 2.0
  longest_chord > 2.0 * F64(request.radius) or span(request, longest_chord) > F64(request.arc)
}

// The stones stop short of the arc's end, even when two of them are opposite each other.
pub spec fn is_sparse(request: Request) -> Bool {
  span(request, 2.0 * F64(request.radius)) < F64(request.arc) - 1e-9
}

// This gap puts the widest pair `high` apart, which is enough to reach the end of the arc, and yet
// `low` is all but equal to it and doesn't pass the end.
spec fn fills_between(request: Request, gap: Mm, low: F64, high: F64) -> Bool {
  (F64(gap.units) - (high - F64(widest_pair(request)) / 2.0) * 1e6).abs() <= 0.51
    and low <= high
    and high - low <= 1e-8
    and not (span(request, high) < F64(request.arc) - 1e-9)
    and not (span(request, low) > F64(request.arc))
}

pub fn solve(request: Request) -> Solution {
  claim fails == (is_crowded(request) or is_sparse(request))
  claim if succeeds { result.angles.size == request.diameters.size }
  claim if succeeds {
    any low: F64 {
      any high: F64 { fills_between(request, result.gap, low, high) }
    }
  }

  // The bound is the gap that puts the widest pair opposite each other. For crowded stones, it's
  // the one that gives the narrowest pair the same center, if that's less.
  claim if fails Unsolvable { cause, max_gap } {
    opposite = 4 * request.radius.units - widest_pair(request).units
    bound = if is_crowded(request) {
      min(opposite, -narrowest_pair(request).units)
    } else {
      opposite
    }

    (cause == :crowded) == is_crowded(request) and bound <= 2 * max_gap.units <= bound + 1
  }

  claim if fails Unsolvable { cause: :crowded, max_gap } { max_gap < 0 }

  radius = F64(request.radius)
  arc = F64(request.arc)
  widths = List.filled_by(request.gap_count(), gap => request.pair_width(gap))
  widest = widths.find_max_by(width => width) else panic("a request has a gap")
  narrowest = widths.find_min_by(width => width) else panic("a request has a gap")
  deficits = widths.map(width => reach(widths[widest]) - reach(width))

  prove widths == pairs(request)
  prove widths[widest] == widest_pair(request)
  prove widths[narrowest] == narrowest_pair(request)
  prove 0.000002 <= widths[narrowest] <= widths[widest] <= 2_000_000
  prove every chord: F64 {
    identical(angles_across(radius, chord, deficits).sum(), span(request, chord))
  }

  // The search is for the longest chord and not the gap, so that rounding can't push a chord past
  // the circle's diameter. At `from` the shortest chord is 0, and at `to` the longest spans 180°.
  from = deficits[narrowest]
  to = 2.0 * radius
  prove identical(from, reach(widths[widest]) - reach(widths[narrowest]))
  prove -2e6 <= from <= 2e6
  prove 0.0 <= to <= 3e6
  twice_largest_gap = Mm(request.radius) * 4 - widths[widest]
  if from > to or angles_across(radius, from, deficits).sum() > arc {
    max_gap = min(-widths[narrowest], twice_largest_gap).div(2, :ceiling)
    fail Unsolvable { cause: :crowded, max_gap }
  }

  if angles_across(radius, to, deficits).sum() < arc - angle_noise {
    fail Unsolvable { cause: :sparse, max_gap: twice_largest_gap.div(2, :ceiling) }
  }

  // The answer is `high`, which stays exact when two stones are opposite each other. The angles'
  // rounding error goes to the widest pair, whose chord it changes the least.
  (low, high) = bisect(radius, arc, deficits, from, to)
  gap = nearest_mm(high - reach(widths[widest]))
  prove 0.0 <= reach(widths[widest]) <= 1_000_001.0
  prove (high - reach(widths[widest])).abs() <= 1e7
  prove identical(reach(widths[widest]), F64(widest_pair(request)) / 2.0)
  prove fills_between(request, gap, low, high)

  var turns = angles_across(radius, high, deficits)
  turns[widest] += arc - turns.sum()

  var angles: List<F64> = [0.0]
  for i in 1..request.diameters.size { angles.push(angles[i - 1] + turns[i - 1]) }
  Solution { gap, angles, chords: deficits.map(deficit => high - deficit) }
}
