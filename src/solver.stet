// Finds the one gap that fills the arc. Lengths here are in millimeters, and angles in degrees.
//
// A chord c takes up an angle of 2 asin(c / 2R), which grows with c. Every chord grows with the
// gap, so at most one gap makes the angles add up to the arc, and bisection finds it.
import ./request { Mm, Request, nearest_mm }

// `angles` has the angle of each stone's center, starting from 0, and `chords` has the distance
// between the centers across each gap. The gap is negative if the stones overlap.
pub data Solution { gap: Mm, angles: List<F64>, chords: List<F64> }

// No gap fills the arc, and none above `max_gap` is possible.
pub data Unsolvable { cause: Cause, max_gap: Mm }

pub type Cause =
  | crowded  // The stones don't fit even when two of them share a center.
  | sparse   // They don't fill the arc even when two of them are opposite each other.

// This is enough to narrow any range of lengths to the last bit of a float.
const bisections = 100

// The rounding error that's allowed in a sum of angles.
const angle_noise = 1e-9

// Returns the angle across each gap. `deficits` says how much shorter than the longest each
// chord is.
fn steps(radius: F64, longest_chord: F64, deficits: [F64]) -> List<F64> {
  deficits.map(deficit => 2.0 * ((longest_chord - deficit) / (2.0 * radius)).asin().to_degrees())
}

pub fn solve(request: Request) -> Solution {
  claim if succeeds { result.angles.size == request.diameters.size }

  radius = F64(request.radius)
  arc = F64(request.arc)
  reaches = List.filled_by(request.gap_count(), i => request.reach(i, request.next_stone(i)))
  widest = reaches.find_max_by(reach => reach) else panic("a request has a gap")
  narrowest = reaches.find_min_by(reach => reach) else panic("a request has a gap")
  deficits = reaches.map(reach => reaches[widest] - reach)

  // The search is for the longest chord and not the gap, so that rounding can't push a chord past
  // the circle's diameter. At `low` the shortest chord is 0, and at `high` the longest spans 180°.
  var low = deficits[narrowest], high = 2.0 * radius
  if low > high or steps(radius, low, deficits).sum() > arc {
    fail Unsolvable { cause: :crowded, max_gap: nearest_mm(min(low, high) - reaches[widest]) }
  }

  if steps(radius, high, deficits).sum() < arc - angle_noise {
    fail Unsolvable { cause: :sparse, max_gap: nearest_mm(high - reaches[widest]) }
  }

  for _ in 0..bisections {
    middle = (low + high) / 2.0
    if steps(radius, middle, deficits).sum() < arc { low = middle } else { high = middle }
  }

  // The answer is `high`, which stays exact when two stones are opposite each other. The angles'
  // rounding error goes to the widest step, whose chord it changes the least.
  var turns = steps(radius, high, deficits)
  turns[widest] += arc - turns.sum()

  var angles: List<F64> = [0.0]
  for i in 1..request.diameters.size { angles.push(angles[i - 1] + turns[i - 1]) }
  chords = deficits.map(deficit => high - deficit)
  Solution { gap: nearest_mm(high - reaches[widest]), angles, chords }
}
