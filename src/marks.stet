// Rounds a solution to the numbers that are printed. Each gets the fewest places that keep the gaps
// equal and the walls thick enough.
import ./request { Degrees, Distance, Length, Mm, Request, as_distance, length_places }
import ./solver
import ./walls { Seat }

const min_angle_places = 3

// How far rounding its angle may move a seat, in mm. A wall then changes by at most 0.0005 mm.
const max_shift = 0.00025

// How far below the minimum a wall may be, if it's marked by distance and not by angle.
const distance_allowance: Mm = 0.001

// On a larger circle, even nine places can be too few for a chord of nearly 180°.
const max_radius_for_dividers: Mm = 500

fn rounded<D: Decimal>(length: D, places: Int) -> D {
  length.round(places, :half_even) else panic("a mark is a few kilometers at most")
}

// Rounds the gap to the fewest places that don't take it below the minimum.
pub fn stated_gap(gap: Mm, min_metal: Mm) -> Mm {
  claim if gap >= min_metal { result >= min_metal }
  claim -0.0005 <= result - gap <= 0.0005

  for places in length_places..Mm.places {
    stated = rounded(gap, places)
    if stated >= min_metal { return stated }
  }

  gap
}

// Rounds the angles to the fewest places that leave each seat in place, and no wall thinner than
// the minimum. A large circle needs more of them, and so does a wall with nothing to spare.
pub fn mark_angles(request: Request, solution: solver.Solution) -> List<Degrees> {
  claim result.size == solution.angles.size
  claim walls.all_leave(walls.set_by_angle(request, result), request.min_metal)

  for places in min_angle_places..=Degrees.places {
    angles = solution.rounded_angles(places)
    stay_in_place = every stone in 0..angles.size {
      turned = F64(angles[stone]) - solution.angles[stone]
      F64(request.radius) * turned.abs().to_radians() <= max_shift
    }

    if stay_in_place and walls.all_leave(walls.set_by_angle(request, angles), request.min_metal) {
      return angles
    }
  }

  panic("the angles leave a wall too thin")
}

fn nearest_distance(length: F64) -> Distance {
  Distance.from_float(length, :half_even) else panic("a distance is a few kilometers at most")
}

// On the circle of centers, three places nearly always do: two roundings only pass the allowance if
// both are almost ties. A smaller surface magnifies them.
fn mark_alongs(
  request: Request,
  marked_radius: Length,
  solution: solver.Solution,
  gap: Mm,
) -> List<Distance> {
  claim result.size == solution.angles.size
  claim walls.all_leave(
    walls.set_by_distance_along(request, marked_radius, result),
    request.min_metal - 0.001,
  )

  exact = solution.angles.map(angle => nearest_distance(F64(marked_radius) * angle.to_radians()))
  for places in length_places..=Distance.places {
    alongs = exact.map(along => rounded(along, places))
    stones = walls.set_by_distance_along(request, marked_radius, alongs)
    if not walls.has_gaps(request, stones, gap) { continue }
    if walls.all_leave(stones, request.min_metal - distance_allowance) { return alongs }
  }

  panic("the distances along the circle leave unequal gaps or a wall too thin")
}

// A chord between two centers, in mm.
type CenterChord = Decimal(9)

fn rounded_on_centers(chords: [F64], places: Int) -> List<Distance> {
  chords.map(chord => {
    exact =
      CenterChord.from_float(chord, :half_even) else panic("a chord is a few kilometers at most")
    to_next = if places == length_places {
      exact.round(places, :half_even)
    } else {
      (exact - CenterChord.units(1)).round(places, :floor)
    }

    as_distance(to_next else panic("a chord is a few kilometers at most"))
  })
}

// How far under a chord on a surface its rounding starts, as a share of it. That's a few floats.
const chord_margin = 1e-15

fn rounded_on_surface(
  radius: Length,
  marked_radius: Length,
  chords: [F64],
  places: Int,
) -> List<Distance> {
  // A tiny surface can magnify even the last place enough for a long run of chords to thin a wall.
  // So with no place left to add, each short chord makes up what was rounded off the one before.
  var to_nexts = List<Distance>(), owed = 0.0
  for chord in chords {
    makes_up = places == Distance.places and chord <= F64(radius)
    wanted = chord * F64(marked_radius) / F64(radius) + if makes_up { owed } else { 0.0 }
    to_next = if places == length_places {
      rounded(nearest_distance(wanted), places)
    } else {
      Distance.from_float(wanted * (1.0 - chord_margin), :floor)?.round(places, :floor)
        else panic("a chord is a few kilometers at most")
    }

    if makes_up { owed = wanted - F64(to_next) }
    to_nexts.push(to_next)
  }

  to_nexts
}

// `round` turns the chords between the centers into To nexts, with a given number of places.
data ChordRounding { round: fn([F64], Int) -> List<Distance>, max_places: Int }

// Either way, three places are rounded to the nearest. More are rounded down from just under the
// chord, so that dividers stop short of the first stone, even across nearly 180°, where a chord's
// last digit moves a seat a long way.
//
// The circle of centers gets nine places and a fixed margin. Any other circle scales each error, by
// up to a million, so it takes twelve and a margin that scales too. The two ways can give different
// digits, so using one for both would change the tables that are printed. The choice goes by the
// radius, so that a surface on the circle of centers gives the same table as none.
fn chord_rounding(radius: Length, marked_radius: Length) -> ChordRounding {
  if marked_radius == radius {
    ChordRounding { round: rounded_on_centers, max_places: CenterChord.places }
  } else {
    ChordRounding {
      round: rounded_on_surface(radius, marked_radius, _, _),
      max_places: Distance.places,
    }
  }
}

// Returns true if each To next leaves the gap, and enough metal, when it's taken by itself.
fn each_chord_fits(
  request: Request,
  marked_radius: Length,
  to_nexts: [Distance?],
  gap: Mm,
) -> Bool {
  every stone in 0..request.gap_count() {
    (diameter, next) = (request.diameters[stone], request.diameters[request.next_stone(stone)])
    chord = to_nexts[stone] else panic("a gap has a distance across it")
    metal = walls.metal_across(request.radius, marked_radius, chord, diameter, next)
    walls.is_near_gap(metal, gap) and metal >= request.min_metal - distance_allowance
  }
}

// The stone has a To next, which by itself takes no more than 0.001 mm off the minimum.
spec fn leaves_metal_across(
  request: Request,
  marked_radius: Length,
  stone: Size,
  to_next: Distance?,
) -> Bool {
  (diameter, next) = (request.diameters[stone], request.diameters[request.next_stone(stone)])
  to_next is some(chord)
    and walls.metal_across(request.radius, marked_radius, chord, diameter, next)
      >= request.min_metal - 0.001
}

// Walking dividers from seat to seat adds up the rounding of every chord, which moves the later
// seats and ends up in the gap that closes a circle. So many chords, or one of nearly 180°, can
// need more places.
fn mark_to_nexts(
  request: Request,
  marked_radius: Length,
  solution: solver.Solution,
  angles: [Degrees],
  gap: Mm,
) -> List<Distance?> {
  claim result.size == request.diameters.size
  claim walls.all_leave(
    walls.set_by_dividers(request, marked_radius, result),
    request.min_metal - 0.001,
  )
  claim if request.radius <= 500 {
    walls.dividers_agree(request, marked_radius, angles, result, gap)
  }

  claim every stone in 0..request.gap_count() {
    leaves_metal_across(request, marked_radius, stone, result[stone])
  }

  rounding = chord_rounding(request.radius, marked_radius)
  for places in length_places..=rounding.max_places {
    chords = rounding.round(solution.chords, places)
    to_nexts: List<Distance?> = List.filled_by(request.diameters.size, stone => chords.get(stone))
    if not each_chord_fits(request, marked_radius, to_nexts, gap) { continue }

    is_best_possible = places == rounding.max_places and request.radius > max_radius_for_dividers
    if not (is_best_possible
        or walls.dividers_agree(request, marked_radius, angles, to_nexts, gap)) {
      continue
    }

    stones = walls.set_by_dividers(request, marked_radius, to_nexts)
    if walls.all_leave(stones, request.min_metal - distance_allowance) { return to_nexts }
  }

  panic("walking dividers misses a seat or leaves a wall too thin")
}

// Each number is rounded from the solution, and not from another mark, so errors don't add up.
pub fn mark_seats(
  request: Request,
  marked_radius: Length,
  solution: solver.Solution,
  gap: Mm,
) -> List<Seat> {
  claim result.map(seat => seat.diameter) == request.diameters
  claim result.map(seat => seat.angle) == mark_angles(request, solution)
  claim result.map(seat => seat.to_next)
    == mark_to_nexts(request, marked_radius, solution, mark_angles(request, solution), gap)
  claim every other in 0..result.size {
    every stone in 0..other {
      walls.metal_by_angle(request.radius, result[stone], result[other]) >= request.min_metal
    }
  }

  claim every other in 0..result.size {
    every stone in 0..other {
      walls.metal_by_distance_along(request.radius, marked_radius, result[stone], result[other])
        >= request.min_metal - 0.001
    }
  }

  claim every stone in 0..request.gap_count() {
    leaves_metal_across(request, marked_radius, stone, result[stone].to_next)
  }

  angles = mark_angles(request, solution)
  alongs = mark_alongs(request, marked_radius, solution, gap)
  to_nexts = mark_to_nexts(request, marked_radius, solution, angles, gap)
  List.filled_by(request.diameters.size, stone => Seat {
    diameter: request.diameters[stone],
    angle: angles[stone],
    along: alongs[stone],
    to_next: to_nexts[stone],
  })
}
