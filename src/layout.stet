// Turns a request into the marks to make, or refuses it.
import ./judge { Refusal }
import ./request { Degrees, Distance, Length, Mm, Request, Surface, as_distance, length_places }
import ./solver
import ./walls

// Where to drill one stone's seat. These are the numbers as they're printed.
pub data Seat {
  diameter: Length,
  angle: Degrees,
  along: Distance,     // around the circle, from the first stone's mark
  to_next: Distance?,  // in a straight line, to the next stone's mark, if there is one
}

// The marks are on `surface`, or else on the circle of centers.
pub data Layout { gap: Mm, seats: List<Seat>, surface: Surface? = none }

// From one center to the next, in mm.
type Step = Decimal(9)

const min_angle_places = 3

// How far rounding its angle may move a seat, in mm. A wall then changes by at most 0.0005 mm.
const max_shift = 0.00025

// How far below the minimum a wall may be, if it's marked by distance and not by angle.
const distance_allowance: Mm = 0.001

// On a larger circle, even nine places can be too few for a step of nearly 180°.
const max_stepping_radius: Mm = 500

fn rounded<D: Decimal>(length: D, places: Int) -> D {
  length.round(places, :half_even) else panic("a mark is a few kilometers at most")
}

// Rounds the gap to the fewest places that don't take it below the minimum.
fn stated_gap(gap: Mm, min_metal: Mm) -> Mm {
  claim if gap >= min_metal { result >= min_metal }
  claim -0.0005 <= result - gap <= 0.0005

  for places in length_places..Mm.places {
    stated = rounded(gap, places)
    if stated >= min_metal { return stated }
  }

  gap
}

// Rounds the angles to the fewest places that leave each seat in place, and no wall thinner than
// the minimum. A large circle needs more of them, and so does a wall with nothing to spare.
fn mark_angles(request: Request, solution: solver.Solution) -> List<Degrees> {
  claim result.size == solution.angles.size
  claim walls.all_leave(walls.set_by_angle(request, result), request.min_metal)

  for places in min_angle_places..=Degrees.places {
    angles = solution.rounded_angles(places)
    stay_in_place = every stone in 0..angles.size {
      turned = F64(angles[stone]) - solution.angles[stone]
      F64(request.radius) * turned.abs().to_radians() <= max_shift
    }

    if stay_in_place and walls.all_leave(walls.set_by_angle(request, angles), request.min_metal) {
      return angles
    }
  }

  panic("the angles leave a wall too thin")
}

fn nearest_distance(length: F64) -> Distance {
  Distance.from_float(length, :half_even) else panic("a distance is a few kilometers at most")
}

// On the circle of centers, three places nearly always do: two roundings only pass the allowance if
// both are almost ties. A smaller surface magnifies them.
fn mark_alongs(
  request: Request,
  surface: Length,
  solution: solver.Solution,
  gap: Mm,
) -> List<Distance> {
  claim result.size == solution.angles.size
  claim walls.all_leave(
    walls.set_by_distance_along(request, surface, result),
    request.min_metal - 0.001,
  )

  exact = solution.angles.map(angle => nearest_distance(F64(surface) * angle.to_radians()))
  for places in length_places..=Distance.places {
    alongs = exact.map(along => rounded(along, places))
    stones = walls.set_by_distance_along(request, surface, alongs)
    if not walls.has_gaps(request, stones, gap) { continue }
    if walls.all_leave(stones, request.min_metal - distance_allowance) { return alongs }
  }

  panic("the distances along the circle leave unequal gaps or a wall too thin")
}

// Extra places are rounded down, and from just under the chord. Stepping then stops short of the
// first stone, even across nearly 180°, where a chord's last digit moves a seat a long way.
fn rounded_step(chord: F64, places: Int) -> Distance {
  exact = Step.from_float(chord, :half_even) else panic("a chord is a few kilometers at most")
  step = if places == length_places {
    exact.round(places, :half_even)
  } else {
    (exact - Step.units(1)).round(places, :floor)
  }

  as_distance(step else panic("a chord is a few kilometers at most"))
}

// How far under its chord a step on a surface starts, as a share of it. That's a few floats.
const step_margin = 1e-15

// Rounds as `rounded_step` does, with a margin that scales with the surface.
fn rounded_surface_step(chord: F64, places: Int) -> Distance {
  if places == length_places { return rounded(nearest_distance(chord), places) }

  Distance.from_float(chord * (1.0 - step_margin), :floor)?.round(places, :floor)
    else panic("a chord is a few kilometers at most")
}

// Returns the step across each gap, given the chords between the centers.
fn rounded_steps(radius: Length, surface: Length, chords: [F64], places: Int) -> List<Distance> {
  if surface == radius { return chords.map(chord => rounded_step(chord, places)) }

  // A tiny surface can magnify even the last place enough for a long run of steps to thin a wall.
  // So with no place left to add, each short step makes up what was rounded off the one before.
  var steps = List<Distance>(), owed = 0.0
  for chord in chords {
    makes_up = places == Distance.places and chord <= F64(radius)
    wanted = chord * F64(surface) / F64(radius) + if makes_up { owed } else { 0.0 }
    step = rounded_surface_step(wanted, places)
    if makes_up { owed = wanted - F64(step) }
    steps.push(step)
  }

  steps
}

// Returns true if each step leaves the gap, and enough metal, when it's taken by itself.
fn each_step_fits(request: Request, surface: Length, steps: [Distance], gap: Mm) -> Bool {
  every stone, step in steps {
    (diameter, next) = (request.diameters[stone], request.diameters[request.next_stone(stone)])
    metal = walls.metal_across(request.radius, surface, step, diameter, next)
    walls.is_near_gap(metal, gap) and metal >= request.min_metal - distance_allowance
  }
}

// Someone who steps from seat to seat adds up the rounding of every step, which moves the later
// seats and ends up in the gap that closes a circle. So many steps, or one of nearly 180°, can need
// more places.
fn mark_to_nexts(
  request: Request,
  surface: Length,
  solution: solver.Solution,
  angles: [Degrees],
  gap: Mm,
) -> List<Distance?> {
  claim result.size == request.diameters.size
  claim walls.all_leave(walls.set_by_stepping(request, surface, result), request.min_metal - 0.001)
  claim if request.radius <= 500 { walls.stepping_agrees(request, surface, angles, result, gap) }

  max_places = if surface == request.radius { Step.places } else { Distance.places }
  for places in length_places..=max_places {
    steps = rounded_steps(request.radius, surface, solution.chords, places)
    if not each_step_fits(request, surface, steps, gap) { continue }

    to_nexts: List<Distance?> = List.filled_by(request.diameters.size, stone => steps.get(stone))
    is_best_possible = places == max_places and request.radius > max_stepping_radius
    if not (is_best_possible or walls.stepping_agrees(request, surface, angles, to_nexts, gap)) {
      continue
    }

    stones = walls.set_by_stepping(request, surface, to_nexts)
    if walls.all_leave(stones, request.min_metal - distance_allowance) { return to_nexts }
  }

  panic("stepping from seat to seat misses a seat or leaves a wall too thin")
}

// Each number is rounded from the solution, and not from another mark, so errors don't add up.
fn mark_seats(request: Request, surface: Length, solution: solver.Solution, gap: Mm) -> List<Seat> {
  claim result.map(seat => seat.diameter) == request.diameters
  claim result.map(seat => seat.angle) == mark_angles(request, solution)
  claim result.map(seat => seat.to_next)
    == mark_to_nexts(request, surface, solution, mark_angles(request, solution), gap)
  claim every other in 0..result.size {
    every stone in 0..other {
      walls.metal_by_angle(request.radius, result[stone], result[other]) >= request.min_metal
    }
  }

  claim every other in 0..result.size {
    every stone in 0..other {
      walls.metal_by_distance_along(request.radius, surface, result[stone], result[other])
        >= request.min_metal - 0.001
    }
  }

  angles = mark_angles(request, solution)
  alongs = mark_alongs(request, surface, solution, gap)
  to_nexts = mark_to_nexts(request, surface, solution, angles, gap)
  List.filled_by(request.diameters.size, stone => Seat {
    diameter: request.diameters[stone],
    angle: angles[stone],
    along: alongs[stone],
    to_next: to_nexts[stone],
  })
}

// Stone i's gap is measured to the next stone, and the last stone's to the first in a full circle.
spec fn has_equal_gaps(request: Request, surface: Length, layout: Layout) -> Bool {
  count = layout.seats.size
  every stone in 0..count {
    if stone + 1 < count or request.arc == 360 {
      next = layout.seats[if stone + 1 < count { stone + 1 } else { 0 }]
      walls.leaves_gap(request.radius, surface, layout.seats[stone], next, layout.gap)
    }
  }
}

pub fn plan(request: Request, surface: Surface? = none) -> Layout {
  // Distances are measured on the surface, if there is one.
  spec measured_at = if surface is some(radius) { radius } else { request.radius }

  claim if judge.accepts(request) returns is_accepted { succeeds == is_accepted }

  // The surface has no part in the gap or the angles.
  claim if succeeds {
    solver.solve(request) returns solution
      and result.gap == stated_gap(solution.gap, request.min_metal)
      and result.seats.map(seat => seat.angle) == mark_angles(request, solution)
  }

  claim if succeeds { result.surface == surface }

  // Each stone gets one seat, in order.
  claim if succeeds {
    result.seats.size == request.diameters.size and every stone in 0..result.seats.size {
      result.seats[stone].diameter == request.diameters[stone]
    }
  }

  // Together they fill the arc.
  claim if succeeds { walls.goes_forward(result.seats) }
  claim if succeeds { walls.reaches_end(request, result.seats) }

  // Angle and Along mark the same place.
  claim if succeeds {
    every seat in result.seats { walls.marks_one_place(request.radius, measured_at, seat) }
  }

  claim if succeeds { has_equal_gaps(request, measured_at, result) }

  // Walking dividers gives the same seats and gaps, on any circle that's up to a meter across.
  claim if succeeds and request.radius <= 500 {
    angles = result.seats.map(seat => seat.angle)
    walls.stepping_agrees(
      request,
      measured_at,
      angles,
      result.seats.map(seat => seat.to_next),
      result.gap,
    )
  }

  // The stated gap is the one that fills the arc, and never reads as less than the minimum.
  claim if succeeds { result.gap >= request.min_metal }
  claim if succeeds and solver.solve(request) returns solution {
    -0.0005 <= result.gap - solution.gap <= 0.0005
  }

  // No stone can drop out: any two have the minimum between them, whether or not they're neighbors.
  claim if succeeds {
    every other in 0..result.seats.size {
      every stone in 0..other {
        walls.metal_by_angle(request.radius, result.seats[stone], result.seats[other])
          >= request.min_metal
      }
    }
  }

  // Marking by distance takes no more than 0.001 mm off that: with a tape along the circle,
  claim if succeeds {
    every other in 0..result.seats.size {
      every stone in 0..other {
        walls.metal_by_distance_along(
          request.radius,
          measured_at,
          result.seats[stone],
          result.seats[other],
        ) >= request.min_metal - 0.001
      }
    }
  }

  // with dividers that are walked from the first seat to the last,
  claim if succeeds {
    walls.all_leave(
      walls.set_by_stepping(request, measured_at, result.seats.map(seat => seat.to_next)),
      request.min_metal - 0.001,
    )
  }

  // or with dividers across any one gap, including the one that closes a circle.
  claim if succeeds {
    every stone, seat in result.seats {
      if stone + 1 < result.seats.size or request.arc == 360 {
        next = result.seats[if stone + 1 < result.seats.size { stone + 1 } else { 0 }]
        seat.to_next is some(step)
          and walls.metal_across(request.radius, measured_at, step, seat.diameter, next.diameter)
            >= request.min_metal - 0.001
      }
    }
  }

  // A refusal for thin metal always says how much more would reach the minimum.
  claim if fails Refusal(:thin_gap(short) | :thin_wall(_, _, short) | :crowded(short)) {
    short.missing > 0 and short.metal + short.missing == request.min_metal
  }

  // If the gap that fills the arc is too thin, the refusal has that gap.
  claim if solver.solve(request) returns solution {
    if solution.gap < request.min_metal {
      fails Refusal(:thin_gap(short))
        and short == judge.shortfall(request, solution.gap)
        and 0 <= solution.gap - short.metal < 0.001
    }
  }

  // If it's enough, only a thinner wall is refused, and the refusal has that wall and its stones.
  claim if solver.solve(request) returns solution {
    if solution.gap >= request.min_metal {
      wall = walls.thinnest(judge.solved_stones(request, solution))
      if wall.metal >= request.min_metal {
        succeeds
      } else {
        fails Refusal(:thin_wall(stone, other, short))
          and (stone, other) == (wall.stone, wall.other)
          and 0 <= wall.metal - short.metal < 0.001
      }
    }
  }

  // If no gap fills the arc, the refusal has the bound on it, unless that would have been enough.
  claim if solver.solve(request) fails solver.Unsolvable { max_gap, .. } {
    if max_gap < request.min_metal {
      fails Refusal(:crowded(short)) and short.metal == max_gap
    } else {
      fails Refusal(:sparse) and solver.is_sparse(request)
    }
  }

  solution = judge.accepted_solution(request)
  gap = stated_gap(solution.gap, request.min_metal)
  marked = request.marked_radius(surface)
  seats = mark_seats(request, marked, solution, gap)
  if not walls.fills_arc(request, marked, seats) { panic("the seats don't fill the arc") }

  for stone in 0..request.gap_count() {
    seat = seats[stone]
    next = seats[request.next_stone(stone)]
    if not walls.leaves_gap(request.radius, marked, seat, next, gap) {
      panic("the marks don't give equal gaps")
    }

    step = seat.to_next else panic("a gap has a distance across it")
    if walls.metal_across(request.radius, marked, step, seat.diameter, next.diameter)
        < request.min_metal - distance_allowance {
      panic("the distance to the next seat leaves a wall too thin")
    }
  }

  Layout { gap, seats, surface }
}

pub proof fn surface_moves_no_stone(request: Request, surface: Surface) {
  claim if plan(request) returns plain and plan(request, surface) returns marked {
    marked.gap == plain.gap
      and marked.seats.map(seat => seat.angle) == plain.seats.map(seat => seat.angle)
  }
}
