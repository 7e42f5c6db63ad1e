// Turns a request into the marks to make, or refuses it.
import ./judge { Refusal, ThinWall }
import ./marks
import ./request { Length, Mm, Request, Surface }
import ./solver
import ./walls { Seat }

// The marks are on `surface`, or else on the circle of centers.
pub data Layout { gap: Mm, seats: List<Seat>, surface: Surface? = none }

// Each column is rounded by itself, and the angles with no regard to the gap. So this checks the
// finished rows as a whole: that they fill the arc, and that all three columns give the same gaps.
fn checked_seats(
  request: Request,
  marked_radius: Length,
  solution: solver.Solution,
  gap: Mm,
) -> List<Seat> {
  seats = marks.mark_seats(request, marked_radius, solution, gap)
  if not walls.fills_arc(request, marked_radius, seats) { panic("the seats don't fill the arc") }

  for stone in 0..request.gap_count() {
    seat = seats[stone]
    next = seats[request.next_stone(stone)]
    if not walls.leaves_gap(request.radius, marked_radius, seat, next, gap) {
      panic("the marks don't give equal gaps")
    }
  }

  seats
}

// Stone i's gap is measured to the next stone, and the last stone's to the first in a full circle.
spec fn has_equal_gaps(request: Request, marked_radius: Length, layout: Layout) -> Bool {
  count = layout.seats.size
  every stone in 0..count {
    if stone + 1 < count or request.arc == 360 {
      next = layout.seats[if stone + 1 < count { stone + 1 } else { 0 }]
      walls.leaves_gap(request.radius, marked_radius, layout.seats[stone], next, layout.gap)
    }
  }
}

pub fn plan(request: Request, surface: Surface? = none) -> Layout {
  // Distances are measured on the surface, if there is one.
  spec marked_radius = if surface is some(radius) { radius } else { request.radius }

  claim if judge.accepts(request) returns is_accepted { succeeds == is_accepted }

  // The surface has no part in the gap or the angles.
  claim if succeeds {
    solver.solve(request) returns solution
      and result.gap == marks.stated_gap(solution.gap, request.min_metal)
      and result.seats.map(seat => seat.angle) == marks.mark_angles(request, solution)
  }

  claim if succeeds { result.surface == surface }

  // Each stone gets one seat, in order.
  claim if succeeds {
    result.seats.size == request.diameters.size and every stone in 0..result.seats.size {
      result.seats[stone].diameter == request.diameters[stone]
    }
  }

  // Together they fill the arc.
  claim if succeeds { walls.goes_forward(result.seats) }
  claim if succeeds { walls.reaches_end(request, result.seats) }

  // Angle and Along mark the same place.
  claim if succeeds {
    every seat in result.seats { walls.marks_one_place(request.radius, marked_radius, seat) }
  }

  claim if succeeds { has_equal_gaps(request, marked_radius, result) }

  // Walking dividers gives the same seats and gaps, on any circle that's up to a meter across.
  claim if succeeds and request.radius <= 500 {
    angles = result.seats.map(seat => seat.angle)
    walls.dividers_agree(
      request,
      marked_radius,
      angles,
      result.seats.map(seat => seat.to_next),
      result.gap,
    )
  }

  // The stated gap is the one that fills the arc, and never reads as less than the minimum.
  claim if succeeds { result.gap >= request.min_metal }
  claim if succeeds and solver.solve(request) returns solution {
    -0.0005 <= result.gap - solution.gap <= 0.0005
  }

  // No stone can drop out: any two have the minimum between them, whether or not they're neighbors.
  claim if succeeds {
    every other in 0..result.seats.size {
      every stone in 0..other {
        walls.metal_by_angle(request.radius, result.seats[stone], result.seats[other])
          >= request.min_metal
      }
    }
  }

  // Marking by distance takes no more than 0.001 mm off that: with a tape along the circle,
  claim if succeeds {
    every other in 0..result.seats.size {
      every stone in 0..other {
        walls.metal_by_distance_along(
          request.radius,
          marked_radius,
          result.seats[stone],
          result.seats[other],
        ) >= request.min_metal - 0.001
      }
    }
  }

  // with dividers that are walked from the first seat to the last,
  claim if succeeds {
    walls.all_leave(
      walls.set_by_dividers(request, marked_radius, result.seats.map(seat => seat.to_next)),
      request.min_metal - 0.001,
    )
  }

  // or with dividers across any one gap, including the one that closes a circle.
  claim if succeeds {
    every stone, seat in result.seats {
      if stone + 1 < result.seats.size or request.arc == 360 {
        next = result.seats[if stone + 1 < result.seats.size { stone + 1 } else { 0 }]
        seat.to_next is some(chord)
          and walls.metal_across(request.radius, marked_radius, chord, seat.diameter, next.diameter)
            >= request.min_metal - 0.001
      }
    }
  }

  // A refusal for thin metal always says how much more would reach the minimum.
  claim if fails Refusal(
    :thin_gap(short) | :thin_wall(ThinWall { shortfall: short, .. }) | :crowded(short)
  ) {
    short.missing > 0 and short.metal + short.missing == request.min_metal
  }

  // If the gap that fills the arc is too thin, the refusal has that gap.
  claim if solver.solve(request) returns solution {
    if solution.gap < request.min_metal {
      fails Refusal(:thin_gap(short))
        and short == judge.shortfall(request, solution.gap)
        and 0 <= solution.gap - short.metal < 0.001
    }
  }

  // If it's enough, only a thinner wall is refused, and the refusal has that wall and its stones.
  claim if solver.solve(request) returns solution {
    if solution.gap >= request.min_metal {
      wall = walls.thinnest(judge.solved_stones(request, solution))
      if wall.metal >= request.min_metal {
        succeeds
      } else {
        fails Refusal(:thin_wall(ThinWall { stone, other, shortfall: short }))
          and (stone, other) == (wall.stone, wall.other)
          and 0 <= wall.metal - short.metal < 0.001
      }
    }
  }

  // If no gap fills the arc, the refusal has the bound on it, unless that would have been enough.
  claim if solver.solve(request) fails solver.Unsolvable { max_gap, .. } {
    if max_gap < request.min_metal {
      fails Refusal(:crowded(short)) and short.metal == max_gap
    } else {
      fails Refusal(:sparse) and solver.is_sparse(request)
    }
  }

  solution = judge.accepted_solution(request)
  gap = marks.stated_gap(solution.gap, request.min_metal)
  seats = checked_seats(request, request.marked_radius(surface), solution, gap)
  Layout { gap, seats, surface }
}

pub proof fn surface_moves_no_stone(request: Request, surface: Surface) {
  claim if plan(request) returns plain and plan(request, surface) returns on_surface {
    on_surface.gap == plain.gap
      and on_surface.seats.map(seat => seat.angle) == plain.seats.map(seat => seat.angle)
  }
}
