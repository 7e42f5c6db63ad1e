// Turns a request into the marks to make, or refuses it.
import ./request { Degrees, Length, Mm, Request, nearest_mm }
import ./solver

// Where to drill one stone's seat. These are the numbers as they're printed.
pub data Seat {
  diameter: Length,
  angle: Degrees,
  along: Mm,     // around the circle, from the first stone's center
  to_next: Mm?,  // in a straight line, to the next stone's center, if there is one
}

pub data Layout { gap: Mm, seats: List<Seat> }

pub type Refusal =
  | thin_gap(Shortfall)
  | crowded(Shortfall)  // No gap fills the arc, so this is the least that it falls short by.
  | sparse              // Neighbors would be more than half the circle apart.

// How much metal there would be, which is negative for an overlap, and how much more is needed.
pub data Shortfall { metal: Mm, missing: Mm }

const length_places = 3
const angle_places = 3

// Rounds the metal down, so that a shortfall never looks smaller than it is.
fn shortfall(request: Request, metal: Mm) -> Shortfall {
  shown = metal.round(length_places, :floor) else panic("a wall is a few kilometers at most")
  Shortfall { metal: shown, missing: request.min_metal - shown }
}

fn rounded(length: Mm) -> Mm {
  length.round(length_places, :half_even) else panic("a mark is a few kilometers at most")
}

fn rounded_angle(angle: F64, places: Int) -> Degrees {
  Degrees.from_float(angle, :half_even)?.round(places, :half_even)
    else panic("an angle is at most 360°")
}

// Each number is rounded from the solution, and not from another mark, so errors don't add up.
fn mark_seats(request: Request, solution: solver.Solution) -> List<Seat> {
  List.filled_by(request.diameters.size, stone => {
    angle = solution.angles[stone]
    chord = request.reach(stone, request.next_stone(stone)) + F64(solution.gap)
    Seat {
      diameter: request.diameters[stone],
      angle: rounded_angle(angle, angle_places),
      along: rounded(nearest_mm(F64(request.radius) * angle.to_radians())),
      to_next: if stone < request.gap_count() { rounded(nearest_mm(chord)) } else { none },
    }
  })
}

fn refusal_for(request: Request, unsolvable: solver.Unsolvable) -> Refusal {
  if unsolvable.cause == :sparse and unsolvable.max_gap >= request.min_metal { return :sparse }
  :crowded(shortfall(request, unsolvable.max_gap))
}

pub fn plan(request: Request) -> Layout {
  solution = solver.solve(request) catch unsolvable { fail refusal_for(request, unsolvable) }
  if solution.gap < request.min_metal { fail Refusal.thin_gap(shortfall(request, solution.gap)) }

  Layout { gap: rounded(solution.gap), seats: mark_seats(request, solution) }
}
