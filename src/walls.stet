// Measures the metal between seats from their marks alone, as someone with the printout would.
//
// Distances are marked on the circle at `marked_radius`, which is the band's surface or else the
// circle of centers. Each seat is drilled from its mark along the ring's radius, so the stones, and
// the metal between them, are always on the circle of centers.
import ./request { Degrees, Distance, Length, Mm, Request, as_distance, nearest_mm }

// Where to drill one stone's seat. These are the numbers as they're printed.
pub data Seat {
  diameter: Length,
  angle: Degrees,
  along: Distance,     // around the circle, from the first stone's mark
  to_next: Distance?,  // in a straight line, to the next stone's mark, if there is one
}

// `stone` and `other` are positions in the list of seats.
pub data Wall { stone: Size, other: Size, metal: Mm }

// A stone in its seat, with its center measured from the ring's. Once the stones are placed, a wall
// takes no trigonometry, which matters because there's one for every pair.
pub data Stone { x: F64, y: F64, radius: F64 }

fn placed(radius: Length, radians: F64, diameter: Length) -> Stone {
  Stone {
    x: F64(radius) * radians.cos(),
    y: F64(radius) * radians.sin(),
    radius: F64(diameter) / 2.0,
  }
}

fn placed_at_angle(radius: Length, angle: Degrees, diameter: Length) -> Stone {
  placed(radius, F64(angle).to_radians(), diameter)
}

fn placed_along(radius: Length, marked_radius: Length, along: Distance, diameter: Length) -> Stone {
  placed(radius, F64(along) / F64(marked_radius), diameter)
}

pub fn set_by_angle(request: Request, angles: [Degrees]) -> List<Stone> {
  claim result.size == angles.size and every i, stone in result {
    identical(stone, placed_at_angle(request.radius, angles[i], request.diameters[i]))
  }

  List.filled_by(angles.size, i => placed_at_angle(request.radius, angles[i], request.diameters[i]))
}

pub fn set_by_distance_along(
  request: Request,
  marked_radius: Length,
  alongs: [Distance],
) -> List<Stone> {
  claim result.size == alongs.size and every i, stone in result {
    identical(stone, placed_along(request.radius, marked_radius, alongs[i], request.diameters[i]))
  }

  List.filled_by(
    alongs.size,
    i => placed_along(request.radius, marked_radius, alongs[i], request.diameters[i]),
  )
}

// Walks dividers from each mark to the next. If rounding has opened them wider than the marked
// circle, they mark its far side.
pub fn set_by_dividers(
  request: Request,
  marked_radius: Length,
  to_nexts: [Distance?],
) -> List<Stone> {
  claim result.size == to_nexts.size

  var stones = List<Stone>(), radians = 0.0
  for i, to_next in to_nexts {
    stones.push(placed(request.radius, radians, request.diameters[i]))
    if to_next is some(chord) {
      radians += 2.0 * min(F64(chord) / (2.0 * F64(marked_radius)), 1.0).asin()
    }
  }

  stones
}

fn center_distance(stone: Stone, other: Stone) -> F64 {
  (across, up) = (other.x - stone.x, other.y - stone.y)
  (across * across + up * up).sqrt()
}

fn clearance(stone: Stone, other: Stone) -> F64 {
  center_distance(stone, other) - stone.radius - other.radius
}

pub fn metal_between(stone: Stone, other: Stone) -> Mm { nearest_mm(clearance(stone, other)) }

// Rounding takes most of the time, so this skips it for a wall that's plainly thick enough.
fn is_thinner(stone: Stone, other: Stone, metal: Mm) -> Bool {
  require -3_000_000 <= metal <= 3_000_000
  claim result == (metal_between(stone, other) < metal)

  // Comparing in millionths saves a division for each pair.
  if F64(metal.units) + 1000.0 <= clearance(stone, other) * 1e6 <= 9e12 { return false }
  metal_between(stone, other) < metal
}

// How much rounding can change a wall between one circle and another, as a share of the radius.
// Most of it comes from the angles' twelve places.
const wall_noise = 5e-14

// Returns true if the wall is under the minimum by more than rounding could account for. A wall
// is compared to the nearest Mm, so it may be half of one short.
pub fn is_plainly_thin(request: Request, stone: Stone, other: Stone) -> Bool {
  clearance(stone, other) + F64(request.radius) * wall_noise < F64(request.min_metal) - 0.0000005
}

// Returns the metal between stones of these two diameters, if their marks are `chord` apart.
pub fn metal_across(
  radius: Length,
  marked_radius: Length,
  chord: Distance,
  diameter: Length,
  other: Length,
) -> Mm {
  between_centers = F64(chord) * (F64(radius) / F64(marked_radius))
  nearest_mm(between_centers - F64(diameter) / 2.0 - F64(other) / 2.0)
}

pub fn metal_by_angle(radius: Length, seat: Seat, other: Seat) -> Mm {
  metal_between(
    placed_at_angle(radius, seat.angle, seat.diameter),
    placed_at_angle(radius, other.angle, other.diameter),
  )
}

pub fn metal_by_distance_along(
  radius: Length,
  marked_radius: Length,
  seat: Seat,
  other: Seat,
) -> Mm {
  metal_between(
    placed_along(radius, marked_radius, seat.along, seat.diameter),
    placed_along(radius, marked_radius, other.along, other.diameter),
  )
}

// Half of the 0.01 mm that any two gaps may differ by.
const gap_tolerance: Mm = 0.005

pub fn is_near_gap(metal: Mm, gap: Mm) -> Bool { (metal - gap).abs() <= gap_tolerance }

// Returns true if all neighbors have this gap, including where a circle closes.
pub fn has_gaps(request: Request, stones: [Stone], gap: Mm) -> Bool {
  every i in 0..request.gap_count() {
    is_near_gap(metal_between(stones[i], stones[request.next_stone(i)]), gap)
  }
}

// Returns true if each of the three ways to mark `next` from `seat` leaves this gap.
pub fn leaves_gap(radius: Length, marked_radius: Length, seat: Seat, next: Seat, gap: Mm) -> Bool {
  claim if result {
    seat.to_next is some(distance)
      and -0.005
        <= metal_across(radius, marked_radius, distance, seat.diameter, next.diameter) - gap
        <= 0.005
      and -0.005 <= metal_by_angle(radius, seat, next) - gap <= 0.005
      and -0.005 <= metal_by_distance_along(radius, marked_radius, seat, next) - gap <= 0.005
  }

  to_next = seat.to_next else return false
  [
    metal_by_angle(radius, seat, next),
    metal_by_distance_along(radius, marked_radius, seat, next),
    metal_across(radius, marked_radius, to_next, seat.diameter, next.diameter),
  ].all(metal => is_near_gap(metal, gap))
}

// How far from its angle's mark dividers may put a seat, in mm.
const max_drift = 0.005

// Returns true if dividers that are walked from the first seat to the last land where the angles
// do, and leave this gap everywhere, including where a circle closes.
pub fn dividers_agree(
  request: Request,
  marked_radius: Length,
  angles: [Degrees],
  to_nexts: [Distance?],
  gap: Mm,
) -> Bool {
  walked = set_by_dividers(request, marked_radius, to_nexts)
  seated = set_by_angle(request, angles)
  lands_on_seats = every i, stone in walked { center_distance(stone, seated[i]) <= max_drift }
  lands_on_seats and has_gaps(request, walked, gap)
}

// Returns the distance along the circle that an angle spans.
pub fn arc_length(radius: Length, angle: Degrees) -> Mm {
  nearest_mm(F64(radius) * F64(angle).to_radians())
}

// Angle and Along are within 0.001 mm of each other, on the surface or on the circle of centers,
// whichever is smaller. The larger circle magnifies the rounding of one of them.
pub spec fn marks_one_place(radius: Length, marked_radius: Length, seat: Seat) -> Bool {
  apart =
    seat.along.checked_sub(as_distance(arc_length(marked_radius, seat.angle))) else return false
  if marked_radius <= radius {
    -0.001 <= apart <= 0.001
  } else {
    F64(apart.abs()) * F64(radius) / F64(marked_radius) <= 0.001
  }
}

fn along_matches_angle(radius: Length, marked_radius: Length, seat: Seat) -> Bool {
  apart = (seat.along - as_distance(arc_length(marked_radius, seat.angle))).abs()
  if marked_radius <= radius {
    apart <= 0.001
  } else {
    F64(apart) * F64(radius) / F64(marked_radius) <= 0.001
  }
}

// The seats start at 0°, and each is further on than the last, by half the circle at most.
pub spec fn goes_forward(seats: [Seat]) -> Bool {
  seats.size > 0
    and seats[0].angle == 0
    and every stone in 1..seats.size { 0 < seats[stone].angle - seats[stone - 1].angle <= 180.001 }
}

// All that's left of the arc is the gap that closes a circle, or else 0.001° and 0.001 mm at most.
pub spec fn reaches_end(request: Request, seats: [Seat]) -> Bool {
  last = seats.last() else return false
  left = request.arc - last.angle
  if request.arc == 360 {
    0 < left <= 180.001
  } else {
    -0.001 <= left <= 0.001 and -0.001 <= arc_length(request.radius, left) <= 0.001
  }
}

// Equal gaps alone would allow seats that stop short, turn back or go around twice.
pub fn fills_arc(request: Request, marked_radius: Length, seats: [Seat]) -> Bool {
  claim if result { goes_forward(seats) and reaches_end(request, seats) }
  claim if result {
    every seat in seats { marks_one_place(request.radius, marked_radius, seat) }
  }

  last = seats.last() else return false
  in_order = every i in 1..seats.size { 0 < seats[i].angle - seats[i - 1].angle <= 180.001 }
  marks_agree = seats.all(seat => along_matches_angle(request.radius, marked_radius, seat))

  left = request.arc - last.angle
  is_filled = if request.is_full_circle() {
    0 < left <= 180.001
  } else {
    left.abs() <= 0.001 and arc_length(request.radius, left).abs() <= 0.001
  }

  seats[0].angle == 0 and in_order and marks_agree and is_filled
}

// No two of the first `count` stones have less metal than this between them.
pub spec fn have_at_least(stones: [Stone], count: Int, metal: Mm) -> Bool {
  every other in 0..count {
    every stone in 0..other { metal <= metal_between(stones[stone], stones[other]) }
  }
}

// Unlike `thinnest`, this stops at the first wall that's too thin.
pub fn all_leave(stones: [Stone], metal: Mm) -> Bool {
  claim result == have_at_least(stones, stones.size, metal)

  every other in 0..stones.size {
    every stone in 0..other { not is_thinner(stones[stone], stones[other], metal) }
  }
}

fn wall_between(stones: [Stone], stone: Size, other: Size) -> Wall {
  Wall { stone, other, metal: metal_between(stones[stone], stones[other]) }
}

// Returns the thinnest wall among the pairs of stones that `counts` picks, given the first of them.
fn thinnest_where(stones: [Stone], first: Wall, counts: fn(Int, Int) -> Bool) -> Wall {
  claim result == first
    or (result.stone < result.other < stones.size
      and counts(result.stone, result.other)
      and result.metal == metal_between(stones[result.stone], stones[result.other]))

  claim every other in 0..stones.size {
    every stone in 0..other {
      if counts(stone, other) { result.metal <= metal_between(stones[stone], stones[other]) }
    }
  }

  var found = first
  for other in 1..stones.size {
    for stone in 0..other {
      // No wall that counts is thinner, among the stones before `other`,
      invariant every later in 0..other {
        every done in 0..later {
          if counts(done, later) { found.metal <= metal_between(stones[done], stones[later]) }
        }
      }

      // or between `other` and the stones that it has been tried with so far.
      invariant every done in 0..stone {
        if counts(done, other) { found.metal <= metal_between(stones[done], stones[other]) }
      }

      if is_thinner(stones[stone], stones[other], found.metal) and counts(stone, other) {
        found = wall_between(stones, stone, other)
      }
    }
  }

  found
}

// Looks at every pair, since neighbors aren't always the closest: the ends of an arc can meet, and
// so can two large stones that have a tiny one between them.
pub fn thinnest(stones: [Stone]) -> Wall {
  require stones.size >= 2

  claim result.stone < result.other < stones.size
  claim result.metal == metal_between(stones[result.stone], stones[result.other])
  claim have_at_least(stones, stones.size, result.metal)

  thinnest_where(stones, wall_between(stones, 0, 1), (_, _) => true)
}

// Returns true if these two stones are neighbors, so that the wall between them is one of the gaps.
// The ends of a partial arc aren't, unless they're its only stones.
pub spec fn is_gap(request: Request, stone: Int, other: Int) -> Bool {
  other == stone + 1 or (request.arc == 360 and stone == 0 and other == request.diameters.size - 1)
}

fn are_neighbors(request: Request, stone: Int, other: Int) -> Bool {
  closes_circle = request.is_full_circle() and stone == 0 and other == request.diameters.size - 1
  other == stone + 1 or closes_circle
}

// Returns the thinnest wall that isn't one of the gaps, if there's any such wall.
pub fn thinnest_besides_gaps(request: Request, stones: [Stone]) -> Wall? {
  require stones.size == request.diameters.size

  claim if result is some(wall) {
    wall.stone < wall.other < stones.size
      and not is_gap(request, wall.stone, wall.other)
      and wall.metal == metal_between(stones[wall.stone], stones[wall.other])
  }

  claim every other in 0..stones.size {
    every stone in 0..other {
      is_gap(request, stone, other)
        or (result is some(wall) and wall.metal <= metal_between(stones[stone], stones[other]))
    }
  }

  // If even the first and third stones are neighbors, then every two are.
  if stones.size < 3 or are_neighbors(request, 0, 2) { return none }
  thinnest_where(stones, wall_between(stones, 0, 2), (stone, other) => {
    not are_neighbors(request, stone, other)
  })
}
