// Measures the metal between seats from their marks alone, as someone with the printout would.
import ./layout { Seat }
import ./request { Degrees, Distance, Length, Mm, Request, as_distance, nearest_mm }

// `stone` and `other` are positions in the list of seats.
pub data Wall { stone: Size, other: Size, metal: Mm }

// A stone in its seat, with its center measured from the ring's. Once the stones are placed, a wall
// takes no trigonometry, which matters because there's one for every pair.
pub data Stone { x: F64, y: F64, radius: F64 }

fn placed(radius: Length, radians: F64, diameter: Length) -> Stone {
  Stone {
    x: F64(radius) * radians.cos(),
    y: F64(radius) * radians.sin(),
    radius: F64(diameter) / 2.0,
  }
}

fn placed_at_angle(radius: Length, angle: Degrees, diameter: Length) -> Stone {
  placed(radius, F64(angle).to_radians(), diameter)
}

fn placed_along(radius: Length, along: Distance, diameter: Length) -> Stone {
  placed(radius, F64(along) / F64(radius), diameter)
}

pub fn set_by_angle(request: Request, angles: [Degrees]) -> List<Stone> {
  claim result.size == angles.size and every i, stone in result {
    identical(stone, placed_at_angle(request.radius, angles[i], request.diameters[i]))
  }

  List.filled_by(angles.size, i => placed_at_angle(request.radius, angles[i], request.diameters[i]))
}

pub fn set_by_distance_along(request: Request, alongs: [Distance]) -> List<Stone> {
  claim result.size == alongs.size and every i, stone in result {
    identical(stone, placed_along(request.radius, alongs[i], request.diameters[i]))
  }

  List.filled_by(alongs.size, i => placed_along(request.radius, alongs[i], request.diameters[i]))
}

// Walks dividers around the circle, from each seat to the next. If rounding has opened them wider
// than the circle, they mark its far side.
pub fn set_by_stepping(request: Request, to_nexts: [Distance?]) -> List<Stone> {
  claim result.size == to_nexts.size

  var stones = List<Stone>(), radians = 0.0
  for i, to_next in to_nexts {
    stones.push(placed(request.radius, radians, request.diameters[i]))
    if to_next is some(step) {
      radians += 2.0 * min(F64(step) / (2.0 * F64(request.radius)), 1.0).asin()
    }
  }

  stones
}

fn center_distance(stone: Stone, other: Stone) -> F64 {
  (across, up) = (other.x - stone.x, other.y - stone.y)
  (across * across + up * up).sqrt()
}

fn clearance(stone: Stone, other: Stone) -> F64 {
  center_distance(stone, other) - stone.radius - other.radius
}

pub fn metal_between(stone: Stone, other: Stone) -> Mm { nearest_mm(clearance(stone, other)) }

// Rounding takes most of the time, so this skips it for a wall that's plainly thick enough.
fn is_thinner(stone: Stone, other: Stone, metal: Mm) -> Bool {
  require -3_000_000 <= metal <= 3_000_000
  claim result == (metal_between(stone, other) < metal)

  if F64(metal) + 0.001 <= clearance(stone, other) <= 1e7 { return false }
  metal_between(stone, other) < metal
}

// How much rounding can change a wall between one circle and another, as a share of the radius.
// Most of it comes from the angles' twelve places.
const wall_noise = 5e-14

// Returns true if the wall is under the minimum by more than rounding could account for. A wall
// is compared to the nearest Mm, so it may be half of one short.
pub fn is_plainly_thin(request: Request, stone: Stone, other: Stone) -> Bool {
  clearance(stone, other) + F64(request.radius) * wall_noise < F64(request.min_metal) - 0.0000005
}

pub fn metal_across(chord: F64, seat: Seat, other: Seat) -> Mm {
  nearest_mm(chord - F64(seat.diameter) / 2.0 - F64(other.diameter) / 2.0)
}

pub fn metal_by_angle(radius: Length, seat: Seat, other: Seat) -> Mm {
  metal_between(
    placed_at_angle(radius, seat.angle, seat.diameter),
    placed_at_angle(radius, other.angle, other.diameter),
  )
}

pub fn metal_by_distance_along(radius: Length, seat: Seat, other: Seat) -> Mm {
  metal_between(
    placed_along(radius, seat.along, seat.diameter),
    placed_along(radius, other.along, other.diameter),
  )
}

// Half of the 0.01 mm that any two gaps may differ by.
const gap_tolerance: Mm = 0.005

// Returns true if each of the three ways to mark `next` from `seat` leaves this gap.
pub fn leaves_gap(radius: Length, seat: Seat, next: Seat, gap: Mm) -> Bool {
  claim if result {
    seat.to_next is some(distance)
      and -0.005 <= metal_across(F64(distance), seat, next) - gap <= 0.005
      and -0.005 <= metal_by_angle(radius, seat, next) - gap <= 0.005
      and -0.005 <= metal_by_distance_along(radius, seat, next) - gap <= 0.005
  }

  to_next = seat.to_next else return false
  [
    metal_by_angle(radius, seat, next),
    metal_by_distance_along(radius, seat, next),
    metal_across(F64(to_next), seat, next),
  ].all(metal => (metal - gap).abs() <= gap_tolerance)
}

// How far from its angle's mark stepping may put a seat, in mm.
const max_drift = 0.005

// Returns true if dividers that are walked from the first seat to the last land where the angles
// do, and leave this gap everywhere, including where a circle closes.
pub fn stepping_agrees(
  request: Request,
  angles: [Degrees],
  to_nexts: [Distance?],
  gap: Mm,
) -> Bool {
  stepped = set_by_stepping(request, to_nexts)
  seated = set_by_angle(request, angles)
  lands_on_seats = every i, stone in stepped { center_distance(stone, seated[i]) <= max_drift }
  has_gaps = every i in 0..request.gap_count() {
    (metal_between(stepped[i], stepped[request.next_stone(i)]) - gap).abs() <= gap_tolerance
  }

  lands_on_seats and has_gaps
}

// Returns the distance along the circle that an angle spans.
pub fn arc_length(radius: Length, angle: Degrees) -> Mm {
  nearest_mm(F64(radius) * F64(angle).to_radians())
}

// The seats start at 0°, and each is further on than the last, by half the circle at most.
pub spec fn goes_forward(seats: [Seat]) -> Bool {
  seats.size > 0
    and seats[0].angle == 0
    and every stone in 1..seats.size { 0 < seats[stone].angle - seats[stone - 1].angle <= 180.001 }
}

// All that's left of the arc is the gap that closes a circle, or else 0.001° and 0.001 mm at most.
pub spec fn reaches_end(request: Request, seats: [Seat]) -> Bool {
  last = seats.last() else return false
  left = request.arc - last.angle
  if request.arc == 360 {
    0 < left <= 180.001
  } else {
    -0.001 <= left <= 0.001 and -0.001 <= arc_length(request.radius, left) <= 0.001
  }
}

// Equal gaps alone would allow seats that stop short, turn back or go around twice.
pub fn fills_arc(request: Request, seats: [Seat]) -> Bool {
  claim if result { goes_forward(seats) and reaches_end(request, seats) }
  claim if result {
    every seat in seats {
      -0.001 <= seat.along - as_distance(arc_length(request.radius, seat.angle)) <= 0.001
    }
  }

  last = seats.last() else return false
  in_order = every i in 1..seats.size { 0 < seats[i].angle - seats[i - 1].angle <= 180.001 }
  marks_agree = seats.all(seat => {
    (seat.along - as_distance(arc_length(request.radius, seat.angle))).abs() <= 0.001
  })

  left = request.arc - last.angle
  is_filled = if request.is_full_circle() {
    0 < left <= 180.001
  } else {
    left.abs() <= 0.001 and arc_length(request.radius, left).abs() <= 0.001
  }

  seats[0].angle == 0 and in_order and marks_agree and is_filled
}

// No two of the first `count` stones have less metal than this between them.
pub spec fn have_at_least(stones: [Stone], count: Int, metal: Mm) -> Bool {
  every other in 0..count {
    every stone in 0..other { metal <= metal_between(stones[stone], stones[other]) }
  }
}

// Unlike `thinnest`, this stops at the first wall that's too thin.
pub fn all_leave(stones: [Stone], metal: Mm) -> Bool {
  claim result == have_at_least(stones, stones.size, metal)

  every other in 0..stones.size {
    every stone in 0..other { not is_thinner(stones[stone], stones[other], metal) }
  }
}

// Looks at every pair, since neighbors aren't always the closest: the ends of an arc can meet, and
// so can two large stones that have a tiny one between them.
pub fn thinnest(stones: [Stone]) -> Wall {
  require stones.size >= 2

  claim result.stone < result.other < stones.size
  claim result.metal == metal_between(stones[result.stone], stones[result.other])
  claim have_at_least(stones, stones.size, result.metal)

  var found = Wall { stone: 0, other: 1, metal: metal_between(stones[0], stones[1]) }
  for other in 1..stones.size {
    for stone in 0..other {
      invariant have_at_least(stones, other, found.metal)
      invariant every done in 0..stone { found.metal <= metal_between(stones[done], stones[other]) }

      if is_thinner(stones[stone], stones[other], found.metal) {
        found = Wall { stone, other, metal: metal_between(stones[stone], stones[other]) }
      }
    }
  }

  found
}
