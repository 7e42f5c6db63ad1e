// Measures the metal between seats from their marks alone, as someone with the printout would.
import ./layout { Seat }
import ./request { Length, Mm, nearest_mm }

// `stone` and `other` are positions in the list of seats.
pub data Wall { stone: Size, other: Size, metal: Mm }

fn metal_across(chord: F64, seat: Seat, other: Seat) -> Mm {
  nearest_mm(chord - F64(seat.diameter) / 2.0 - F64(other.diameter) / 2.0)
}

fn chord(radius: Length, radians: F64) -> F64 { 2.0 * F64(radius) * (radians / 2.0).sin().abs() }

pub fn metal_by_angle(radius: Length, seat: Seat, other: Seat) -> Mm {
  metal_across(chord(radius, (F64(other.angle) - F64(seat.angle)).to_radians()), seat, other)
}

pub fn metal_by_distance_along(radius: Length, seat: Seat, other: Seat) -> Mm {
  metal_across(chord(radius, (F64(other.along) - F64(seat.along)) / F64(radius)), seat, other)
}

// Half of the 0.01 mm that any two gaps may differ by.
const gap_tolerance: Mm = 0.005

// Returns true if each of the three ways to mark `next` from `seat` leaves this gap.
pub fn leaves_gap(radius: Length, seat: Seat, next: Seat, gap: Mm) -> Bool {
  claim if result {
    seat.to_next is some(distance)
      and -0.005 <= metal_across(F64(distance), seat, next) - gap <= 0.005
      and -0.005 <= metal_by_angle(radius, seat, next) - gap <= 0.005
      and -0.005 <= metal_by_distance_along(radius, seat, next) - gap <= 0.005
  }

  to_next = seat.to_next else return false
  [
    metal_by_angle(radius, seat, next),
    metal_by_distance_along(radius, seat, next),
    metal_across(F64(to_next), seat, next),
  ].all(metal => (metal - gap).abs() <= gap_tolerance)
}

// No two of the first `count` seats have less metal than this between them.
spec fn have_at_least(radius: Length, seats: [Seat], count: Int, metal: Mm) -> Bool {
  every other in 0..count {
    every stone in 0..other { metal <= metal_by_angle(radius, seats[stone], seats[other]) }
  }
}

// Looks at every pair, since neighbors aren't always the closest: the ends of an arc can meet, and
// so can two large stones that have a tiny one between them.
pub fn thinnest(radius: Length, seats: [Seat]) -> Wall {
  require seats.size >= 2

  claim result.stone < result.other < seats.size
  claim result.metal == metal_by_angle(radius, seats[result.stone], seats[result.other])
  claim have_at_least(radius, seats, seats.size, result.metal)

  var found = Wall { stone: 0, other: 1, metal: metal_by_angle(radius, seats[0], seats[1]) }
  for other in 1..seats.size {
    for stone in 0..other {
      invariant have_at_least(radius, seats, other, found.metal)
      invariant every done in 0..stone {
        found.metal <= metal_by_angle(radius, seats[done], seats[other])
      }

      metal = metal_by_angle(radius, seats[stone], seats[other])
      if metal < found.metal { found = Wall { stone, other, metal } }
    }
  }

  found
}
