// Most of these go through `plan`, so that a request that's only just accepted is marked too.
import ./helpers { planned, ring }
import ./layout { plan }
import ./request { Arc, Diameters }

// Returns none if the request is accepted.
pub fn refusal(request: Request) -> Refusal? {
  _ = accepted_solution(request) catch reason { return reason }
  none
}

test "a gap of exactly the minimum is enough, and any less isn't" {
  hexagon: Diameters = [9.8, 9.8, 9.8, 9.8, 9.8, 9.8]
  expect planned(hexagon, 10, 360, 0.2).gap == 0.2
  expect planned(hexagon, 10, 360, 0.200001) fails Refusal.thin_gap(Shortfall {
    metal: 0.2,
    missing: 0.000001,
  })
}

test "stones may touch if the minimum is 0, but not overlap" {
  expect planned([10, 10], 10, 60, 0).gap == 0
  expect planned([12, 12], 10, 60, 0) fails Refusal.thin_gap(Shortfall { metal: -2, missing: 2 })
}

test "a shortfall is rounded up" {
  // The gap is 0.1999 mm.
  expect planned([9.8001, 9.8001], 10, 60, 0.2) fails Refusal.thin_gap(Shortfall {
    metal: 0.199,
    missing: 0.001,
  })
}

test "where no gap fills the arc, the shortfall is the least that it could be" {
  expect planned([1, 1, 9], 10, 5, 0.2) fails Refusal.crowded(Shortfall { metal: -1, missing: 1.2 })

  // These overlap even from opposite sides of the circle.
  expect planned([21, 21], 10, 270, 0.2) fails Refusal.crowded(Shortfall {
    metal: -1,
    missing: 1.2,
  })
}

test "a bound on the gap isn't rounded" {
  expect planned([27.312, 28.803], 7.1873, 270, 0.25) fails Refusal.crowded(Shortfall {
    metal: -13.6829,
    missing: 13.9329,
  })
}

test "neighbors can't be more than half the circle apart" {
  expect planned([2, 2], 10, 270, 0.2) fails Refusal.sparse
}

test "the two ends of an arc need metal between them too" {
  // The ends are 60° apart the short way, so their centers are 10 mm apart.
  expect planned([9.8, 2, 9.8], 10, 300, 0.2).seats.size == 3
  expect planned([9.9, 2, 9.9], 10, 300, 0.2) fails Refusal.thin_wall(ThinWall {
    stone: 0,
    other: 2,
    shortfall: Shortfall { metal: 0.1, missing: 0.1 },
  })
}

test "two large stones can't overlap past a tiny one" {
  // Each gap is 0.076 mm.
  expect planned([10.1, 0.1, 10.1], 10, 60, 0.05) fails Refusal.thin_wall(ThinWall {
    stone: 0,
    other: 2,
    shortfall: Shortfall { metal: -0.1, missing: 0.15 },
  })
}

test "a wall between stones that aren't neighbors may be just enough, and no less" {
  // Stones 2 and 4 have 0.523337 mm between them, but less if their angles have three places.
  stones: Diameters = [1.5, 8.5, 0.6, 9.2, 2.9]
  expect planned(stones, 5.7, 240, each(0.5233, 0.523337)).seats.size == 5
  expect planned(stones, 5.7, 240, 0.523338) fails Refusal.thin_wall(ThinWall {
    stone: 1,
    other: 3,
    shortfall: Shortfall { metal: 0.523, missing: 0.000338 },
  })
}

type Tenths = Int where 10 <= it <= 40
type Stones = List<Tenths> where 6 <= it.size <= 14
type RingArc = Int where 240 <= it <= 360

test "the minimum can be raised right up to the gap, and no further" (
  stones: Stones,
  arc: RingArc,
) {
  diameters: Diameters = stones.map(tenths => Mm.units(tenths * 100_000))

  // Stop short of 360°, or close the circle, so that the ends' wall isn't the thinnest.
  span: Arc = if arc > 270 { 360 } else { Degrees(arc) }
  gap = solver.solve(ring(diameters, 14, span, 0)).gap
  expect planned(diameters, 14, span, gap).seats.size == stones.size
  expect planned(diameters, 14, span, gap + 0.000001) fails Refusal.thin_gap(_)
}

type OpenArc = Int where 240 <= it <= 359

test "on an open arc, the minimum can be raised right up to the thinnest wall" (
  stones: Stones,
  arc: OpenArc,
) {
  diameters: Diameters = stones.map(tenths => Mm.units(tenths * 100_000))
  request = ring(diameters, 14, Degrees(arc), 0)
  wall = walls.thinnest(solved_stones(request, solver.solve(request))).metal
  expect plan(Request { ..request, min_metal: max(wall + 0.000001, 0) }) fails Refusal(
    :thin_gap(_) | :thin_wall(_)
  )
  if wall >= 0 {
    seats = plan(Request { ..request, min_metal: wall }).seats
    expect seats[seats.size - 1].angle == request.arc
  }
}

test "a request is judged the same without its marks" (request: Request) {
  _ = plan(request) catch reason {
    expect refusal(request) == reason and not accepts(request)
    return
  }

  expect refusal(request) is none and accepts(request)
}

test "a wall is only worse than a thin gap if it reads as less" {
  // The centers make a hexagon with sides of 10 mm, and the gap is 0.1005 mm.
  request = ring(List.filled(6, 9.8995), 10, 300, 0.2)
  expect worse_wall(request) is none

  // The ends have 0.1002 mm between them, and then 0.0999 mm.
  expect worse_wall(Request { ..request, arc: 300.002 }) is none
  expect worse_wall(Request { ..request, arc: 300.004 })
    == ThinWall { stone: 0, other: 5, shortfall: Shortfall { metal: 0.099, missing: 0.101 } }
}

test "a worse wall can be between any two stones of a full circle" {
  // The centers make a square, so the large stones are opposite each other.
  first: Size = each(0, 1)
  diameters: Diameters = if first == 0 { [21, 7, 21, 7] } else { [7, 21, 7, 21] }
  expect worse_wall(ring(diameters, 10, 360, 0.2))
    == ThinWall { stone: first, other: first + 2, shortfall: Shortfall { metal: -1, missing: 1.2 } }
}

test "no wall is worse if all of them are gaps, or if the refusal isn't for a thin gap" {
  request = each(
    ring([12, 12], 10, 60, 0.2),
    ring([7, 3, 11], 5, 360, 2),
    ring([10.5, 2, 10.5], 10, 300, 0.2),
    ring([9, 1, 1, 9], 10, 5, 0.2),
    ring([1, 5, 10], 4, 359, 0.5),
  )
  expect not accepts(request) and worse_wall(request) is none
}
