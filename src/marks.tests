import ./helpers { planned, ring }
import ./judge { Refusal, Shortfall, ThinWall }
import ./layout { plan }
import ./request { Arc, Diameters, Surface }

test "the gap gets the fewest places that don't take it below the minimum" {
  // The gap is 0.203412 mm.
  stones: Diameters = [9.796588, 9.796588]
  expect planned(stones, 10, 60, 0.203).gap == 0.203
  expect planned(stones, 10, 60, each(0.203001, 0.2034)).gap == 0.2034
  expect planned(stones, 10, 60, 0.203401).gap == 0.20341
  expect planned(stones, 10, 60, 0.203412).gap == 0.203412
}

test "angles get more places where rounding them would thin a wall below the minimum" {
  expect planned([7, 3, 11], 5, 360, 0.999).seats[1].angle == 73.74
  expect planned([7, 3, 11], 5, 360, 1).seats[1].angle == 73.7398
}

test "angles get more places on a large circle" {
  expect planned([700_000, 300_000, 900_000], 1_000_000, 360, 0).seats.size == 3

  // Chords of nearly 180° hide a coarse angle from the gaps, but not from the wall between the
  // ends.
  expect planned([107.946, 124.717, 108.828], 1304.0885, 352.6235, 100) fails Refusal.thin_wall(
    ThinWall { stone: 0, other: 2, shortfall: Shortfall { metal: 59.39, missing: 40.61 } }
  )
  expect planned([2, 2, 2, 2], 5000, 100, 0.2).seats[1].angle == 33.333333
}

test "marks by distance keep three places, if they take no more than 0.001 mm off the minimum" {
  // By these, stones 4 and 5 have 0.2488 mm between them.
  seats = planned([2, 1.7, 3.2, 3.5, 2.7, 1.9, 2.2], 10.6, 90, 0.249).seats
  expect seats.map(seat => seat.along) == [0, 2.103, 4.81, 8.427, 11.791, 14.346, 16.65]
  expect seats.filter_map(seat => seat.to_next) == [2.1, 2.7, 3.6, 3.35, 2.55, 2.3]
}

test "distances along the circle keep the minimum where two of them are almost ties" {
  // The seats are at 1.0014996 and 2.0025002 mm. Marks at 1.002 and 2.002 would leave 0.199 mm.
  stones: Diameters = [0.801998, 0.801, 0.801]
  arc: Arc = 0.00011473481
  expect planned(stones, 1_000_000, arc, each(0.2, 0.200001)).seats.map(seat => seat.along)
    == [0, 1.001, 2.003]
}

test "a distance on a surface is the nearest, even if it's almost a tie" {
  // The arc is 10.4734995 mm long.
  expect planned([2, 4], 10, 30.004366, 0.2, surface: 20).seats[1].along == 10.473
}

fn pair_apart(radians: F64, surface: Surface?) -> List<Seat> {
  arc = Degrees.from_float(radians.to_degrees(), :half_even) else panic("it's at most 180°")
  planned([1, 1], 10, arc, 0, surface).seats
}

// In thousandths of a millimeter, and well within the width of a circle of radius 10.
type Mark = Int where 3000 <= it < 19_000

test "every distance is the nearest, on either side of a tie" (below: Mark) {
  surface: Surface? = each(none, 10, 12)
  radius = F64(surface else 10)
  (offset, nearest) = each((-1.1e-9, below), (1.1e-9, below + 1))
  length = (F64(below) + 0.5) / 1000.0 + offset
  expected = Distance.units(nearest * 1_000_000_000)
  expect pair_apart(length / radius, surface)[1].along == expected
  expect pair_apart(2.0 * (length / (2.0 * radius)).asin(), surface)[0].to_next == expected
}

test "the distance to the next seat gets more places where dividers would thin the last wall" {
  // The chord is 7.653669 mm, and 7 chords of 7.654 mm leave 0.2513 mm to close the circle.
  stones: Diameters = List.filled(8, 7.4)
  expect planned(stones, 10, 360, 0.2523).seats.all(seat => seat.to_next == 7.654)
  expect planned(stones, 10, 360, 0.2524).seats.all(seat => seat.to_next == 7.6536)
}

test "the distance to the next seat gets more places where dividers would miss the last seat" {
  // The chord is 2.090569 mm, and 29 chords of 2.091 mm would go 0.013 mm too far.
  seats = planned(List.filled(30, 1.8), 10, 360, each(0, 0.279, 0.28)).seats
  expect seats.all(seat => seat.to_next == 2.0905)
}

test "walking dividers around a circle closes it with the same gap as the others" {
  request = ring(List.filled(30, 1.8), 10, 360, 0.2)
  stones = walls.set_by_dividers(request, 10, plan(request).seats.map(seat => seat.to_next))
  closing_gap = walls.metal_between(stones[29], stones[0])
  expect (closing_gap - walls.metal_between(stones[0], stones[1])).abs() <= 0.01
}

test "a chord of nearly 180° lands at the end of the arc" {
  // The arc is 25.212 mm long.
  chord = planned([4.3, 2], 8.07, 179, 0.2).seats[0].to_next else panic("there's a next seat")
  expect (16.14 * (F64(chord) / 16.14).asin() - 25.212).abs() <= 0.005
}

test "two chords of all but 180° land on their seats, on a circle that's a meter across" {
  expect planned([0.000001, 1, 0.000001], each(499.999999, 500), 359.999999, 0).seats.size == 3
}

test "a larger circle gets every place, even if that's too few for dividers to cross 180°" {
  expect planned([3, 3], 999_999.9997, 360, 0.2).seats[0].to_next == 1_999_999.999399999
}

test "dividers keep the minimum across nearly 180° of a huge circle" {
  // If its extra places were rounded to the nearest, no number of them would be enough.
  stones: Diameters = [31_490.540457, 182_923.69661, 210_061.122442]
  expect planned(stones, 140_640.338785, 360, 84_788.268043).seats.size == 3
}

test "a small surface gets more places only where its rounding would thin a wall" {
  // The gap is 0.2 mm. Three places are 0.0004 mm short, which is 0.002 mm at the centers.
  expect planned([9.8, 9.8], 10, 60, 0.2, surface: 2.00041).seats[0].to_next == 2.0004
  expect planned([9.8, 9.8], 10, 60, 0.2, surface: 2).seats[1].along == 2.0944

  // This minimum leaves that much to spare.
  expect planned([9.8, 9.8], 10, 60, 0.198, surface: 2.00041).seats[0].to_next == 2
  expect planned([9.8, 9.8], 10, 60, 0.198, surface: 2).seats[1].along == 2.094
}

test "a small surface gets more places where its rounding would make the gaps unequal" {
  // Three places would take about 0.036 mm off a gap, and four over 0.005 mm.
  seats = planned([2, 2, 2], 100, 6, 0, surface: 1).seats
  expect seats.map(seat => seat.along) == [0, 0.05236, 0.10472]
  expect seats.filter_map(seat => seat.to_next) == [0.05235, 0.05235]
}

test "a long run of chords keeps the minimum, on a surface that's a millionth of the circle" {
  // The end stones just touch. Rounding every chord down would overlap them by over 0.001 mm.
  var diameters: List<Length> = List.filled(3002, 1)
  diameters[0] = 900_000
  diameters[3001] = 900_000
  request = ring(diameters, 900_000, 60, 0)
  stones = walls.set_by_dividers(request, 1, plan(request, 1).seats.map(seat => seat.to_next))
  expect walls.metal_between(stones[0], stones[3001]) >= -0.001
}
