import ./helpers { ring }
import ./request { Arc }

// On a circle of radius 10, these are 10 mm apart, with 7 mm of metal between them.
const first = Seat { diameter: 2, angle: 0, along: 0, to_next: 10 }
const second = Seat { diameter: 4, angle: 60, along: 10.472, to_next: none }

test "the check accepts marks that give the gap, to within 0.005 mm" {
  expect leaves_gap(10, 10, first, second, each(6.996, 7, 7.004))
  expect not leaves_gap(10, 10, first, second, each(6.994, 7.006))
}

test "the check notices a slip in any one mark" {
  expect not leaves_gap(10, 10, first, Seat { ..second, angle: 60.05 }, 7)
  expect not leaves_gap(10, 10, first, Seat { ..second, along: 10.48 }, 7)
  expect not leaves_gap(10, 10, Seat { ..first, to_next: 10.006 }, second, 7)
  expect not leaves_gap(10, 10, Seat { ..first, to_next: none }, second, 7)
}

test "the gap that closes a circle is measured the short way" {
  last = Seat { diameter: 4, angle: 300, along: 52.36, to_next: 10 }
  expect leaves_gap(10, 10, last, first, 7)
}

test "the thinnest wall is found, even if it's only a millionth thinner than another" {
  stones = [
    Stone { x: 0.0, y: 0.0, radius: 1.0 },
    Stone { x: 3.0, y: 4.0, radius: 1.0 },
    Stone { x: 4.0, y: 90.0, radius: 1.0 },
    Stone { x: 7.0, y: 1.0, radius: 1.000001 },
  ]
  expect thinnest(stones[..3]) == Wall { stone: 0, other: 1, metal: 3 }
  expect thinnest(stones) == Wall { stone: 1, other: 3, metal: 2.999999 }
}

test "the wall from the last stone to the first is only a gap in a full circle" {
  circle = ring([2, 2, 2, 2], 10, 360, 0)
  stones = set_by_angle(circle, [0, 60, 180, 360])
  expect thinnest_besides_gaps(circle, stones) == Wall { stone: 1, other: 3, metal: 8 }
  expect thinnest_besides_gaps(Request { ..circle, arc: 359 }, stones)
    == Wall { stone: 0, other: 3, metal: -2 }
}

test "each way of marking sets the stones of a 6-8-10 triangle 1 mm apart" {
  request = ring([7, 3, 11], 5, 360, 0)
  stones = each(
    set_by_angle(request, [0, 73.739795, 180]),
    set_by_distance_along(request, 5, [0, 6.435011, 15.707963]),
    set_by_distance_along(request, 10, [0, 12.870022, 31.415927]),
    set_by_dividers(request, 5, [6, 8, none]),
    set_by_dividers(request, 1, [1.2, 1.6, none]),
  )
  expect metal_between(stones[0], stones[1]) == 1
  expect metal_between(stones[1], stones[2]) == 1
  expect metal_between(stones[2], stones[0]) == 1
  expect all_leave(stones, 1) and not all_leave(stones, 1.000001)
}

test "the check notices chords that add up to an unequal closing gap, or to a missed seat" {
  hexagon = ring(List.filled(6, 3), 10, 360, 0)
  angles: List<Degrees> = [0, 60, 120, 180, 240, 300]
  expect dividers_agree(hexagon, 10, angles, List.filled(6, each(9.9992, 10, 10.0008)), 7)

  // These land within 0.005 mm of their seats, and leave 6.996 mm to close the circle.
  expect not dividers_agree(hexagon, 10, angles, List.filled(6, 10.0008), 7.002)

  // An arc has no closing gap, but its last seat is 0.006 mm out.
  arc = Request { ..hexagon, arc: 300 }
  expect not dividers_agree(arc, 10, angles, List.filled(6, each(9.999, 10.001)), 7)
}

// Checks seats at these angles, on a circle of radius 10.
fn fills(arc: Arc, angles: [Degrees]) -> Bool {
  seats = angles.map(angle => Seat { ..first, angle, along: as_distance(arc_length(10, angle)) })
  fills_arc(ring(angles.map(_ => 2), 10, arc, 0), 10, seats)
}

test "the check notices seats that start late, stop short, overrun, turn back or go around twice" {
  expect fills(120, [0, 60, 120]) and fills(360, [0, 120, 240])
  expect not fills(120, [1, 60, 120])
  expect not fills(120, [0, 60, each(119.998, 120.002)])
  expect not fills(120, [0, 80, 40, 120])
  expect not fills(360, [0, 144, 288, 432, 576])
  expect not fills(360, [0, 60, 120])
  expect not fills(270, [0, 270])
}

test "the check notices a distance along the circle that isn't at its angle" {
  request = ring([2, 4], 10, 60, 0)
  expect fills_arc(request, 10, [first, second])
  expect not fills_arc(request, 10, [first, Seat { ..second, along: each(10.47, 52.36) }])
}

test "on a large circle, the check measures the end of the arc in millimeters" {
  request = ring([2, 4], 1000, 60, 0)
  expect fills_arc(request, 1000, [first, Seat { ..second, along: 1047.198 }])
  expect not fills_arc(request, 1000, [first, Seat { ..second, angle: 59.9995, along: 1047.189 }])
}

test "marks on a surface are judged by the gap that they leave between the stones" {
  // The surface is a tenth of the size, so a slip of 0.0006 mm there moves a stone by 0.006 mm.
  (from, to) = (Seat { ..first, to_next: 1 }, Seat { ..second, along: 1.0472 })
  expect leaves_gap(10, 1, from, to, 7)
  expect not leaves_gap(10, 1, Seat { ..from, to_next: 1.0006 }, to, 7)
  expect not leaves_gap(10, 1, from, Seat { ..to, along: 1.0478 }, 7)
}

test "Angle and Along are compared on the smaller of the two circles" {
  request = ring([2, 4], 10, 60, 0)
  expect fills_arc(request, 1, [first, Seat { ..second, along: 1.048 }])
  expect not fills_arc(request, 1, [first, Seat { ..second, along: each(1.046, 1.049, 10.472) }])
  expect fills_arc(request, 100, [first, Seat { ..second, along: 104.729 }])
  expect not fills_arc(request, 100, [first, Seat { ..second, along: each(104.709, 104.73) }])
}
