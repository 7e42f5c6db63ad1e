// Each expected answer here comes from a figure whose sides are known without solving anything.
import ./helpers { ring }
import ./request { Arc, Diameters, Length }

fn solved(diameters: Diameters, radius: Length, arc: Arc) -> Solution {
  solve(ring(diameters, radius, arc, 0))
}

fn Solution.matches(self, gap: Mm, angles: [F64]) -> Bool {
  @gap == gap
    and @angles.size == angles.size
    and every i in 0..angles.size { @angles[i].is_near(angles[i], 1e-9) }
}

test "six equal stones make a hexagon, whose side is the radius" {
  expect solved([3, 3, 3, 3, 3, 3], 10, 360).matches(7.0, [0.0, 60.0, 120.0, 180.0, 240.0, 300.0])
}

test "a partial arc runs from the first center to the last" {
  expect solved([3, 3, 3], 10, 120).matches(7.0, [0.0, 60.0, 120.0])
}

test "graduated stones make a 6-8-10 triangle, whose long side closes the circle" {
  corner = 2.0 * F64(0.6).asin().to_degrees()
  expect solved([7, 3, 11], 5, 360).matches(1.0, [0.0, corner, 180.0])
}

test "two stones in a full circle are opposite each other" {
  expect solved([2, 5], 9.1, 360).matches(14.7, [0.0, 180.0])
  expect solved([2, 5], 9.1, 180).matches(14.7, [0.0, 180.0])
}

test "stones that overlap have a negative gap" {
  expect solved([12, 12], 10, 60).matches(-2.0, [0.0, 60.0])
}

test "no gap fills an arc that's too short for the stones, or too long" {
  expect solved([1, 1, 9], 10, 5) fails Unsolvable { cause: :crowded, max_gap: -1.0 }
  expect solved([1, 1, 99], 10, 90) fails Unsolvable { cause: :crowded, max_gap: -30.0 }
  expect solved([2, 2], 10, 181) fails Unsolvable { cause: :sparse, max_gap: 18.0 }
}

test "a bound that falls between two millionths is rounded up, so that it's still a bound" {
  expect solved([1, 1.000001, 9], 10, 5) fails Unsolvable { cause: :crowded, max_gap: -1 }
  expect solved([2, 2.000001], 10, 181) fails Unsolvable { cause: :sparse, max_gap: 18 }
}
