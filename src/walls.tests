// On a circle of radius 10, these are 10 mm apart, with 7 mm of metal between them.
const first = Seat { diameter: 2, angle: 0, along: 0, to_next: 10 }
const second = Seat { diameter: 4, angle: 60, along: 10.472, to_next: none }

test "the check accepts marks that give the gap, to within 0.005 mm" {
  expect leaves_gap(10, first, second, each(6.996, 7, 7.004))
  expect not leaves_gap(10, first, second, each(6.994, 7.006))
}

test "the check notices a slip in any one mark" {
  expect not leaves_gap(10, first, Seat { ..second, angle: 60.05 }, 7)
  expect not leaves_gap(10, first, Seat { ..second, along: 10.48 }, 7)
  expect not leaves_gap(10, Seat { ..first, to_next: 10.006 }, second, 7)
  expect not leaves_gap(10, Seat { ..first, to_next: none }, second, 7)
}

test "the gap that closes a circle is measured the short way" {
  last = Seat { diameter: 4, angle: 300, along: 52.36, to_next: 10 }
  expect leaves_gap(10, last, first, 7)
}
