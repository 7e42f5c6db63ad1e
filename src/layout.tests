import ./helpers { planned }

test "a full circle has a distance from the last stone back to the first" {
  expect planned([7, 3, 11], 5, 360, 0.2) == Layout {
    gap: 1,
    seats: [
      Seat { diameter: 7, angle: 0, along: 0, to_next: 6 },
      Seat { diameter: 3, angle: 73.74, along: 6.435, to_next: 8 },
      Seat { diameter: 11, angle: 180, along: 15.708, to_next: 10 },
    ],
  }
}

test "a partial arc ends at the last stone" {
  expect planned([2, 4], 10, 60, 0.2) == Layout {
    gap: 7,
    seats: [
      Seat { diameter: 2, angle: 0, along: 0, to_next: 10 },
      Seat { diameter: 4, angle: 60, along: 10.472, to_next: none },
    ],
  }
}

// Generated requests reach the ends of every range, far from any real ring.
test "any request is either refused, or filled from 0 to the end of its arc" (request: Request) {
  layout = plan(request) catch _ { return }
  angles = layout.seats.map(seat => seat.angle)
  expect angles[0] == 0 and angles.is_sorted()

  last = angles[angles.size - 1]
  if request.is_full_circle() {
    expect last < 360
  } else {
    expect (last - request.arc).abs() <= 0.0005
  }
}

test "a surface scales the distances, and leaves the gap and the angles" {
  expect planned([7, 3, 11], 5, 360, 0.2, surface: 10) == Layout {
    gap: 1,
    seats: [
      Seat { diameter: 7, angle: 0, along: 0, to_next: 12 },
      Seat { diameter: 3, angle: 73.74, along: 12.87, to_next: 16 },
      Seat { diameter: 11, angle: 180, along: 31.416, to_next: 20 },
    ],
    surface: 10,
  }
}

test "any surface gives the same gap, angles or refusal" (request: Request, drawn: Surface) {
  surface: Surface = each(drawn, 1, 1_000_000)
  plain = plan(request) catch reason {
    _ = plan(request, surface) catch same {
      expect same == reason
      return
    }

    panic("a surface got a refused request its layout")
  }

  on_surface = plan(request, surface)
  expect on_surface.gap == plain.gap
  expect on_surface.seats.map(seat => seat.angle) == plain.seats.map(seat => seat.angle)
}

test "a surface on the circle of centers gives the same marks as none" (request: Request) {
  surface = Surface.of(request.radius) else return
  plain = plan(request) catch _ { return }
  expect plan(request, surface).seats == plain.seats
}
