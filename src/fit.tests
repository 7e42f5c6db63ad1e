import ./helpers { ring }
import ./layout
import ./request { Diameters, Thickness }

fn radius_for(diameters: Diameters, arc: Degrees, min_metal: Thickness) -> FittedRadius? {
  smallest_radius(StoneSet { diameters, min_metal }, arc)
}

fn arc_for(diameters: Diameters, radius: Length, min_metal: Thickness) -> FittedArc? {
  shortest_arc(StoneSet { diameters, min_metal }, radius)
}

test "a radius that leaves exactly the minimum is enough" {
  hexagon: Diameters = List.filled(6, 9.8)
  expect radius_for(hexagon, 360, 0.2) == 10
  expect radius_for(hexagon, 360, 0.200001) == 10.01
}

test "the radius leaves room between stones that aren't neighbors" {
  // The outer stones are 60° apart either way, so their centers are one radius apart.
  expect radius_for([9.8, 2, 9.8], 300, 0.2) == 10
  expect radius_for([9.8, 0.01, 9.8], 60, 0.05) == 9.85
}

test "the radius is large enough to keep neighbors within 180°" {
  // The gap is 1 mm when these make a 6-8-10 triangle, which has two of them opposite each other.
  expect judge.refusal(ring([7, 3, 11], 4.99, 360, 0)) == :sparse
  expect radius_for([7, 3, 11], 360, 0) == 5
}

test "radii run from 0.01 mm to 1,000,000 mm" {
  expect radius_for([0.001, 0.001], 360, 0) == 0.01
  expect radius_for([1_000_000, 1_000_000], 60, 0) == 1_000_000
  expect radius_for([1_000_000, 1_000_000], 60, 0.000001) == none
}

test "no radius lets two stones fill more than half the circle" {
  expect radius_for([2, 2], 270, 0.2) == none
}

test "an arc that leaves exactly the minimum is enough" {
  expect arc_for([9.8, 9.8], 10, 0.2) == 60
  expect arc_for([9.8, 9.8], 10, 0.200001) == 60.1
}

test "the arc leaves room between two large stones with a tiny one between them" {
  expect arc_for([9.95, 0.01, 9.95], 10, 0.05) == 60
}

test "an arc is found even if it's the only one" {
  // Any shorter arc thins the gap, and any longer one is past 180°, or thins the ends' wall.
  expect arc_for([19.8, 19.8], 10, 0.2) == 180
  expect arc_for(List.filled(6, 9.8), 10, 0.2) == 300
  expect arc_for(List.filled(6, 9.8), 10, 0.200001) == none
}

test "arcs run from 0.1° to 359.9°" {
  expect arc_for([1, 1], 1000, 0) == 0.1

  // At 359.8° the stones overlap by 0.000008 mm, and at 359.9° the gap is 0.00002 mm.
  expect arc_for([0.05, 199.94994, 0.05], 50, 0.000016) == 359.9
}

test "the offered arc is the nearest, even to one that's between two steps" {
  // These are accepted from 60° to 180°.
  pair = ring([9.8, 9.8], 10, 90, 0.2)
  expect offers(Request { ..pair, arc: each(0.000001, 59.9, 59.999) }).arc == 60
  expect offers(Request { ..pair, arc: each(180.001, 180.1, 359.999999) }).arc == 180

  hexagon = Request { ..pair, diameters: List.filled(6, 9.8), arc: each(299.99, 300.01) }
  expect offers(hexagon).arc == 300
}

test "the smallest radius is found where rounding refuses a wall at some larger ones" {
  diameters: Diameters = [0.0352, 0.0321, 0.0399, 0.0215, 0.0092, 0.0052]
  request = ring(diameters, 452_103.36, 0.000015575, 0)
  expect judge.refusal(request) is some(:thin_wall(_))
  expect radius_for(diameters, request.arc, 0) == 452_103.32
}

test "the smallest radius is found where rounding puts some larger ones past 180°" {
  diameters: Diameters = [0.127, 212_060.78, 0.127039]
  request = ring(diameters, 187_695.39, 359.998832, 0)
  expect judge.refusal(request) == :sparse
  expect radius_for(diameters, request.arc, 0) == 187_695.27
}

fn gets_layout(request: Request) -> Bool {
  _ = layout.plan(request) catch _ { return false }
  true
}

// A few stones of very different sizes on a small circle meet every kind of refusal.
type Tenths = Int where 1 <= it <= 80
type Stones = List<Tenths> where 2 <= it.size <= 6
type SmallRadius = Int where 2 <= it <= 9
type Hundredths = Int where 1 <= it <= 36_000
type MetalTenths = Int where 0 <= it <= 5
data SmallRing { stones: Stones, radius: SmallRadius, arc: Hundredths, min_metal: MetalTenths }

fn SmallRing.request(self) -> Request {
  Request {
    diameters: @stones.map(tenths => Mm.units(tenths * 100_000)),
    radius: Mm(@radius),
    arc: Degrees.units(@arc * 10_000_000_000),
    min_metal: Mm.units(@min_metal * 100_000),
  }
}

test "the arcs that are found are those that trying every arc gives" (drawn: SmallRing) {
  request = drawn.request()
  set = request.stone_set()
  arcs = List.filled_by(3599, i => FittedArc.units(i + 1))
  accepted = arcs.filter(arc => judge.accepts(with_arc(set, request.radius, arc)))
  expect shortest_arc(set, request.radius) == accepted.first()

  if request.is_full_circle() or gets_layout(request) { return }
  expect offers(request).arc == accepted.min_by(arc => (arc.units * 10 - drawn.arc).abs())
}

test "the radius that's found is the one that trying every radius gives" (drawn: SmallRing) {
  request = Request { ..drawn.request(), arc: each(drawn.request().arc, 360) }
  set = request.stone_set()
  radii = List.filled_by(2000, i => FittedRadius.units(i + 1))
  found = smallest_radius(set, request.arc)
  match radii.first_where(radius => judge.accepts(with_radius(set, radius, request.arc))) {
    some(radius) => expect found == radius
    none => expect found is not some(radius) or radius > 20
  }
}

// Generated requests reach the ends of every range, far from any real ring.
test "a size that's found gets a layout, and one step less doesn't" (request: Request) {
  set = request.stone_set()
  if shortest_arc(set, request.radius) is some(arc) {
    expect gets_layout(with_arc(set, request.radius, arc))
    expect arc == 0.1 or not gets_layout(with_arc(set, request.radius, arc - 0.1))
  }

  match smallest_radius(set, request.arc) {
    some(radius) => {
      expect gets_layout(with_radius(set, radius, request.arc))
      expect radius == 0.01 or not gets_layout(with_radius(set, radius - 0.01, request.arc))
    }
    none => expect not gets_layout(Request { ..request, radius: 1_000_000 })
  }
}
