// What the jeweler asks for. The numbers are exact decimals, so that a gap of just the minimum
// compares as equal to it.

pub type Mm = Decimal(6)
pub type Degrees = Decimal(12)

// From one mark to another, in mm. It's finer than an Mm, because walking dividers adds up its
// errors, and marking a small surface magnifies them.
pub type Distance = Decimal(12)

// Lengths end at a kilometer, which is about as far as floats can still resolve an Mm.
pub type Length = Mm where 0 < it <= 1_000_000
pub type Thickness = Mm where 0 <= it <= 1_000_000
pub type Surface = Mm where 1 <= it <= 1_000_000  // the radius of the band where it's marked
pub type Arc = Degrees where 0 < it <= 360

// A length is rounded to this many places for printing, unless it needs more.
pub const length_places = 3

// Returns the nearest Mm to a length that was worked out in floats.
pub fn nearest_mm(length: F64) -> Mm {
  claim if length.abs() <= 1e7 { (F64(result.units) - length * 1e6).abs() <= 0.51 }

  units = (length * 1e6).round().to_int() else panic("a length is a few kilometers at most")
  Mm.units(units)
}

pub fn as_distance<D: Decimal>(length: D) -> Distance {
  Distance.from_decimal(length, :half_even) else panic("a distance is a few kilometers at most")
}

// It takes two stones to have a gap.
pub type Diameters = List<Length> where it.size >= 2

// The surface isn't part of this, so that it can't affect the gap, an angle, a fit or a refusal.
pub data Request {
  diameters: Diameters,
  radius: Length,  // of the circle that the centers lie on
  arc: Arc,        // from the first stone's center to the last one's, unless it's 360
  min_metal: Thickness,
}

// The stones and the metal to leave between them: all of a request but its two sizes.
pub data StoneSet { diameters: Diameters, min_metal: Thickness }

pub fn StoneSet.request(self, radius: Length, arc: Arc) -> Request {
  Request { diameters: @diameters, radius, arc, min_metal: @min_metal }
}

pub fn Request.stone_set(self) -> StoneSet {
  claim result.request(@radius, @arc) == self

  StoneSet { diameters: @diameters, min_metal: @min_metal }
}

pub fn Request.is_full_circle(self) -> Bool { @arc == 360 }

// With no surface, the marks are on the circle of centers.
pub fn Request.marked_radius(self, surface: Surface?) -> Length {
  if surface is some(radius) { radius } else { @radius }
}

// Gap i follows stone i. In a full circle, the last gap leads back to the first stone.
pub fn Request.gap_count(self) -> Size {
  if @is_full_circle() { @diameters.size } else { @diameters.size - 1 }
}

pub fn Request.next_stone(self, stone: Size) -> Size { (stone + 1) % @diameters.size }

// Returns the diameters on both sides of a gap, added up. Half of that is the pair's reach, which
// is how far apart their centers are when they touch.
pub fn Request.pair_width(self, gap: Size) -> Mm {
  Mm(@diameters[gap]) + @diameters[@next_stone(gap)]
}
