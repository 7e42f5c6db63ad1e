// Words a layout or a refusal. Nothing is rounded here, so the numbers that are printed are the
// ones that were checked.
import system
import unicode
import ./fit { Offers }
import ./judge { Refusal, Shortfall, ThinWall }
import ./layout { Layout }
import ./request { Mm, Request }

const min_places = 3

// The text is all of the number's digits, less some zeros after its third place.
spec fn spells<D: Decimal>(text: [u8], number: D) -> Bool {
  digits = fixed_point_text(number.units, D.places)
  dropped = digits.size - text.size
  0 <= dropped <= D.places - 3 and digits == text + repeated_byte('0', dropped)
}

spec fn ends_in_zeros(text: [u8], count: Int) -> Bool {
  0 <= count <= text.size and every i in text.size - count..text.size { text[i] == '0' }
}

fn without_zeros(text: Str, count: Size) -> Text {
  claim if ends_in_zeros(text, count) { text == result + repeated_byte('0', count) }
  claim result.size == text.size - count

  Text(text[..text.size - count])
}

// Counts the zeros at the end of the text, up to `limit`.
fn trailing_zeros(text: Str, limit: Size) -> Size {
  claim result <= limit and ends_in_zeros(text, result)

  var count = 0
  while count < limit and count < text.size and text[text.size - 1 - count] == '0' { count += 1 }
  count
}

// Writes exact decimals, all with the fewest places that lose no digit, and at least `min_places`.
fn column<D: Decimal>(numbers: [D]) -> List<Text> {
  claim result.size == numbers.size
  claim every i, text in result { spells(text, numbers[i]) }

  texts = numbers.map(number => number.text())
  var spare: Size = D.places - min_places
  for at, text in texts {
    invariant spare <= D.places - 3
    invariant every done in texts[..at] { ends_in_zeros(done, spare) }

    spare = trailing_zeros(text, spare)
  }

  texts.map(text => without_zeros(text, spare))
}

fn figure(length: Mm) -> Text {
  claim spells(result, length)

  column([length])[0]
}

fn heading(request: Request, layout: Layout) -> Text {
  claim result.ends_with(
    ", at a radius of {figure(request.radius)} mm\nGap: {figure(layout.gap)} mm (minimum {figure(request.min_metal)} mm)"
  )
  claim if request.arc == 360 {
    result.starts_with("{layout.seats.size} stones around a full circle,")
  } else {
    result.starts_with(
      "{layout.seats.size} stones over {request.arc.text().without_trailing_zeros()}°"
    )
  }

  span = if request.is_full_circle() {
    "around a full circle"
  } else {
    "over {request.arc.text().without_trailing_zeros()}° (first center to last)"
  }

  """
    {layout.seats.size} stones {span}, at a radius of {figure(request.radius)} mm
    Gap: {figure(layout.gap)} mm (minimum {figure(request.min_metal)} mm)
    """
}

fn seat_rows(layout: Layout) -> List<List<Text>> {
  claim result.size == layout.seats.size + 1
  claim result[0] == ["Stone", "Diameter", "Angle", "Along", "To next"]
  claim every i, seat in layout.seats {
    result[i + 1] is [number, diameter, angle, along, to_next]
      and number == signed_decimal(i + 1)
      and spells(diameter, Mm(seat.diameter))
      and spells(angle, seat.angle)
      and spells(along, seat.along)
      and if seat.to_next is some(chord) { spells(to_next, chord) } else { to_next == "-" }
  }

  diameters = column(layout.seats.map(seat => Mm(seat.diameter)))
  angles = column(layout.seats.map(seat => seat.angle))
  alongs = column(layout.seats.map(seat => seat.along))
  to_nexts = column(layout.seats.map(seat => seat.to_next else 0))

  var rows: List<List<Text>> = [["Stone", "Diameter", "Angle", "Along", "To next"]]
  for i, seat in layout.seats {
    // The last stone of a partial arc has no next one.
    to_next = if seat.to_next is none { "-" } else { to_nexts[i] }
    rows.push(["{i + 1}", diameters[i], angles[i], alongs[i], to_next])
  }

  rows
}

fn seat_table(layout: Layout) -> Text {
  claim result == unicode.format_table(seat_rows(layout), [:right, :right, :right, :right, :right])

  unicode.format_table(seat_rows(layout), [:right, :right, :right, :right, :right])
}

// Says where the distances are measured.
fn distance_key(request: Request, layout: Layout) -> Text {
  closing = if request.is_full_circle() { ", and from the last to stone 1" } else { "" }
  if layout.surface is some(radius) {
    """
      Along: around the surface, at a radius of {figure(radius)} mm, from the mark of stone 1.
      To next: straight from mark to mark on that surface{closing}.
      """
  } else {
    """
      Along: around the circle of centers, from the center of stone 1.
      To next: straight from center to center{closing}.
      """
  }
}

pub fn describe_layout(request: Request, layout: Layout) -> Text {
  claim result.starts_with("{heading(request, layout)}\n\n{seat_table(layout)}\n")

  """
    {heading(request, layout)}

    {seat_table(layout)}
    Angles are in degrees, and lengths in mm.
    {distance_key(request, layout)}

    """
}

fn falls_short(request: Request, shortfall: Shortfall, bound: Str = "") -> Text {
  overlap = if shortfall.metal < 0 { " (the stones overlap)" } else { "" }
  "{figure(shortfall.metal)} mm{overlap}, which is {bound}{figure(shortfall.missing)} mm short of the "
    + "{figure(request.min_metal)} mm minimum"
}

fn describe_wall(request: Request, wall: ThinWall) -> Text {
  claim result.starts_with(
    "the metal between stones {wall.stone + 1} and {wall.other + 1} would be {figure(wall.shortfall.metal)} mm"
  )
  claim result.ends_with(
    ", which is {figure(wall.shortfall.missing)} mm short of the {figure(request.min_metal)} mm minimum"
  )

  "the metal between stones {wall.stone + 1} and {wall.other + 1} would be "
    + falls_short(request, wall.shortfall)
}

fn describe_refusal(request: Request, refusal: Refusal) -> Text {
  // It starts with the metal that there would be,
  claim match refusal {
    :thin_gap(short) => result.starts_with("the gap would be {figure(short.metal)} mm")
    :thin_wall(ThinWall { stone, other, shortfall: short }) => result.starts_with(
      "the metal between stones {stone + 1} and {other + 1} would be {figure(short.metal)} mm"
    )
    :crowded(short) =>
      result.starts_with("the stones don't fit: the gap would be at most {figure(short.metal)} mm")
    :sparse => result.starts_with("these stones can't fill the arc")
  }

  // and ends with what's wrong. A way out is left to the offers, which are known to be accepted.
  claim match refusal {
    :thin_gap(short) | :thin_wall(ThinWall { shortfall: short, .. }) => result.ends_with(
      ", which is {figure(short.missing)} mm short of the {figure(request.min_metal)} mm minimum"
    )
    :crowded(short) => result.ends_with(
      ", which is at least {figure(short.missing)} mm short of the {figure(request.min_metal)} mm minimum"
    )
    :sparse => result.ends_with("more than 180° apart")
  }

  match refusal {
    :thin_gap(shortfall) => "the gap would be {falls_short(request, shortfall)}"
    :thin_wall(wall) => describe_wall(request, wall)
    :crowded(shortfall) => {
      "the stones don't fit: the gap would be at most "
        + falls_short(request, shortfall, "at least ")
    }
    :sparse => {
      "these stones can't fill the arc with equal gaps unless two neighbors are more than 180° apart"
    }
  }
}

pub const no_radius_line: LogLine =
  "ring-spacer: refused: no radius fits these stones over this arc"

pub fn refusal_line(request: Request, refusal: Refusal) -> LogLine {
  claim Str(result)
    == "ring-spacer: refused: {Str(system.unquoted_line(describe_refusal(request, refusal)))}"

  "ring-spacer: refused: {system.unquoted_line(describe_refusal(request, refusal))}"
}

pub fn worse_wall_line(request: Request, wall: ThinWall) -> LogLine {
  claim Str(result)
    == "ring-spacer: also, {Str(system.unquoted_line(describe_wall(request, wall)))}"

  "ring-spacer: also, {system.unquoted_line(describe_wall(request, wall))}"
}

pub fn offer_lines(offers: Offers) -> List<LogLine> {
  words: List<Text> = match (offers.arc, offers.radius) {
    (some(arc), some(radius)) => ["try --arc {arc}", "or try --radius {radius}"]
    (some(arc), none) => ["try --arc {arc}"]
    (none, some(radius)) => ["try --radius {radius}"]
    (none, none) => []
  }

  words.map(offer => "ring-spacer: {system.unquoted_line(offer)}")
}
