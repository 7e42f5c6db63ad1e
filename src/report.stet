// Words a layout or a refusal. Nothing is rounded here, so the numbers that are printed are the
// ones that were checked.
import unicode
import ./layout { Layout, Refusal, Shortfall }
import ./request { Mm, Request }

const min_places = 3

// Writes exact decimals, all with the fewest places that lose no digit, and at least `min_places`.
fn column(numbers: [Text]) -> List<Text> {
  parts = numbers.map(number => {
    trimmed = number.without_trailing_zeros()
    (whole, fraction) = trimmed.cut('.')
    (Text(whole), Text(fraction else ""))
  })

  var places = min_places
  for (_, fraction) in parts { places = max(places, fraction.size) }
  parts.map(((whole, fraction)) => "{whole}.{fraction.pad_end(places, '0')}")
}

fn mm(length: Mm) -> Text { "{column([length.text()])[0]} mm" }

fn heading(request: Request, layout: Layout) -> Text {
  span = if request.is_full_circle() {
    "around a full circle"
  } else {
    "over {request.arc.text().without_trailing_zeros()}° (first center to last)"
  }

  """
    {layout.seats.size} stones {span}, at a radius of {mm(request.radius)}
    Gap: {mm(layout.gap)} (minimum {mm(request.min_metal)})
    """
}

fn seat_table(layout: Layout) -> Text {
  diameters = column(layout.seats.map(seat => seat.diameter.text()))
  angles = column(layout.seats.map(seat => seat.angle.text()))
  alongs = column(layout.seats.map(seat => seat.along.text()))
  chords = column(layout.seats.filter_map(seat => seat.to_next?.text()))

  var rows: List<List<Text>> = [["Stone", "Diameter", "Angle", "Along", "To next"]]
  for i in 0..layout.seats.size {
    // The last stone of a partial arc has no next one.
    rows.push(["{i + 1}", diameters[i], angles[i], alongs[i], chords.get(i) else "-"])
  }

  unicode.format_table(rows, [:right, :right, :right, :right, :right])
}

pub fn describe_layout(request: Request, layout: Layout) -> Text {
  closing = if request.is_full_circle() { ", and from the last to stone 1" } else { "" }
  """
    {heading(request, layout)}

    {seat_table(layout)}
    Angles are in degrees, and lengths in mm.
    Along: around the circle of centers, from the center of stone 1.
    To next: straight from center to center{closing}.

    """
}

fn falls_short(request: Request, shortfall: Shortfall, bound: Str = "") -> Text {
  overlap = if shortfall.metal < 0 { " (the stones overlap)" } else { "" }
  "{mm(shortfall.metal)}{overlap}, which is {bound}{mm(shortfall.missing)} short of the "
    + "{mm(request.min_metal)} minimum"
}

pub fn describe_refusal(request: Request, refusal: Refusal) -> Text {
  match refusal {
    :thin_gap(shortfall) => "the gap would be {falls_short(request, shortfall)}"
    :thin_wall(stone, other, shortfall) => {
      "the metal between stones {stone + 1} and {other + 1} would be "
        + falls_short(request, shortfall)
    }
    :crowded(shortfall) => {
      "the stones don't fit: the gap would be at most "
        + falls_short(request, shortfall, "at least ")
    }
    :sparse => {
      "these stones can't fill the arc with equal gaps unless two neighbors are more than 180° "
        + "apart, so add a stone or shorten the arc"
    }
  }
}
