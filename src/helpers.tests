// What the tests share. The expected words are written out here, and never taken from report.stet.
import server/scenarios { CommandResult }
import ./layout { Layout, plan }
import ./request { Arc, Diameters, Length, Request, Surface, Thickness }

pub fn ring(diameters: Diameters, radius: Length, arc: Arc, min_metal: Thickness) -> Request {
  Request { diameters, radius, arc, min_metal }
}

pub fn planned(
  diameters: Diameters,
  radius: Length,
  arc: Arc,
  min_metal: Thickness,
  surface: Surface? = none,
) -> Layout {
  plan(ring(diameters, radius, arc, min_metal), surface)
}

// `marks` runs from the heading to the last stone's row. `surface` is its radius, as it's printed.
pub fn printed_arc(marks: Str, surface: Str? = none) -> CommandResult {
  CommandResult { stdout: "{marks}\n\n{key(surface)}.\n" }
}

pub fn printed_circle(marks: Str, surface: Str? = none) -> CommandResult {
  CommandResult { stdout: "{marks}\n\n{key(surface)}, and from the last to stone 1.\n" }
}

fn key(surface: Str?) -> Text {
  distances = if surface is some(radius) {
    """
      Along: around the surface, at a radius of {radius} mm, from the mark of stone 1.
      To next: straight from mark to mark on that surface
      """
  } else {
    """
      Along: around the circle of centers, from the center of stone 1.
      To next: straight from center to center
      """
  }

  "Angles are in degrees, and lengths in mm.\n{distances}"
}

pub fn refused(reason: Str, later_lines: [Str] = []) -> CommandResult {
  rest = later_lines.map(line => "ring-spacer: {line}\n").join("")
  CommandResult { exit_code: 1, stderr: "ring-spacer: refused: {reason}\n{rest}" }
}
