// ring-spacer --radius MM [--arc DEGREES] --min-metal MM DIAMETER...
//
// Exits with 1 if the layout is refused, 2 for a wrong command line, and 3 if output was lost.
import cli
import io
import system
import ./layout
import ./report
import ./request { Degrees, Request, nearest_mm }

// Spaces round stones around a ring with equal gaps, and prints where to drill each seat.
data Options {
  diameters: DiameterArguments,  // the stones' diameters in mm, in order
  radius: LengthArgument,        // radius of the circle that the stones' centers lie on
  arc: ArcArgument = 360.0,      // from the first center to the last, or 360 for a full circle
  min_metal: ThicknessArgument,  // the thinnest metal allowed between stones
}

Options is cli.Cli {
  diameters as "DIAMETER",
  radius as "-r --radius MM",
  arc as "-a --arc DEGREES",
  min_metal as "-m --min-metal MM"
}

// These are floats, so that a number from a calculator can be passed with all its digits.
type LengthArgument = F64 where 0.000001 <= it <= 1e6, "has to be from 0.000001 to 1000000 mm"
type ThicknessArgument = F64 where 0.0 <= it <= 1e6, "has to be from 0 to 1000000 mm"
type ArcArgument = F64 where 0.000001 <= it <= 360.0, "has to be from 0.000001 to 360 degrees"
type DiameterArguments = List<LengthArgument> where it.size >= 2, "needs at least two stones"

fn Options.request(self) -> Request {
  Request {
    diameters: @diameters.map(diameter => nearest_mm(diameter)),
    radius: nearest_mm(@radius),
    arc: Degrees.from_float(@arc, :half_even) else panic("an arc is at most 360°"),
    min_metal: nearest_mm(@min_metal),
  }
}

fn main() -> u8 {
  // A refused layout is never printed.
  claim before io.write_stdout(_) { layout.plan returned _ }
  claim never uses Stdout except [io.write_stdout, cli.read, cli.report]

  options = cli.read<Options>("ring-spacer") catch e { return cli.report(e) }
  wanted = options.request()
  planned = layout.plan(wanted) catch refusal {
    reason = report.describe_refusal(wanted, refusal)
    return io.report(1, "ring-spacer: refused: {system.unquoted_line(reason)}")
  }

  io.write_stdout(report.describe_layout(wanted, planned)) catch e {
    return io.report(3, "ring-spacer: output was lost: {e}")
  }

  0
}
