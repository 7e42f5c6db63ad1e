// ring-spacer --radius MM|fit [--arc DEGREES|fit] --min-metal MM [--surface MM] DIAMETER...
//
// Exits with 1 if the layout is refused, 2 for a wrong command line, and 3 if output was lost.
import cli
import io
import ./fit
import ./judge
import ./layout
import ./report
import ./request { Arc, Degrees, Length, Mm, Request, StoneSet, Surface, nearest_mm }

// Spaces round stones around a ring with equal gaps, and prints where to drill each seat.
// Either --radius or --arc can be fit, to find it in steps of 0.01 mm or 0.1 degrees.
// If no arc fits, the stones go around a full circle.
// A refusal offers the nearest arc and the smallest radius that would be accepted.
data Options {
  // the stones' diameters in mm, in order
  diameters: DiameterArguments,
  // radius of the circle that the stones' centers lie on, or fit for the smallest
  radius: RadiusArgument,
  // from the first center to the last, 360 for a full circle, or fit for the shortest
  arc: ArcArgument = :typed(360.0),
  // the thinnest metal allowed between stones
  min_metal: ThicknessArgument,
  // radius of the surface that you mark, to give Along and To next on it
  surface: SurfaceArgument?,
} where not (radius is :fit and arc is :fit), "only one of --radius and --arc can be fit"

Options is cli.Cli {
  diameters as "DIAMETER",
  radius as "-r --radius MM",
  arc as "-a --arc DEGREES",
  min_metal as "-m --min-metal MM",
  surface as "-s --surface MM"
}

// A size that's typed, or left for the program to find.
type SizeArgument = typed(F64) | fit

SizeArgument is Shown {
  fn text(self) -> Text {
    if self is :typed(size) { "{size}" } else { "fit" }
  }
}

SizeArgument is FromText {
  misfit = "has to be a number, such as 0.5 or 1e-8"

  fn read(text: Str) -> SizeArgument? {
    if text == "fit" { :fit } else { :typed(try text.to_float()) }
  }
}

// These are floats, so that a number from a calculator can be passed with all its digits.
type LengthArgument = F64 where 0.000001 <= it <= 1e6, "has to be from 0.000001 to 1000000 mm"
type ThicknessArgument = F64 where 0.0 <= it <= 1e6, "has to be from 0 to 1000000 mm"
type SurfaceArgument = F64 where 1.0 <= it <= 1e6, "has to be from 1 to 1000000 mm"
type DiameterArguments = List<LengthArgument> where it.size >= 2, "needs at least two stones"

type RadiusArgument = SizeArgument
  where it is not :typed(radius) or 0.000001 <= radius <= 1e6,
    "has to be from 0.000001 to 1000000 mm"

type ArcArgument = SizeArgument
  where it is not :typed(arc) or 0.000001 <= arc <= 360.0, "has to be from 0.000001 to 360 degrees"

// A length is read to the nearest millionth of a millimeter, give or take a float's rounding.
spec fn is_nearest(length: Mm, given: F64) -> Bool {
  (F64(length.units) - given * 1e6).abs() <= 0.51
}

fn Options.stone_set(self) -> StoneSet {
  claim result.diameters.size == @diameters.size
  claim every i, diameter in result.diameters { is_nearest(diameter, @diameters[i]) }
  claim is_nearest(result.min_metal, @min_metal)

  StoneSet {
    diameters: @diameters.map(diameter => nearest_mm(diameter)),
    min_metal: nearest_mm(@min_metal),
  }
}

// Returns none for `fit`.
fn Options.typed_radius(self) -> Length? {
  claim match @radius {
    :typed(given) => result is some(radius) and is_nearest(radius, given)
    :fit => result is none
  }

  :typed(radius) = @radius else return none
  nearest_mm(radius)
}

// Returns none for `fit`.
fn Options.typed_arc(self) -> Arc? {
  claim match @arc {
    :typed(given) => result is some(arc) and Degrees.from_float(given, :half_even) == Degrees(arc)
    :fit => result is none
  }

  :typed(given) = @arc else return none
  arc = Degrees.from_float(given, :half_even) else panic("an arc is at most 360°")
  arc
}

// Returns the request with any `fit` filled in, or none if no radius fits.
fn Options.request(self) -> Request? {
  claim if @typed_radius() is some(radius) and @typed_arc() is some(arc) {
    set = @stone_set()
    result == Request { diameters: set.diameters, radius, arc, min_metal: set.min_metal }
  }

  claim if @radius is :fit {
    @typed_arc() is some(arc) and match fit.smallest_radius(@stone_set(), arc) {
      some(radius) => result == fit.with_radius(@stone_set(), radius, arc)
      none => result is none
    }
  }

  claim if @arc is :fit {
    @typed_radius() is some(radius) and match fit.shortest_arc(@stone_set(), radius) {
      some(arc) => result == fit.with_arc(@stone_set(), radius, arc)
      none => result == @stone_set().request(radius, 360)
    }
  }

  set = @stone_set()
  match (@typed_radius(), @typed_arc()) {
    (some(radius), some(arc)) => set.request(radius, arc)
    (none, some(arc)) => fit.with_radius(set, try fit.smallest_radius(set, arc), arc)
    (some(radius), none) => match fit.shortest_arc(set, radius) {
      some(arc) => fit.with_arc(set, radius, arc)
      none => set.request(radius, 360)  // No arc fits, so the answer is the full circle's.
    }
    (none, none) => panic("Options allows only one fit")
  }
}

pub proof fn surface_changes_no_fit(options: Options) {
  claim options.request() == Options { ..options, surface: none }.request()
}

fn Options.marked_surface(self) -> Surface? {
  claim match @surface {
    some(given) => result is some(radius) and is_nearest(radius, given)
    none => result is none
  }

  nearest_mm(try @surface)
}

fn refuse(request: Request, refusal: judge.Refusal) -> u8 {
  code = io.report(1, report.refusal_line(request, refusal))
  if judge.worse_wall(request) is some(wall) { Log.line(report.worse_wall_line(request, wall)) }

  for line in report.offer_lines(fit.offers(request)) { Log.line(line) }

  code
}

fn help_text(stop: cli.Error) -> Text { stop.help.map(line => "{Str(line)}\n").join("") }

// Returns the exit code.
fn print(text: Str) -> u8 {
  io.write_stdout(text) catch e { return io.report(3, "ring-spacer: output was lost: {e}") }
  0
}

fn main() -> u8 {
  // A refused layout is never printed.
  claim before io.write_stdout(_) { layout.plan returned _ or cli.read failed _ }
  claim never uses Stdout except [io.write_stdout, cli.read, cli.report]

  // All output goes by the one call that can tell if it was lost, which gets exit code 3.
  claim before cli.read<Options>(_, _, _, _, prints_help) { not prints_help }
  claim before cli.report(stop) { stop.reason != :help }
  claim if io.write_stdout called {
    result == if io.write_stdout returned _ { 0 } else { 3 }
  }

  // What's printed is the layout for the request on the command line, or the help that it asks for.
  claim before io.write_stdout(text) {
    any cli.read<Options>(_, _, _, _, _) returned given {
      given.request() is some(asked)
        and layout.plan(asked, given.marked_surface()) returns marks
        and text == report.describe_layout(asked, marks)
    }
      or any cli.read<Options>(_, _, _, _, _) failed stop {
        stop.reason == :help and text == help_text(stop)
      }
  }

  // The command line is read, and its request gets its layout, or else its refusal and exit code 1.
  claim cli.read called
  claim io.write_stdout.calls.size <= 1
  claim after cli.read<Options>(_, _, _, _, _) returned given {
    match given.request() {
      none => result == 1 and any io.report(_, line) returned _ { line == report.no_radius_line }
      some(asked) => if layout.plan(asked, given.marked_surface()) fails judge.Refusal(refused) {
        result == 1
          and any io.report(_, line) returned _ { line == report.refusal_line(asked, refused) }
      } else {
        io.write_stdout called and result == if io.write_stdout returned _ { 0 } else { 3 }
      }
    }
  }

  // A thin gap never hides a worse wall.
  claim after cli.read<Options>(_, _, _, _, _) returned given {
    if given.request() is some(asked) and judge.worse_wall(asked) is some(wall) {
      any Log.line(line) returned _ { line == report.worse_wall_line(asked, wall) }
    }
  }

  options = cli.read<Options>("ring-spacer", prints_help: false) catch e {
    return if e.reason == :help { print(help_text(e)) } else { cli.report(e) }
  }

  wanted = options.request() else return io.report(1, report.no_radius_line)
  planned = layout.plan(wanted, options.marked_surface()) catch refusal {
    return refuse(wanted, refusal)
  }

  print(report.describe_layout(wanted, planned))
}
